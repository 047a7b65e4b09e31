import ./shows { arrives, dress, dressed, dressed_show, go_on, line_up, open_show }
import /src/samples { ava, bea, blue, cal, dance, pat, red, sam, tutu }

test "a child is called to change as she comes off, and gets her minimum even if she's quick" {
  var show = open_show([dance([(ava, red)]), dance([(ava, blue)])])
  show.report(110, :dance_ended(0))
  expect show.calls() == [dress(ava, 1, blue, due: 140)]
  show.report(130, dressed(ava, blue))
  show.report(169, :tick)
  expect show.calls() == [line_up(ava, 1)]
  show.report(170, :tick)
  expect show.calls() == [go_on(ava, 1)]
}

test "a helper dresses one child at a time, earliest dance first, until each is reported done" {
  var show = open_show([dance([(bea, tutu)]), dance([(ava, tutu)])], missing: [ava, bea])
  for dancer in [ava, bea] { show.report(0, arrives(dancer)) }
  expect show.calls().is_empty()

  show.report(10, :helper_checked_in(pat))
  show.report(150, :tick)
  expect show.calls() == [dress(bea, 0, tutu, due: 100, helper: pat)]
  show.report(160, dressed(bea, tutu))
  expect show.calls() == [dress(ava, 1, tutu, due: 250, helper: pat), go_on(bea, 0)]
}

test "another helper takes over from one who leaves" {
  var show = open_show([dance([(ava, tutu)])], missing: [ava])
  for helper in [pat, sam] { show.report(0, :helper_checked_in(helper)) }
  show.report(0, arrives(ava))
  show.report(20, :helper_left(pat))
  expect show.calls() == [dress(ava, 0, tutu, due: 110, helper: sam)]
}

test "the last free helper is kept for a quick change, unless she'd be back in time" {
  var show =
    open_show([dance([(ava, red)]), dance([(ava, tutu)]), dance([(bea, tutu)])], missing: [bea])
  show.report(0, :helper_checked_in(pat))

  var early = copy show
  early.report(10, arrives(bea))
  expect early.calls() == [go_on(ava, 0), dress(bea, 2, tutu, due: 100, helper: pat)]

  show.report(11, arrives(bea))
  expect show.calls() == [go_on(ava, 0)]
  show.report(100, :dance_ended(0))
  expect show.calls() == [dress(ava, 1, tutu, due: 190, helper: pat)]
}

test "a helper isn't kept for a change that has time to spare" {
  dances = [
    dance([(ava, red)]),
    dance([(cal, red)], 200),
    dance([(ava, tutu)]),
    dance([(bea, tutu)]),
  ]
  var show = open_show(dances, missing: [bea])
  show.report(0, :helper_checked_in(pat))
  show.report(90, arrives(bea))
  expect show.calls().has(dress(bea, 3, tutu, due: 180, helper: pat))
}

test "a helper isn't kept for a child who has gone home" {
  dances = [
    dance([(cal, red)], 10),
    dance([(ava, red), (cal, red)], 10),
    dance([(ava, tutu), (cal, red)]),
    dance([(bea, tutu)]),
  ]
  var show = open_show(dances, missing: [ava, bea])
  show.decide(0, :excuse(ava))
  show.report(0, :helper_checked_in(pat))
  show.report(0, arrives(bea))
  expect show.calls().has(dress(bea, 3, tutu, due: 90, helper: pat))
}

test "a change can't be finished by a child who's on stage or isn't here" {
  var show = open_show([dance([(ava, red)])])
  expect show.report(0, dressed(ava, blue)) fails :still_dancing(0)
  expect show.report(0, dressed(bea, blue)) fails :not_checked_in(1)
  expect show.report(0, dressed(5, blue)) fails :no_such_dancer(5)
  expect show.report(0, dressed(ava, 3)) fails :no_such_costume(3)
  expect show.report(0, :helper_checked_in(2)) fails :no_such_helper(2)
  expect show.report(0, :helper_left(-1)) fails :no_such_helper(-1)
}

test "a helper is kept from the last moment at which a change could begin" {
  dances = [dance([(ava, red)]), dance([]), dance([(ava, tutu)]), dance([(bea, tutu)])]
  var show = open_show(dances, missing: [bea])
  show.report(0, :helper_checked_in(pat))

  // Ava is due on at 200, so she needs Pat at 110.
  now = each(u32(20), 21)
  show.report(now, arrives(bea))
  expect show.calls().has(dress(bea, 3, tutu, due: Int(now) + 90, helper: pat)) == (now == 20)
}

test "a helper isn't kept for a change that needs none, or for a child who stays in her costume" {
  (first, second) = each((red, blue), (tutu, tutu))
  dances = [dance([(ava, first)]), dance([(ava, second)]), dance([(bea, tutu)])]
  var show = open_show(dances, missing: [bea])
  show.report(0, :helper_checked_in(pat))
  show.report(90, arrives(bea))
  expect show.calls().has(dress(bea, 2, tutu, due: 180, helper: pat))
}

test "a helper isn't kept from one child for another in the same dance" {
  var show = open_show([dance([(ava, red)]), dance([(ava, tutu), (bea, tutu)])], missing: [bea])
  show.report(0, :helper_checked_in(pat))
  show.report(90, arrives(bea))
  expect show.calls().has(dress(bea, 1, tutu, due: 180, helper: pat))
}

test "a helper isn't kept before the show opens" {
  dances = [dance([(ava, red)]), dance([(ava, tutu)]), dance([(bea, tutu)])]
  var show = dressed_show(dances, missing: [bea])
  show.report(0, :helper_checked_in(pat))
  show.report(0, arrives(bea))
  expect show.calls().has(dress(bea, 2, tutu, due: 90, helper: pat))
}

test "one quick change keeps one helper back, and one who's busy doesn't count" {
  dances = [dance([(ava, red)]), dance([(ava, tutu)]), dance([(bea, tutu), (cal, tutu)])]
  var show = open_show(dances, missing: [bea, cal])
  for helper in [pat, sam] { show.report(0, :helper_checked_in(helper)) }
  for dancer in [bea, cal] { show.report(50, arrives(dancer)) }
  expect show.calls() == [go_on(ava, 0), dress(bea, 2, tutu, due: 140, helper: pat)]
}

test "a helper isn't kept back while the stage waits for a hold or a missing child" {
  dances = [dance([(ava, red), (cal, red)], 80), dance([(ava, tutu)]), dance([(bea, tutu)])]
  var show = if each(true, false) {
    dressed_show(dances, missing: [bea])
  } else {
    open_show(dances, missing: [bea, cal])
  }

  show.report(0, :helper_checked_in(pat))
  show.report(0, arrives(bea))
  expect show.calls().has(dress(bea, 2, tutu, due: 90, helper: pat))
}

test "a helper is still kept while a dance finishes under a hold, or the stage waits for a change" {
  dances = [dance([(ava, red), (cal, red)], 50), dance([(ava, tutu)]), dance([(bea, tutu)])]
  var show = open_show(dances, missing: [bea, cal])
  if each(true, false) {
    show.report(0, arrives(cal, red))
    show.decide(0, :hold)
  } else {
    show.report(0, arrives(cal))
  }

  show.report(0, :helper_checked_in(pat))
  show.report(0, arrives(bea))
  expect show.calls().all(call => call.dancer != bea)
}
