import ./shows { arrives, dress, dressed, go_on, line_up }
import ./studio {
  ava, bea, cape, cy, dance, gathered, gown, leotard, mixed_dance, opened, pat, sam, studio,
}

test "a child is called to change as she comes off, and gets her minimum even if she's quick" {
  var show = opened(studio([dance([ava]), dance([ava], cape)]))
  show.report(1160, :dance_ended(0))
  expect show.calls() == [dress(ava, 1, cape, due: 1190)]
  show.report(1180, dressed(ava, cape))
  show.report(1219, :tick)
  expect show.calls() == [line_up(ava, 1)]
  show.report(1220, :tick)
  expect show.calls() == [go_on(ava, 1)]
}

test "a helper dresses one child at a time, earliest dance first, until each is reported done" {
  var show = opened(studio([dance([bea], gown), dance([ava], gown)]), absent: [ava, bea])
  for dancer in [ava, bea] { show.report(1000, arrives(dancer)) }
  expect show.calls().is_empty()

  show.report(1010, :helper_checked_in(pat))
  show.report(1150, :tick)
  expect show.calls() == [dress(bea, 0, gown, due: 1100, helper: pat)]
  show.report(1160, dressed(bea, gown))
  expect show.calls() == [dress(ava, 1, gown, due: 1250, helper: pat), go_on(bea, 0)]
}

test "another helper takes over from one who leaves" {
  var show = opened(studio([dance([ava], gown)]), absent: [ava])
  for helper in [pat, sam] { show.report(1000, :helper_checked_in(helper)) }
  show.report(1000, arrives(ava))
  show.report(1020, :helper_left(pat))
  expect show.calls() == [dress(ava, 0, gown, due: 1110, helper: sam)]
}

test "the last free helper is kept for a quick change, unless she'd be back in time" {
  var show = opened(studio([dance([ava]), dance([ava], gown), dance([bea], gown)]), absent: [bea])
  show.report(1000, :helper_checked_in(pat))

  var early = copy show
  early.report(1060, arrives(bea))
  expect early.calls() == [go_on(ava, 0), dress(bea, 2, gown, due: 1150, helper: pat)]

  show.report(1061, arrives(bea))
  expect show.calls() == [go_on(ava, 0)]
  show.report(1150, :dance_ended(0))
  expect show.calls() == [dress(ava, 1, gown, due: 1240, helper: pat)]
}

test "a helper isn't kept for a change that has time to spare" {
  dances = [dance([ava]), dance([cy], length: 200), dance([ava], gown), dance([bea], gown)]
  var show = opened(studio(dances), absent: [bea])
  show.report(1000, :helper_checked_in(pat))
  show.report(1140, arrives(bea))
  expect show.calls().has(dress(bea, 3, gown, due: 1230, helper: pat))
}

test "a helper isn't kept for a child who has gone home" {
  dances = [
    dance([cy], length: 10),
    dance([ava, cy], length: 10),
    mixed_dance([(ava, gown), (cy, leotard)]),
    dance([bea], gown),
  ]
  var show = opened(studio(dances), absent: [ava, bea])
  show.decide(1000, :excuse(ava))
  show.report(1000, :helper_checked_in(pat))
  show.report(1000, arrives(bea))
  expect show.calls().has(dress(bea, 3, gown, due: 1090, helper: pat))
}

test "a change can't be finished by a child who's on stage or isn't here" {
  var show = opened(studio([dance([ava])]))
  expect show.report(1000, dressed(ava, cape)) fails :still_dancing(0)
  expect show.report(1000, dressed(bea, cape)) fails :not_checked_in(1)
  expect show.report(1000, dressed(6, cape)) fails :no_such_dancer(6)
  expect show.report(1000, dressed(ava, 5)) fails :no_such_costume(5)
  expect show.report(1000, :helper_checked_in(2)) fails :no_such_helper(2)
  expect show.report(1000, :helper_left(-1)) fails :no_such_helper(-1)
}

test "a helper is kept from the last moment at which a change could begin" {
  dances = [dance([ava]), dance([]), dance([ava], gown), dance([bea], gown)]
  var show = opened(studio(dances), absent: [bea])
  show.report(1000, :helper_checked_in(pat))

  // Ava is due on at 1300, so she needs Pat at 1210.
  now = each(u32(1120), 1121)
  show.report(now, arrives(bea))
  expect show.calls().has(dress(bea, 3, gown, due: Int(now) + 90, helper: pat)) == (now == 1120)
}

test "a helper isn't kept for a change that needs none, or for a child who stays in her costume" {
  (first, second) = each((leotard, cape), (gown, gown))
  dances = [dance([ava], first), dance([ava], second), dance([bea], gown)]
  var show = opened(studio(dances), absent: [bea])
  show.report(1000, :helper_checked_in(pat))
  show.report(1140, arrives(bea))
  expect show.calls().has(dress(bea, 2, gown, due: 1230, helper: pat))
}

test "a helper isn't kept from one child for another in the same dance" {
  var show = opened(studio([dance([ava]), dance([ava, bea], gown)]), absent: [bea])
  show.report(1000, :helper_checked_in(pat))
  show.report(1140, arrives(bea))
  expect show.calls().has(dress(bea, 1, gown, due: 1230, helper: pat))
}

test "a helper isn't kept before the show opens" {
  dances = [dance([ava], length: 100), dance([ava], gown), dance([bea], gown)]
  var show = gathered(studio(dances), absent: [bea])
  show.report(0, :helper_checked_in(pat))
  show.report(0, arrives(bea))
  expect show.calls().has(dress(bea, 2, gown, due: 90, helper: pat))
}

test "one quick change keeps one helper back, and one who's busy doesn't count" {
  dances = [dance([ava]), dance([ava], gown), dance([bea, cy], gown)]
  var show = opened(studio(dances), absent: [bea, cy])
  for helper in [pat, sam] { show.report(1000, :helper_checked_in(helper)) }
  for dancer in [bea, cy] { show.report(1100, arrives(dancer)) }
  expect show.calls() == [go_on(ava, 0), dress(bea, 2, gown, due: 1190, helper: pat)]
}

test "a helper isn't kept back while the stage waits for a hold or a missing child" {
  dances = [dance([ava, cy], length: 80), dance([ava], gown), dance([bea], gown)]
  var show = if each(true, false) {
    gathered(studio(dances), absent: [bea])
  } else {
    opened(studio(dances), absent: [bea, cy])
  }

  show.report(1000, :helper_checked_in(pat))
  show.report(1000, arrives(bea))
  expect show.calls().has(dress(bea, 2, gown, due: 1090, helper: pat))
}

test "a helper is still kept while a dance finishes under a hold, or the stage waits for a change" {
  dances = [dance([ava, cy], cape, length: 50), dance([ava], gown), dance([bea], gown)]
  var show = opened(studio(dances), absent: [bea, cy])
  if each(true, false) {
    show.report(1000, arrives(cy, cape))
    show.decide(1000, :hold)
  } else {
    show.report(1000, arrives(cy))
  }

  show.report(1000, :helper_checked_in(pat))
  show.report(1000, arrives(bea))
  expect show.calls().all(call => call.dancer != bea)
}
