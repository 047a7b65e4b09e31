import ./shows { arrives, dressed, dressed_show, open_show, trade }
import /backstage { Show }
import /src/forecast { Trouble }
import /src/samples { ava, bea, blue, cal, dance, pat, red, sam, studio, tutu }

test "dances follow each other from the end of a hold or an overrun" {
  var show = dressed_show(List.filled(3, dance([(ava, red)])))
  show.report(20, :tick)
  expect show.forecast().starts.map(start => start.at) == [20, 120, 220]

  show.decide(20, :go)
  show.report(150, :tick)
  expect show.forecast().starts.map(start => start.at) == [150, 250]
  expect show.forecast().starts.all(start => start.trouble is none)
}

test "a tight change is foreseen, and an announcement covers it" {
  var show = open_show([dance([(ava, red)]), dance([(ava, blue)])])
  expect show.forecast().starts[0].trouble
    == Trouble { dance: 1, dancer: ava, cause: :changing(60) }
  show.decide(0, :announce(60))
  expect show.forecast().starts[0].trouble is none and show.forecast().starts[0].at == 160
}

test "a queue for the helpers is foreseen" {
  var show = open_show([
    dance([(ava, red), (bea, red)]),
    dance([(cal, red)]),
    dance([(ava, tutu), (bea, tutu)]),
  ])
  expect show.forecast().stuck == Trouble { dance: 2, dancer: ava, cause: :no_helper }
  show.report(0, :helper_checked_in(pat))
  expect show.forecast().starts[1].trouble
    == Trouble { dance: 2, dancer: bea, cause: :changing(80) }
  show.report(0, :helper_checked_in(sam))
  expect show.forecast().starts[1].trouble is none
}

test "the forecast stops at a missing child" {
  show = open_show([dance([]), dance([]), dance([(ava, red)]), dance([])], missing: [ava])
  expect show.forecast().starts.size == 1
  expect show.forecast().stuck == Trouble { dance: 2, dancer: ava, cause: :missing }
}

test "the longer a change is overdue, the longer it's expected to take" {
  var show = open_show([dance([(ava, red)]), dance([(ava, tutu)])])
  show.report(0, :helper_checked_in(pat))
  show.report(100, :dance_ended(0))
  for (now, expected) in [(190, 190), (191, 221), (290, 390)] {
    show.report(u32(now), :tick)
    expect show.forecast().starts[0].at == expected
  }
}

test "the longest dances and changes are foreseen, even at the clock's last second" {
  longest = u32.max_value()
  var recital = studio([dance([(ava, red)], longest), dance([(ava, blue)], longest), dance([])])
  recital.costumes[blue].dressing_time = longest
  var show = Show.new(recital)
  show.report(longest, arrives(ava, red))
  show.decide(longest, :go)
  expect show.forecast().starts.map(start => Int(start.at)) == [3 * Int(longest), 4 * Int(longest)]
  expect show.proposal()?.remedy == :swap(trade(1, 2))
}

test "a forecast covers the next eight dances" {
  show = open_show(List.filled(12, dance([])))
  expect show.forecast().starts.map(start => start.dance) == [1, 2, 3, 4, 5, 6, 7, 8]
}

test "a change that's due this second is no trouble, and a minimum with a second to run is" {
  var show = open_show([dance([(ava, red)]), dance([(ava, tutu)])])
  show.report(0, :helper_checked_in(pat))
  show.report(100, :dance_ended(0))

  var on_time = copy show
  on_time.report(190, :tick)
  expect on_time.forecast().starts[0].trouble is none

  show.report(159, dressed(ava, tutu))
  expect show.forecast().starts[0].trouble == Trouble { dance: 1, dancer: ava, cause: :changing(1) }
}

test "a change that's finished a second before the dance ends doesn't bring the next one forward" {
  var show = open_show([dance([(ava, red)]), dance([(bea, red)])], missing: [bea])
  show.report(69, arrives(bea))
  expect show.forecast().starts[0].at == 100
}

test "an overdue change isn't taken to be finished when another is" {
  var show = open_show([dance([(ava, tutu)]), dance([(bea, red)])], missing: [ava, bea])
  show.report(0, :helper_checked_in(pat))
  show.report(0, arrives(ava))
  show.report(190, arrives(bea))
  expect show.forecast().starts[0].at == 290
}
