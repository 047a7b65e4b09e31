import ./shows { arrives, dressed, trade }
import ./studio { ava, bea, cape, cy, dance, gathered, gown, leotard, opened, pat, sam, studio }
import /backstage { Show }
import /src/forecast { Trouble }

test "dances follow each other from the end of a hold or an overrun" {
  var show = gathered(studio(List.filled(3, dance([ava]))))
  show.report(20, :tick)
  expect show.forecast().starts.map(start => start.at) == [20, 170, 320]

  show.decide(20, :go)
  show.report(200, :tick)
  expect show.forecast().starts.map(start => start.at) == [200, 350]
  expect show.forecast().starts.all(start => start.trouble is none)
}

test "a tight change is foreseen, and an announcement covers it" {
  var show = opened(studio([dance([ava]), dance([ava], cape)]))
  expect show.forecast().starts[0].trouble
    == Trouble { dance: 1, dancer: ava, cause: :changing(60) }
  show.decide(1000, :announce(60))
  expect show.forecast().starts[0].trouble is none and show.forecast().starts[0].at == 1210
}

test "a queue for the helpers is foreseen" {
  var show = opened(studio([dance([ava, bea]), dance([cy], length: 100), dance([ava, bea], gown)]))
  expect show.forecast().stuck == Trouble { dance: 2, dancer: ava, cause: :no_helper }
  show.report(1000, :helper_checked_in(pat))
  expect show.forecast().starts[1].trouble
    == Trouble { dance: 2, dancer: bea, cause: :changing(80) }
  show.report(1000, :helper_checked_in(sam))
  expect show.forecast().starts[1].trouble is none
}

test "the forecast stops at a missing child" {
  show = opened(studio([dance([]), dance([]), dance([ava]), dance([])]), absent: [ava])
  expect show.forecast().starts.size == 1
  expect show.forecast().stuck == Trouble { dance: 2, dancer: ava, cause: :missing }
}

test "the longer a change is overdue, the longer it's expected to take" {
  var show = opened(studio([dance([ava]), dance([ava], gown)]))
  show.report(1000, :helper_checked_in(pat))
  show.report(1150, :dance_ended(0))
  for (now, expected) in [(1240, 1240), (1241, 1271), (1340, 1440)] {
    show.report(u32(now), :tick)
    expect show.forecast().starts[0].at == expected
  }
}

test "the longest dances and changes are foreseen, even at the clock's last second" {
  longest = u32.max_value()
  var recital =
    studio([dance([ava], length: longest), dance([ava], cape, length: longest), dance([])])
  recital.costumes[cape].dressing_time = longest
  var show = Show.new(recital)
  show.report(longest, arrives(ava, leotard))
  show.decide(longest, :go)
  expect show.forecast().starts.map(start => Int(start.at)) == [3 * Int(longest), 4 * Int(longest)]
  expect show.proposal()?.remedy == :swap(trade(1, 2))
}

test "a forecast covers the next eight dances" {
  show = opened(studio(List.filled(12, dance([]))))
  expect show.forecast().starts.map(start => start.dance) == [1, 2, 3, 4, 5, 6, 7, 8]
}

test "a change that's due this second is no trouble, and a minimum with a second to run is" {
  var show = opened(studio([dance([ava]), dance([ava], gown)]))
  show.report(1000, :helper_checked_in(pat))
  show.report(1150, :dance_ended(0))

  var on_time = copy show
  on_time.report(1240, :tick)
  expect on_time.forecast().starts[0].trouble is none

  show.report(1209, dressed(ava, gown))
  expect show.forecast().starts[0].trouble == Trouble { dance: 1, dancer: ava, cause: :changing(1) }
}

test "a change that's finished a second before the dance ends doesn't bring the next one forward" {
  var show = opened(studio([dance([ava]), dance([bea], cape)]), absent: [bea])
  show.report(1119, arrives(bea))
  expect show.forecast().starts[0].at == 1150
}

test "an overdue change isn't taken to be finished when another is" {
  var show = opened(studio([dance([ava], gown), dance([bea], cape)]), absent: [ava, bea])
  show.report(1000, :helper_checked_in(pat))
  show.report(1000, arrives(ava))
  show.report(1190, arrives(bea))
  expect show.forecast().starts[0].at == 1290
}
