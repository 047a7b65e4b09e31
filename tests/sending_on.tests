import ./shows { arrives, dress, go_on, line_up }
import ./studio { ava, bea, cy, dance, gathered, leotard, opened, pinned, studio, tails }

test "two casts stand by, and each goes on as the one before comes off" {
  var show = gathered(studio([dance([ava]), dance([bea]), dance([cy])]))
  expect show.calls() == [line_up(ava, 0), line_up(bea, 1)]
  show.decide(10, :go)
  expect show.calls() == [go_on(ava, 0), line_up(bea, 1), line_up(cy, 2)]
  show.report(145, :dance_ended(0))
  expect show.calls() == [go_on(bea, 1), line_up(cy, 2)]

  show.report(300, :dance_ended(1))
  expect not show.stage().is_over
  show.report(450, :dance_ended(2))
  expect show.calls().is_empty() and show.stage().is_over
}

test "a dance that overruns keeps the stage, and a child can stay on in the same costume" {
  var show = opened(studio([dance([ava]), dance([ava])]))
  show.report(1550, :tick)
  expect show.calls() == [go_on(ava, 0)]
  show.report(1550, :dance_ended(0))
  expect show.calls() == [go_on(ava, 1)]
}

test "a hold lets the dance finish, and keeps the next one off" {
  var show = opened(studio([dance([ava]), dance([bea])]))
  show.decide(1100, :hold)
  show.report(1150, :dance_ended(0))
  expect show.calls() == [line_up(bea, 1)]
  show.decide(1200, :go)
  expect show.calls() == [go_on(bea, 1)]
}

test "a dance waits for a missing child until she's excused, and she can join a later one" {
  duet = dance([ava, bea])
  var show = opened(studio([duet, duet]), absent: [bea])
  expect show.calls() == [line_up(ava, 0)]
  show.decide(1010, :excuse(bea))
  show.report(1020, arrives(bea, leotard))
  expect show.calls() == [go_on(ava, 0), line_up(bea, 1)]
}

test "reports that make no sense are refused, and don't move the clock" {
  var show = opened(studio([dance([ava]), dance([bea])]))
  show.report(1150, :dance_ended(0))
  expect show.report(1149, :tick) fails :clock_went_back(1150)
  expect show.report(1151, :dance_ended(0)) fails :not_on_stage(0)
  expect show.report(1151, arrives(6)) fails :no_such_dancer(6)
  expect show.report(1151, arrives(ava, 5)) fails :no_such_costume(5)
  expect show.report(1151, :went_missing(-1)) fails :no_such_dancer(-1)
  expect show.decide(1151, :excuse(6)) fails :no_such_dancer(6)
  show.report(1150, :tick)
}

test "a child who's reported missing in mid-dance comes off then, and the dance carries on" {
  var recital = studio([dance([ava]), dance([bea]), dance([ava], tails)].map(pinned))
  recital.dancers[ava].min_change = 300
  var show = opened(recital)
  expect show.forecast().starts[1].at == 1450

  show.report(1005, :went_missing(ava))
  show.report(1010, arrives(ava, leotard))
  expect show.stage().activity is :dance(on) and on.dance == 0
  expect show.calls().has(dress(ava, 2, tails, due: 1070))
  expect show.forecast().starts[1].at == 1305
}
