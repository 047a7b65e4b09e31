import ./shows { arrives, dressed_show, go_on, line_up, open_show }
import /src/samples { ava, bea, cal, dance, red }

test "two casts stand by, and each goes on as the one before comes off" {
  var show = dressed_show([dance([(ava, red)]), dance([(bea, red)]), dance([(cal, red)])])
  expect show.calls() == [line_up(ava, 0), line_up(bea, 1)]
  show.decide(10, :go)
  expect show.calls() == [go_on(ava, 0), line_up(bea, 1), line_up(cal, 2)]
  show.report(95, :dance_ended(0))
  expect show.calls() == [go_on(bea, 1), line_up(cal, 2)]

  show.report(200, :dance_ended(1))
  expect not show.stage().is_over
  show.report(300, :dance_ended(2))
  expect show.calls().is_empty() and show.stage().is_over
}

test "a dance that overruns keeps the stage, and a child can stay on in the same costume" {
  var show = open_show([dance([(ava, red)]), dance([(ava, red)])])
  show.report(500, :tick)
  expect show.calls() == [go_on(ava, 0)]
  show.report(500, :dance_ended(0))
  expect show.calls() == [go_on(ava, 1)]
}

test "a hold lets the dance finish, and keeps the next one off" {
  var show = open_show([dance([(ava, red)]), dance([(bea, red)])])
  show.decide(50, :hold)
  show.report(100, :dance_ended(0))
  expect show.calls() == [line_up(bea, 1)]
  show.decide(150, :go)
  expect show.calls() == [go_on(bea, 1)]
}

test "a dance waits for a missing child until she's excused, and she can join a later one" {
  duet = dance([(ava, red), (bea, red)])
  var show = open_show([duet, duet], missing: [bea])
  expect show.calls() == [line_up(ava, 0)]
  show.decide(10, :excuse(bea))
  show.report(20, arrives(bea, red))
  expect show.calls() == [go_on(ava, 0), line_up(bea, 1)]
}

test "reports that make no sense are refused, and don't move the clock" {
  var show = open_show([dance([(ava, red)]), dance([(bea, red)])])
  show.report(100, :dance_ended(0))
  expect show.report(99, :tick) fails :clock_went_back(100)
  expect show.report(101, :dance_ended(0)) fails :not_on_stage(0)
  expect show.report(101, arrives(5)) fails :no_such_dancer(5)
  expect show.report(101, arrives(ava, 3)) fails :no_such_costume(3)
  expect show.report(101, :went_missing(-1)) fails :no_such_dancer(-1)
  expect show.decide(101, :excuse(5)) fails :no_such_dancer(5)
  show.report(100, :tick)
}
