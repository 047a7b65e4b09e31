import ./shows { dressed_show, go_on, line_up, open_show, trade }
import /src/samples { ava, bea, blue, dance, red }

test "an announcement runs from the end of the dance, and then the next goes on" {
  var show = open_show([dance([(ava, red)]), dance([(bea, red)])])
  show.decide(50, :announce(30))
  expect show.decide(51, :announce(30)) fails :already_announcing
  show.report(110, :dance_ended(0))
  expect show.decide(111, :announce(30)) fails :already_announcing

  show.report(139, :tick)
  expect show.stage().activity == :announcement(140) and show.calls() == [line_up(bea, 1)]
  show.report(140, :tick)
  expect show.calls() == [go_on(bea, 1)]
}

test "an announcement can be dropped before it begins, or ended early" {
  var show = open_show([dance([(ava, red)]), dance([(bea, red)])])
  show.decide(50, :announce(30))

  var dropped = copy show
  dropped.decide(60, :end_announcement)
  dropped.report(100, :dance_ended(0))
  expect dropped.calls() == [go_on(bea, 1)]

  show.report(100, :dance_ended(0))
  show.decide(105, :end_announcement)
  expect show.calls() == [go_on(bea, 1)]
}

test "an announcement waits out a hold" {
  var show = dressed_show([dance([(ava, red)])])
  show.decide(0, :announce(30))
  expect show.stage().next_announcement == 30
  show.decide(500, :go)
  expect show.stage().activity == :announcement(530)
}

test "an approved announcement counts as changing time" {
  var show = open_show([dance([(ava, red)]), dance([(bea, red)]), dance([(ava, blue)])])
  expect show.decide(0, :swap(trade(1, 2))) fails :too_little_changing_time
  show.decide(0, :announce(60))
  show.decide(0, :swap(trade(1, 2)))
}
