import ./shows { go_on, line_up, trade }
import ./studio { ava, bea, cape, cy, dance, gathered, opened, pinned, studio }

test "an announcement runs from the end of the dance, and then the next goes on" {
  var show = opened(studio([dance([ava]), dance([bea])]))
  show.decide(1100, :announce(30))
  expect show.decide(1101, :announce(30)) fails :already_announcing
  show.report(1160, :dance_ended(0))
  expect show.decide(1161, :announce(30)) fails :already_announcing

  show.report(1189, :tick)
  expect show.stage().activity == :announcement(1190) and show.calls() == [line_up(bea, 1)]
  show.report(1190, :tick)
  expect show.calls() == [go_on(bea, 1)]
}

test "an announcement can be dropped before it begins, or ended early" {
  var show = opened(studio([dance([ava]), dance([bea])]))
  show.decide(1100, :announce(30))

  var dropped = copy show
  dropped.decide(1110, :end_announcement)
  dropped.report(1150, :dance_ended(0))
  expect dropped.calls() == [go_on(bea, 1)]

  show.report(1150, :dance_ended(0))
  show.decide(1155, :end_announcement)
  expect show.calls() == [go_on(bea, 1)]
}

test "an announcement waits out a hold" {
  var show = gathered(studio([dance([ava])]))
  show.decide(0, :announce(30))
  expect show.stage().next_announcement == 30
  show.decide(500, :go)
  expect show.stage().activity == :announcement(530)
}

test "an approved announcement counts as changing time" {
  var show = opened(studio([dance([ava]), dance([bea]), dance([ava], cape)]))
  expect show.decide(1000, :swap(trade(1, 2))) fails :too_little_changing_time
  show.decide(1000, :announce(60))
  show.decide(1000, :swap(trade(1, 2)))
}

test "an announcement of no length stops another from being approved, and takes no time" {
  var show = opened(studio([pinned(dance([cy])), dance([bea])]))
  show.decide(1010, :announce(0))
  expect show.decide(1020, :announce(each(0, 30))) fails :already_announcing
  show.report(1150, :dance_ended(0))
  expect show.calls() == [go_on(bea, 1)]
}
