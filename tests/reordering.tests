import ./shows { dress, go_on, line_up, trade }
import ./studio { ava, bea, cape, cy, dance, di, gathered, gown, opened, pinned, studio, tails }

test "a swap changes who lines up, and approving it again doesn't undo it" {
  var show = gathered(studio([dance([ava]), dance([bea]), dance([cy])]))
  show.decide(0, :swap(trade(0, 2)))
  expect show.decide(0, :swap(trade(0, 2))) fails :not_in_that_order
  expect show.running_order() == [2, 1, 0] and show.calls() == [line_up(bea, 1), line_up(cy, 2)]
}

test "only dances that are still to come can be swapped or cut" {
  var show = opened(studio(List.filled(4, dance([]))))
  show.decide(1000, :cut(1))
  gone = each(0, 1, 4, -1)
  expect show.decide(1000, :swap(trade(gone, 3))) fails :not_upcoming(_)
  expect show.decide(1000, :swap(trade(2, gone))) fails :not_upcoming(_)
  expect show.decide(1000, :cut(gone)) fails :not_upcoming(_)
  expect show.running_order() == [0, 2, 3]
}

test "a pinned number can't be swapped, but it can be swapped across, or cut" {
  var show = gathered(studio([dance([]), pinned(dance([])), dance([])]))
  expect show.decide(0, :swap(each(trade(0, 1), trade(1, 2)))) fails :pinned(1)
  show.decide(0, :swap(trade(0, 2)))
  show.decide(0, :cut(1))
  expect show.running_order() == [2, 0]
}

test "a swap has to leave the larger of the dancer's minimum and the costume's time" {
  (costume, needed) = each((cape, u32(60)), (gown, u32(90)))
  for gap in [needed - 1, needed] {
    var show =
      opened(studio([dance([ava]), dance([], length: gap), dance([]), dance([ava], costume)]))
    if gap < needed {
      expect show.decide(1000, :swap(trade(2, 3))) fails :too_little_changing_time
    } else {
      show.decide(1000, :swap(trade(2, 3)))
    }
  }
}

test "a swap can't rush a child who's in neither dance" {
  var show = opened(studio([dance([ava]), dance([]), dance([ava], cape), dance([], length: 59)]))
  expect show.decide(1000, :swap(trade(1, 3))) fails :too_little_changing_time
}

test "a postponed dance can't crowd a child's following one, unless the costume is the same" {
  var changing = gathered(studio([dance([ava]), dance([]), dance([ava], cape)]))
  expect changing.decide(0, :swap(trade(0, 1))) fails :too_little_changing_time
  var staying = gathered(studio([dance([ava]), dance([]), dance([ava])]))
  staying.decide(0, :swap(trade(0, 1)))
}

test "changing time counts from when a dance really ended" {
  var show = opened(studio([dance([ava]), dance([bea]), dance([ava], cape)]), absent: [bea])
  show.report(1180, :dance_ended(0))
  expect show.decide(1239, :swap(trade(1, 2))) fails :too_little_changing_time
  show.decide(1240, :swap(trade(1, 2)))
}

test "a change that's already too tight may stay so, but can't get tighter or turn around" {
  var show = gathered(studio([
    dance([ava]),
    dance([], length: 40),
    dance([ava], cape),
    dance([], length: 39),
    dance([], length: 40),
  ]))
  expect show.decide(0, :swap(trade(1, 3))) fails :too_little_changing_time
  expect show.decide(0, :swap(trade(0, 2))) fails :too_little_changing_time
  show.decide(0, :swap(trade(1, 4)))
}

test "a swap may lengthen a tight change without curing it" {
  var show = gathered(studio([
    dance([ava]),
    dance([ava], length: 40),
    dance([ava], cape),
    dance([]),
    dance([], length: 40),
  ]))
  show.decide(0, :swap(trade(1, 4)))
  expect show.forecast().starts[2].wait() == 20
}

test "a cut calls off a change, unless the child's next dance has the same costume" {
  var show = opened(studio([dance([ava]), dance([di]), dance([ava], cape), dance([ava], cape)]))
  show.report(1150, :dance_ended(0))
  show.decide(1160, :cut(2))
  expect show.calls() == [dress(ava, 3, cape, due: 1180), go_on(di, 1)]
  show.decide(1170, :cut(3))
  expect show.calls() == [go_on(di, 1)]
}

test "a dance that went on without an excused child still counts toward her changing time" {
  dances = [pinned(dance([ava, bea])), dance([di]), dance([ava, cy], tails)]
  var show = opened(studio(dances), absent: [ava])
  show.decide(1000, :excuse(ava))
  expect show.calls().has(go_on(bea, 0)) and show.calls().all(call => call.dancer != ava)
  expect show.decide(1010, :swap(trade(1, 2))) fails :too_little_changing_time
}
