import ./shows { dress, dressed_show, go_on, line_up, open_show, trade }
import /src/samples { ava, bea, blue, cal, dance, dot, pinned, red, tutu }

test "a swap changes who lines up, and approving it again doesn't undo it" {
  var show = dressed_show([dance([(ava, red)]), dance([(bea, red)]), dance([(cal, red)])])
  show.decide(0, :swap(trade(0, 2)))
  expect show.decide(0, :swap(trade(0, 2))) fails :not_in_that_order
  expect show.running_order() == [2, 1, 0] and show.calls() == [line_up(bea, 1), line_up(cal, 2)]
}

test "only dances that are still to come can be swapped or cut" {
  var show = open_show(List.filled(4, dance([])))
  show.decide(0, :cut(1))
  gone = each(0, 1, 4, -1)
  expect show.decide(0, :swap(trade(gone, 3))) fails :not_upcoming(_)
  expect show.decide(0, :swap(trade(2, gone))) fails :not_upcoming(_)
  expect show.decide(0, :cut(gone)) fails :not_upcoming(_)
  expect show.running_order() == [0, 2, 3]
}

test "a pinned number can't be swapped, but it can be swapped across, or cut" {
  var show = dressed_show([dance([]), pinned(dance([])), dance([])])
  expect show.decide(0, :swap(each(trade(0, 1), trade(1, 2)))) fails :pinned(1)
  show.decide(0, :swap(trade(0, 2)))
  show.decide(0, :cut(1))
  expect show.running_order() == [2, 0]
}

test "a swap has to leave the larger of the dancer's minimum and the costume's time" {
  (costume, needed) = each((blue, u32(60)), (tutu, u32(90)))
  for gap in [needed - 1, needed] {
    var show = open_show([dance([(ava, red)]), dance([], gap), dance([]), dance([(ava, costume)])])
    if gap < needed {
      expect show.decide(0, :swap(trade(2, 3))) fails :too_little_changing_time
    } else {
      show.decide(0, :swap(trade(2, 3)))
    }
  }
}

test "a swap can't rush a child who's in neither dance" {
  var show = open_show([dance([(ava, red)]), dance([]), dance([(ava, blue)]), dance([], 59)])
  expect show.decide(0, :swap(trade(1, 3))) fails :too_little_changing_time
}

test "a postponed dance can't crowd a child's following one, unless the costume is the same" {
  var changing = dressed_show([dance([(ava, red)]), dance([]), dance([(ava, blue)])])
  expect changing.decide(0, :swap(trade(0, 1))) fails :too_little_changing_time
  var staying = dressed_show([dance([(ava, red)]), dance([]), dance([(ava, red)])])
  staying.decide(0, :swap(trade(0, 1)))
}

test "changing time counts from when a dance really ended" {
  var show =
    open_show([dance([(ava, red)]), dance([(bea, red)]), dance([(ava, blue)])], missing: [bea])
  show.report(130, :dance_ended(0))
  expect show.decide(189, :swap(trade(1, 2))) fails :too_little_changing_time
  show.decide(190, :swap(trade(1, 2)))
}

test "a change that's already too tight may stay so, but can't get tighter or turn around" {
  var show = dressed_show([
    dance([(ava, red)]),
    dance([], 40),
    dance([(ava, blue)]),
    dance([], 39),
    dance([], 40),
  ])
  expect show.decide(0, :swap(trade(1, 3))) fails :too_little_changing_time
  expect show.decide(0, :swap(trade(0, 2))) fails :too_little_changing_time
  show.decide(0, :swap(trade(1, 4)))
}

test "a swap may lengthen a tight change without curing it" {
  var show = dressed_show([
    dance([(ava, red)]),
    dance([(ava, red)], 40),
    dance([(ava, blue)]),
    dance([]),
    dance([], 40),
  ])
  show.decide(0, :swap(trade(1, 4)))
  expect show.forecast().starts[2].wait() == 20
}

test "a cut calls off a change, unless the child's next dance has the same costume" {
  var show = open_show([
    dance([(ava, red)]),
    dance([(dot, red)]),
    dance([(ava, blue)]),
    dance([(ava, blue)]),
  ])
  show.report(100, :dance_ended(0))
  show.decide(110, :cut(2))
  expect show.calls() == [dress(ava, 3, blue, due: 130), go_on(dot, 1)]
  show.decide(120, :cut(3))
  expect show.calls() == [go_on(dot, 1)]
}
