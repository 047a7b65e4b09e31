import /tests/studio { dance, studio }

test "a swap moves two dances, and a cut closes the gap" {
  var order = RunningOrder.new(studio(List.filled(4, dance([]))))
  expect order.dances == [0, 1, 2, 3]
  order.swap(0, 2)
  expect order.dances == [2, 1, 0, 3]
  order.cut(0)
  expect order.dances == [1, 0, 3] and order.is_cut == [false, false, true, false]
}
