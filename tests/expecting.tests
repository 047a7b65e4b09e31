import ./shows { excuse_from, expected, trade }
import ./studio { ava, bea, cape, cy, dance, di, leotard, mixed_dance, opened, studio }
import ./without_ava { finale, hoops, jig, opening, solo, swans, waltz, without_ava }

test "only an absent child can be expected, and only later than now" {
  var show = without_ava(1100)
  expect show.report(1010, expected(ava, 1010)) fails :not_later_than_now
  expect show.report(1020, expected(ava, 1015)) fails :not_later_than_now
  expect show.report(1010, expected(bea, 1100)) fails :already_here(1)
  expect show.report(1010, expected(cy, 1100)) fails :already_here(2)
  expect show.report(1010, expected(6, 1100)) fails :no_such_dancer(6)

  show.decide(1010, :excuse(bea))
  show.report(1010, expected(bea, 1011))
}

test "expecting a child changes no call, even once her time has come" {
  var told = without_ava(1200), untold = without_ava()
  expect told.calls() == untold.calls()

  now = each(u32(1150), u32(1200), u32(1300))
  told.report(now, :dance_ended(opening))
  untold.report(now, :dance_ended(opening))
  expect told.calls() == untold.calls() and told.stage().activity is :empty
}

test "a dance can be brought forward only if she'd be in time for it, or is excused" {
  var in_time = without_ava(1390)
  in_time.decide(1020, :swap(trade(hoops, solo)))

  // At 2000 she's late for it already.
  var late = without_ava(each(u32(1391), u32(2000)))
  expect late.decide(1020, :swap(trade(hoops, solo))) fails :not_in_time(0)
  late.decide(1020, excuse_from(ava, swans))
  expect late.decide(1020, :swap(trade(hoops, solo))) fails :not_in_time(0)
  late.decide(1020, each(excuse_from(ava, solo), :excuse(ava)))
  late.decide(1020, :swap(trade(hoops, solo)))
}

test "a swap can't make her late for a dance in between, but she may be late for it already" {
  var in_time = without_ava(1540), late = without_ava(1541)
  expect in_time.decide(1020, :swap(trade(hoops, waltz))) fails :not_in_time(0)
  late.decide(1020, :swap(trade(hoops, waltz)))
}

test "a time that lapses in the second of the swap doesn't stop it" {
  var show = without_ava(1100)
  expect show.decide(1099, :swap(trade(swans, solo))) fails :not_in_time(0)
  show.decide(1100, :swap(trade(swans, solo)))
}

test "the refusal names the lowest-numbered child, even if another's dance is sooner" {
  var show = without_ava(1540)
  show.report(1010, :went_missing(di))
  show.report(1010, expected(di, 1400))
  expect show.decide(1020, :swap(trade(hoops, waltz))) fails :not_in_time(0)
  show.report(1020, expected(ava, 1100))
  expect show.decide(1020, :swap(trade(hoops, waltz))) fails :not_in_time(3)
}

test "any other reason to refuse a swap comes first" {
  var late = without_ava(2000)
  expect late.decide(1020, :swap(trade(jig, finale))) fails :pinned(6)

  dances = [dance([bea]), dance([]), mixed_dance([(ava, leotard), (bea, cape)])]
  var tight = opened(studio(dances), absent: [ava])
  tight.report(1000, expected(ava, 1200))
  expect tight.decide(1000, :swap(trade(1, 2))) fails :too_little_changing_time
}
