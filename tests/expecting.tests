import ./late_show { ava, bea, cy, opening, without_ava }
import ./shows { expected }

test "only an absent child can be expected, and only later than now" {
  var show = without_ava(1100)
  expect show.report(1010, expected(ava, 1010)) fails :not_later_than_now
  expect show.report(1020, expected(ava, 1015)) fails :not_later_than_now
  expect show.report(1010, expected(bea, 1100)) fails :already_here(1)
  expect show.report(1010, expected(cy, 1100)) fails :already_here(2)
  expect show.report(1010, expected(5, 1100)) fails :no_such_dancer(5)

  show.decide(1010, :excuse(bea))
  show.report(1010, expected(bea, 1011))
}

test "expecting a child changes no call, even once her time has come" {
  var told = without_ava(1200), untold = without_ava()
  expect told.calls() == untold.calls()

  now = each(u32(1150), u32(1200), u32(1300))
  told.report(now, :dance_ended(opening))
  untold.report(now, :dance_ended(opening))
  expect told.calls() == untold.calls() and told.stage().activity is :empty
}
