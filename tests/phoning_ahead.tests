// A late child who isn't needed for a while has no say in the swap for another child's change.
import ./gala { ava, bea, cy, di, gala, number, opened, tails }
import ./shows { expected, trade }
import /src/samples { pinned }

test "reporting a late child's time doesn't stop a swap that's needed well before her dance" {
  var recital = gala([
    pinned(number([bea])),
    number([bea], tails),
    number([cy]),
    number([di]),
    number([cy]),
    number([ava]),
    number([di]),
    pinned(number([cy])),
  ])
  recital.dancers[bea].min_change = 120

  var show = opened(recital, absent: [ava])
  show.report(1010, :tick)
  expect show.proposal()?.remedy == :swap(trade(1, 2))

  (at, solo_starts) = each((u32(1900), 1960), (u32(1950), 2010))
  show.report(1010, expected(ava, at))
  expect show.proposal()?.remedy == :swap(trade(1, 2))

  starts = show.forecast().starts
  expect starts[0].at == 1270 and starts[4].at == solo_starts
}
