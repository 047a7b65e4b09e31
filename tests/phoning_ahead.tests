// A late child who isn't needed for a while has no say in the swap for another child's change.
import random
import ./shows { excuse_from, expected, trade }
import ./studio { ava, bea, cy, dance, di, opened, pinned, studio, tails }
import /backstage { Show }
import /src/swaps { Swap }

test "reporting a late child's time doesn't stop a swap that's needed well before her dance" {
  var recital = studio([
    pinned(dance([bea])),
    dance([bea], tails),
    dance([cy]),
    dance([di]),
    dance([cy]),
    dance([ava]),
    dance([di]),
    pinned(dance([cy])),
  ])
  recital.dancers[bea].min_change = 120

  var show = opened(recital, absent: [ava])
  show.report(1010, :tick)
  expect show.proposal()?.remedy == :swap(trade(1, 2))

  (at, solo_starts) = each((u32(1900), 1960), (u32(1950), 2010))
  show.report(1010, expected(ava, at))
  expect show.proposal()?.remedy == :swap(trade(1, 2))

  starts = show.forecast().starts
  expect starts[0].at == 1270 and starts[4].at == solo_starts
}

// Swapping dances 1 and 2 would end Bea's wait of 60 seconds. Ava shares the dance at this place
// with Cy, and would be dressed for it just as it goes on without that swap.
fn with_ava_due_at(place: Int) -> Show {
  var dances = [pinned(dance([bea])), dance([bea], tails)] + List.filled(5, dance([di]))
  dances[place] = pinned(dance([ava, cy]))
  var show = opened(studio(dances), absent: [ava])
  show.report(1000, expected(ava, u32(1000 + 150 * place)))
  show
}

test "a late child's wait still counts against a swap if her dance is within three places" {
  expect with_ava_due_at(4).proposal()?.remedy == :announce(60)
  expect with_ava_due_at(5).proposal()?.remedy == :swap(trade(1, 2))
}

test "it also counts if she's excused, and would arrive in time to hold the dance up" {
  var show = with_ava_due_at(5)
  show.decide(1000, each(excuse_from(ava, 5), :excuse(ava)))
  expect show.proposal()?.remedy == :announce(60)
}

// The swaps that are proposed, as each is declined in turn, for the dances before this one.
fn swaps_offered(take show: Show, before: Int) -> List<Swap> {
  var swaps = List<Swap>()
  while show.proposal() is some(proposal)
      and proposal.remedy is :swap(swap)
      and proposal.trouble.dance < before {
    swaps.push(swap)
    show.decide(1000, :decline(swap))
  }

  swaps
}

test "her time changes no swap, or their ranking, for a change more than three places before hers" {
  var rng = random.new(each(0..2000))
  var dances = List.filled_by(10, _ => {
    dance([bea + rng.below(3)], rng.below(2), length: u32(30 + 30 * rng.below(5)))
  })

  solo = 5 + rng.below(4)
  dances[solo] = dance([ava])
  var recital = studio(dances)
  for dancer in ava..=di { recital.dancers[dancer].min_change = u32(60 * rng.below(4)) }

  untold = opened(recital, absent: [ava])
  var told = copy untold
  told.report(1000, expected(ava, u32(1200 + 10 * rng.below(90))))
  expect swaps_offered(told, before: solo - 3) == swaps_offered(untold, before: solo - 3)
}
