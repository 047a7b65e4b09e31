// Which swaps are allowed. The same check is made when one is proposed and when it's approved.
import ./changing_time {
  SwapPlan, child_made_late, leaves_changing_time, leaves_time_to_change_again,
  preserves_changing_times, spares_those_expected, spares_those_sent_back,
}
import ./floor { Floor }
import ./recital { DanceId, Recital }
import ./refusal { Refusal }

// Two dances trade places. Since it names which goes later, approving it twice can't undo it.
pub data Swap { postpone: DanceId, bring_forward: DanceId }

// Each of the two dances is where the other was, and every other dance is where it was.
pub spec fn trades_only(swap: Swap, before: [DanceId], after: [DanceId]) -> Bool {
  after.size == before.size and every position, id in before {
    after[position]
      == if id == swap.postpone {
        swap.bring_forward
      } else if id == swap.bring_forward {
        swap.postpone
      } else {
        id
      }
  }
}

pub spec fn leaves_pinned_in_place(recital: Recital, before: [DanceId], after: [DanceId]) -> Bool {
  every position, id in before {
    if recital.dances.get(id) is some(dance) and dance.is_pinned { after.get(position) == id }
  }
}

// Both dances are still to come, and trading them rushes no child, makes none late and moves no
// pinned number.
pub spec fn is_harmless(swap: Swap, floor: Floor, recital: Recital) -> Bool {
  before = floor.order.dances
  first = before.find(swap.postpone) else return false
  second = before.find(swap.bring_forward) else return false
  after = before.swapped(first, second)
  timeline = floor.stage.timeline(floor.now)
  floor.stage.started() <= first < second
    and leaves_pinned_in_place(recital, before, after)
    and preserves_changing_times(recital, timeline, before, after)
    and leaves_time_to_change_again(
      recital, timeline, floor.roster.children, floor.now, before, after,
    )
    and spares_those_sent_back(
      recital, timeline, floor.roster.children, floor.sent_back, before, after,
    )
    and spares_those_expected(
      recital, timeline, floor.roster, floor.now, swap.bring_forward, before, after,
    )
}

// Returns the two dances' positions.
pub fn check_swap(swap: Swap, floor: Floor, recital: Recital) -> (Int, Int) fails Refusal {
  proved require floor.is_sound(recital)
  claim succeeds == is_harmless(swap, floor, recital)

  first = floor.upcoming_position(swap.postpone)
  second = floor.upcoming_position(swap.bring_forward)
  if first >= second { fail :not_in_that_order }
  if recital.dances[swap.postpone].is_pinned { fail :pinned(swap.postpone) }
  if recital.dances[swap.bring_forward].is_pinned { fail :pinned(swap.bring_forward) }

  plan = SwapPlan.new(floor, recital, first, second)
  if not leaves_changing_time(plan, floor, recital) { fail :too_little_changing_time }
  if child_made_late(plan, floor, recital) is some(dancer) { fail :not_in_time(dancer) }

  (first, second)
}
