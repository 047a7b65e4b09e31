// Which swaps are allowed. The same check is made when one is proposed and when it's approved.
import ./changing_time {
  SentBack, allows_swap, child_made_late, is_sent_back, leaves_time_to_change_again,
  preserves_changing_times, sent_back_from, spares_those_expected, spares_those_sent_back,
}
import ./floor { Floor }
import ./recital { CostumeId, DanceId, DancerId, Recital, Role }
import ./refusal { Refusal }

// Two dances trade places. Since it names which goes later, approving it twice can't undo it.
pub data Swap { postpone: DanceId, bring_forward: DanceId }

// Each of the two dances is where the other was, and every other dance is where it was.
pub spec fn trades_only(swap: Swap, before: [DanceId], after: [DanceId]) -> Bool {
  after.size == before.size and every position, id in before {
    after[position]
      == if id == swap.postpone {
        swap.bring_forward
      } else if id == swap.bring_forward {
        swap.postpone
      } else {
        id
      }
  }
}

pub spec fn leaves_pinned_in_place(recital: Recital, before: [DanceId], after: [DanceId]) -> Bool {
  every position, id in before {
    if recital.dances.get(id) is some(dance) and dance.is_pinned { after.get(position) == id }
  }
}

// Both dances are still to come, and trading them rushes no child, makes none late and moves no
// pinned number.
pub spec fn is_harmless(swap: Swap, floor: Floor, recital: Recital) -> Bool {
  before = floor.order.dances
  first = before.find(swap.postpone) else return false
  second = before.find(swap.bring_forward) else return false
  after = before.swapped(first, second)
  timeline = floor.stage.timeline(floor.now)
  floor.stage.started() <= first < second
    and leaves_pinned_in_place(recital, before, after)
    and preserves_changing_times(recital, timeline, before, after)
    and leaves_time_to_change_again(
      recital, timeline, floor.roster.children, floor.now, before, after,
    )
    and spares_those_sent_back(
      recital, timeline, floor.roster.children, floor.sent_back, before, after,
    )
    and spares_those_expected(
      recital, timeline, floor.roster, floor.now, swap.bring_forward, before, after,
    )
}

// A child's record is new if the change of order sends her back, and otherwise is as it was.
pub spec fn is_noted_if_sent_back(
  floor: Floor,
  recital: Recital,
  before: [DanceId],
  after: [DanceId],
  dancer: DancerId,
  record: SentBack?,
) -> Bool {
  timeline = floor.stage.timeline(floor.now)
  children = floor.roster.children
  if any costume: CostumeId {
    is_sent_back(recital, timeline, children, before, after, Role { dancer, costume })
  } {
    record is some(sent)
      and sent.at == floor.now
      and is_sent_back(recital, timeline, children, before, after, Role {
        dancer,
        costume: sent.from,
      })
  } else {
    record == floor.sent_back.get(dancer)
  }
}

// Returns the two dances' positions.
pub fn check_swap(swap: Swap, floor: Floor, recital: Recital) -> (Int, Int) fails Refusal {
  proved require floor.is_sound(recital)
  claim succeeds == is_harmless(swap, floor, recital)

  first = floor.upcoming_position(swap.postpone)
  second = floor.upcoming_position(swap.bring_forward)
  if first >= second { fail :not_in_that_order }
  if recital.dances[swap.postpone].is_pinned { fail :pinned(swap.postpone) }
  if recital.dances[swap.bring_forward].is_pinned { fail :pinned(swap.bring_forward) }

  timeline = floor.stage.timeline(floor.now)
  children = floor.roster.children
  order = floor.order.dances
  if not allows_swap(
    recital, timeline, children, floor.sent_back, floor.now, order, first, second,
  ) {
    fail :too_little_changing_time
  }

  late = child_made_late(recital, timeline, floor.roster, floor.now, order, first, second)
  if late is some(dancer) { fail :not_in_time(dancer) }

  (first, second)
}

// Call this with the order as it was, and before the calls are brought up to date.
pub fn note_who_is_sent_back(edit floor: Floor, recital: Recital, before: [DanceId]) {
  proved require recital.is_valid() and floor.roster.children.size == recital.dancers.size
  proved require recital.has_dances(before) and recital.has_dances(floor.order.dances)
  claim every dancer in 0..floor.roster.children.size {
    is_noted_if_sent_back(
      old floor,
      recital,
      before,
      floor.order.dances,
      dancer,
      floor.sent_back.get(dancer),
    )
  }

  timeline = floor.stage.timeline(floor.now)
  costumes = sent_back_from(recital, timeline, floor.roster.children, before, floor.order.dances)
  for dancer, costume in costumes {
    invariant every other in dancer..floor.roster.children.size {
      floor.sent_back.get(other) == (old floor.sent_back).get(other)
    }

    if costume is some(from) { floor.sent_back[dancer] = SentBack { at: floor.now, from } }
  }
}
