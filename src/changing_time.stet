// Whether a swap leaves every child the time that she needs to change.
part arriving_in_time, next_role, sent_back, swap_plan

import ./child { Child }
import ./floor { Floor }
import ./recital { CostumeId, DanceId, DancerId, Planned, Recital, Role, Time }
import ./roster { Roster }
import ./running_order { has_no_repeats }
import ./stage { Timeline }

// Every costume change that's still to come in `after` has the dancer's minimum and the costume's
// dressing time. The only exception is one that was just as short, or shorter, in `before`.
pub spec fn preserves_changing_times(
  recital: Recital,
  timeline: Timeline,
  before: [DanceId],
  after: [DanceId],
) -> Bool {
  every later in timeline.endings.size..after.size {
    every earlier in 0..later {
      is_preserved(recital, timeline, before, after, earlier, later)
    }
  }
}

spec fn is_preserved(
  recital: Recital,
  timeline: Timeline,
  before: [DanceId],
  after: [DanceId],
  earlier: Int,
  later: Int,
) -> Bool {
  from = after.get(earlier) else return true
  to = after.get(later) else return true
  gap = time_between(recital, timeline, after, earlier, later)
  is_enough(recital, from, to, gap) or had_no_more(recital, timeline, before, from, to, gap)
}

spec fn is_enough(recital: Recital, from: DanceId, to: DanceId, gap: Int) -> Bool {
  every off in cast_of(recital, from) {
    every on in cast_of(recital, to) {
      if off.dancer == on.dancer and off.costume != on.costume { is_enough_for(recital, on, gap) }
    }
  }
}

spec fn is_enough_for(recital: Recital, on: Role, gap: Int) -> Bool {
  recital.dancers.get(on.dancer) is some(dancer)
    and gap >= dancer.min_change
    and recital.costumes.get(on.costume) is some(costume)
    and gap >= costume.dressing_time
}

spec fn had_no_more(
  recital: Recital,
  timeline: Timeline,
  order: [DanceId],
  from: DanceId,
  to: DanceId,
  gap: Int,
) -> Bool {
  any later in timeline.endings.size..order.size {
    any earlier in 0..later {
      order[earlier] == from
        and order[later] == to
        and time_between(recital, timeline, order, earlier, later) <= gap
    }
  }
}

// From the end of the dance at one position to the start of one that hasn't gone on.
spec fn time_between(
  recital: Recital,
  timeline: Timeline,
  order: [DanceId],
  earlier: Int,
  later: Int,
) -> Int {
  end = timeline.endings.get(earlier) else start_of(recital, timeline, order, earlier + 1)
  start_of(recital, timeline, order, later) - end
}

spec fn start_of(recital: Recital, timeline: Timeline, order: [DanceId], position: Int) -> Int {
  if position <= timeline.endings.size { return timeline.free_at }
  start_of(recital, timeline, order, position - 1) + length_at(recital, order, position - 1)
}

spec fn length_at(recital: Recital, order: [DanceId], position: Int) -> Int {
  if order.get(position) is some(id) and recital.dances.get(id) is some(dance) {
    dance.length
  } else {
    0
  }
}

spec fn cast_of(recital: Recital, id: DanceId) -> [Role] {
  if recital.dances.get(id) is some(dance) { dance.cast } else { [] }
}

// Whether a swap leaves every child her changing time, between dances and when she's sent back.
pub fn leaves_changing_time(plan: SwapPlan, floor: Floor, recital: Recital) -> Bool {
  spec children = floor.roster.children

  proved require plan.is_sound(recital) and children.size == recital.dancers.size
  claim result
    == (preserves_changing_times(recital, plan.timeline, plan.before, plan.after)
      and leaves_time_to_change_again(
        recital, plan.timeline, children, floor.now, plan.before, plan.after,
      )
      and spares_those_sent_back(
        recital, plan.timeline, children, floor.sent_back, plan.before, plan.after,
      ))

  if squeezes_a_change(plan, recital) { return false }
  roles = NextRoles.new(recital, plan.timeline, plan.before, plan.after)
  not sends_someone_back_too_late(plan, roles, floor, recital)
    and not hurries_someone_sent_back(plan, roles, floor, recital)
}

// Whether a swap leaves two of a child's dances too close, and closer than they were.
fn squeezes_a_change(plan: SwapPlan, recital: Recital) -> Bool {
  proved require plan.is_sound(recital)
  claim result == not preserves_changing_times(recital, plan.timeline, plan.before, plan.after)

  SwapPlan { timeline, before, after, slots_before, slots_after, .. } = plan
  for later in timeline.endings.size..after.size {
    invariant every on in timeline.endings.size..later {
      every off in 0..on { is_preserved(recital, timeline, before, after, off, on) }
    }

    was_later = plan.position_before(later)
    due = slots_after[later].start
    was_due = slots_before[was_later].start
    for earlier in 0..later {
      invariant every off in 0..earlier {
        is_preserved(recital, timeline, before, after, off, later)
      }

      gap = due - slots_after[earlier].end
      was_earlier = plan.position_before(earlier)
      is_no_shorter = was_earlier < was_later and gap >= was_due - slots_before[was_earlier].end
      prove is_no_shorter
        == had_no_more(recital, timeline, before, after[earlier], after[later], gap)
      if not is_no_shorter and rushes_someone(recital, after[earlier], after[later], gap) {
        return true
      }
    }
  }

  false
}

fn rushes_someone(recital: Recital, from: DanceId, to: DanceId, gap: Int) -> Bool {
  proved require recital.is_valid() and recital.has_dances([from, to])
  claim result == not is_enough(recital, from, to, gap)

  recital.dances[to].cast.any(on => {
    gap < recital.changing_time(on)
      and recital.dances[from].cast.any(
        off => off.dancer == on.dancer and off.costume != on.costume
      )
  })
}
