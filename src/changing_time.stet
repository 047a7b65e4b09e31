// Whether a swap leaves every child the time that she needs to change.
part arriving_in_time, sent_back, swap_plan

import ./child { Child }
import ./floor { Floor }
import ./recital { CostumeId, DanceId, DancerId, Planned, Recital, Role, Time }
import ./roster { Roster }
import ./running_order { has_no_repeats }
import ./stage { Timeline }

// Every costume change that's still to come in `after` has the dancer's minimum and the costume's
// dressing time. The only exception is one that was just as short, or shorter, in `before`.
pub spec fn preserves_changing_times(
  recital: Recital,
  timeline: Timeline,
  before: [DanceId],
  after: [DanceId],
) -> Bool {
  every later in timeline.endings.size..after.size {
    every earlier in 0..later {
      is_preserved(recital, timeline, before, after, earlier, later)
    }
  }
}

// A child who's dressed or dressing for her next dance in `before`, and whose next dance in `after`
// has another costume, has her whole changing time between now and that dance.
pub spec fn leaves_time_to_change_again(
  recital: Recital,
  timeline: Timeline,
  children: [Child],
  now: Time,
  before: [DanceId],
  after: [DanceId],
) -> Bool {
  every position in timeline.endings.size..after.size {
    every on in cast_of(recital, after[position]) {
      if is_her_next(recital, timeline, after, position, on.dancer)
          and is_in_another_costume(recital, timeline, children, before, on) {
        is_enough_for(recital, on, start_of(recital, timeline, after, position) - now)
      }
    }
  }
}

// She's backstage, and is in or getting into her next dance's costume, which isn't this role's.
spec fn is_in_another_costume(
  recital: Recital,
  timeline: Timeline,
  children: [Child],
  order: [DanceId],
  on: Role,
) -> Bool {
  child = children.get(on.dancer) else return false
  any position in timeline.endings.size..order.size {
    is_her_next(recital, timeline, order, position, on.dancer)
      and any off in cast_of(recital, order[position]) {
        off.dancer == on.dancer
          and off.costume != on.costume
          and is_backstage_in(child, off.costume)
      }
  }
}

spec fn is_backstage_in(child: Child, costume: CostumeId) -> Bool {
  match child.status {
    :missing | :excused => false
    :waiting => child.wearing == costume
    :called(call) => match call.task {
      :go_on => false
      :line_up => child.wearing == costume
      :dress(change) => child.wearing == costume or change.costume == costume
    }
  }
}

// The dance at this position is the first of hers that hasn't gone on.
spec fn is_her_next(
  recital: Recital,
  timeline: Timeline,
  order: [DanceId],
  position: Int,
  dancer: DancerId,
) -> Bool {
  dances_at(recital, order, position, dancer) and every sooner in timeline.endings.size..position {
    not dances_at(recital, order, sooner, dancer)
  }
}

spec fn dances_at(recital: Recital, order: [DanceId], position: Int, dancer: DancerId) -> Bool {
  order.get(position) is some(id) and any role in cast_of(recital, id) { role.dancer == dancer }
}

spec fn is_preserved(
  recital: Recital,
  timeline: Timeline,
  before: [DanceId],
  after: [DanceId],
  earlier: Int,
  later: Int,
) -> Bool {
  from = after.get(earlier) else return true
  to = after.get(later) else return true
  gap = time_between(recital, timeline, after, earlier, later)
  is_enough(recital, from, to, gap) or had_no_more(recital, timeline, before, from, to, gap)
}

spec fn is_enough(recital: Recital, from: DanceId, to: DanceId, gap: Int) -> Bool {
  every off in cast_of(recital, from) {
    every on in cast_of(recital, to) {
      if off.dancer == on.dancer and off.costume != on.costume { is_enough_for(recital, on, gap) }
    }
  }
}

spec fn is_enough_for(recital: Recital, on: Role, gap: Int) -> Bool {
  recital.dancers.get(on.dancer) is some(dancer)
    and gap >= dancer.min_change
    and recital.costumes.get(on.costume) is some(costume)
    and gap >= costume.dressing_time
}

spec fn had_no_more(
  recital: Recital,
  timeline: Timeline,
  order: [DanceId],
  from: DanceId,
  to: DanceId,
  gap: Int,
) -> Bool {
  any later in timeline.endings.size..order.size {
    any earlier in 0..later {
      order[earlier] == from
        and order[later] == to
        and time_between(recital, timeline, order, earlier, later) <= gap
    }
  }
}

// From the end of the dance at one position to the start of one that hasn't gone on.
spec fn time_between(
  recital: Recital,
  timeline: Timeline,
  order: [DanceId],
  earlier: Int,
  later: Int,
) -> Int {
  end = timeline.endings.get(earlier) else start_of(recital, timeline, order, earlier + 1)
  start_of(recital, timeline, order, later) - end
}

spec fn start_of(recital: Recital, timeline: Timeline, order: [DanceId], position: Int) -> Int {
  if position <= timeline.endings.size { return timeline.free_at }
  start_of(recital, timeline, order, position - 1) + length_at(recital, order, position - 1)
}

spec fn length_at(recital: Recital, order: [DanceId], position: Int) -> Int {
  if order.get(position) is some(id) and recital.dances.get(id) is some(dance) {
    dance.length
  } else {
    0
  }
}

spec fn cast_of(recital: Recital, id: DanceId) -> [Role] {
  if recital.dances.get(id) is some(dance) { dance.cast } else { [] }
}

// Whether a swap leaves every child her changing time, between dances and when she's sent back.
pub fn leaves_changing_time(plan: SwapPlan, floor: Floor, recital: Recital) -> Bool {
  spec children = floor.roster.children

  proved require plan.is_sound(recital) and children.size == recital.dancers.size
  claim result
    == (preserves_changing_times(recital, plan.timeline, plan.before, plan.after)
      and leaves_time_to_change_again(
        recital, plan.timeline, children, floor.now, plan.before, plan.after,
      )
      and spares_those_sent_back(
        recital, plan.timeline, children, floor.sent_back, plan.before, plan.after,
      ))

  not squeezes_a_change(plan, recital)
    and not sends_someone_back_too_late(plan, floor, recital)
    and not hurries_someone_sent_back(plan, floor, recital)
}

// Whether a swap leaves two of a child's dances too close, and closer than they were.
fn squeezes_a_change(plan: SwapPlan, recital: Recital) -> Bool {
  proved require plan.is_sound(recital)
  claim result == not preserves_changing_times(recital, plan.timeline, plan.before, plan.after)

  after = plan.after
  for later in plan.timeline.endings.size..after.size {
    invariant every on in plan.timeline.endings.size..later {
      every off in 0..on {
        is_preserved(recital, plan.timeline, plan.before, after, off, on)
      }
    }

    for earlier in 0..later {
      invariant every off in 0..earlier {
        is_preserved(recital, plan.timeline, plan.before, after, off, later)
      }

      gap = plan.slots_after[later].start - plan.slots_after[earlier].end
      was_earlier = plan.position_before(earlier)
      was_later = plan.position_before(later)
      is_no_shorter = was_earlier < was_later
        and gap >= plan.slots_before[was_later].start - plan.slots_before[was_earlier].end
      prove is_no_shorter
        == had_no_more(recital, plan.timeline, plan.before, after[earlier], after[later], gap)
      if not is_no_shorter and rushes_someone(recital, after[earlier], after[later], gap) {
        return true
      }
    }
  }

  false
}

fn rushes_someone(recital: Recital, from: DanceId, to: DanceId, gap: Int) -> Bool {
  proved require recital.is_valid() and recital.has_dances([from, to])
  claim result == not is_enough(recital, from, to, gap)

  recital.dances[to].cast.any(on => {
    gap < recital.changing_time(on)
      and recital.dances[from].cast.any(
        off => off.dancer == on.dancer and off.costume != on.costume
      )
  })
}

// Whether a new order sends a child who's dressed, or dressing, back to change in too little time.
fn sends_someone_back_too_late(plan: SwapPlan, floor: Floor, recital: Recital) -> Bool {
  proved require plan.is_sound(recital) and floor.roster.children.size == recital.dancers.size
  claim result == not leaves_time_to_change_again(
    recital, plan.timeline, floor.roster.children, floor.now, plan.before, plan.after,
  )

  for position in plan.timeline.endings.size..plan.after.size {
    for on in recital.dances[plan.after[position]].cast {
      if plan.slots_after[position].start - floor.now < recital.changing_time(on)
          and next_position(recital, plan.timeline, plan.after, on.dancer) == position
          and must_change_again(recital, plan.timeline, floor.roster.children, plan.before, on) {
        return true
      }
    }
  }

  false
}

// Whether she's dressed or dressing for her next dance in `order`, and `on` needs another costume.
fn must_change_again(
  recital: Recital,
  timeline: Timeline,
  children: [Child],
  order: [DanceId],
  on: Role,
) -> Bool {
  proved require recital.has_dances(order) and 0 <= on.dancer < children.size
  claim result == is_in_another_costume(recital, timeline, children, order, on)

  position = next_position(recital, timeline, order, on.dancer) else return false
  recital.dances[order[position]].cast.any(off => {
    off.dancer == on.dancer
      and off.costume != on.costume
      and children[on.dancer].is_dressed_or_dressing(off.costume)
  })
}

// The position of a child's first dance that hasn't gone on.
fn next_position(recital: Recital, timeline: Timeline, order: [DanceId], dancer: DancerId) -> Int? {
  proved require recital.has_dances(order)

  for position in timeline.endings.size..order.size {
    if recital.dances[order[position]].cast.any(role => role.dancer == dancer) { return position }
  }

  none
}
