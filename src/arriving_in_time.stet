// Whether a swap leaves each expected child the time to arrive and dress.
part of changing_time

// No expected child is late for the dance that's brought forward. If she's late for another in
// `after`, she was late for it in `before`.
pub spec fn spares_those_expected(
  recital: Recital,
  timeline: Timeline,
  roster: Roster,
  now: Time,
  brought_forward: DanceId,
  before: [DanceId],
  after: [DanceId],
) -> Bool {
  every position in timeline.endings.size..after.size {
    every role in cast_of(recital, after[position]) {
      if is_late_at(recital, timeline, roster, now, after, position, role) {
        after[position] != brought_forward and any was in timeline.endings.size..before.size {
          before[was] == after[position]
            and is_late_at(recital, timeline, roster, now, before, was, role)
        }
      }
    }
  }
}

// She's expected, she isn't excused from this position's dance, and it's due on before she's
// dressed.
spec fn is_late_at(
  recital: Recital,
  timeline: Timeline,
  roster: Roster,
  now: Time,
  order: [DanceId],
  position: Int,
  role: Role,
) -> Bool {
  roster.arrivals.get(role.dancer) is some(at)
    and at > now
    and order.get(position) is some(dance)
    and not roster.may_miss(role.dancer, dance)
    and recital.costumes.get(role.costume) is some(costume)
    and start_of(recital, timeline, order, position) < at + costume.dressing_time
}

// The lowest-numbered expected child who'd be late, if the dances at two positions traded places,
// for the one that's brought forward or for one that she was in time for.
pub fn child_made_late(
  recital: Recital,
  timeline: Timeline,
  roster: Roster,
  now: Time,
  before: [DanceId],
  first: Int,
  second: Int,
) -> DancerId? {
  require timeline.endings.size <= first < second < before.size
  proved require has_no_repeats(before)
  proved require recital.is_valid() and recital.has_dances(before)
  proved require roster.children.size == recital.dancers.size
  spec swapped = before.swapped(first, second)

  claim (result is none)
    == spares_those_expected(recital, timeline, roster, now, before[second], before, swapped)

  var after = copy before
  after.swap(first, second)
  old_slots = plan_slots(recital, timeline, before)
  slots = plan_slots(recital, timeline, after)

  var late = List<DancerId>()
  for position in timeline.endings.size..after.size {
    was_due = old_slots[position_before_swap(position, first, second)].start
    for role in recital.dances[after[position]].cast {
      arrives_at = roster.expected_at(role.dancer, now) else continue
      if roster.is_excused(role.dancer, after[position]) { continue }
      dressed_at = arrives_at + recital.costumes[role.costume].dressing_time
      if slots[position].start < dressed_at and (position == first or was_due >= dressed_at) {
        late.push(role.dancer)
      }
    }
  }

  late.min()
}
