// Whether a swap leaves each expected child the time to arrive and dress.
part of changing_time

// No expected child is late for the dance that's brought forward. If she's late for another in
// `after`, she was late for it in `before`.
pub spec fn spares_those_expected(
  recital: Recital,
  timeline: Timeline,
  roster: Roster,
  now: Time,
  brought_forward: DanceId,
  before: [DanceId],
  after: [DanceId],
) -> Bool {
  every position in timeline.endings.size..after.size {
    spares_cast_at(recital, timeline, roster, now, brought_forward, before, after, position)
  }
}

spec fn spares_cast_at(
  recital: Recital,
  timeline: Timeline,
  roster: Roster,
  now: Time,
  brought_forward: DanceId,
  before: [DanceId],
  after: [DanceId],
  position: Int,
) -> Bool {
  dance = after.get(position) else return true
  every role in cast_of(recital, dance) {
    if is_late_for(
      recital,
      roster,
      now,
      dance,
      role,
      start_of(recital, timeline, after, position),
    ) {
      dance != brought_forward and any was in timeline.endings.size..before.size {
        before[was] == dance
          and is_late_for(
            recital,
            roster,
            now,
            dance,
            role,
            start_of(recital, timeline, before, was),
          )
      }
    }
  }
}

// She's expected, she isn't excused from this dance, and it's due on before she could be dressed.
spec fn is_late_for(
  recital: Recital,
  roster: Roster,
  now: Time,
  dance: DanceId,
  role: Role,
  due: Int,
) -> Bool {
  roster.arrivals.get(role.dancer) is some(at)
    and at > now
    and not roster.may_miss(role.dancer, dance)
    and recital.costumes.get(role.costume) is some(costume)
    and due - at < costume.dressing_time
}

// The lowest-numbered expected child who'd be late, if the dances at two positions traded places,
// for the one that's brought forward or for one that she was in time for.
pub fn child_made_late(
  recital: Recital,
  timeline: Timeline,
  roster: Roster,
  now: Time,
  before: [DanceId],
  first: Int,
  second: Int,
) -> DancerId? {
  require timeline.endings.size <= first < second < before.size
  proved require has_no_repeats(before)
  proved require recital.is_valid() and recital.has_dances(before)
  proved require roster.children.size == recital.dancers.size
  spec swapped = before.swapped(first, second)

  claim (result is none)
    == spares_those_expected(recital, timeline, roster, now, before[second], before, swapped)

  var after = copy before
  after.swap(first, second)
  old_slots = plan_slots(recital, timeline, before)
  slots = plan_slots(recital, timeline, after)

  var late = List<DancerId>()
  for position in timeline.endings.size..after.size {
    invariant late.is_empty() == every at in timeline.endings.size..position {
      spares_cast_at(recital, timeline, roster, now, before[second], before, after, at)
    }

    dance = after[position]
    was = position_before_swap(position, first, second)
    made_late = recital.dances[dance].cast.filter(role => {
      is_late(recital, roster, now, dance, role, slots[position].start)
        and (position == first
          or not is_late(recital, roster, now, dance, role, old_slots[was].start))
    })

    prove made_late.is_empty()
      == spares_cast_at(recital, timeline, roster, now, before[second], before, after, position)
    late.append(made_late.map(role => role.dancer))
  }

  late.min()
}

fn is_late(
  recital: Recital,
  roster: Roster,
  now: Time,
  dance: DanceId,
  role: Role,
  due: Planned,
) -> Bool {
  proved require recital.is_known(role) and roster.children.size == recital.dancers.size
  claim result == is_late_for(recital, roster, now, dance, role, due)

  arrives_at = roster.expected_at(role.dancer, now) else return false
  not roster.is_excused(role.dancer, dance)
    and due < arrives_at + recital.costumes[role.costume].dressing_time
}
