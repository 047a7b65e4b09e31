// Whether a swap leaves each expected child the time to arrive and dress.
part of changing_time

// No expected child is late for the dance that's brought forward. If she's late for another in
// `after`, she was late for it in `before`.
pub spec fn spares_those_expected(
  recital: Recital,
  timeline: Timeline,
  roster: Roster,
  now: Time,
  brought_forward: DanceId,
  before: [DanceId],
  after: [DanceId],
) -> Bool {
  every position in timeline.endings.size..after.size {
    spares_cast_at(recital, timeline, roster, now, brought_forward, before, after, position)
  }
}

spec fn spares_cast_at(
  recital: Recital,
  timeline: Timeline,
  roster: Roster,
  now: Time,
  brought_forward: DanceId,
  before: [DanceId],
  after: [DanceId],
  position: Int,
) -> Bool {
  dance = after.get(position) else return true
  every role in cast_of(recital, dance) {
    if is_late_for(
      recital,
      roster,
      now,
      dance,
      role,
      start_of(recital, timeline, after, position),
    ) {
      dance != brought_forward and any was in timeline.endings.size..before.size {
        before[was] == dance
          and is_late_for(
            recital,
            roster,
            now,
            dance,
            role,
            start_of(recital, timeline, before, was),
          )
      }
    }
  }
}

// She's expected, she isn't excused from this dance, and it's due on before she could be dressed.
spec fn is_late_for(
  recital: Recital,
  roster: Roster,
  now: Time,
  dance: DanceId,
  role: Role,
  due: Int,
) -> Bool {
  roster.arrivals.get(role.dancer) is some(at)
    and at > now
    and not roster.may_miss(role.dancer, dance)
    and recital.costumes.get(role.costume) is some(costume)
    and due - at < costume.dressing_time
}

// The lowest-numbered expected child whom a swap would leave late for the dance that it brings
// forward, or for one that she was in time for.
pub fn child_made_late(plan: SwapPlan, floor: Floor, recital: Recital) -> DancerId? {
  spec forward = plan.before[plan.second]

  proved require plan.is_sound(recital) and floor.roster.children.size == recital.dancers.size
  claim (result is none) == spares_those_expected(
    recital, plan.timeline, floor.roster, floor.now, forward, plan.before, plan.after,
  )

  roster = floor.roster
  now = floor.now
  var late = List<DancerId>()
  for position in plan.timeline.endings.size..plan.after.size {
    invariant late.is_empty() == every at in plan.timeline.endings.size..position {
      spares_cast_at(recital, plan.timeline, roster, now, forward, plan.before, plan.after, at)
    }

    dance = plan.after[position]
    due = plan.slots_after[position].start
    was_due = plan.slots_before[plan.position_before(position)].start
    made_late = recital.dances[dance].cast.filter(role => {
      is_late(recital, roster, now, dance, role, due)
        and (position == plan.first or not is_late(recital, roster, now, dance, role, was_due))
    })

    prove made_late.is_empty() == spares_cast_at(
      recital, plan.timeline, roster, now, forward, plan.before, plan.after, position,
    )
    late.append(made_late.map(role => role.dancer))
  }

  late.min()
}

fn is_late(
  recital: Recital,
  roster: Roster,
  now: Time,
  dance: DanceId,
  role: Role,
  due: Planned,
) -> Bool {
  proved require recital.is_known(role) and roster.children.size == recital.dancers.size
  claim result == is_late_for(recital, roster, now, dance, role, due)

  arrives_at = roster.expected_at(role.dancer, now) else return false
  not roster.is_excused(role.dancer, dance)
    and due < arrives_at + recital.costumes[role.costume].dressing_time
}
