// Whom a swap, a cut or a restore sends back to change, and the time that swaps have to leave her.
part of changing_time

// When a child was last sent back, and the costume that she was in or getting into.
pub data SentBack { at: Time, from: CostumeId }

// She's in or getting into this costume for her next dance, and the new order gives her a next
// dance in another.
spec fn is_sent_back(
  recital: Recital,
  timeline: Timeline,
  children: [Child],
  before: [DanceId],
  after: [DanceId],
  role: Role,
) -> Bool {
  children.get(role.dancer) is some(child)
    and is_backstage_in(child, role.costume)
    and is_her_next_role(recital, timeline, before, role)
    and not is_her_next_role(recital, timeline, after, role)
    and any position in timeline.endings.size..after.size {
      is_her_next(recital, timeline, after, position, role.dancer)
    }
}

// A child who's dressed or dressing for her next dance in `before`, and whose next dance in `after`
// has another costume, has her whole changing time between now and that dance.
pub spec fn leaves_time_to_change_again(
  recital: Recital,
  timeline: Timeline,
  children: [Child],
  now: Time,
  before: [DanceId],
  after: [DanceId],
) -> Bool {
  every position in timeline.endings.size..after.size {
    every on in cast_of(recital, after[position]) {
      if is_her_next(recital, timeline, after, position, on.dancer)
          and is_in_another_costume(recital, timeline, children, before, on) {
        is_enough_for(recital, on, start_of(recital, timeline, after, position) - now)
      }
    }
  }
}

// She's backstage, and is in or getting into her next dance's costume, which isn't this role's.
spec fn is_in_another_costume(
  recital: Recital,
  timeline: Timeline,
  children: [Child],
  order: [DanceId],
  on: Role,
) -> Bool {
  child = children.get(on.dancer) else return false
  any position in timeline.endings.size..order.size {
    is_her_next(recital, timeline, order, position, on.dancer)
      and any off in cast_of(recital, order[position]) {
        off.dancer == on.dancer
          and off.costume != on.costume
          and is_backstage_in(child, off.costume)
      }
  }
}

spec fn is_backstage_in(child: Child, costume: CostumeId) -> Bool {
  match child.status {
    :missing | :excused => false
    :waiting => child.wearing == costume
    :called(call) => match call.task {
      :go_on => false
      :line_up => child.wearing == costume
      :dress(change) => child.wearing == costume or change.costume == costume
    }
  }
}

// A child who has been sent back has her whole changing time between then and her next dance in
// `after`. The only exception is one who had no longer, for the same costume, in `before`.
pub spec fn spares_those_sent_back(
  recital: Recital,
  timeline: Timeline,
  children: [Child],
  sent_back: Map<DancerId, SentBack>,
  before: [DanceId],
  after: [DanceId],
) -> Bool {
  every position in timeline.endings.size..after.size {
    every on in cast_of(recital, after[position]) {
      if sent_back.get(on.dancer) is some(sent)
          and is_her_next(recital, timeline, after, position, on.dancer)
          and not is_in_old_costume_for(on, sent, children) {
        due = start_of(recital, timeline, after, position)
        is_enough_for(recital, on, due - sent.at) or is_due_by(recital, timeline, before, on, due)
      }
    }
  }
}

// This role is in the costume that she was sent back from, and she has that on.
spec fn is_in_old_costume_for(on: Role, sent: SentBack, children: [Child]) -> Bool {
  on.costume == sent.from and children.get(on.dancer) is some(child) and child.wearing == sent.from
}

spec fn is_her_next_role(
  recital: Recital,
  timeline: Timeline,
  order: [DanceId],
  role: Role,
) -> Bool {
  any position in timeline.endings.size..order.size {
    is_her_next(recital, timeline, order, position, role.dancer)
      and cast_of(recital, order[position]).has(role)
  }
}

// It's her next role, and its dance is due on no later than this.
spec fn is_due_by(
  recital: Recital,
  timeline: Timeline,
  order: [DanceId],
  role: Role,
  due: Int,
) -> Bool {
  any position in timeline.endings.size..order.size {
    is_her_next(recital, timeline, order, position, role.dancer)
      and cast_of(recital, order[position]).has(role)
      and start_of(recital, timeline, order, position) <= due
  }
}

// A child's record is new if the change of order sends her back, and otherwise is as it was.
pub spec fn is_noted_if_sent_back(
  floor: Floor,
  recital: Recital,
  before: [DanceId],
  after: [DanceId],
  dancer: DancerId,
  record: SentBack?,
) -> Bool {
  timeline = floor.stage.timeline(floor.now)
  children = floor.roster.children
  if any costume: CostumeId {
    is_sent_back(recital, timeline, children, before, after, Role { dancer, costume })
  } {
    record is some(sent)
      and sent.at == floor.now
      and is_sent_back(recital, timeline, children, before, after, Role {
        dancer,
        costume: sent.from,
      })
  } else {
    record == floor.sent_back.get(dancer)
  }
}

// The costume that a change of order sends a child back from, if it does.
fn sent_back_from(child: Child, was: NextRole?, next: NextRole?) -> CostumeId? {
  from = try was?.costume
  to = try next?.costume
  if from != to and child.is_dressed_or_dressing(from) { from } else { none }
}

// Call this with the order as it was, and before the calls are brought up to date.
pub fn note_who_is_sent_back(edit floor: Floor, recital: Recital, before: [DanceId]) {
  proved require recital.is_valid() and floor.roster.children.size == recital.dancers.size
  proved require recital.has_dances(before) and recital.has_dances(floor.order.dances)
  claim every dancer in 0..floor.roster.children.size {
    is_noted_if_sent_back(
      old floor,
      recital,
      before,
      floor.order.dances,
      dancer,
      floor.sent_back.get(dancer),
    )
  }

  roles = NextRoles.new(recital, floor.stage.timeline(floor.now), before, floor.order.dances)
  for dancer, child in floor.roster.children {
    invariant every other in dancer..floor.roster.children.size {
      floor.sent_back.get(other) == (old floor.sent_back).get(other)
    }

    from = sent_back_from(child, roles.before[dancer], roles.after[dancer]) else continue
    floor.sent_back[dancer] = SentBack { at: floor.now, from }
  }
}

// A child counts as sent back only until she next goes on.
pub fn forget_those_on_stage(edit sent_back: Map<DancerId, SentBack>, children: [Child]) {
  claim every dancer, child in children {
    sent_back.get(dancer) == if child.is_on_stage() { none } else { (old sent_back).get(dancer) }
  }

  sent_back.retain((dancer, _) => children.get(dancer) is some(child) and not child.is_on_stage())
}

// Whether a swap sends a child back with less than her changing time from now.
fn sends_someone_back_too_late(
  plan: SwapPlan,
  roles: NextRoles,
  floor: Floor,
  recital: Recital,
) -> Bool {
  proved require plan.is_sound(recital) and roles.are_for(plan, recital)
  proved require floor.roster.children.size == recital.dancers.size
  claim result == not leaves_time_to_change_again(
    recital, plan.timeline, floor.roster.children, floor.now, plan.before, plan.after,
  )

  for dancer, child in floor.roster.children {
    next = roles.after[dancer] else continue
    if sent_back_from(child, roles.before[dancer], next) is none { continue }

    due = plan.slots_after[next.position].start
    if due - floor.now < recital.changing_time(Role { dancer, costume: next.costume }) {
      return true
    }
  }

  false
}

// Whether a swap takes time that she needs from a child who has already been sent back.
fn hurries_someone_sent_back(
  plan: SwapPlan,
  roles: NextRoles,
  floor: Floor,
  recital: Recital,
) -> Bool {
  proved require plan.is_sound(recital) and roles.are_for(plan, recital)
  proved require floor.roster.children.size == recital.dancers.size
  claim result == not spares_those_sent_back(
    recital, plan.timeline, floor.roster.children, floor.sent_back, plan.before, plan.after,
  )

  for dancer, child in floor.roster.children {
    sent = floor.sent_back.get(dancer) else continue
    next = roles.after[dancer] else continue
    if next.costume == sent.from and child.wearing == sent.from { continue }

    due = plan.slots_after[next.position].start
    is_no_sooner = roles.before[dancer] is some(was)
      and was.costume == next.costume
      and plan.slots_before[was.position].start <= due
    needed = recital.changing_time(Role { dancer, costume: next.costume })
    if due - sent.at < needed and not is_no_sooner { return true }
  }

  false
}
