// Remembers whom a swap, a cut or a restore has sent back to change, so that no later swap takes
// her time away.
part of changing_time

// When a child was last sent back, and the costume that she was in or getting into.
pub data SentBack { at: Time, from: CostumeId }

// She's in or getting into this costume for her next dance, and the new order gives her a next
// dance in another.
spec fn is_sent_back(
  recital: Recital,
  timeline: Timeline,
  children: [Child],
  before: [DanceId],
  after: [DanceId],
  role: Role,
) -> Bool {
  children.get(role.dancer) is some(child)
    and is_backstage_in(child, role.costume)
    and is_her_next_role(recital, timeline, before, role)
    and not is_her_next_role(recital, timeline, after, role)
    and any position in timeline.endings.size..after.size {
      is_her_next(recital, timeline, after, position, role.dancer)
    }
}

// A child who has been sent back has her whole changing time between then and her next dance in
// `after`. The only exception is one who had no longer, for the same costume, in `before`.
pub spec fn spares_those_sent_back(
  recital: Recital,
  timeline: Timeline,
  children: [Child],
  sent_back: Map<DancerId, SentBack>,
  before: [DanceId],
  after: [DanceId],
) -> Bool {
  every position in timeline.endings.size..after.size {
    every on in cast_of(recital, after[position]) {
      if sent_back.get(on.dancer) is some(sent)
          and is_her_next(recital, timeline, after, position, on.dancer)
          and not is_in_old_costume_for(on, sent, children) {
        due = start_of(recital, timeline, after, position)
        is_enough_for(recital, on, due - sent.at) or is_due_by(recital, timeline, before, on, due)
      }
    }
  }
}

// This role is in the costume that she was sent back from, and she has that on.
spec fn is_in_old_costume_for(on: Role, sent: SentBack, children: [Child]) -> Bool {
  on.costume == sent.from and children.get(on.dancer) is some(child) and child.wearing == sent.from
}

spec fn is_her_next_role(
  recital: Recital,
  timeline: Timeline,
  order: [DanceId],
  role: Role,
) -> Bool {
  any position in timeline.endings.size..order.size {
    is_her_next(recital, timeline, order, position, role.dancer)
      and cast_of(recital, order[position]).has(role)
  }
}

// It's her next role, and its dance is due on no later than this.
spec fn is_due_by(
  recital: Recital,
  timeline: Timeline,
  order: [DanceId],
  role: Role,
  due: Int,
) -> Bool {
  any position in timeline.endings.size..order.size {
    is_her_next(recital, timeline, order, position, role.dancer)
      and cast_of(recital, order[position]).has(role)
      and start_of(recital, timeline, order, position) <= due
  }
}

// A child's record is new if the change of order sends her back, and otherwise is as it was.
pub spec fn is_noted_if_sent_back(
  floor: Floor,
  recital: Recital,
  before: [DanceId],
  after: [DanceId],
  dancer: DancerId,
  record: SentBack?,
) -> Bool {
  timeline = floor.stage.timeline(floor.now)
  children = floor.roster.children
  if any costume: CostumeId {
    is_sent_back(recital, timeline, children, before, after, Role { dancer, costume })
  } {
    record is some(sent)
      and sent.at == floor.now
      and is_sent_back(recital, timeline, children, before, after, Role {
        dancer,
        costume: sent.from,
      })
  } else {
    record == floor.sent_back.get(dancer)
  }
}

// Call this with the order as it was, and before the calls are brought up to date.
pub fn note_who_is_sent_back(edit floor: Floor, recital: Recital, before: [DanceId]) {
  proved require recital.is_valid() and floor.roster.children.size == recital.dancers.size
  proved require recital.has_dances(before) and recital.has_dances(floor.order.dances)
  claim every dancer in 0..floor.roster.children.size {
    is_noted_if_sent_back(
      old floor,
      recital,
      before,
      floor.order.dances,
      dancer,
      floor.sent_back.get(dancer),
    )
  }

  timeline = floor.stage.timeline(floor.now)
  costumes = sent_back_from(recital, timeline, floor.roster.children, before, floor.order.dances)
  for dancer, costume in costumes {
    invariant every other in dancer..floor.roster.children.size {
      floor.sent_back.get(other) == (old floor.sent_back).get(other)
    }

    if costume is some(from) { floor.sent_back[dancer] = SentBack { at: floor.now, from } }
  }
}

// For each child, the costume that a new order sends her back from, if it does.
fn sent_back_from(
  recital: Recital,
  timeline: Timeline,
  children: [Child],
  before: [DanceId],
  after: [DanceId],
) -> List<CostumeId?> {
  proved require recital.is_valid() and recital.has_dances(before) and recital.has_dances(after)
  proved require children.size == recital.dancers.size
  claim result.size == children.size
  claim every dancer, from in result {
    every costume: CostumeId {
      (from == costume)
        == is_sent_back(recital, timeline, children, before, after, Role { dancer, costume })
    }
  }

  old_roles = next_roles(recital, timeline, before)
  new_roles = next_roles(recital, timeline, after)
  List.filled_by(children.size, dancer => {
    from = try old_roles[dancer]?.costume
    to = try new_roles[dancer]?.costume
    if from != to and children[dancer].is_dressed_or_dressing(from) { from } else { none }
  })
}

// Where a child's next dance is in the order, and her costume for it.
data NextRole { position: Int, costume: CostumeId }

// Indexed by DancerId, with none for a child who has no dance to come.
fn next_roles(recital: Recital, timeline: Timeline, order: [DanceId]) -> List<NextRole?> {
  proved require recital.is_valid() and recital.has_dances(order)
  claim result.size == recital.dancers.size
  claim every dancer, next in result {
    is_first_before(recital, timeline, order, order.size, dancer, next)
  }

  var roles: List<NextRole?> = List.filled(recital.dancers.size, none)
  for position in timeline.endings.size..order.size {
    invariant every dancer, next in roles {
      is_first_before(recital, timeline, order, position, dancer, next)
    }

    cast = recital.dances[order[position]].cast
    for at, role in cast {
      invariant every earlier in 0..at { roles[cast[earlier].dancer] is not none }

      if roles[role.dancer] is none {
        roles[role.dancer] = NextRole { position, costume: role.costume }
      }
    }
  }

  roles
}

// It's her next role, or else she's in none of the coming dances before `limit`.
spec fn is_first_before(
  recital: Recital,
  timeline: Timeline,
  order: [DanceId],
  limit: Int,
  dancer: DancerId,
  next: NextRole?,
) -> Bool {
  if next is some(NextRole { position, costume }) {
    timeline.endings.size <= position < order.size
      and is_her_next(recital, timeline, order, position, dancer)
      and cast_of(recital, order[position]).has(Role { dancer, costume })
  } else {
    every position in timeline.endings.size..limit {
      not dances_at(recital, order, position, dancer)
    }
  }
}

// A child counts as sent back only until she next goes on.
pub fn forget_those_on_stage(edit sent_back: Map<DancerId, SentBack>, children: [Child]) {
  claim every dancer, child in children {
    sent_back.get(dancer) == if child.is_on_stage() { none } else { (old sent_back).get(dancer) }
  }

  sent_back.retain((dancer, _) => children.get(dancer) is some(child) and not child.is_on_stage())
}

// Whether a new order takes time that she needs from a child who has already been sent back.
fn hurries_someone_sent_back(plan: SwapPlan, floor: Floor, recital: Recital) -> Bool {
  proved require plan.is_sound(recital) and floor.roster.children.size == recital.dancers.size
  claim result == not spares_those_sent_back(
    recital, plan.timeline, floor.roster.children, floor.sent_back, plan.before, plan.after,
  )

  for position in plan.timeline.endings.size..plan.after.size {
    due = plan.slots_after[position].start
    for on in recital.dances[plan.after[position]].cast {
      sent = floor.sent_back.get(on.dancer) else continue
      if due - sent.at < recital.changing_time(on)
          and next_position(recital, plan.timeline, plan.after, on.dancer) == position
          and (on.costume != sent.from or floor.roster.children[on.dancer].wearing != sent.from) {
        was = next_position(recital, plan.timeline, plan.before, on.dancer) else return true
        if not recital.dances[plan.before[was]].cast.has(on) { return true }
        if due < plan.slots_before[was].start { return true }
      }
    }
  }

  false
}
