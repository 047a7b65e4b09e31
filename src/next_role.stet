// Each child's next dance, before a change of order and after it.
part of changing_time

// Where a child's next dance is in the order, and her costume for it.
data NextRole { position: Int, costume: CostumeId }

// Each is indexed by DancerId, with none for a child who has no dance to come.
data NextRoles { before: List<NextRole?>, after: List<NextRole?> }

fn NextRoles.new(
  recital: Recital,
  timeline: Timeline,
  before: [DanceId],
  after: [DanceId],
) -> NextRoles {
  proved require recital.is_valid() and recital.has_dances(before) and recital.has_dances(after)

  NextRoles {
    before: next_roles(recital, timeline, before),
    after: next_roles(recital, timeline, after),
  }
}

spec fn NextRoles.are_for(self, plan: SwapPlan, recital: Recital) -> Bool {
  are_next_roles(recital, plan.timeline, plan.before, @before)
    and are_next_roles(recital, plan.timeline, plan.after, @after)
}

fn next_roles(recital: Recital, timeline: Timeline, order: [DanceId]) -> List<NextRole?> {
  proved require recital.is_valid() and recital.has_dances(order)
  claim are_next_roles(recital, timeline, order, result)

  var roles: List<NextRole?> = List.filled(recital.dancers.size, none)
  for position in timeline.endings.size..order.size {
    invariant every dancer, next in roles {
      is_first_before(recital, timeline, order, position, dancer, next)
    }

    cast = recital.dances[order[position]].cast
    for at, role in cast {
      invariant every earlier in 0..at { roles[cast[earlier].dancer] is not none }

      if roles[role.dancer] is none {
        roles[role.dancer] = NextRole { position, costume: role.costume }
      }
    }
  }

  roles
}

spec fn are_next_roles(
  recital: Recital,
  timeline: Timeline,
  order: [DanceId],
  roles: [NextRole?],
) -> Bool {
  roles.size == recital.dancers.size and every dancer, next in roles {
    is_first_before(recital, timeline, order, order.size, dancer, next)
  }
}

// It's her next role, or else she's in none of the coming dances before `limit`.
spec fn is_first_before(
  recital: Recital,
  timeline: Timeline,
  order: [DanceId],
  limit: Int,
  dancer: DancerId,
  next: NextRole?,
) -> Bool {
  if next is some(NextRole { position, costume }) {
    timeline.endings.size <= position < order.size
      and is_her_next(recital, timeline, order, position, dancer)
      and cast_of(recital, order[position]).has(Role { dancer, costume })
  } else {
    every position in timeline.endings.size..limit {
      not dances_at(recital, order, position, dancer)
    }
  }
}

// The dance at this position is the first of hers that hasn't gone on.
spec fn is_her_next(
  recital: Recital,
  timeline: Timeline,
  order: [DanceId],
  position: Int,
  dancer: DancerId,
) -> Bool {
  dances_at(recital, order, position, dancer) and every sooner in timeline.endings.size..position {
    not dances_at(recital, order, sooner, dancer)
  }
}

spec fn dances_at(recital: Recital, order: [DanceId], position: Int, dancer: DancerId) -> Bool {
  order.get(position) is some(id) and any role in cast_of(recital, id) { role.dancer == dancer }
}
