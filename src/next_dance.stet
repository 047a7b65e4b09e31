// Which dance a child may be called for. This is only used by claims.
import ./child { Child }
import ./recital { DanceId, DancerId, Recital, Role }

// A call to dress or line up is for the first of a child's coming dances. She's told to put on her
// costume for it, and lines up only in that costume, once the dance is one of the next two.
pub spec fn is_for_her_next_dance(child: Child, recital: Recital, upcoming: [DanceId]) -> Bool {
  :called(call) = child.status else return true
  if call.task is :go_on { return true }

  needed = if call.task is :dress(change) { some(change.costume) } else { child.wearing }
  costume = needed else return false
  any ahead, dance in upcoming {
    dance == call.dance
      and is_next_role(recital, upcoming, ahead, Role { dancer: call.dancer, costume })
      and (call.task is :dress(_) or ahead < 2)
  }
}

pub spec fn is_next_role(recital: Recital, upcoming: [DanceId], ahead: Int, role: Role) -> Bool {
  upcoming.get(ahead) is some(id)
    and recital.dances.get(id) is some(dance)
    and dance.cast.has(role)
    and sits_out(recital, upcoming, ahead, role.dancer)
}

// She's in none of the next `count` dances.
pub spec fn sits_out(recital: Recital, upcoming: [DanceId], count: Int, dancer: DancerId) -> Bool {
  every ahead in 0..count {
    upcoming.get(ahead) is some(id)
      and recital.dances.get(id) is some(dance)
      and every role in dance.cast { role.dancer != dancer }
  }
}

// She has on her costume for the first of her coming dances.
pub spec fn is_dressed_for_next(
  child: Child,
  dancer: DancerId,
  recital: Recital,
  upcoming: [DanceId],
) -> Bool {
  costume = child.wearing else return false
  any ahead in 0..upcoming.size {
    is_next_role(recital, upcoming, ahead, Role { dancer, costume })
  }
}
