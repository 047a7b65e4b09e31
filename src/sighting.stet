// The facts about a child that the rules depend on, leaving out her calls to dress and line up.
// This is only used by claims.
import ./child { Child, Exit }
import ./recital { CostumeId, DanceId, DancerId, Recital, Time }

pub spec type Place = missing | excused | backstage | on_stage(DanceId)

pub spec data Sighting { place: Place, wearing: CostumeId?, last_exit: Exit? }

pub spec fn place_of(child: Child) -> Place {
  match child.status {
    :missing => :missing
    :excused => :excused
    :waiting => :backstage
    :called(call) => if call.task is :go_on { :on_stage(call.dance) } else { :backstage }
  }
}

pub spec fn sighting_of(child: Child) -> Sighting {
  Sighting { place: place_of(child), wearing: child.wearing, last_exit: child.last_exit }
}

// Her record is as she was seen, except that a call to dress takes her out of her costume.
pub spec fn follows(child: Child, seen: Sighting) -> Bool {
  is_dressing = child.status is :called(call) and call.task is :dress(_)
  place_of(child) == seen.place
    and child.last_exit == seen.last_exit
    and if is_dressing { child.wearing is none } else { child.wearing == seen.wearing }
}

// If she's on stage, she comes off now, in what she's wearing.
pub spec fn Sighting.after_exit(self, now: Time) -> Sighting {
  if @place is :on_stage(_) and @wearing is some(costume) {
    Sighting { ..self, place: :backstage, last_exit: Exit { at: now, costume } }
  } else {
    self
  }
}

// If a dance of hers begins while she's backstage, she goes on.
pub spec fn Sighting.after_entrance(
  self,
  recital: Recital,
  dancer: DancerId,
  begun: DanceId?,
) -> Sighting {
  if @place is :backstage
      and begun is some(id)
      and recital.dances.get(id) is some(dance)
      and any role in dance.cast { role.dancer == dancer } {
    Sighting { ..self, place: :on_stage(id) }
  } else {
    self
  }
}
