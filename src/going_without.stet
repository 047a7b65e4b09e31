// When to stop waiting for an absent child, and propose to go on without her or to cut her dance.
part of proposal

// A dance isn't cut if one of its cast is expected within this many seconds.
const worth_waiting_for = 300

// The next dance has someone to dance it, and has waited long enough for this child or can't move.
pub spec fn is_time_to_excuse(absence: Absence, floor: Floor, recital: Recital) -> Bool {
  dance = recital.dances.get(absence.dance) else return false
  deadline = deadline_of(floor.stage, floor.now)
  is_too_late = floor.roster.arrivals.get(absence.dancer) is some(at) and at > deadline
  (any role in dance.cast { not floor.is_absent(role.dancer) })
    and floor.is_absent(absence.dancer)
    and not floor.roster.may_miss(absence.dancer, absence.dance)
    and (floor.now >= deadline or (dance.is_pinned and is_too_late))
}

// The next dance's deadline has come, and none of its cast is here or expected within 300 seconds.
pub spec fn is_time_to_cut(id: DanceId, floor: Floor, recital: Recital) -> Bool {
  dance = recital.dances.get(id) else return false
  floor.now >= deadline_of(floor.stage, floor.now) and every role in dance.cast {
    floor.is_absent(role.dancer)
      and not (floor.roster.arrivals.get(role.dancer) is some(at) and 0 < at - floor.now <= 300)
  }
}

// What to propose in place of an announcement for the next dance's trouble, if anything.
fn go_without(trouble: Trouble, floor: Floor, recital: Recital) -> Proposal? {
  proved require floor.is_sound(recital) and 0 <= trouble.dance < recital.dances.size

  roster = floor.roster
  dance = recital.dances[trouble.dance]
  deadline = floor.stage.deadline(floor.now)
  is_overdue = floor.now >= deadline

  if dance.cast.any(role => roster.children[role.dancer].is_here()) {
    absent = try dance.cast.first_where(role => {
      is_too_late = roster.expected_at(role.dancer, floor.now) is some(at) and at > deadline
      roster.is_missing_from(role.dancer, trouble.dance)
        and (is_overdue or (dance.is_pinned and is_too_late))
    })

    return Proposal {
      trouble: Trouble { ..trouble, dancer: absent.dancer },
      remedy: :excuse_from(Absence { dancer: absent.dancer, dance: trouble.dance }),
    }
  }

  soon = floor.now + worth_waiting_for
  is_one_coming = dance.cast.any(role => roster.is_expected_by(role.dancer, floor.now, soon))
  if is_overdue and not is_one_coming {
    Proposal { trouble, remedy: :cut(trouble.dance) }
  } else {
    none
  }
}
