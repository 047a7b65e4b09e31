// Decides who dresses and who lines up. A child is only ever called for her own next dance, and
// helpers go to the earliest dances first.
import ./child { Call, Change, Child }
import ./next_dance { is_dressed_for_next, is_for_her_next_dance, is_next_role, sits_out }
import ./recital { CostumeId, DanceId, Planned, Recital, Role, Time, horizon }
import ./roster { Roster }
import ./sighting { follows, sighting_of }
import ./stage { Stage }

// The casts of this many dances stand by.
const standby_dances = 2

// A role in a dance that hasn't gone on.
data Entrance {
  dance: DanceId,
  role: Role,
  // How many dances go on before this one.
  ahead: Int,
  // This counts the waits for those dances, and not any for this one.
  stage_free_at: Planned,
  // How she'll come off her previous dance, or none if that's already over.
  after: PlannedExit?,
}

data PlannedExit { at: Planned, costume: CostumeId }

// A change that can't begin yet, and will hold up its dance unless it has a helper in time.
data Reservation { ahead: Int, needed_by: Int }

// Nobody has arrived, left, gone on, come off or put on a costume.
pub spec fn changes_only_calls(before: Roster, after: Roster) -> Bool {
  after.has_same_people_as(before) and every dancer, child in before.children {
    follows(after.children[dancer], sighting_of(child))
  }
}

// Each change was under way already, or begins now for a child who isn't dressed for her next
// dance, with a helper if she needs one.
pub spec fn begins_only_needed_changes(
  before: Roster,
  after: Roster,
  recital: Recital,
  upcoming: [DanceId],
  now: Time,
) -> Bool {
  every dancer, child in before.children {
    if after.children.get(dancer)?.change() is some(change) and child.change() != change {
      change.due >= now
        and change.has_helper_if_needed(recital)
        and not is_dressed_for_next(child, dancer, recital, upcoming)
    }
  }
}

spec fn is_planned_right(entrance: Entrance, recital: Recital, upcoming: [DanceId]) -> Bool {
  entrance.after is not none
    or (upcoming.get(entrance.ahead) == entrance.dance
      and is_next_role(recital, upcoming, entrance.ahead, entrance.role))
}

// Withdraws the calls that no longer fit the order, and then calls each child who's free to dress
// or to line up, earliest dance first. A free helper may be kept back for a quick change, but not
// while the show is stalled, since no quick change then gets any nearer.
pub fn update_calls(
  edit roster: Roster,
  recital: Recital,
  upcoming: [DanceId],
  stage: Stage,
  now: Time,
  is_stalled: Bool,
) {
  proved require recital.is_valid() and recital.has_dances(upcoming)
  proved require roster.children.size == recital.dancers.size
  claim changes_only_calls(old roster, roster)
  claim every child in roster.children { is_for_her_next_dance(child, recital, upcoming) }
  claim begins_only_needed_changes(old roster, roster, recital, upcoming, now)

  entrances = plan_entrances(roster, recital, upcoming, stage, now)
  withdraw_outdated_calls(edit roster, entrances)

  var reservations = List<Reservation>()
  for entrance in entrances {
    invariant every child in roster.children { is_for_her_next_dance(child, recital, upcoming) }

    child = roster.children[entrance.role.dancer]
    if not child.is_here() { continue }
    if not is_stalled and reservation_for(recital, entrance) is some(reservation) {
      reservations.push(reservation)
    }

    if entrance.after is not none or child.status is not :waiting { continue }

    if child.wearing != entrance.role.costume {
      call_to_dress(edit roster, recital, entrance, reservations, now)
    } else if entrance.ahead < standby_dances {
      roster.issue(Call { dancer: entrance.role.dancer, dance: entrance.dance, task: :line_up })
    }
  }
}

// Supposes that each dance goes on once the stage is free, and those of its cast who are here could
// be ready.
fn plan_entrances(
  roster: Roster,
  recital: Recital,
  upcoming: [DanceId],
  stage: Stage,
  now: Time,
) -> List<Entrance> {
  proved require recital.is_valid() and recital.has_dances(upcoming)
  proved require roster.children.size == recital.dancers.size
  claim every entrance in result { recital.is_known(entrance.role) }
  claim every entrance in result { is_planned_right(entrance, recital, upcoming) }

  // A child can begin changing when her dance ends, whatever announcement follows.
  dance_ends = stage.activity_ends(now)
  var exits: List<PlannedExit?> = roster.children.map(child => {
    if not child.is_on_stage() { return none }
    PlannedExit { at: dance_ends, costume: try child.wearing }
  })

  var entrances = List<Entrance>(), stage_free_at: Planned = stage.free_at(now)
  for ahead, dance in upcoming {
    // With max_dances, these are why the sums fit. Each dance adds a change and its length at most.
    invariant stage_free_at <= 3 * horizon + ahead * 2 * u32.max_value()
    invariant every exit in exits {
      if exit is some(hers) { hers.at <= stage_free_at }
    }

    invariant every dancer, exit in exits {
      exit is not none or sits_out(recital, upcoming, ahead, dancer)
    }

    cast = recital.dances[dance].cast
    var start: Int = stage_free_at
    for role in cast {
      child = roster.children[role.dancer]
      if child.is_here() {
        start = max(start, ready_at(recital, child, role, exits[role.dancer], now))
      }
    }

    end = start + recital.dances[dance].length
    for role in cast {
      entrances.push(Entrance { dance, role, ahead, stage_free_at, after: exits[role.dancer] })
      exits[role.dancer] = PlannedExit { at: end, costume: role.costume }
    }

    stage_free_at = end
  }

  entrances
}

// When a child could go on in a role, with helpers to spare.
fn ready_at(recital: Recital, child: Child, role: Role, after: PlannedExit?, now: Time) -> Int {
  proved require recital.is_known(role)

  if after is some(exit) {
    if exit.costume == role.costume { return exit.at }
    return exit.at + recital.changing_time(role)
  }

  dressed_at = if child.wearing == role.costume {
    now
  } else if child.change() is some(change) and change.costume == role.costume {
    change.due
  } else {
    now + recital.costumes[role.costume].dressing_time
  }

  max(dressed_at, child.earliest_entrance(recital, role) else now)
}

spec fn is_on_stage_or_changing_for(child: Child, entrances: [Entrance]) -> Bool {
  :called(call) = child.status else return true
  call.task is :go_on
    or (call.task is :dress(change) and any entrance in entrances {
      entrance.after is none
        and entrance.dance == call.dance
        and entrance.role == Role { dancer: call.dancer, costume: change.costume }
    })
}

// Leaves only the children who are on stage, or changing into the costume that they need next.
fn withdraw_outdated_calls(edit roster: Roster, entrances: [Entrance]) {
  proved require every entrance in entrances { 0 <= entrance.role.dancer < roster.children.size }
  claim every child in roster.children { is_on_stage_or_changing_for(child, entrances) }
  claim changes_only_calls(old roster, roster)
  claim every dancer, child in old roster.children {
    roster.children[dancer].wearing == child.wearing
      and (roster.children[dancer].change() is none
        or roster.children[dancer].change() == child.change())
  }

  var next_entrances: List<Entrance?> = List.filled(roster.children.size, none)
  for entrance in entrances {
    invariant every dancer, next in next_entrances {
      if next is some(hers) {
        hers.after is none and hers.role.dancer == dancer and entrances.has(hers)
      }
    }

    if entrance.after is none { next_entrances[entrance.role.dancer] = entrance }
  }

  for dancer, next in next_entrances {
    invariant every other, child in old roster.children {
      roster.children[other].wearing == child.wearing
        and (roster.children[other].change() is none
          or roster.children[other].change() == child.change())
    }

    child = roster.children[dancer]
    if child.change() is some(change)
        and next is some(entrance)
        and entrance.role.costume == change.costume {
      // After a swap, a cut or a restore, the same costume may be for another dance.
      roster.issue(Call { dancer, dance: entrance.dance, task: :dress(change) })
    } else if not child.is_on_stage() {
      roster.withdraw_call(dancer)
    }
  }
}

fn reservation_for(recital: Recital, entrance: Entrance) -> Reservation? {
  proved require recital.is_known(entrance.role)

  exit = try entrance.after
  costume = recital.costumes[entrance.role.costume]
  if exit.costume == entrance.role.costume or not costume.needs_helper { return none }
  Reservation {
    ahead: entrance.ahead,
    needed_by: max(exit.at, entrance.stage_free_at - costume.dressing_time),
  }
}

// Leaves the child waiting if she needs a helper and none can be spared.
fn call_to_dress(
  edit roster: Roster,
  recital: Recital,
  entrance: Entrance,
  reservations: [Reservation],
  now: Time,
) {
  proved require recital.is_known(entrance.role) and roster.children.size == recital.dancers.size

  costume = recital.costumes[entrance.role.costume]
  var change = Change {
    costume: entrance.role.costume,
    helper: none,
    due: now + costume.dressing_time,
  }

  if costume.needs_helper {
    helper = roster.free_helper() else return
    reserved =
      reservations.count(other => other.ahead < entrance.ahead and other.needed_by < change.due)
    if roster.helpers.count(duty => duty is :free) <= reserved { return }
    change.helper = helper
  }

  roster.issue(Call { dancer: entrance.role.dancer, dance: entrance.dance, task: :dress(change) })
}
