// What the backstage program can report and the stage manager can decide, and what each does.
import ./changing_time { note_who_is_sent_back }
import ./floor { Floor }
import ./recital { CostumeId, DanceId, DancerId, HelperId, Recital, Seconds, Time }
import ./refusal { Refusal }
import ./roster { Absence }
import ./roster_record { keeps_roster_record }
import ./sighting { place_of }
import ./swaps { Swap, is_harmless }

pub data CheckIn {
  dancer: DancerId,
  // The costume that she arrives in, if any.
  wearing: CostumeId? = none,
}

pub data Dressed { dancer: DancerId, costume: CostumeId }

pub data Arrival { dancer: DancerId, at: Seconds }

pub data Restore {
  dance: DanceId,
  // The coming dance that it goes just ahead of, or none to put it last.
  ahead_of: DanceId? = none,
}

pub type Report =
  // Nothing has happened, but time has passed.
  | tick
  | checked_in(CheckIn)
  | went_missing(DancerId)
  | helper_checked_in(HelperId)
  | helper_left(HelperId)
  | change_finished(Dressed)
  | dance_ended(DanceId)
  // When an absent child will arrive. It lapses then, or when she checks in or is reported missing.
  | expected(Arrival)

pub type Decision =
  // Opens the show, or ends a hold.
  | go
  // Lets what's on stage finish, and then sends nothing on.
  | hold
  // Lets a child's dances go on without her, until she next checks in.
  | excuse(DancerId)
  // Approves a proposed swap, or makes one of the stage manager's own. It isn't proposed again.
  | swap(Swap)
  // Turns a swap down, so that it isn't proposed again.
  | decline(Swap)
  // Approves an announcement of this length, ahead of the next dance.
  | announce(Seconds)
  // Ends an announcement early, or drops one that hasn't begun.
  | end_announcement
  // Drops a dance that hasn't gone on.
  | cut(DanceId)
  // Lets one coming dance go on without an absent child, unless she checks in first.
  | excuse_from(Absence)
  // Puts a dance that's cut back in the running order.
  | restore(Restore)

// Lets one claim speak of both.
pub spec type Event = report(Report) | decision(Decision)

// It names things that exist, and that could have happened.
pub spec fn is_possible(report: Report, floor: Floor, recital: Recital) -> Bool {
  match report {
    :tick => true
    :checked_in(arrival) => {
      0 <= arrival.dancer < recital.dancers.size
        and if arrival.wearing is some(costume) {
          0 <= costume < recital.costumes.size
        } else {
          true
        }
    }
    :went_missing(dancer) => 0 <= dancer < recital.dancers.size
    :helper_checked_in(helper) | :helper_left(helper) => 0 <= helper < recital.helpers.size
    :change_finished(change) => {
      0 <= change.costume < recital.costumes.size
        and floor.roster.children.get(change.dancer) is some(child)
        and place_of(child) is :backstage
    }
    :dance_ended(dance) => floor.stage.activity is :dance(on) and on.dance == dance
    :expected(arrival) => floor.is_absent(arrival.dancer) and arrival.at > floor.now
  }
}

pub spec fn is_allowed(decision: Decision, floor: Floor, recital: Recital) -> Bool {
  match decision {
    :go | :hold | :end_announcement => true
    :excuse(dancer) => 0 <= dancer < recital.dancers.size
    :swap(swap) => is_harmless(swap, floor, recital)
    :decline(swap) => floor.is_to_come(swap.postpone) and floor.is_to_come(swap.bring_forward)
    :announce(_) =>
      floor.stage.activity is not :announcement(_) and floor.stage.next_announcement is none
    :cut(dance) => floor.is_to_come(dance)
    :excuse_from(absence) => {
      floor.is_absent(absence.dancer)
        and floor.is_to_come(absence.dance)
        and recital.dances.get(absence.dance) is some(dance)
        and any role in dance.cast { role.dancer == absence.dancer }
    }
    :restore(restore) => {
      0 <= restore.dance < recital.dances.size
        and not floor.order.dances.has(restore.dance)
        and if restore.ahead_of is some(next) { floor.is_to_come(next) } else { true }
    }
  }
}

// This may fail after moving the clock, so give it a draft.
pub fn apply_report(edit floor: Floor, recital: Recital, now: Time, report: Report) fails Refusal {
  proved require floor.is_sound(recital)
  claim succeeds
    == (now >= old floor.now and is_possible(report, Floor { ..old floor, now }, recital))
  claim if succeeds {
    floor.is_sound(recital) and floor.has_sent_on_whole_cast(recital, old floor)
  }

  claim if succeeds {
    keeps_roster_record(recital, old floor, floor, now, :report(report))
  }

  set_clock(edit floor, now)
  match report {
    :tick => {}
    :checked_in(arrival) => {
      check_dancer(recital, arrival.dancer)
      if arrival.wearing is some(costume) { check_costume(recital, costume) }
      floor.roster.check_in(arrival.dancer, arrival.wearing)
    }
    :went_missing(dancer) => {
      check_dancer(recital, dancer)
      floor.roster.mark_missing(dancer, now)
    }
    :helper_checked_in(helper) => {
      check_helper(recital, helper)
      floor.roster.check_in_helper(helper)
    }
    :helper_left(helper) => {
      check_helper(recital, helper)
      floor.roster.check_out_helper(helper)
    }
    :change_finished(Dressed { dancer, costume }) => {
      check_dancer(recital, dancer)
      check_costume(recital, costume)
      if not floor.roster.children[dancer].is_here() { fail :not_checked_in(dancer) }
      if floor.roster.children[dancer].is_on_stage() { fail :still_dancing(dancer) }
      floor.roster.finish_change(dancer, costume)
    }
    :dance_ended(dance) => {
      if not (floor.stage.activity is :dance(on) and on.dance == dance) {
        fail :not_on_stage(dance)
      }

      floor.end_dance(recital, dance)
    }
    :expected(Arrival { dancer, at }) => {
      check_dancer(recital, dancer)
      if floor.roster.children[dancer].is_here() { fail :already_here(dancer) }
      if at <= now { fail :not_later_than_now }
      floor.roster.mark_expected(dancer, at)
    }
  }

  floor.advance(recital)
}

// This may fail after moving the clock, so give it a draft.
pub fn apply_decision(edit floor: Floor, recital: Recital, now: Time, decision: Decision)
    fails Refusal {
  proved require floor.is_sound(recital)
  claim succeeds
    == (now >= old floor.now and is_allowed(decision, Floor { ..old floor, now }, recital))
  claim if succeeds {
    floor.is_sound(recital) and floor.has_sent_on_whole_cast(recital, old floor)
  }

  claim if succeeds {
    keeps_roster_record(recital, old floor, floor, now, :decision(decision))
  }

  claim if succeeds and (old floor).gives_helpers_where_needed(recital) {
    floor.gives_helpers_where_needed(recital)
  }

  set_clock(edit floor, now)
  match decision {
    :go => floor.stage.end_hold(now)
    :hold => floor.stage.hold()
    :announce(length) => queue_announcement(edit floor, length)
    :end_announcement => floor.stage.drop_announcement()
    :excuse(dancer) => excuse_altogether(edit floor, recital, dancer)
    :excuse_from(absence) => excuse_from_dance(edit floor, recital, absence)
    :decline(swap) => decline_swap(edit floor, swap)
    :swap(swap) => swap_dances(edit floor, recital, swap)
    :cut(dance) => cut_dance(edit floor, recital, dance)
    :restore(restore) => restore_dance(edit floor, recital, restore)
  }

  floor.advance(recital)
}

fn queue_announcement(edit floor: Floor, length: Seconds) fails Refusal {
  if floor.stage.has_announcement() { fail :already_announcing }
  floor.stage.queue_announcement(length)
}

fn excuse_altogether(edit floor: Floor, recital: Recital, dancer: DancerId) fails Refusal {
  proved require floor.is_sound(recital)

  check_dancer(recital, dancer)
  floor.roster.excuse(dancer, floor.now)
}

fn excuse_from_dance(edit floor: Floor, recital: Recital, absence: Absence) fails Refusal {
  proved require floor.is_sound(recital)

  Absence { dancer, dance } = absence
  check_dancer(recital, dancer)
  if floor.roster.children[dancer].is_here() { fail :already_here(dancer) }
  check_upcoming(floor, dance)
  if not recital.dances[dance].cast.any(role => role.dancer == dancer) { fail :not_in_cast(dancer) }
  floor.roster.excuse_from(absence)
}

fn decline_swap(edit floor: Floor, swap: Swap) fails Refusal {
  proved require floor.stage.started() <= floor.order.dances.size

  check_upcoming(floor, swap.postpone)
  check_upcoming(floor, swap.bring_forward)
  floor.declined.add(swap)
}

// This and the next two change the order, which can give a dressed child a next dance in another
// costume. So each notes whom it sends back, for later swaps to leave her the time.
fn swap_dances(edit floor: Floor, recital: Recital, swap: Swap) fails Refusal {
  proved require floor.is_sound(recital)

  (first, second) = swaps.check_swap(swap, floor, recital)
  before = floor.order.dances
  floor.order.swap(first, second)
  floor.accepted.push(swap)
  note_who_is_sent_back(edit floor, recital, before)
}

fn cut_dance(edit floor: Floor, recital: Recital, dance: DanceId) fails Refusal {
  proved require floor.is_sound(recital)

  position = floor.upcoming_position(dance)
  before = floor.order.dances
  floor.order.cut(position)
  note_who_is_sent_back(edit floor, recital, before)
}

fn restore_dance(edit floor: Floor, recital: Recital, restore: Restore) fails Refusal {
  proved require floor.is_sound(recital)

  Restore { dance, ahead_of } = restore
  if not recital.has_dance(dance) { fail :no_such_dance(dance) }
  if not floor.order.is_cut[dance] { fail :not_cut(dance) }
  before = floor.order.dances
  position = if ahead_of is some(next) { floor.upcoming_position(next) } else { before.size }
  floor.order.restore(dance, position)
  note_who_is_sent_back(edit floor, recital, before)
}

fn set_clock(edit floor: Floor, now: Time) fails Refusal {
  if now < floor.now { fail :clock_went_back(floor.now) }
  floor.now = now
}

fn check_dancer(recital: Recital, dancer: DancerId) fails Refusal {
  if not recital.has_dancer(dancer) { fail :no_such_dancer(dancer) }
}

fn check_helper(recital: Recital, helper: HelperId) fails Refusal {
  if not recital.has_helper(helper) { fail :no_such_helper(helper) }
}

fn check_costume(recital: Recital, costume: CostumeId) fails Refusal {
  if not recital.has_costume(costume) { fail :no_such_costume(costume) }
}

fn check_upcoming(floor: Floor, dance: DanceId) fails Refusal {
  proved require floor.stage.started() <= floor.order.dances.size

  if not floor.upcoming().has(dance) { fail :not_upcoming(dance) }
}
