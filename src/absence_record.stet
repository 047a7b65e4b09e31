// What the records of absent children have to say after each event. This is only used by claims.
import ./events { Event }
import ./recital { DancerId }
import ./roster { Absence, Roster }

// A child's time is the last that was reported since she checked in or was reported missing.
pub spec fn keeps_arrivals(before: Roster, after: Roster, event: Event) -> Bool {
  every dancer: DancerId {
    time = after.arrivals.get(dancer)
    match event {
      :report(:expected(arrival)) if arrival.dancer == dancer =>
        time is some(at) and at == arrival.at
      :report(:checked_in(arrival)) if arrival.dancer == dancer => time is none
      :report(:went_missing(who)) if who == dancer => time is none
      else => time == before.arrivals.get(dancer)
    }
  }
}

pub spec fn expects_only_the_absent(roster: Roster) -> Bool {
  every dancer, child in roster.children {
    if roster.arrivals.has(dancer) { child.status is :missing | :excused }
  }
}

// A child is excused from just the dances that the stage manager has named since she last arrived.
pub spec fn keeps_excuses(before: Roster, after: Roster, event: Event) -> Bool {
  every absence: Absence {
    after.excused_from.has(absence) == match event {
      :decision(:excuse_from(named)) if named == absence => true
      :report(:checked_in(arrival)) if arrival.dancer == absence.dancer => false
      else => before.excused_from.has(absence)
    }
  }
}

pub spec fn excuses_only_the_absent(roster: Roster) -> Bool {
  every absence: Absence {
    if roster.excused_from.has(absence) {
      roster.children.get(absence.dancer) is some(child) and child.status is :missing | :excused
    }
  }
}
