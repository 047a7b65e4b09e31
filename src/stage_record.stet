// What the stage's record has to say after each event. This is only used by claims.
import ./events { Event }
import ./floor { Floor }
import ./recital { Recital, Seconds, Time }
import ./stage { Activity, Stage }

// The record follows from the one before, the event and the clock, and from nothing else.
pub spec fn keeps_stage_record(
  recital: Recital,
  before: Floor,
  after: Floor,
  now: Time,
  event: Event,
) -> Bool {
  has_ended = event is :report(:dance_ended(_))
  is_held = match event {
    :decision(:go) => false
    :decision(:hold) => true
    else => before.stage.is_held
  }

  ends_hold = before.stage.is_held and not is_held
  approved = approved_announcement(before.stage, event)
  stage = after.stage
  after.now == now
    and stage.is_held == is_held
    and stage.last_hold_ended == (if ends_hold { now } else { before.stage.last_hold_ended })
    and stage.endings == before.stage.endings + (if has_ended { [now] } else { [] })
    and if carries_on(before.stage.activity, now, event) {
      stage.activity == before.stage.activity and stage.next_announcement == approved
    } else if is_held {
      stage.activity is :empty and stage.next_announcement == approved
    } else if approved is some(length) and length > 0 {
      stage.activity is :announcement(end)
        and end == now + length
        and stage.next_announcement is none
    } else {
      stage.next_announcement is none and (stage.activity is :empty or begins_dance(recital, after))
    }
}

// A dance has the stage until its ending is reported, and an announcement until its time is up or
// the stage manager ends it.
spec fn carries_on(activity: Activity, now: Time, event: Event) -> Bool {
  match activity {
    :empty => false
    :dance(_) => event is not :report(:dance_ended(_))
    :announcement(end) => now < end and event is not :decision(:end_announcement)
  }
}

spec fn approved_announcement(stage: Stage, event: Event) -> Seconds? {
  match event {
    :decision(:announce(length)) => length
    :decision(:end_announcement) => none
    else => stage.next_announcement
  }
}

// The first dance that hasn't ended is on stage, and has its whole length to run.
spec fn begins_dance(recital: Recital, floor: Floor) -> Bool {
  floor.stage.activity is :dance(on)
    and floor.order.dances.get(floor.stage.endings.size) == on.dance
    and recital.dances.get(on.dance) is some(dance)
    and on.due == floor.now + dance.length
}
