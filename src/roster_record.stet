// What the records of the children and the helpers have to say after each event. This is only used
// by claims.
import ./child { Child }
import ./events { Event }
import ./floor { Floor }
import ./recital { DancerId, HelperId, Recital, Time }
import ./roster { Duty }
import ./sighting { Sighting, follows, sighting_of }

// Each record follows from the one before, the event, the dance that goes on, and whether the child
// is called to dress.
pub spec fn keeps_roster_record(
  recital: Recital,
  before: Floor,
  after: Floor,
  now: Time,
  event: Event,
) -> Bool {
  after.roster.children.size == before.roster.children.size
    and after.roster.helpers.size == before.roster.helpers.size
    and (every dancer, child in before.roster.children {
      seen = after_event(child, dancer, now, event)
      follows(
        after.roster.children[dancer],
        seen.after_entrance(recital, dancer, after.dance_begun_since(before)),
      )
    })
    and every helper, duty in before.roster.helpers {
      (after.roster.helpers[helper] is not :away) == is_here_after(duty, helper, event)
    }
}

pub spec fn after_event(child: Child, dancer: DancerId, now: Time, event: Event) -> Sighting {
  seen = sighting_of(child)
  is_away = seen.place is :missing | :excused
  match event {
    :report(:checked_in(arrival)) if arrival.dancer == dancer and is_away => {
      Sighting { ..seen, place: :backstage, wearing: arrival.wearing }
    }
    :report(:went_missing(who)) if who == dancer and not is_away => {
      Sighting { ..seen.after_exit(now), place: :missing }
    }
    :decision(:excuse(who)) if who == dancer => Sighting { ..seen.after_exit(now), place: :excused }
    :report(:change_finished(change)) if change.dancer == dancer => {
      if child.status is :called(call)
          and call.task is :dress(asked)
          and asked.costume != change.costume {
        seen
      } else {
        Sighting { ..seen, wearing: change.costume }
      }
    }
    :report(:dance_ended(_)) => seen.after_exit(now)
    else => seen
  }
}

pub spec fn is_here_after(duty: Duty, helper: HelperId, event: Event) -> Bool {
  match event {
    :report(:helper_checked_in(who)) if who == helper => true
    :report(:helper_left(who)) if who == helper => false
    else => duty is not :away
  }
}
