// Decides who dresses and who lines up. A child is only ever called for her own next dance.
import ./child { Call }
import ./recital { DanceId, Recital }
import ./roster { Roster }

// The casts of this many dances stand by.
const standby_dances = 2

pub fn update_calls(edit roster: Roster, recital: Recital, upcoming: [DanceId]) {
  for dancer in 0..roster.children.size {
    if not roster.children[dancer].is_on_stage() { roster.withdraw_call(dancer) }
  }

  var has_earlier_dance = List.filled(roster.children.size, false)
  for dance in upcoming.first_items(standby_dances) {
    for role in recital.dances[dance].cast {
      if replace(edit has_earlier_dance[role.dancer], true) { continue }

      child = roster.children[role.dancer]
      if child.status is :waiting and child.wearing == role.costume {
        roster.issue(Call { dancer: role.dancer, dance, task: :line_up })
      }
    }
  }
}
