// Short ways to name reports, decisions and calls, and to play a show to its end.
import /backstage { Show, approval }
import /src/child { Call, Change }
import /src/events { Arrival, CheckIn, Decision, Dressed, Report, Restore }
import /src/proposal { Remedy }
import /src/recital { Seconds }
import /src/roster { Absence }
import /src/swaps { Swap }

pub fn arrives(dancer: Int, wearing: Int? = none) -> Report {
  :checked_in(CheckIn { dancer, wearing })
}

pub fn expected(dancer: Int, at: Seconds) -> Report { :expected(Arrival { dancer, at }) }

pub fn dressed(dancer: Int, costume: Int) -> Report {
  :change_finished(Dressed { dancer, costume })
}

pub fn excuse_from(dancer: Int, dance: Int) -> Decision { :excuse_from(Absence { dancer, dance }) }

pub fn restore(dance: Int, ahead_of: Int? = none) -> Decision {
  :restore(Restore { dance, ahead_of })
}

pub fn dress(dancer: Int, dance: Int, costume: Int, due: Int, helper: Int? = none) -> Call {
  Call { dancer, dance, task: :dress(Change { costume, helper, due }) }
}

pub fn go_on(dancer: Int, dance: Int) -> Call { Call { dancer, dance, task: :go_on } }
pub fn line_up(dancer: Int, dance: Int) -> Call { Call { dancer, dance, task: :line_up } }

pub fn trade(postpone: Int, bring_forward: Int) -> Swap { Swap { postpone, bring_forward } }

pub data Playing {
  // When each dance went on, leaving out any that had already.
  starts: List<Int> = [],
  // Each proposal that was approved, and when.
  approved: List<(Int, Remedy)> = [],
}

// Plays the show out a second at a time, with each change and ending reported when it's due.
pub fn play_out(take show: Show, from: Seconds, is_approving: Bool) -> Playing {
  var playing = Playing {}
  started = show.stage().next_position
  for now in from..from + 10_000 {
    show.report(now, :tick)
    if show.stage().activity is :dance(on) and on.due <= now {
      show.report(now, :dance_ended(on.dance))
    }

    for call in show.calls() {
      if call.task is :dress(change) and change.due <= now {
        show.report(now, dressed(call.dancer, change.costume))
      }
    }

    while is_approving and show.proposal() is some(proposal) {
      show.decide(now, approval(proposal.remedy))
      playing.approved.push((Int(now), proposal.remedy))
    }

    if show.stage().next_position > started + playing.starts.size { playing.starts.push(now) }
    if show.stage().is_over { return playing }
  }

  panic("the show never ends")
}
