// Which swaps help with a trouble, and which of those is best.
part of proposal

// The most places that a proposal moves a dance.
const swap_reach = 3

// The trouble that a swap is wanted for.
data Goal {
  cause: Cause,
  // How many dances go on before the troubled one.
  ahead: Int,
  // How many dances of a forecast a swap is judged and ranked by.
  counted: Size,
} where 0 <= ahead < watched_dances

fn Goal.new(cause: Cause, ahead: Int, floor: Floor, recital: Recital) -> Goal {
  require 0 <= ahead < watched_dances
  proved require floor.is_sound(recital)

  // The time that a swap saves on a change would seem to be lost again in waiting for a late child.
  // One who's out of its reach can have a swap of her own later, so the dances that count end just
  // before hers.
  if cause is :changing(_) {
    upcoming = floor.upcoming()
    for later in ahead + swap_reach + 1..min(forecast_dances, upcoming.size) {
      if needs_a_late_child(upcoming[later], floor, recital) {
        return Goal { cause, ahead, counted: later }
      }
    }
  }

  Goal { cause, ahead, counted: forecast_dances }
}

fn needs_a_late_child(dance: DanceId, floor: Floor, recital: Recital) -> Bool {
  proved require floor.is_sound(recital) and recital.has_dance(dance)

  recital.dances[dance].cast.any(role => {
    floor.roster.expected_at(role.dancer, floor.now) is not none
      and floor.roster.is_missing_from(role.dancer, dance)
  })
}

// All that's asked of a swap, given the forecasts before and after it.
fn helps(swap: Swap, goal: Goal, before: Forecast, after: Forecast) -> Bool {
  if adds_waiting_before_a_stop(swap, before, after) { return false }

  match goal.cause {
    // The dance is stopped, so it's enough that the show gets past its place.
    :missing | :no_helper => gets_past_the_trouble(goal, after)
    // For a late child, what happens after her dance's present place doesn't count.
    :late(_) => eases_the_wait(goal, before, after)
    // For a change, the wait mustn't just move to a later dance.
    :changing(_) => eases_the_wait(goal, before, after) and is_better_overall(goal, before, after)
  }
}

// Waiting moves a stopped dance's deadline, so a swap that only empties the stage can seem to get
// the forecast further. That's so whichever trouble the swap is for.
fn adds_waiting_before_a_stop(swap: Swap, before: Forecast, after: Forecast) -> Bool {
  stopped = before.stuck?.dance else return false
  if stopped == swap.postpone or stopped == swap.bring_forward { return false }
  total_wait(after, before.starts.size) > total_wait(before, before.starts.size)
}

// Some dance goes on in the troubled one's present place.
fn gets_past_the_trouble(goal: Goal, after: Forecast) -> Bool { after.starts.size > goal.ahead }

// The show gets past the troubled dance's present place, with less waiting up to and including it.
fn eases_the_wait(goal: Goal, before: Forecast, after: Forecast) -> Bool {
  gets_past_the_trouble(goal, after)
    and total_wait(after, goal.ahead + 1) < total_wait(before, goal.ahead + 1)
}

// More of the dances that count go on, or as many do with less waiting.
fn is_better_overall(goal: Goal, before: Forecast, after: Forecast) -> Bool {
  gained = dances_reached(goal, after) - dances_reached(goal, before)
  gained > 0 or (gained == 0 and total_wait(after, goal.counted) < total_wait(before, goal.counted))
}

fn dances_reached(goal: Goal, forecast: Forecast) -> Size {
  min(forecast.starts.size, goal.counted)
}

// How long the stage stands empty for the first `count` dances of a forecast.
fn total_wait(forecast: Forecast, count: Size) -> Int {
  forecast.starts.first_items(count).sum(start => start.wait())
}

data Candidate { swap: Swap, distance: Int, total_wait: Int, dances_reached: Size }

// Tries moving each dance up to the troubled one, since that one may be pinned. The best swap
// leaves the stage empty least, then gives someone who's missing longest to turn up, and then is
// nearest.
fn best_swap(goal: Goal, before: Forecast, floor: Floor, recital: Recital) -> Swap? {
  proved require floor.is_sound(recital)
  claim if result is some(swap) { is_harmless(swap, floor, recital) }
  claim if result is some(swap) { is_nearby_and_new(swap, floor) }

  upcoming = floor.upcoming()
  var candidates = List<Candidate>()
  for first in reverse 0..=goal.ahead {
    invariant every candidate in candidates { is_harmless(candidate.swap, floor, recital) }
    invariant every candidate in candidates { is_nearby_and_new(candidate.swap, floor) }

    for second in first + 1..min(first + swap_reach + 1, upcoming.size) {
      swap = Swap { postpone: upcoming[first], bring_forward: upcoming[second] }
      if floor.declined.has(swap) or floor.accepted.has(swap) { continue }
      after = forecast_after(swap, floor, recital) else continue
      if not helps(swap, goal, before, after) { continue }

      candidates.push(Candidate {
        swap,
        distance: second - first,
        total_wait: total_wait(after, goal.counted),
        dances_reached: dances_reached(goal, after),
      })
    }
  }

  candidates.min_by(option => (option.total_wait, -option.dances_reached, option.distance))?.swap
}

// Returns none if the swap isn't allowed.
fn forecast_after(swap: Swap, floor: Floor, recital: Recital) -> Forecast? {
  proved require floor.is_sound(recital)
  claim if result is not none { is_harmless(swap, floor, recital) }

  (first, second) = check_swap(swap, floor, recital) catch _ { return none }
  var swapped = floor
  swapped.order.swap(first, second)

  // A swap's calls are made at once, so they may take a helper who'd be kept once the hold ended.
  if swapped.stage.is_held { swapped.advance(recital) }
  play_forward(swapped, recital)
}
