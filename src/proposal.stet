// Chooses what to propose when a dance won't be ready.
part going_without

import ./floor { Floor }
import ./forecast { Cause, Forecast, Start, Trouble, forecast_dances, play_forward }
import ./recital { DanceId, DancerId, Recital, Seconds }
import ./roster { Absence }
import ./stage { deadline_of }
import ./swaps { Swap, check_swap, is_harmless }

// Trouble further off than this many dances may well sort itself out.
const watched_dances = 3

// The most places that a proposal moves a dance.
const swap_reach = 3

// A dance that has been put off this often isn't moved again for a child who may never come.
const most_postponements = 3

// These are in seconds. A wait that the shortest announcement covers isn't worth a swap.
const shortest_announcement = 15
const longest_announcement = 120
const announcement_while_searching = 60

pub type Remedy = swap(Swap) | announce(Seconds) | excuse_from(Absence) | cut(DanceId)

pub data Proposal { trouble: Trouble, remedy: Remedy }

// The swap moves its dances by three places at most, and has been neither declined nor accepted.
pub spec fn is_nearby_and_new(swap: Swap, floor: Floor) -> Bool {
  first = floor.order.dances.find(swap.postpone) else return false
  second = floor.order.dances.find(swap.bring_forward) else return false
  1 <= second - first <= 3 and not floor.declined.has(swap) and not floor.accepted.has(swap)
}

// Deals with the earliest trouble that something can be done about.
pub fn propose(floor: Floor, recital: Recital) -> Proposal? {
  proved require floor.is_sound(recital)

  outlook = play_forward(floor, recital)
  for ahead in 0..watched_dances {
    trouble = trouble_at(outlook, ahead) else continue
    if is_worth_a_swap(trouble.cause)
        and not has_slid_enough(trouble, floor)
        and best_swap(floor, recital, outlook, ahead) is some(swap) {
      return Proposal { trouble, remedy: :swap(swap) }
    }

    if ahead == 0 and not floor.stage.has_announcement() {
      if go_without(trouble, floor, recital) is some(proposal) { return proposal }
      return Proposal { trouble, remedy: :announce(announcement_for(trouble.cause)) }
    }
  }

  none
}

fn trouble_at(outlook: Forecast, ahead: Int) -> Trouble? {
  if ahead == outlook.starts.size { outlook.stuck } else { (try outlook.starts.get(ahead)).trouble }
}

fn is_worth_a_swap(cause: Cause) -> Bool {
  match cause {
    :missing | :no_helper => true
    :changing(wait) | :late(wait) => wait > shortest_announcement
  }
}

fn has_slid_enough(trouble: Trouble, floor: Floor) -> Bool {
  floor.roster.children.get(trouble.dancer) is some(child)
    and not child.is_here()
    and floor.roster.expected_at(trouble.dancer, floor.now) is none
    and floor.accepted.count(swap => swap.postpone == trouble.dance) >= most_postponements
}

fn announcement_for(cause: Cause) -> Seconds {
  match cause {
    :missing | :no_helper => announcement_while_searching
    :changing(wait) | :late(wait) => u32(wait.clamp(shortest_announcement, longest_announcement))
  }
}

data Candidate { swap: Swap, distance: Int, total_wait: Int, dances_reached: Int }

// Tries moving each dance up to the troubled one, since that one may be pinned. The best swap
// leaves the stage empty least, then gives someone who's missing longest to turn up, and then is
// nearest.
fn best_swap(floor: Floor, recital: Recital, current: Forecast, troubled: Int) -> Swap? {
  require 0 <= troubled < watched_dances and troubled <= current.starts.size
  proved require floor.is_sound(recital)
  claim if result is some(swap) { is_harmless(swap, floor, recital) }
  claim if result is some(swap) { is_nearby_and_new(swap, floor) }

  upcoming = floor.upcoming()
  counted = dances_that_count(floor, recital, current, troubled)
  var candidates = List<Candidate>()
  for first in reverse 0..=troubled {
    invariant every candidate in candidates { is_harmless(candidate.swap, floor, recital) }
    invariant every candidate in candidates { is_nearby_and_new(candidate.swap, floor) }

    for second in first + 1..min(first + swap_reach + 1, upcoming.size) {
      swap = Swap { postpone: upcoming[first], bring_forward: upcoming[second] }
      if floor.declined.has(swap) or floor.accepted.has(swap) { continue }
      outlook = forecast_after(swap, floor, recital) else continue
      if adds_waiting_before_a_stop(swap, outlook, current) { continue }

      starts = outlook.starts.first_items(counted)
      if is_improvement(starts, current.starts.first_items(counted), troubled) {
        candidates.push(Candidate {
          swap,
          distance: second - first,
          total_wait: total_wait(starts),
          dances_reached: starts.size,
        })
      }
    }
  }

  candidates.min_by(option => (option.total_wait, -option.dances_reached, option.distance))?.swap
}

// How many dances of a forecast a swap is judged by. The time that it saves on a change would seem
// to be lost again in waiting for a late child, though one who's out of its reach can have a swap
// of her own later. So those dances end before hers.
fn dances_that_count(floor: Floor, recital: Recital, current: Forecast, troubled: Int) -> Size {
  require 0 <= troubled < watched_dances
  proved require floor.is_sound(recital)
  claim result > troubled

  if trouble_at(current, troubled)?.cause is not some(:changing(_)) { return forecast_dances }

  upcoming = floor.upcoming()
  for ahead in troubled + swap_reach + 1..min(forecast_dances, upcoming.size) {
    dance = upcoming[ahead]
    needs_a_late_child = recital.dances[dance].cast.any(role => {
      floor.roster.expected_at(role.dancer, floor.now) is not none
        and floor.roster.is_missing_from(role.dancer, dance)
    })

    if needs_a_late_child { return ahead }
  }

  forecast_dances
}

// Returns none if the swap isn't allowed.
fn forecast_after(swap: Swap, floor: Floor, recital: Recital) -> Forecast? {
  proved require floor.is_sound(recital)
  claim if result is not none { is_harmless(swap, floor, recital) }

  (first, second) = check_swap(swap, floor, recital) catch _ { return none }
  var swapped = floor
  swapped.order.swap(first, second)

  // A swap's calls are made at once, so they may take a helper who'd be kept once the hold ended.
  if swapped.stage.is_held { swapped.advance(recital) }
  play_forward(swapped, recital)
}

// Waiting moves a stopped dance's deadline, so a swap that only empties the stage can seem to get
// the forecast further. That's so whichever trouble the swap is for.
fn adds_waiting_before_a_stop(swap: Swap, outlook: Forecast, current: Forecast) -> Bool {
  stopped = current.stuck?.dance else return false
  if stopped == swap.postpone or stopped == swap.bring_forward { return false }
  total_wait(outlook.starts.first_items(current.starts.size)) > total_wait(current.starts)
}

// A swap has to ease the trouble at hand, and not just move it to a later dance. For a late child,
// what happens after her dance's present place doesn't count.
fn is_improvement(outlook: [Start], current: [Start], troubled: Int) -> Bool {
  require 0 <= troubled <= current.size
  require outlook.size <= forecast_dances and current.size <= forecast_dances

  if outlook.size <= troubled { return false }
  if current.size == troubled { return true }
  if total_wait(outlook[..troubled + 1]) >= total_wait(current[..troubled + 1]) { return false }
  if current[troubled].trouble?.cause is some(:late(_)) { return true }
  if outlook.size != current.size { return outlook.size > current.size }
  total_wait(outlook) < total_wait(current)
}

fn total_wait(starts: [Start]) -> Int {
  require starts.size <= forecast_dances

  starts.sum(start => start.wait())
}
