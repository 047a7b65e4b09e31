// Chooses what to propose when a dance won't be ready.
part choosing_swaps, going_without

import ./floor { Floor }
import ./forecast { Cause, Forecast, Trouble, forecast_dances, play_forward }
import ./recital { DanceId, DancerId, Recital, Seconds }
import ./roster { Absence }
import ./stage { deadline_of }
import ./swaps { Swap, check_swap, is_harmless }

// Trouble further off than this many dances may well sort itself out.
const watched_dances = 3

// A dance that has been put off this often isn't moved again for a child who may never come.
const most_postponements = 3

// These are in seconds. A wait that the shortest announcement covers isn't worth a swap.
const shortest_announcement = 15
const longest_announcement = 120
const announcement_while_searching = 60

pub type Remedy = swap(Swap) | announce(Seconds) | excuse_from(Absence) | cut(DanceId)

pub data Proposal { trouble: Trouble, remedy: Remedy }

// The swap moves its dances by three places at most, and has been neither declined nor accepted.
pub spec fn is_nearby_and_new(swap: Swap, floor: Floor) -> Bool {
  first = floor.order.dances.find(swap.postpone) else return false
  second = floor.order.dances.find(swap.bring_forward) else return false
  1 <= second - first <= 3 and not floor.declined.has(swap) and not floor.accepted.has(swap)
}

// Deals with the earliest trouble that something can be done about.
pub fn propose(floor: Floor, recital: Recital) -> Proposal? {
  proved require floor.is_sound(recital)

  forecast = play_forward(floor, recital)
  for ahead in 0..watched_dances {
    trouble = trouble_at(forecast, ahead) else continue
    if is_worth_a_swap(trouble.cause) and not has_slid_enough(trouble, floor) {
      goal = Goal.new(trouble.cause, ahead, floor, recital)
      if best_swap(goal, forecast, floor, recital) is some(swap) {
        return Proposal { trouble, remedy: :swap(swap) }
      }
    }

    if ahead == 0 and not floor.stage.has_announcement() {
      if go_without(trouble, floor, recital) is some(proposal) { return proposal }
      return Proposal { trouble, remedy: :announce(announcement_for(trouble.cause)) }
    }
  }

  none
}

// The trouble for the dance that this many others go on before, whether it waits or is stopped.
fn trouble_at(forecast: Forecast, ahead: Int) -> Trouble? {
  if ahead == forecast.starts.size { return forecast.stuck }
  (try forecast.starts.get(ahead)).trouble
}

fn is_worth_a_swap(cause: Cause) -> Bool {
  match cause {
    :missing | :no_helper => true
    :changing(wait) | :late(wait) => wait > shortest_announcement
  }
}

fn has_slid_enough(trouble: Trouble, floor: Floor) -> Bool {
  floor.roster.children.get(trouble.dancer) is some(child)
    and not child.is_here()
    and floor.roster.expected_at(trouble.dancer, floor.now) is none
    and floor.accepted.count(swap => swap.postpone == trouble.dance) >= most_postponements
}

fn announcement_for(cause: Cause) -> Seconds {
  match cause {
    :missing | :no_helper => announcement_while_searching
    :changing(wait) | :late(wait) => u32(wait.clamp(shortest_announcement, longest_announcement))
  }
}
