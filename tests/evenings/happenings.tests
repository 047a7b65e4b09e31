// The things that can happen in a random evening.
import random { Rng }
import ./evening { Evening, position_in }
import ./observing_proposals { observe_proposal }
import ./random_recital { costume_count, dancer_count }
import /backstage { approval }
import /src/events { Arrival }
import /src/swaps { Swap }
import /tests/shows { arrives, dressed, excuse_from, restore, trade }

// Moves the clock on, and reports whatever should be over by then.
pub fn pass_time(edit evening: Evening, seconds: Int) {
  evening.now += seconds
  evening.report(:tick)
  if evening.show.stage().activity is :dance(on) and on.due <= evening.now {
    evening.report(:dance_ended(on.dance))
  }

  for call in evening.show.calls() {
    if call.task is :dress(change) and change.due <= evening.now {
      evening.report(dressed(call.dancer, change.costume))
    }
  }
}

// Each proposal has to be accepted, and they mustn't go round in circles.
pub fn approve_everything(edit evening: Evening) {
  evening.report(:tick)
  for _ in 0..20 {
    proposal = evening.show.proposal() else return
    var trial = copy evening.show
    trial.decide(u32(evening.now), approval(proposal.remedy))
    if proposal.remedy is :swap(swap) { expect 1 <= distance(evening, swap) <= 3 }
    observe_proposal(evening)
    evening.decide(approval(proposal.remedy))
  }

  panic("the proposals never settle")
}

fn distance(evening: Evening, swap: Swap) -> Int {
  order = evening.show.running_order()
  position_in(order, swap.bring_forward) - position_in(order, swap.postpone)
}

// The ids run one past each end of their lists.
pub fn do_anything(edit evening: Evening, edit rng: Rng) {
  dancer = rng.below(dancer_count + 2) - 1
  helper = rng.below(evening.recital.helpers.size + 2) - 1
  costume = rng.below(costume_count + 2) - 1
  dance = rng.below(evening.recital.dances.size + 2) - 1
  swap = trade(dance, rng.below(evening.recital.dances.size))

  match rng.below(28) {
    0 | 1 => evening.report(arrives(dancer))
    2 | 3 => evening.report(arrives(dancer, costume))
    4 => evening.report(:went_missing(dancer))
    5 | 6 => evening.report(:helper_checked_in(helper))
    7 => evening.report(:helper_left(helper))
    8 => evening.report(dressed(dancer, costume))
    9 => evening.report(:dance_ended(dance))
    10 | 11 => evening.decide(:go)
    12 => evening.decide(if rng.below(2) == 0 { :hold } else { :cut(dance) })
    13 => evening.decide(:excuse(dancer))
    14 => evening.decide(:swap(swap))
    15 => evening.decide(:decline(swap))
    16 => evening.decide(:announce(u32(rng.below(3) * 20)))
    17 => evening.decide(:end_announcement)
    18 => evening.now += rng.below(200)
    19..=21 => approve_everything(edit evening)
    else => pass_time(edit evening, rng.below(60))
  }
}

// The stage manager tries to swap two of the next five dances.
pub fn swap_by_hand(edit evening: Evening, edit rng: Rng) {
  coming = copy evening.show.running_order()[evening.starts.size..].first_items(5)
  if coming.size < 2 { return }
  second = 1 + rng.below(coming.size - 1)
  evening.decide(:swap(trade(coming[rng.below(second)], coming[second])))
}

// The stage manager tries to cut a dance, or to restore one, which is most often one that's cut.
pub fn cut_or_restore(edit evening: Evening, edit rng: Rng) {
  dance = rng.below(evening.recital.dances.size + 2) - 1
  ahead_of: Int? = if rng.below(3) == 0 {
    none
  } else {
    rng.below(evening.recital.dances.size + 2) - 1
  }

  match rng.below(5) {
    0 | 1 => evening.decide(:cut(dance))
    2 => evening.decide(restore(dance, ahead_of))
    else => evening.decide(restore(rng.choice(evening.cut) else dance, ahead_of))
  }
}

// A child wanders off, a parent phones, or the stage manager excuses a child from a dance.
pub fn hear_of_an_absence(edit evening: Evening, edit rng: Rng) {
  dancer = rng.below(dancer_count)
  match rng.below(6) {
    0 => evening.report(:went_missing(dancer))
    1 => evening.decide(excuse_from(dancer, rng.below(evening.recital.dances.size)))
    else => evening.report(:expected(Arrival { dancer, at: u32(evening.now + rng.below(50) * 10) }))
  }
}

pub fn gather_everyone(edit evening: Evening) {
  for helper in 0..evening.recital.helpers.size { evening.report(:helper_checked_in(helper)) }
  for dancer in 0..dancer_count { evening.report(arrives(dancer)) }
  evening.decide(:go)
}

pub fn play_to_the_end(edit evening: Evening) {
  midnight = evening.now + 20_000
  while not evening.show.stage().is_over {
    expect evening.now < midnight
    approve_everything(edit evening)
    pass_time(edit evening, 35)
  }
}
