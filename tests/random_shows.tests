// Runs random recitals through chaotic evenings. The observer in evenings/evening.tests checks the
// rules after every step, so a test needs an `expect` only for what she doesn't check.
import random
import ./evenings/evening { Evening, WentOn }
import ./evenings/happenings {
  approve_everything, cut_or_restore, do_anything, gather_everyone, hear_of_an_absence, pass_time,
  play_to_the_end, swap_by_hand,
}
import ./evenings/observing_proposals { observe_proposal }
import ./evenings/random_recital {
  costume_count, dancer_count, opened_evening, random_evening, random_recital,
}
import ./shows { arrives, dressed, excuse_from, restore }
import /src/events { Arrival }
import /src/recital { Role }

// Takes the forecast, and then repeats a step until its dances have gone on.
fn expect_forecast_comes_true(take evening: Evening, step: fn(edit Evening)) {
  started = evening.starts.size
  expected =
    evening.show.forecast().starts.map(start => WentOn { dance: start.dance, at: start.at })
  pass_time(edit evening, 0)
  while evening.starts.size < started + expected.size { step(edit evening) }
  expect evening.starts[started..] == expected
}

fn chaotic_evening(seed: Int) -> Evening {
  var rng = random.new(seed)
  var evening = random_evening(edit rng, 1 + rng.below(3))
  for _ in 0..150 { do_anything(edit evening, edit rng) }

  gather_everyone(edit evening)
  play_to_the_end(edit evening)
  evening
}

test "the rules hold through any evening, and the show can always be finished" {
  evening = chaotic_evening(each(0..1000))
  expect evening.starts.map(start => start.dance) == evening.show.running_order()
}

test "the random evenings make plenty of swaps" {
  expect List.filled_by(100, seed => chaotic_evening(seed).swaps.size).sum() >= 100
}

test "the rules hold when children keep wandering off, and one swap follows another" {
  var rng = random.new(each(0..500))
  var evening = random_evening(edit rng, 1 + rng.below(3))
  gather_everyone(edit evening)
  for _ in 0..40 {
    dancer = rng.below(dancer_count)
    evening.report(:went_missing(dancer))
    approve_everything(edit evening)
    evening.report(arrives(dancer, evening.children[dancer].wearing))
    evening.decide(:end_announcement)
    pass_time(edit evening, rng.below(30))
  }
}

test "the rules hold when the stage manager keeps making swaps of her own" {
  var rng = random.new(each(0..500))
  var evening = random_evening(edit rng, 1 + rng.below(3))
  gather_everyone(edit evening)
  for _ in 0..60 {
    swap_by_hand(edit evening, edit rng)
    do_anything(edit evening, edit rng)
  }
}

test "the rules hold when many things are reported in the same second" {
  var rng = random.new(each(0..1000))
  var recital = random_recital(edit rng, 1)

  // Only one child dances, since with more there's nearly always some reason to refuse a swap.
  for edit dance in recital.dances {
    dance.cast = List.filled(rng.below(2), Role { dancer: 0, costume: rng.below(2) })
  }

  var evening = opened_evening(recital, edit rng)
  gather_everyone(edit evening)
  for _ in 0..20 {
    for _ in 0..10 { swap_by_hand(edit evening, edit rng) }
    for call in evening.show.calls() {
      if call.task is :dress(change) { evening.report(dressed(call.dancer, change.costume)) }
    }

    // Just one dance goes on, and it ends at once.
    evening.decide(:go)
    evening.decide(:hold)
    if evening.show.stage().activity is :dance(on) {
      evening.report(:dance_ended(on.dance))
    } else {
      pass_time(edit evening, 60)
    }
  }
}

test "the rules hold when swaps come hard on the heels of cuts and restores" {
  var rng = random.new(each(0..500))
  var recital = random_recital(edit rng, 1)

  // Only two children dance, so that few swaps are refused for any other reason.
  for edit dancer in recital.dancers { dancer.min_change *= 2 }
  for edit dance in recital.dances {
    dance.cast = List.filled(rng.below(2), Role { dancer: rng.below(2), costume: rng.below(2) })
  }

  var evening = opened_evening(recital, edit rng)
  gather_everyone(edit evening)
  for _ in 0..20 {
    for _ in 0..2 { cut_or_restore(edit evening, edit rng) }
    pass_time(edit evening, rng.below(20))
    for _ in 0..4 { swap_by_hand(edit evening, edit rng) }
  }
}

test "the rules hold when helpers are short, and announcements come and go" {
  var rng = random.new(each(0..500))
  var recital = random_recital(edit rng, 1 + rng.below(2))
  for edit costume in recital.costumes { costume.needs_helper = true }

  var evening = opened_evening(recital, edit rng)
  gather_everyone(edit evening)
  for _ in 0..40 {
    // She comes back out of costume, and so wants a helper at any point in a dance.
    dancer = rng.below(dancer_count)
    evening.report(:went_missing(dancer))
    evening.report(arrives(dancer))
    evening.decide(:announce(u32(rng.below(120))))
    if rng.below(2) == 0 { evening.decide(:end_announcement) }
    pass_time(edit evening, rng.below(100))
  }
}

test "if the show stops for long enough, everyone who's here gets dressed for her next dance" {
  var rng = random.new(each(0..300))
  var evening = random_evening(edit rng, 1 + rng.below(3))
  for _ in 0..rng.below(40) { do_anything(edit evening, edit rng) }

  gather_everyone(edit evening)
  if each(true, false) {
    evening.decide(:hold)
  } else {
    evening.report(:went_missing(rng.below(dancer_count)))
  }

  // Each step is long enough for any dance or change.
  for _ in 0..100 { pass_time(edit evening, 200) }

  order = evening.show.running_order()
  for dancer, child in evening.children {
    next = evening.next_entrance(dancer, order, evening.show.stage()) else continue
    if child.is_here { expect child.wearing == next.costume }
  }
}

test "with helpers to spare, a forecast comes true if everything takes its usual time" {
  var rng = random.new(each(0..500))
  var evening = random_evening(edit rng, 2 * dancer_count)
  gather_everyone(edit evening)
  expect_forecast_comes_true(evening, (edit later) => pass_time(edit later, 5))
}

// In a tie, the dance's ending is reported before any change, as the forecast supposes.
test "with few helpers, a forecast comes true if everything is reported on the second" {
  var rng = random.new(each(0..1000))
  var evening = random_evening(edit rng, 1 + rng.below(2))
  gather_everyone(edit evening)
  for _ in 0..rng.below(60) { pass_time(edit evening, 7) }

  expect_forecast_comes_true(evening, (edit later) => {
    // A change may take no time.
    is_one_due =
      later.show.calls().any(call => call.task is :dress(change) and change.due <= later.now)
    pass_time(edit later, if is_one_due { 0 } else { 1 })
  })
}

test "the rules hold when children are late, and the show ends even if they never come" {
  var rng = random.new(each(0..500))
  var evening = random_evening(edit rng, 1 + rng.below(3))
  for _ in 0..40 {
    hear_of_an_absence(edit evening, edit rng)
    swap_by_hand(edit evening, edit rng)
    do_anything(edit evening, edit rng)
  }

  evening.report(:helper_checked_in(0))
  evening.decide(:go)
  play_to_the_end(edit evening)
}

test "the rules hold for each swap that's proposed in turn while children trickle in" {
  var rng = random.new(each(0..3000))
  var recital = random_recital(edit rng, 1 + rng.below(2))

  // Small casts let most swaps through, and slow costumes make the stage wait.
  for edit costume in recital.costumes { costume.dressing_time *= 3 }
  for edit dance in recital.dances {
    dance.cast = [Role { dancer: rng.below(dancer_count), costume: rng.below(costume_count) }]
  }

  var evening = opened_evening(recital, edit rng)
  if rng.below(3) == 0 { evening.decide(:hold) }
  for _ in 0..10 {
    pass_time(edit evening, rng.below(60))
    hear_of_an_absence(edit evening, edit rng)
    evening.report(arrives(rng.below(2 * dancer_count)))

    var declining = copy evening
    while declining.show.proposal()?.remedy is some(:swap(swap)) {
      observe_proposal(declining)
      declining.decide(:decline(swap))
    }
  }
}

test "the rules hold when dances are cut and restored, and in the end each can be danced once" {
  var rng = random.new(each(0..500))
  var evening = random_evening(edit rng, 1 + rng.below(3))
  for _ in 0..40 {
    cut_or_restore(edit evening, edit rng)
    hear_of_an_absence(edit evening, edit rng)
    swap_by_hand(edit evening, edit rng)
    do_anything(edit evening, edit rng)
  }

  gather_everyone(edit evening)
  for dance in copy evening.cut { evening.decide(restore(dance)) }
  play_to_the_end(edit evening)
  expect evening.starts.map(start => start.dance) == evening.show.running_order()
  expect evening.starts.size == evening.recital.dances.size
}

// In a tie, a child checks in before anything else is reported, as the forecast supposes.
test "a forecast comes true if each expected child checks in at her time" {
  var rng = random.new(each(0..500))
  var evening = random_evening(edit rng, 2 * dancer_count)
  for dancer in 0..dancer_count {
    if rng.below(3) == 0 { evening.report(:went_missing(dancer)) }
    if rng.below(6) == 0 { evening.decide(:excuse(dancer)) }
    evening.decide(excuse_from(dancer, rng.below(3)))

    // No two arrive together, since a dance could go on between their check-ins.
    at = u32(5 + 5 * (dancer + rng.below(6) * dancer_count))
    evening.report(:expected(Arrival { dancer, at }))
  }

  expect_forecast_comes_true(evening, (edit later) => {
    later.now += 5
    if later.children.find_where(child => child.expected_at == later.now) is some(dancer) {
      later.report(arrives(dancer))
    }

    pass_time(edit later, 0)
  })
}
