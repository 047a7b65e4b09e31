// What the observer checks of the calls after every step: who has one, and who gets a helper.
import ./evening { Evening }
import /backstage { Show }
import /src/child { Call }
import /src/recital { Role }

pub fn observe_calls(evening: Evening, before: Show) {
  calls = evening.show.calls()
  helpers = calls.filter_map(call => call.helper())
  expect Set.of(calls.map(call => call.dancer)).size == calls.size
  expect Set.of(helpers).size == helpers.size
  expect calls.all(
    call => evening.children[call.dancer].is_here and not evening.cut.has(call.dance)
  )
  expect helpers.all(helper => evening.helpers_here.has(helper))
  observe_uncalled(evening, calls, is_helper_free: helpers.size < evening.helpers_here.size)
  observe_helpers(evening, before)
}

// A child who's here is left without a call only for a reason.
fn observe_uncalled(evening: Evening, calls: [Call], is_helper_free: Bool) {
  order = evening.show.running_order()
  coming = order[evening.starts.size..].map(id => evening.recital.dances[id].cast)
  for dancer, child in evening.children {
    if not child.is_here or calls.any(call => call.dancer == dancer) { continue }

    for ahead, cast in coming {
      role = cast.first_where(role => role.dancer == dancer) else continue
      if child.wearing == role.costume {
        expect ahead >= 2
      } else {
        // A free helper may be kept back, but only for an earlier dance.
        expect evening.recital.costumes[role.costume].needs_helper
          and (ahead > 0 or not is_helper_free)
      }

      break
    }
  }
}

// A child who needs a helper gets one just when enough would stay free for the quick changes that
// need one meanwhile.
fn observe_helpers(evening: Evening, before: Show) {
  order = evening.show.running_order()
  calls = evening.show.calls()
  under_way = before.calls().map(call => (call.dancer, call.task))
  begun =
    calls.filter(call => call.helper() is not none and not under_way.has((call.dancer, call.task)))

  // Earlier dances are served first, so this is how many are free at each child's turn.
  var free = evening.helpers_here.size - calls.count(call => call.helper() is not none) + begun.size
  for position in evening.starts.size..order.size {
    for role in evening.recital.dances[order[position]].cast {
      child = evening.children[role.dancer]
      costume = evening.recital.costumes[role.costume]
      is_served = begun.any(call => call.dancer == role.dancer)
      if not is_served and calls.any(call => call.dancer == role.dancer) { continue }
      if not child.is_here or not costume.needs_helper or child.wearing == role.costume { continue }
      if free == 0 or dance_before(evening, position, role.dancer) is not none { continue }

      kept = helpers_to_keep(evening, position, until: evening.now + costume.dressing_time)
      expect is_served == (free > kept)
      if is_served { free -= 1 }
    }
  }
}

// How many quick changes, for the dances before a position, have their last moment before a time.
fn helpers_to_keep(evening: Evening, before: Int, until: Int) -> Int {
  if is_stalled(evening) { return 0 }

  order = evening.show.running_order()
  times = evening.timetable(order, evening.show.stage())
  var ends = times[..evening.starts.size].map(time => time.end)
  var stage_free = times[evening.starts.size].start, needed = 0
  for position in evening.starts.size..before {
    dance = evening.recital.dances[order[position]]
    var start = stage_free
    for role in dance.cast.filter(role => evening.children[role.dancer].is_here) {
      previous = dance_before(evening, position, role.dancer) else {
        start = max(start, could_be_ready(evening, role))
        continue
      }

      if previous.costume == role.costume { continue }
      start = max(start, ends[previous.position] + evening.time_needed(role.dancer, role.costume))
      costume = evening.recital.costumes[role.costume]
      last_moment = max(ends[previous.position], stage_free - costume.dressing_time)
      if costume.needs_helper and last_moment < until { needed += 1 }
    }

    stage_free = start + dance.length
    ends.push(stage_free)
  }

  needed
}

// When a child who's backstage could go on in her next role, with helpers to spare.
fn could_be_ready(evening: Evening, role: Role) -> Int {
  child = evening.children[role.dancer]
  var ready = evening.now
  if child.wearing != role.costume {
    ready += evening.recital.costumes[role.costume].dressing_time
  }

  for call in evening.show.calls() {
    if call.dancer == role.dancer and call.task is :dress(change) { ready = change.due }
  }

  if child.danced is some(last) and last.costume != role.costume {
    ready = max(ready, last.came_off + evening.recital.dancers[role.dancer].min_change)
  }

  ready
}

data EarlierRole { position: Int, costume: Int }

// Her last dance before this position, if she has yet to come off it.
fn dance_before(evening: Evening, position: Int, dancer: Int) -> EarlierRole? {
  order = evening.show.running_order()
  is_on_stage = evening.show.calls().any(call => call.dancer == dancer and call.task is :go_on)
  first = if is_on_stage { evening.starts.size - 1 } else { evening.starts.size }
  for earlier in reverse first..position {
    hers = evening.role_in(order[earlier], dancer) else continue
    return EarlierRole { position: earlier, costume: hers.costume }
  }

  none
}

// The stage is empty for a hold or an absent child.
fn is_stalled(evening: Evening) -> Bool {
  stage = evening.show.stage()
  if stage.activity is not :empty { return false }
  if stage.is_held { return true }

  next = evening.show.running_order().get(evening.starts.size) else return false
  cast = evening.recital.dances[next].cast.map(role => evening.children[role.dancer])
  cast.all(child => not child.is_here)
    or cast.any(child => not child.is_here and not child.may_miss(next))
}
