// What the observer checks of a proposal.
import ./evening { Evening, position_in }
import /src/proposal { Remedy }
import /src/roster { Absence }
import /src/swaps { Swap }

pub fn observe_proposal(evening: Evening) {
  proposal = evening.show.proposal() else return
  trouble = proposal.trouble
  is_expected = evening.expected_at(trouble.dancer) is not none
  if trouble.cause is :late(_) | :changing(_) { expect is_expected == (trouble.cause is :late(_)) }

  match proposal.remedy {
    :swap(swap) => {
      expect not evening.swaps.has(swap)
      postponements = evening.postponements.get(trouble.dance) else 0
      expect postponements < 3 or is_expected or evening.children[trouble.dancer].is_here
      observe_stop(evening, swap, trouble.dance)
    }
    :announce(_) => expect way_to_go_without(evening) is none
    :excuse_from(_) | :cut(_) => {
      expect way_to_go_without(evening) == proposal.remedy and trouble.cause is :missing
    }
  }
}

// A proposed swap that leaves a stopped dance in its place adds no waiting before it. If that dance
// is the reason for the swap, the forecast gets past it.
fn observe_stop(evening: Evening, swap: Swap, reason: Int) {
  forecast = evening.show.forecast()
  stopped = forecast.stuck?.dance else return
  if stopped == swap.postpone or stopped == swap.bring_forward { return }

  var trial = copy evening.show
  trial.decide(u32(evening.now), :swap(swap))
  order = trial.running_order()
  starts = trial.forecast().starts
  sooner = starts.filter(start => position_in(order, start.dance) < position_in(order, stopped))
  expect sooner.sum(start => Int(start.wait())) <= forecast.starts.sum(start => Int(start.wait()))
  if reason == stopped { expect starts.any(start => start.dance == stopped) }
}

// What should be proposed for the next dance in place of an announcement.
fn way_to_go_without(evening: Evening) -> Remedy? {
  order = evening.show.running_order()
  id = order[evening.starts.size]
  times = evening.timetable(order, evening.show.stage())
  var deadline = max(times[evening.starts.size].start, evening.last_held + 120)
  for time in times[..evening.starts.size] { deadline = max(deadline, time.end + 120) }

  cast = evening.recital.dances[id].cast.map(role => role.dancer)
  if cast.all(dancer => not evening.children[dancer].is_here) {
    is_hopeless =
      cast.filter_map(dancer => evening.expected_at(dancer)).all(at => at - evening.now > 300)
    return if evening.now >= deadline and is_hopeless { Remedy.cut(id) } else { none }
  }

  for dancer in cast {
    if evening.children[dancer].is_here or evening.children[dancer].may_miss(id) { continue }
    is_too_late = evening.expected_at(dancer) is some(at) and at > deadline
    if evening.now >= deadline or (evening.recital.dances[id].is_pinned and is_too_late) {
      return Remedy.excuse_from(Absence { dancer, dance: id })
    }
  }

  none
}
