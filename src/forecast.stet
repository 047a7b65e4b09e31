// Predicts the next few dances by playing the show forward on a copy of the floor. That uses the
// real dispatcher, so it sees a queue for the helpers as well as a plain lack of time.
part forecast_progress

import ./child { Change, Child }
import ./floor { Floor }
import ./next_dance { is_dressed_for_next }
import ./recital { DanceId, DancerId, Recital, Time, horizon }
import ./roster { Roster }

pub const forecast_dances = 8

// An overdue change is expected to need at least this many seconds more.
const least_overrun = 30

// How many seconds the stage stands empty.
pub type Wait = Int where 0 <= it <= horizon

pub type Cause =
  | missing
  // She needs a helper, and none is here.
  | no_helper
  // This holds how many more seconds the stage would stand empty.
  | changing(Wait)
  // The same, for a child who's expected and isn't here yet.
  | late(Wait)

// A dance that won't be ready, and a child that it's waiting for.
pub data Trouble { dance: DanceId, dancer: DancerId, cause: Cause }

pub data Start { dance: DanceId, at: Time, trouble: Trouble? }

pub data Forecast {
  // The next few dances, in order.
  starts: List<Start>,
  // Why the one after those can't go on at all as things stand, if that's so.
  stuck: Trouble?,
} where starts.size <= forecast_dances

// How many seconds the stage stands empty before this dance.
pub fn Start.wait(self) -> Wait {
  if @trouble is some(trouble) and trouble.cause is :changing(wait) | :late(wait) {
    wait
  } else {
    0
  }
}

// Supposes that any hold ends now, that everything takes its usual time, and that just the children
// who are expected arrive.
pub fn play_forward(take floor: Floor, recital: Recital) -> Forecast {
  spec next = (old floor.order).dances.get((old floor.stage).started())

  proved require floor.is_sound(recital)
  claim if result.starts.first()?.trouble is some(trouble) { next == trouble.dance }
  claim if result.starts.is_empty() and result.stuck is some(trouble) { next == trouble.dance }

  present = floor.now
  expected = floor.roster.expected_children(present)
  floor.stage.end_hold(present)

  var starts = List<Start>()
  while starts.size < forecast_dances and not floor.upcoming().is_empty() {
    invariant if starts.is_empty() { floor.order.dances.get(floor.stage.started()) == next }

    start = play_to_next_start(edit floor, recital, present, expected) catch stuck {
      return Forecast { starts, stuck }
    }

    starts.push(start else break)
  }

  Forecast { starts, stuck: none }
}

// Returns none if the dance wouldn't go on before the horizon.
fn play_to_next_start(
  edit floor: Floor,
  recital: Recital,
  present: Time,
  expected: Set<DancerId>,
) -> Start? fails Trouble {
  proved require floor.is_sound(recital) and not floor.stage.is_held
  proved require floor.stage.started() < floor.order.dances.size
  proved require has_nothing_overdue(floor, present, floor.now)
  claim floor.is_sound(recital) and not floor.stage.is_held
  claim has_nothing_overdue(floor, present, floor.now)
  claim if fails stuck {
    stuck.dance == floor.order.dances[(old floor.stage).started()]
  }

  claim if succeeds and result?.trouble is some(delay) {
    delay.dance == floor.order.dances[(old floor.stage).started()]
  }

  position = floor.stage.started()
  dance = floor.order.dances[position]
  free_at = floor.stage.free_at(floor.now)
  deadline = floor.stage.deadline(floor.now)

  var trouble: Trouble? = none
  loop {
    invariant floor.stage.started() == position and floor.order.dances == old floor.order.dances
    invariant if trouble is some(delay) { delay.dance == dance }

    // Each pass moves the clock on, ends the dance on stage, or gets a child dressed.
    decreases (
      horizon - floor.now,
      if floor.stage.activity is :dance(_) { 1 } else { 0 },
      undressed_count(floor, recital),
    )

    spec before = floor
    floor.advance(recital)
    if floor.stage.started() > position { return Start { dance, at: floor.now, trouble } }
    if absentee_at_deadline(floor, recital, dance, deadline) is some(dancer) {
      fail Trouble { dance, dancer, cause: :missing }
    }

    proof fewer_are_undressed(before, floor, recital)
    next = next_event(floor, recital, dance, present)
    if next is some(time) and time > horizon { return none }
    if floor.stage.is_open() {
      // Or else advance would have sent it on.
      prove not floor.roster.is_cast_ready(recital, dance, floor.now)
      dancer =
        floor.roster.waiting_for(recital, dance, floor.now) else panic("a ready dance goes on")
      ready_at = next else fail Trouble { dance, dancer, cause: :no_helper }
      if ready_at > free_at {
        wait = ready_at - free_at
        cause: Cause = if expected.has(dancer) { :late(wait) } else { :changing(wait) }
        trouble = Trouble { dance, dancer, cause }
      }
    }

    pass_time(edit floor, next else panic("a busy stage comes free"))
    finish_what_is_due(edit floor, recital, present)
  }
}

// A child whose absence would still stop a dance, once those who are expected by then have come.
fn absentee_at_deadline(
  floor: Floor,
  recital: Recital,
  dance: DanceId,
  deadline: Int,
) -> DancerId? {
  proved require floor.is_sound(recital) and 0 <= dance < recital.dances.size

  roster = floor.roster
  cast = recital.dances[dance].cast
  if not cast.any(role => roster.is_expected_by(role.dancer, floor.now, deadline)) {
    return roster.absentee(recital, dance)
  }

  cast.first_where(role => {
    roster.is_missing_from(role.dancer, dance)
      and not roster.is_expected_by(role.dancer, floor.now, deadline)
  })?.dancer
}

// The next time that the stage comes free, a child arrives, a change is finished, or a minimum
// changing time is up.
fn next_event(floor: Floor, recital: Recital, dance: DanceId, present: Time) -> Int? {
  proved require floor.is_sound(recital) and 0 <= dance < recital.dances.size
  proved require has_nothing_overdue(floor, present, floor.now)
  proved require if floor.stage.activity is :announcement(end) { end > floor.now }
  claim if result is some(time) { has_nothing_overdue(floor, present, time) }
  claim if result is some(time) {
    time > floor.now or (time == floor.now and has_something_due(floor, present))
  }

  claim if floor.stage.activity is not :empty { result is not none }

  var times =
    floor.roster.children.filter_map(child => expected_finish(try child.change(), present))
  match floor.stage.activity {
    :empty => {}
    :dance(performance) => times.push(max(floor.now, performance.due))
    :announcement(end) => times.push(end)
  }

  for role in recital.dances[dance].cast {
    earliest = floor.roster.children[role.dancer].earliest_entrance(recital, role) else continue
    if earliest > floor.now { times.push(earliest) }
  }

  if floor.roster.next_arrival(floor.now) is some(at) { times.push(at) }
  times.min()
}

// Moves the clock on, and checks in whoever is expected by then.
fn pass_time(edit floor: Floor, until: Time) {
  claim only_checks_in(old floor.roster, floor.roster)
  claim if until <= old floor.now { identical(floor.roster, old floor.roster) }

  for dancer in floor.roster.arrivals.keys() {
    invariant only_checks_in(old floor.roster, floor.roster)

    if floor.roster.is_expected_by(dancer, floor.now, until) { floor.roster.check_in(dancer, none) }
  }

  floor.now = until
}

fn finish_what_is_due(edit floor: Floor, recital: Recital, present: Time) {
  proved require floor.is_sound(recital)
  proved require floor.calls_each_for_her_next_dance(recital)
  proved require has_nothing_overdue(floor, present, floor.now)
  claim floor.is_sound(recital) and has_nothing_overdue(floor, present, floor.now)
  claim if floor.stage.activity is :dance(_) { old floor.stage.activity is :dance(_) }
  claim floor.stage.started() == (old floor.stage).started()
  claim if has_something_due(old floor, present) {
    (old floor.stage.activity is :dance(_) and floor.stage.activity is not :dance(_))
      or undressed_count(floor, recital) < undressed_count(old floor, recital)
  }

  for dancer in 0..floor.roster.children.size {
    change = floor.roster.children[dancer].change() else continue
    if expected_finish(change, present) <= floor.now {
      floor.roster.finish_change(dancer, change.costume)
    }
  }

  // Ending the dance begins no change, so this still holds after it.
  prove has_nothing_overdue(floor, present, floor.now)
  proof fewer_are_undressed(old floor, floor, recital)
  if floor.stage.activity is :dance(performance) and performance.due <= floor.now {
    floor.end_dance(recital, performance.dance)
  }
}

// A change that's overdue has hit a snag, so it's expected to run over by as much again.
fn expected_finish(change: Change, present: Time) -> Int {
  if change.due >= present {
    change.due
  } else {
    present + max(least_overrun, present - change.due)
  }
}
