// What's happening on the stage, and when the earlier dances really ended.
import ./recital { DanceId, Due, FreeAt, Seconds, Time }

// How many seconds the stage stands empty for an absent child before her dance's deadline.
const grace_period = 120

pub data Performance {
  dance: DanceId,
  // When it should end. It goes on until its ending is reported.
  due: Due,
}

pub type Activity =
  | empty
  | dance(Performance)
  // This holds the time at which it ends by itself.
  | announcement(Due)

pub type Stage {
  pub readonly activity: Activity = :empty,
  // While this is set, nothing new begins.
  pub readonly is_held: Bool = true,
  pub readonly last_hold_ended: Time = 0,
  // The length of an announcement that's approved, and goes ahead of the next dance.
  pub readonly next_announcement: Seconds? = none,
  // When each dance that's over ended, in the running order.
  pub readonly endings: List<Due> = [],
}
  // There's one announcement at a time.
  claim @activity is not :announcement(_) or @next_announcement is none

pub data Timeline {
  // When each dance that has gone on ended, or is expected to.
  endings: List<Due>,
  // When the next could go on.
  free_at: FreeAt,
}

// Dances that are over keep their real endings. What's on stage ends when it's due to, or now if
// that has passed, and an approved announcement comes after it.
spec fn is_timeline_of(stage: Stage, now: Time, timeline: Timeline) -> Bool {
  ends = timeline.free_at - (stage.next_announcement else 0)
  match stage.activity {
    :empty => ends == now and timeline.endings == stage.endings
    :dance(on) => ends == max(now, on.due) and timeline.endings == stage.endings + [ends]
    :announcement(end) => ends == max(now, end) and timeline.endings == stage.endings
  }
}

// It's 120 seconds after the last hold or the dance before, and no sooner than the dance is due on.
pub spec fn deadline_of(stage: Stage, now: Time) -> Int {
  timeline = stage.timeline(now)
  after_hold = 120 + if stage.is_held { now } else { stage.last_hold_ended }
  soonest = max(after_hold, timeline.free_at)
  if timeline.endings.last() is some(end) { max(soonest, end + 120) } else { soonest }
}

pub fn Stage.new() -> Stage { Stage {} }

// How many dances have gone on, which is also the next one's position in the running order.
pub fn Stage.started(self) -> Int {
  @endings.size + if @activity is :dance(_) { 1 } else { 0 }
}

pub fn Stage.is_open(self) -> Bool { @activity is :empty and not @is_held }

// When whatever has the stage should be over, supposing that an overrun ends now.
pub fn Stage.activity_ends(self, now: Time) -> Due {
  match @activity {
    :empty => now
    :dance(performance) => max(now, performance.due)
    :announcement(end) => max(now, end)
  }
}

// When the next dance could go on, supposing that a hold or an overrun ends now.
pub fn Stage.free_at(self, now: Time) -> FreeAt {
  @activity_ends(now) + (@next_announcement else 0)
}

// The next dance's deadline, supposing that a hold or an overrun ends now.
pub fn Stage.deadline(self, now: Time) -> Int {
  claim result == deadline_of(self, now)

  hold_ends = if @is_held { now } else { @last_hold_ended }
  dance_ends = if @activity is :dance(_) { some(@activity_ends(now)) } else { @endings.last() }
  max(max(hold_ends, dance_ends else hold_ends) + grace_period, @free_at(now))
}

pub fn Stage.timeline(self, now: Time) -> Timeline {
  claim is_timeline_of(self, now, result)
  claim result.endings.size == @started()

  var endings = @endings
  if @activity is :dance(_) { endings.push(@activity_ends(now)) }
  Timeline { endings, free_at: @free_at(now) }
}

pub fn Stage.hold(edit self) { @is_held = true }

pub fn Stage.end_hold(edit self, now: Time) {
  if @is_held { @last_hold_ended = now }
  @is_held = false
}

pub fn Stage.begin_dance(edit self, dance: DanceId, length: Seconds, now: Time) {
  require @is_open()

  @activity = :dance(Performance { dance, due: now + length })
}

pub fn Stage.end_dance(edit self, now: Time) {
  require @activity is :dance(_)

  @endings.push(now)
  @activity = :empty
}

pub fn Stage.has_announcement(self) -> Bool {
  @activity is :announcement(_) or @next_announcement is not none
}

pub fn Stage.queue_announcement(edit self, length: Seconds) {
  proved require not @has_announcement()

  @next_announcement = length
}

pub fn Stage.drop_announcement(edit self) {
  @next_announcement = none
  if @activity is :announcement(_) { @activity = :empty }
}

// Begins an announcement if the stage is open for it, and ends one whose time is up.
pub fn Stage.run_announcement(edit self, now: Time) {
  if @is_open() and @next_announcement is some(length) {
    @activity = :announcement(now + length)
    @next_announcement = none
  }

  if @activity is :announcement(end) and end <= now { @activity = :empty }
}
