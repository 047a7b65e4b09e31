// Everything that changes during a show, and the step that moves the show along.
import ./dispatch
import ./recital { DanceId, Recital, Time }
import ./refusal { Refusal }
import ./roster { Roster }
import ./running_order { RunningOrder }
import ./stage { Stage }
import ./swaps { Swap }

pub data Floor {
  now: Time,
  order: RunningOrder,
  roster: Roster,
  stage: Stage,
  // The swaps that the stage manager has turned down.
  declined: Set<Swap> = Set(),
}

// The floor has this recital's dances, children and helpers, and the stage follows the order.
pub spec fn Floor.fits(self, recital: Recital) -> Bool {
  @order.is_cut.size == recital.dances.size
    and @roster.children.size == recital.dancers.size
    and @roster.helpers.size == recital.helpers.size
    and if @stage.activity is :dance(on) {
      @order.dances.get(@stage.endings.size) == on.dance
    } else {
      @stage.endings.size <= @order.dances.size
    }
}

pub fn Floor.new(recital: Recital) -> Floor {
  Floor {
    now: 0,
    order: RunningOrder.new(recital),
    roster: Roster.new(recital),
    stage: Stage.new(),
  }
}

// The dances that haven't gone on yet.
pub fn Floor.upcoming(self) -> [DanceId] { @order.dances[@stage.started()..] }

// Where a dance that hasn't gone on is in the whole running order.
pub fn Floor.upcoming_position(self, dance: DanceId) -> Int fails Refusal {
  position = @order.dances.find(dance) else fail :not_upcoming(dance)
  if position < @stage.started() { fail :not_upcoming(dance) }
  position
}

// Sends the next dance on if it can go, and brings the other calls up to date.
pub fn Floor.advance(edit self, recital: Recital) {
  @stage.run_announcement(@now)
  if @stage.is_open()
      and @upcoming().first() is some(next)
      and @roster.waiting_for(recital, next, @now) is none {
    @stage.begin_dance(next, recital.dances[next].length, @now)
    @roster.send_on(recital, next, @now)
  }

  dispatch.update_calls(
    edit @roster,
    recital,
    @order.dances[@stage.started()..],
    @now,
    @stage.free_at(@now),
  )
}

pub fn Floor.end_dance(edit self, recital: Recital, dance: DanceId) {
  @stage.end_dance(@now)
  for role in recital.dances[dance].cast { @roster.bring_off(role.dancer, @now) }
}
