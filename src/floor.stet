// Everything that changes during a show, and the step that moves the show along.
import ./changing_time { SentBack, forget_those_on_stage }
import ./dispatch
import ./next_dance { is_for_her_next_dance }
import ./recital { DanceId, DancerId, Recital, Time }
import ./refusal { Refusal }
import ./roster { Roster }
import ./running_order { RunningOrder }
import ./sighting { follows, place_of, sighting_of }
import ./stage { Stage }
import ./swaps { Swap }

pub data Floor {
  now: Time,
  order: RunningOrder,
  roster: Roster,
  stage: Stage,
  // The swaps that the stage manager has turned down.
  declined: Set<Swap> = Set(),
  // The children who have been sent back to change, and who haven't gone on since.
  sent_back: Map<DancerId, SentBack> = Map(),
  // Each swap that has been made, as often as it was.
  accepted: List<Swap> = [],
}

// What holds between any two events, and throughout a forecast.
pub spec fn Floor.is_sound(self, recital: Recital) -> Bool {
  recital.is_valid() and @fits(recital) and @has_only_the_cast_on(recital)
}

// The floor has this recital's dances, children and helpers, and the stage follows the order.
spec fn Floor.fits(self, recital: Recital) -> Bool {
  @order.is_cut.size == recital.dances.size
    and @roster.children.size == recital.dancers.size
    and @roster.helpers.size == recital.helpers.size
    and if @stage.activity is :dance(on) {
      @order.dances.get(@stage.endings.size) == on.dance
    } else {
      @stage.endings.size <= @order.dances.size
    }
}

pub fn Floor.new(recital: Recital) -> Floor {
  Floor {
    now: 0,
    order: RunningOrder.new(recital),
    roster: Roster.new(recital),
    stage: Stage.new(),
  }
}

// Whoever is on stage is in the cast of the dance that's on, and in her costume for it.
spec fn Floor.has_only_the_cast_on(self, recital: Recital) -> Bool {
  every dancer, child in @roster.children {
    if place_of(child) is :on_stage(id) {
      @stage.activity is :dance(on)
        and on.dance == id
        and recital.dances.get(id) is some(dance)
        and any role in dance.cast { role.dancer == dancer and child.wearing == role.costume }
    }
  }
}

// The dance that has gone on since then, if one has.
pub spec fn Floor.dance_begun_since(self, before: Floor) -> DanceId? {
  if @stage.activity is :dance(on) and @stage.started() > before.stage.started() {
    on.dance
  } else {
    none
  }
}

// If a dance has gone on since then, each of its cast is excused, or is on stage and fit to be.
pub spec fn Floor.has_sent_on_whole_cast(self, recital: Recital, before: Floor) -> Bool {
  id = @dance_begun_since(before) else return true
  dance = recital.dances.get(id) else return false
  @roster.is_cast_ready(recital, id, @now) and every role in dance.cast {
    @roster.may_miss(role.dancer, id) or place_of(@roster.children[role.dancer]) == :on_stage(id)
  }
}

// A child who's on stage no longer counts as sent back, and any other counts just as she did.
pub spec fn Floor.keeps_sent_back_until_on(self, before: Floor) -> Bool {
  every dancer, child in @roster.children {
    @sent_back.get(dancer)
      == if place_of(child) is :on_stage(_) { none } else { before.sent_back.get(dancer) }
  }
}

// The stage is open, and the next dance's cast could go on.
pub spec fn Floor.is_idle_without_cause(self, recital: Recital) -> Bool {
  @stage.activity is :empty
    and not @stage.is_held
    and @order.dances.get(@stage.endings.size) is some(next)
    and @roster.is_cast_ready(recital, next, @now)
}

pub spec fn Floor.calls_each_for_her_next_dance(self, recital: Recital) -> Bool {
  @stage.started() <= @order.dances.size and every child in @roster.children {
    is_for_her_next_dance(child, recital, @order.dances[@stage.started()..])
  }
}

pub spec fn Floor.gives_helpers_where_needed(self, recital: Recital) -> Bool {
  every child in @roster.children {
    if child.change() is some(change) { change.has_helper_if_needed(recital) }
  }
}

// The dances that haven't gone on yet.
pub fn Floor.upcoming(self) -> [DanceId] {
  require @stage.started() <= @order.dances.size

  @order.dances[@stage.started()..]
}

pub spec fn Floor.is_absent(self, dancer: DancerId) -> Bool {
  @roster.children.get(dancer) is some(child) and place_of(child) is :missing | :excused
}

pub spec fn Floor.is_to_come(self, dance: DanceId) -> Bool {
  @order.dances.find(dance) is some(position) and position >= @stage.started()
}

// Where a dance that hasn't gone on is in the whole running order.
pub fn Floor.upcoming_position(self, dance: DanceId) -> Int fails Refusal {
  position = @order.dances.find(dance) else fail :not_upcoming(dance)
  if position < @stage.started() { fail :not_upcoming(dance) }
  position
}

// The stage is empty, and will be until a hold ends or someone turns up.
fn Floor.is_stalled(self, recital: Recital) -> Bool {
  proved require @is_sound(recital)

  if @stage.activity is not :empty { return false }
  @stage.is_held
    or (@upcoming().first() is some(next) and @roster.absentee(recital, next) is not none)
}

// Sends the next dance on if it can go, and brings the other calls up to date.
pub fn Floor.advance(edit self, recital: Recital) {
  proved require @is_sound(recital)
  claim @is_sound(recital)
  claim @has_sent_on_whole_cast(recital, old self)
  claim not @is_idle_without_cause(recital)
  claim @calls_each_for_her_next_dance(recital)
  claim dispatch.begins_only_needed_changes(old @roster, @roster, recital, @upcoming(), @now)
  claim if (old self).gives_helpers_where_needed(recital) { @gives_helpers_where_needed(recital) }
  claim @roster.has_same_people_as(old @roster)
  claim @keeps_sent_back_until_on(old self)
  claim every dancer, child in old @roster.children {
    follows(
      @roster.children[dancer],
      sighting_of(child).after_entrance(recital, dancer, @dance_begun_since(old self)),
    )
  }

  @stage.run_announcement(@now)
  if @stage.is_open()
      and @upcoming().first() is some(next)
      and @roster.waiting_for(recital, next, @now) is none {
    @stage.begin_dance(next, recital.dances[next].length, @now)
    @roster.send_on(recital, next, @now)
  }

  forget_those_on_stage(edit @sent_back, @roster.children)
  dispatch.update_calls(
    edit @roster,
    recital,
    @order.dances[@stage.started()..],
    @stage,
    @now,
    @is_stalled(recital),
  )
}

pub fn Floor.end_dance(edit self, recital: Recital, dance: DanceId) {
  proved require @is_sound(recital) and @stage.activity is :dance(on) and on.dance == dance
  claim @is_sound(recital)
  claim @roster.helpers == old @roster.helpers
  claim every dancer, child in old @roster.children {
    sighting_of(@roster.children[dancer]) == sighting_of(child).after_exit(@now)
      and @roster.children[dancer].change() == child.change()
  }

  @stage.end_dance(@now)
  @roster.bring_cast_off(recital.dances[dance].cast, @now)
}
