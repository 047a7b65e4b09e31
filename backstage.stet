// Calls a dance recital from backstage: who to dress, line up and send on, and what to do when
// someone won't be ready. The caller keeps the screens and the clock.

// A panic would abort the C program in the middle of a show, and an endless loop would freeze it.
must not panic
must terminate

import ./src/absence_record {
  excuses_only_the_absent, expects_only_the_absent, keeps_arrivals, keeps_excuses,
}
import ./src/changing_time {
  is_noted_if_sent_back, leaves_time_to_change_again, preserves_changing_times,
  spares_those_expected, spares_those_sent_back,
}
import ./src/child { Call, Child }
import ./src/events { Decision, Report, is_allowed, is_possible }
import ./src/floor { Floor }
import ./src/forecast { Forecast, play_forward }
import ./src/proposal {
  Proposal, Remedy, is_nearby_and_new, is_time_to_cut, is_time_to_excuse, propose,
}
import ./src/recital { BadRecital, DanceId, Recital, Seconds }
import ./src/refusal { Refusal }
import ./src/roster { Absence, calls_nobody_twice }
import ./src/roster_record { keeps_roster_record }
import ./src/sighting { place_of }
import ./src/stage { Activity }
import ./src/stage_record { keeps_stage_record }
import ./src/swaps { Swap, is_harmless, leaves_pinned_in_place, trades_only }

// One performance of a recital.
pub type Show { recital: Recital, floor: Floor }
  claim @floor.is_sound(@recital)
  claim not @floor.is_idle_without_cause(@recital)
  claim @floor.calls_each_for_her_next_dance(@recital)
  claim @floor.gives_helpers_where_needed(@recital)
  claim expects_only_the_absent(@floor.roster)
  claim excuses_only_the_absent(@floor.roster)

pub data StageView {
  activity: Activity,
  is_held: Bool,
  // The length of an announcement that's approved and hasn't begun.
  next_announcement: Seconds?,
  // The position in the running order of the next dance to go on.
  next_position: Int,
  is_over: Bool,
}

// Begins with nobody checked in and the show held. It copies the recital, so you needn't keep that.
export fn Show.new(recital: Recital) -> Show fails BadRecital {
  claim succeeds == recital.is_valid()
  claim if succeeds { identical(result.recital, recital) and result.floor.now == 0 }
  claim if succeeds { not result.floor.order.is_cut.has(true) }
  claim if succeeds {
    result.floor.order.dances == range_list(0, recital.dances.size)
      and result.floor.declined.is_empty()
      and result.floor.sent_back.is_empty()
      and result.floor.accepted.is_empty()
      and result.floor.roster.arrivals.is_empty()
      and result.floor.roster.excused_from.is_empty()
  }

  claim if succeeds {
    stage = result.floor.stage
    stage.is_held
      and stage.activity is :empty
      and stage.endings == []
      and stage.next_announcement is none
  }

  claim if succeeds {
    (every child in result.floor.roster.children {
      child == Child { status: :missing, wearing: none, last_exit: none }
    }) and every duty in result.floor.roster.helpers { duty is :away }
  }

  recital.validate()
  Show { recital, floor: Floor.new(recital) }
}

// Takes in what has just happened, and updates the calls. `now` may never go back.
export fn Show.report(edit self, now: Seconds, report: Report) fails Refusal {
  claim succeeds
    == (now >= old @floor.now and is_possible(report, Floor { ..old @floor, now }, @recital))
  claim if fails { identical(self, old self) }
  claim identical(@recital, old @recital)
  claim identical(@floor.order, old @floor.order)
  claim identical(@floor.declined, old @floor.declined)
  claim @floor.accepted == old @floor.accepted
  claim if succeeds { @floor.keeps_sent_back_until_on(old @floor) }
  claim if succeeds { @floor.has_sent_on_whole_cast(@recital, old @floor) }
  claim if succeeds {
    keeps_stage_record(@recital, old @floor, @floor, now, :report(report))
  }

  claim if succeeds {
    keeps_roster_record(@recital, old @floor, @floor, now, :report(report))
  }

  claim if succeeds {
    keeps_arrivals(old @floor.roster, @floor.roster, :report(report))
  }

  claim if succeeds {
    keeps_excuses(old @floor.roster, @floor.roster, :report(report))
  }

  var draft = @floor
  events.apply_report(edit draft, @recital, now, report)
  @floor = draft
}

// Carries out the stage manager's decision, and updates the calls. `now` may never go back.
export fn Show.decide(edit self, now: Seconds, decision: Decision) fails Refusal {
  spec before = old @floor.order
  spec timeline = (old @floor.stage).timeline(now)

  // --- Every decision ---

  // It's accepted just when the clock hasn't gone back and it's allowed. A refusal changes nothing.
  claim succeeds
    == (now >= old @floor.now and is_allowed(decision, Floor { ..old @floor, now }, @recital))
  claim if fails { identical(self, old self) }

  // The recital never changes.
  claim identical(@recital, old @recital)

  // If a dance goes on, it has its whole unexcused cast, and each of them is fit to go on.
  claim if succeeds { @floor.has_sent_on_whole_cast(@recital, old @floor) }

  // The records of the stage, the people, the expected times and the excuses follow from it.
  claim if succeeds {
    keeps_stage_record(@recital, old @floor, @floor, now, :decision(decision))
  }

  claim if succeeds {
    keeps_roster_record(@recital, old @floor, @floor, now, :decision(decision))
  }

  claim if succeeds {
    keeps_arrivals(old @floor.roster, @floor.roster, :decision(decision))
  }

  claim if succeeds {
    keeps_excuses(old @floor.roster, @floor.roster, :decision(decision))
  }

  // A child counts as sent back from the last decision of any kind that sent her back, until she
  // next goes on.
  claim if succeeds {
    every dancer, child in @floor.roster.children {
      if place_of(child) is :on_stage(_) {
        @floor.sent_back.get(dancer) is none
      } else {
        is_noted_if_sent_back(
          Floor { ..old @floor, now },
          @recital,
          before.dances,
          @floor.order.dances,
          dancer,
          @floor.sent_back.get(dancer),
        )
      }
    }
  }

  // Only a swap, a cut or a restore changes the running order.
  claim if decision is not :swap(_) | :cut(_) | :restore(_) { identical(@floor.order, before) }

  // --- Swaps ---

  // A swap trades just the two dances that it names.
  claim if succeeds and decision is :swap(swap) {
    trades_only(swap, before.dances, @floor.order.dances)
  }

  // It leaves every pinned number in its place.
  claim if succeeds and decision is :swap(_) {
    leaves_pinned_in_place(@recital, before.dances, @floor.order.dances)
  }

  // It leaves each child her changing time between dances, or at least what she had.
  claim if succeeds and decision is :swap(_) {
    preserves_changing_times(@recital, timeline, before.dances, @floor.order.dances)
  }

  // If it sends a child back, she has her whole changing time from now.
  claim if succeeds and decision is :swap(_) {
    leaves_time_to_change_again(
      @recital,
      timeline,
      old @floor.roster.children,
      now,
      before.dances,
      @floor.order.dances,
    )
  }

  // No swap, whoever thought of it, takes her time from a child who has been sent back.
  claim if succeeds and decision is :swap(_) {
    spares_those_sent_back(
      @recital,
      timeline,
      old @floor.roster.children,
      old @floor.sent_back,
      before.dances,
      @floor.order.dances,
    )
  }

  // No swap brings forward a dance that an expected child can't be in time for, or makes her late.
  claim if succeeds and decision is :swap(swap) {
    spares_those_expected(
      @recital,
      timeline,
      old @floor.roster,
      now,
      swap.bring_forward,
      before.dances,
      @floor.order.dances,
    )
  }

  // An accepted swap is remembered for good, and no other counts as accepted.
  claim @floor.accepted
    == old @floor.accepted + (if succeeds and decision is :swap(swap) { [swap] } else { [] })

  // A declined swap is remembered for good, and no other counts as declined.
  claim every swap: Swap {
    @floor.declined.has(swap)
      == ((old @floor.declined).has(swap) or (succeeds and decision == :decline(swap)))
  }

  // --- Cuts and restores ---

  // A dance counts as cut from when the stage manager cuts it until she restores it.
  claim every dance, is_cut in @floor.order.is_cut {
    if succeeds and decision is :restore(restore) and restore.dance == dance {
      not is_cut
    } else {
      is_cut == (before.is_cut[dance] or (succeeds and decision == :cut(dance)))
    }
  }

  // A cut drops just the dance that it names, and leaves the others in their order.
  claim if succeeds and decision is :cut(dance) {
    before.dances.find(dance) is some(position)
      and position >= (old @floor.stage).started()
      and @floor.order.dances == before.dances[..position] + before.dances[position + 1..]
  }

  // A restore adds just the dance that it names, where it says, and leaves the others in sequence.
  claim if succeeds and decision is :restore(restore) {
    (if restore.ahead_of is some(next) {
      before.dances.find(next)
    } else {
      some(before.dances.size)
    }) is some(position)
      and position >= (old @floor.stage).started()
      and @floor.order.dances
        == before.dances[..position] + [restore.dance] + before.dances[position..]
  }

  // A restore stops no dance or announcement.
  claim if decision is :restore(_) {
    activity = old @floor.stage.activity
    if activity is :dance(_) or (activity is :announcement(end) and now < end) {
      @floor.stage.activity == activity
    }
  }

  // Nor does it take a child off the stage.
  claim if decision is :restore(_) {
    every dancer, child in old @floor.roster.children {
      if place_of(child) is :on_stage(_) {
        place_of(@floor.roster.children[dancer]) == place_of(child)
      }
    }
  }

  var draft = @floor
  events.apply_decision(edit draft, @recital, now, decision)
  @floor = draft
}

// Every call that stands now, in order of dancer. A child who has none waits in the green room.
export fn Show.calls(self) -> List<Call> {
  spec roster = @floor.roster

  claim calls_nobody_twice(result)

  // It lists the calls that the records have, and no others.
  claim every child in roster.children {
    if child.status is :called(call) { result.has(call) }
  }

  claim every call in result { roster.children.get(call.dancer)?.status == :called(call) }

  // A child who's only expected is never called anywhere.
  claim every call in result { not roster.arrivals.has(call.dancer) }

  // A helper is called only if she's here.
  claim every call in result {
    if call.task is :dress(change) and change.helper is some(helper) {
      roster.helpers.get(helper) == :helping(call.dancer)
    }
  }

  // A call to go on is for the dance that's on stage, and for one of its cast who's in costume.
  claim every call in result {
    if call.task is :go_on {
      @floor.stage.activity is :dance(on)
        and on.dance == call.dance
        and any role in @recital.dances[call.dance].cast {
          role.dancer == call.dancer and roster.children[call.dancer].wearing == role.costume
        }
    }
  }

  @floor.roster.calls()
}

// What the stage manager could do about a dance that won't be ready. Nothing happens until she
// approves it.
export fn Show.proposal(self) -> Proposal? {
  claim if result is some(proposal) and proposal.remedy is :swap(swap) {
    is_harmless(swap, @floor, @recital) and is_nearby_and_new(swap, @floor)
  }

  claim if result is some(proposal) and proposal.remedy is :announce(length) { 15 <= length <= 120 }

  // After three postponements, a swap is proposed only for a child who's here or expected.
  claim if result is some(Proposal { trouble, remedy: :swap(_) })
      and @floor.accepted.count(swap => swap.postpone == trouble.dance) >= 3
      and @floor.roster.children.get(trouble.dancer) is some(child)
      and child.status is :missing | :excused {
    @floor.roster.arrivals.get(trouble.dancer) is some(at) and at > @floor.now
  }

  // Anything but a swap is for the next dance, and an announcement only while it's worth waiting.
  claim if result is some(Proposal { trouble, remedy }) and remedy is not :swap(_) {
    @floor.order.dances.get(@floor.stage.started()) == trouble.dance
  }

  claim if result is some(Proposal { trouble, remedy: :excuse_from(absence) }) {
    absence == Absence { dancer: trouble.dancer, dance: trouble.dance }
      and is_time_to_excuse(absence, @floor, @recital)
  }

  claim if result is some(Proposal { trouble, remedy: :cut(dance) }) {
    dance == trouble.dance and is_time_to_cut(dance, @floor, @recital)
  }

  claim if result is some(Proposal { trouble, remedy: :announce(_) }) {
    not is_time_to_cut(trouble.dance, @floor, @recital)
      and every role in @recital.dances[trouble.dance].cast {
        not is_time_to_excuse(
          Absence { dancer: role.dancer, dance: trouble.dance },
          @floor,
          @recital,
        )
      }
  }

  // It's accepted if it's approved at once.
  claim if result is some(proposal) { is_allowed(approval(proposal.remedy), @floor, @recital) }

  propose(@floor, @recital)
}

// The decision that approves a proposal's remedy.
export fn approval(remedy: Remedy) -> Decision {
  claim if remedy is :swap(proposed) { result is :swap(approved) and approved == proposed }
  claim if remedy is :announce(proposed) { result is :announce(approved) and approved == proposed }
  claim if remedy is :excuse_from(proposed) {
    result is :excuse_from(approved) and approved == proposed
  }

  claim if remedy is :cut(proposed) { result is :cut(approved) and approved == proposed }

  match remedy {
    :swap(swap) => :swap(swap)
    :announce(length) => :announce(length)
    :excuse_from(absence) => :excuse_from(absence)
    :cut(dance) => :cut(dance)
  }
}

// When the next few dances should go on, and who will hold them up.
export fn Show.forecast(self) -> Forecast { play_forward(@floor, @recital) }

// The whole running order, including the dances that are over.
export fn Show.running_order(self) -> List<DanceId> {
  claim result == @floor.order.dances
  claim every dance in 0..@recital.dances.size {
    result.count(other => other == dance) == if @floor.order.is_cut[dance] { 0 } else { 1 }
  }

  @floor.order.dances
}

export fn Show.stage(self) -> StageView {
  spec stage = @floor.stage

  claim result.activity == stage.activity and result.is_held == stage.is_held
  claim result.next_announcement == stage.next_announcement
  claim result.next_position
    == stage.endings.size + (if stage.activity is :dance(_) { 1 } else { 0 })

  // The show is over once every dance that wasn't cut has ended, and nothing else has the stage.
  claim result.is_over
    == (stage.endings.size == @floor.order.dances.size and stage.activity is :empty)

  StageView {
    activity: @floor.stage.activity,
    is_held: @floor.stage.is_held,
    next_announcement: @floor.stage.next_announcement,
    next_position: @floor.stage.started(),
    is_over: @floor.stage.activity is :empty and @floor.upcoming().is_empty(),
  }
}

// Says in English what's wrong with a recital.
export fn explain_bad_recital(problem: BadRecital) -> Text { "{problem}" }

// Says in English why a report or a decision was refused.
export fn explain_refusal(refusal: Refusal) -> Text { "{refusal}" }
