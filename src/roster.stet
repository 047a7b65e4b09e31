// Who is here, and where each child and helper has been called.
import ./child { Call, Child, Exit, Status }
import ./recital { CostumeId, DanceId, DancerId, HelperId, Recital, Role, Time }
import ./sighting { sighting_of }

pub type Duty = away | free | helping(DancerId)

// One child, and one dance of hers that may go on without her.
pub data Absence { dancer: DancerId, dance: DanceId }

pub type Roster {
  pub readonly children: List<Child>,
  pub readonly helpers: List<Duty>,
  // When absent children were said to be coming. expected_at leaves out the times that have passed.
  pub readonly arrivals: Map<DancerId, Time> = Map(),
  // Each lasts until the child checks in.
  pub readonly excused_from: Set<Absence> = Set(),
}
  claim every dancer, child in @children {
    if child.status is :called(call) { call.dancer == dancer }
  }
  claim every child in @children {
    if child.is_on_stage() { child.wearing is not none }
  }
  // A child who's changing is in no costume.
  claim every child in @children {
    if child.change() is not none { child.wearing is none }
  }
  // A child's helper is here, and is helping nobody else.
  claim every dancer, child in @children {
    if child.helper() is some(helper) { @helpers.get(helper) == :helping(dancer) }
  }
  // No helper is tied up by a change that's over.
  claim every helper, duty in @helpers {
    if duty is :helping(dancer) {
      0 <= dancer < @children.size and @children[dancer].helper() == helper
    }
  }
  claim every dancer, _ in @arrivals { 0 <= dancer < @children.size }

// Nobody has checked in yet.
pub fn Roster.new(recital: Recital) -> Roster {
  Roster {
    children: List.filled(recital.dancers.size, Child {}),
    helpers: List.filled(recital.helpers.size, Duty.away),
  }
}

// No child or helper is called to two places at once.
pub spec fn calls_nobody_twice(calls: [Call]) -> Bool {
  every i in 0..calls.size {
    every j in 0..i {
      calls[i].dancer != calls[j].dancer and not share_a_helper(calls[i], calls[j])
    }
  }
}

spec fn share_a_helper(a: Call, b: Call) -> Bool {
  a.task is :dress(one)
    and b.task is :dress(other)
    and one.helper is not none
    and one.helper == other.helper
}

// It has as many children, and the same helpers are here.
pub spec fn Roster.has_same_people_as(self, before: Roster) -> Bool {
  @children.size == before.children.size
    and @helpers.size == before.helpers.size
    and every helper, duty in before.helpers { (@helpers[helper] is :away) == (duty is :away) }
}

pub fn Roster.calls(self) -> List<Call> {
  claim calls_nobody_twice(result)

  @children.filter_map(child => child.call())
}

pub fn Roster.has_child(self, dancer: DancerId) -> Bool { 0 <= dancer < @children.size }

pub fn Roster.free_helper(self) -> HelperId? { @helpers.find(:free) }

// A child's time lapses when the clock reaches it.
pub fn Roster.expected_at(self, dancer: DancerId, now: Time) -> Time? {
  at = try @arrivals.get(dancer)
  if at > now { at } else { none }
}

pub fn Roster.is_expected_by(self, dancer: DancerId, now: Time, limit: Int) -> Bool {
  @expected_at(dancer, now) is some(at) and at <= limit
}

pub fn Roster.expected_children(self, now: Time) -> Set<DancerId> {
  Set.of(@arrivals.keys().filter(dancer => @expected_at(dancer, now) is not none))
}

pub fn Roster.next_arrival(self, now: Time) -> Time? {
  claim if result is some(at) { at > now }

  @arrivals.values().filter(at => at > now).min()
}

pub fn Roster.mark_expected(edit self, dancer: DancerId, at: Time) {
  require @has_child(dancer)

  @arrivals[dancer] = at
}

// A second check-in changes nothing, so that it can't interrupt a call.
pub fn Roster.check_in(edit self, dancer: DancerId, wearing: CostumeId?) {
  require @has_child(dancer)

  if @children[dancer].is_here() { return }
  @set_status(dancer, :waiting)
  @children[dancer].wearing = wearing
  _ = @arrivals.swap_remove(dancer)
  @excused_from.retain(absence => absence.dancer != dancer)
}

// She stays excused if she was, since that's the stage manager's decision.
pub fn Roster.mark_missing(edit self, dancer: DancerId, now: Time) {
  require @has_child(dancer)

  @bring_off(dancer, now)
  if @children[dancer].is_here() { @set_status(dancer, :missing) }
  _ = @arrivals.swap_remove(dancer)
}

pub fn Roster.excuse(edit self, dancer: DancerId, now: Time) {
  require @has_child(dancer)

  @bring_off(dancer, now)
  @set_status(dancer, :excused)
}

pub fn Roster.excuse_from(edit self, absence: Absence) { @excused_from.add(absence) }

// She's excused from this dance, or altogether.
pub fn Roster.is_excused(self, dancer: DancerId, dance: DanceId) -> Bool {
  require @has_child(dancer)

  status = @children[dancer].status
  status is :excused or (status is :missing and @excused_from.has(Absence { dancer, dance }))
}

// She isn't here, and this dance can't go on without her.
pub fn Roster.is_missing_from(self, dancer: DancerId, dance: DanceId) -> Bool {
  require @has_child(dancer)

  not @children[dancer].is_here() and not @is_excused(dancer, dance)
}

pub fn Roster.check_in_helper(edit self, helper: HelperId) {
  require 0 <= helper < @helpers.size

  if @helpers[helper] is :away { @helpers[helper] = :free }
}

pub fn Roster.check_out_helper(edit self, helper: HelperId) {
  require 0 <= helper < @helpers.size

  if @helpers[helper] is :helping(dancer) { @withdraw_call(dancer) }
  @helpers[helper] = :away
}

// Replaces any call that the child had.
pub fn Roster.issue(edit self, call: Call) {
  require @has_child(call.dancer)
  proved require call.task is not :go_on  // Only send_on may put a child on stage.
  proved require if call.helper() is some(helper) {
    @helpers.get(helper) == :free or @helpers.get(helper) == :helping(call.dancer)
  }

  @set_status(call.dancer, :called(call))
}

pub fn Roster.withdraw_call(edit self, dancer: DancerId) {
  require @has_child(dancer)

  if @children[dancer].status is :called(_) { @set_status(dancer, :waiting) }
}

// A volunteer may finish a change that has since been called off. That counts, unless the child has
// been called to get into another costume.
pub fn Roster.finish_change(edit self, dancer: DancerId, costume: CostumeId) {
  require @has_child(dancer)

  if @children[dancer].change() is some(change) {
    if change.costume != costume { return }
    @withdraw_call(dancer)
  }

  @children[dancer].wearing = costume
}

// The first child that a dance is waiting for, putting one who isn't here ahead of the others.
pub fn Roster.waiting_for(self, recital: Recital, dance: DanceId, now: Time) -> DancerId? {
  proved require recital.is_valid() and @children.size == recital.dancers.size
  proved require 0 <= dance < recital.dances.size
  claim (result is none) == @is_cast_ready(recital, dance, now)

  if @absentee(recital, dance) is some(dancer) { return dancer }

  recital.dances[dance].cast.first_where(role => {
    not @is_excused(role.dancer, dance) and not @children[role.dancer].is_ready(recital, role, now)
  })?.dancer
}

// A child whose absence stops a dance. One who's excused does so only if the whole cast is, so that
// the music never plays to an empty stage.
pub fn Roster.absentee(self, recital: Recital, dance: DanceId) -> DancerId? {
  proved require recital.is_valid() and @children.size == recital.dancers.size
  proved require 0 <= dance < recital.dances.size

  cast = recital.dances[dance].cast
  if cast.all(role => @is_excused(role.dancer, dance)) { return cast.first()?.dancer }
  cast.first_where(role => @is_missing_from(role.dancer, dance))?.dancer
}

// She's here, she's in the right costume, and she has had her minimum changing time.
spec fn is_fit_to_go_on(child: Child, recital: Recital, role: Role, now: Time) -> Bool {
  child.status is not :missing
    and child.status is not :excused
    and child.wearing == role.costume
    and if child.last_exit is some(exit) and exit.costume != role.costume {
      recital.dancers.get(role.dancer) is some(dancer) and now - exit.at >= dancer.min_change
    } else {
      true
    }
}

// She's away, and the stage manager has excused her, from this dance or altogether.
pub spec fn Roster.may_miss(self, dancer: DancerId, dance: DanceId) -> Bool {
  child = @children.get(dancer) else return false
  match child.status {
    :excused => true
    :missing => @excused_from.has(Absence { dancer, dance })
    :waiting | :called(_) => false
  }
}

// Everyone in the cast is fit to go on or is excused, and they aren't all excused.
pub spec fn Roster.is_cast_ready(self, recital: Recital, dance: DanceId, now: Time) -> Bool {
  cast = recital.dances.get(dance)?.cast else return false
  (every role in cast {
    @children.get(role.dancer) is some(child)
      and (@may_miss(role.dancer, dance) or is_fit_to_go_on(child, recital, role, now))
  }) and (cast.size == 0 or any role in cast { not @may_miss(role.dancer, dance) })
}

// Calls on everyone in the cast who's ready.
pub fn Roster.send_on(edit self, recital: Recital, dance: DanceId, now: Time) {
  spec roles = recital.dances[dance].cast

  proved require recital.is_valid() and @is_cast_ready(recital, dance, now)
  claim @children.size == old @children.size and @helpers == old @helpers
  claim every dancer, child in old @children {
    @children[dancer] == sent_on(child, dancer, dance, roles)
  }

  for at, role in recital.dances[dance].cast {
    invariant every dancer, child in old @children {
      @children[dancer] == sent_on(child, dancer, dance, roles[..at])
    }

    if @children[role.dancer].is_ready(recital, role, now) {
      @send_child_on(recital, dance, role, now)
    }
  }
}

spec fn sent_on(child: Child, dancer: DancerId, dance: DanceId, cast: [Role]) -> Child {
  if child.status is not :missing | :excused and any role in cast { role.dancer == dancer } {
    Child { ..child, status: :called(Call { dancer, dance, task: :go_on }) }
  } else {
    child
  }
}

fn Roster.send_child_on(edit self, recital: Recital, dance: DanceId, role: Role, now: Time) {
  proved require @children.get(role.dancer) is some(child)
    and is_fit_to_go_on(child, recital, role, now)

  @set_status(role.dancer, :called(Call { dancer: role.dancer, dance, task: :go_on }))
}

pub fn Roster.bring_cast_off(edit self, cast: [Role], now: Time) {
  proved require every role in cast { @has_child(role.dancer) }
  claim @children.size == old @children.size and @helpers == old @helpers
  claim every dancer, child in old @children {
    sighting_of(@children[dancer])
      == if (any role in cast { role.dancer == dancer }) {
        sighting_of(child).after_exit(now)
      } else {
        sighting_of(child)
      }
  }

  for role in cast {
    invariant @children.size == old @children.size and @helpers == old @helpers

    @bring_off(role.dancer, now)
  }
}

// Starts a child's changing time, if she's on stage.
pub fn Roster.bring_off(edit self, dancer: DancerId, now: Time) {
  require @has_child(dancer)

  if not @children[dancer].is_on_stage() { return }
  costume = @children[dancer].wearing else panic("a child on stage is in costume")
  @withdraw_call(dancer)
  @children[dancer].last_exit = Exit { at: now, costume }
}

// Every status is set here, so that her costume and the helpers' duties keep in step.
fn Roster.set_status(edit self, dancer: DancerId, status: Status) {
  require @has_child(dancer)
  proved require if status is :called(call) { call.dancer == dancer }
  proved require if status is :called(call) and call.task is :go_on {
    @children[dancer].wearing is not none
  }

  proved require if status is :called(call) and call.helper() is some(helper) {
    @helpers.get(helper) == :free or @helpers.get(helper) == :helping(dancer)
  }

  if @children[dancer].helper() is some(helper) { @helpers[helper] = :free }
  @children[dancer].status = status
  if @children[dancer].change() is not none { @children[dancer].wearing = none }
  if @children[dancer].helper() is some(helper) { @helpers[helper] = :helping(dancer) }
}
