// Who is here, and where each child and helper has been called.
import ./child { Call, Child, Status }
import ./recital { CostumeId, DancerId, HelperId, Recital }

pub type Duty = away | free | helping(DancerId)

pub type Roster { pub readonly children: List<Child>, pub readonly helpers: List<Duty> }
  claim every dancer, child in @children {
    if child.status is :called(call) { call.dancer == dancer }
  }
  // A child's helper is here, and is helping nobody else.
  claim every dancer, child in @children {
    if child.helper() is some(helper) { @helpers.get(helper) == :helping(dancer) }
  }
  // No helper is tied up by a change that's over.
  claim every helper, duty in @helpers {
    if duty is :helping(dancer) {
      0 <= dancer < @children.size and @children[dancer].helper() == helper
    }
  }

// Nobody has checked in yet.
pub fn Roster.new(recital: Recital) -> Roster {
  Roster {
    children: List.filled(recital.dancers.size, Child {}),
    helpers: List.filled(recital.helpers.size, Duty.away),
  }
}

// No child or helper is called to two places at once.
pub spec fn calls_nobody_twice(calls: [Call]) -> Bool {
  every i in 0..calls.size {
    every j in 0..i {
      calls[i].dancer != calls[j].dancer
        and (calls[i].helper() is none or calls[i].helper() != calls[j].helper())
    }
  }
}

pub fn Roster.calls(self) -> List<Call> {
  claim calls_nobody_twice(result)

  @children.filter_map(child => child.call())
}

pub fn Roster.free_helper(self) -> HelperId? { @helpers.find(:free) }

// A second check-in changes nothing, so that it can't interrupt a call.
pub fn Roster.check_in(edit self, dancer: DancerId, wearing: CostumeId?) {
  if @children[dancer].is_here() { return }
  @set_status(dancer, :waiting)
  @children[dancer].wearing = wearing
}

// She stays excused if she was, since that's the stage manager's decision.
pub fn Roster.mark_missing(edit self, dancer: DancerId) {
  if @children[dancer].is_here() { @set_status(dancer, :missing) }
}

pub fn Roster.excuse(edit self, dancer: DancerId) { @set_status(dancer, :excused) }

pub fn Roster.check_in_helper(edit self, helper: HelperId) {
  if @helpers[helper] is :away { @helpers[helper] = :free }
}

pub fn Roster.check_out_helper(edit self, helper: HelperId) {
  if @helpers[helper] is :helping(dancer) { @withdraw_call(dancer) }
  @helpers[helper] = :away
}

// Replaces any call that the child had.
pub fn Roster.issue(edit self, call: Call) {
  proved require if call.helper() is some(helper) {
    @helpers.get(helper) == :free or @helpers.get(helper) == :helping(call.dancer)
  }

  @set_status(call.dancer, :called(call))
  if call.task is :dress(_) { @children[call.dancer].wearing = none }
}

pub fn Roster.withdraw_call(edit self, dancer: DancerId) {
  if @children[dancer].status is :called(_) { @set_status(dancer, :waiting) }
}

// A volunteer may finish a change that has since been called off. The child does have that costume
// on, but any call to get into another still stands.
pub fn Roster.finish_change(edit self, dancer: DancerId, costume: CostumeId) {
  if @children[dancer].change()?.costume == costume { @withdraw_call(dancer) }
  @children[dancer].wearing = costume
}

// Every status is set here, so that the helpers' duties keep in step.
fn Roster.set_status(edit self, dancer: DancerId, status: Status) {
  proved require if status is :called(call) { call.dancer == dancer }
  proved require if status is :called(call) and call.helper() is some(helper) {
    @helpers.get(helper) == :free or @helpers.get(helper) == :helping(dancer)
  }

  if @children[dancer].helper() is some(helper) { @helpers[helper] = :free }
  @children[dancer].status = status
  if @children[dancer].helper() is some(helper) { @helpers[helper] = :helping(dancer) }
}
