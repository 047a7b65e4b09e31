// Where one child is, and what she has on.
import ./recital { CostumeId, DanceId, DancerId, Due, HelperId, Recital, Role, Time }

// A costume change that's under way, at the costume's station.
pub data Change {
  costume: CostumeId,
  helper: HelperId?,
  // When it should be finished.
  due: Due,
}

// It has a helper just when its costume needs one.
pub spec fn Change.has_helper_if_needed(self, recital: Recital) -> Bool {
  recital.costumes.get(@costume) is some(costume) and costume.needs_helper == (@helper is not none)
}

pub type Task = go_on | line_up | dress(Change)

// Where a child should be now, and for which dance. It stands until the library stops listing it.
pub data Call { dancer: DancerId, dance: DanceId, task: Task }

pub type Status =
  // Not checked in, so her dances wait for her.
  | missing
  // Her dances go on without her.
  | excused
  | waiting
  | called(Call)

// When a child came off the stage, and in what.
pub data Exit { at: Time, costume: CostumeId }

pub data Child {
  status: Status = :missing,
  // This is none in her own clothes, and from the moment that she's called to change.
  wearing: CostumeId? = none,
  last_exit: Exit? = none,
}

pub fn Child.is_here(self) -> Bool { @status is :waiting | :called(_) }

pub fn Child.is_on_stage(self) -> Bool { @status is :called(call) and call.task is :go_on }

pub fn Child.call(self) -> Call? {
  if @status is :called(call) { call } else { none }
}

pub fn Child.change(self) -> Change? {
  if @status is :called(call) and call.task is :dress(change) { change } else { none }
}

// Whether she's backstage, and is wearing this costume or is called to put it on.
pub fn Child.is_dressed_or_dressing(self, costume: CostumeId) -> Bool {
  @is_here() and not @is_on_stage() and (@wearing == costume or @change()?.costume == costume)
}

pub fn Child.helper(self) -> HelperId? { (try @call()).helper() }

pub fn Call.helper(self) -> HelperId? {
  if @task is :dress(change) { change.helper } else { none }
}

// When her minimum changing time is up, or none if this role doesn't follow a change.
pub fn Child.earliest_entrance(self, recital: Recital, role: Role) -> Int? {
  proved require recital.is_known(role)

  exit = try @last_exit
  if exit.costume == role.costume { return none }
  exit.at + recital.dancers[role.dancer].min_change
}

pub fn Child.is_ready(self, recital: Recital, role: Role, now: Time) -> Bool {
  proved require recital.is_known(role)

  if @earliest_entrance(recital, role) is some(earliest) and now < earliest { return false }
  @is_here() and @wearing == role.costume and @change() is none
}
