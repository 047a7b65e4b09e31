// Where one child is, and what she has on.
import ./recital { CostumeId, DanceId, DancerId, HelperId, Time }

// A costume change that's under way, at the costume's station.
pub data Change {
  costume: CostumeId,
  helper: HelperId?,
  // When it should be finished.
  due: Time,
}

pub type Task = go_on | line_up | dress(Change)

// Where a child should be now, and for which dance. It stands until the library stops listing it.
pub data Call { dancer: DancerId, dance: DanceId, task: Task }

pub type Status =
  // Not checked in, so her dances wait for her.
  | missing
  // Her dances go on without her.
  | excused
  | waiting
  | called(Call)

pub data Child {
  status: Status = :missing,
  // This is none in her own clothes, and from the moment that she's called to change.
  wearing: CostumeId? = none,
}

pub fn Child.is_here(self) -> Bool { @status is :waiting | :called(_) }

pub fn Child.call(self) -> Call? {
  if @status is :called(call) { call } else { none }
}

pub fn Child.change(self) -> Change? {
  if @status is :called(call) and call.task is :dress(change) { change } else { none }
}

pub fn Child.helper(self) -> HelperId? { (try @call()).helper() }

pub fn Call.helper(self) -> HelperId? {
  if @task is :dress(change) { change.helper } else { none }
}
