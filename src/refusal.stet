// Why a report or a decision was refused.
import ./recital { CostumeId, DanceId, DancerId, HelperId }

pub type Refusal =
  // This holds the latest time that the library was given.
  | clock_went_back(Int)
  | no_such_dancer(DancerId)
  | no_such_helper(HelperId)
  | no_such_costume(CostumeId)
  | not_checked_in(DancerId)
  | still_dancing(DancerId)
  | not_on_stage(DanceId)
  // It has gone on, it was cut, or there's no such dance.
  | not_upcoming(DanceId)
  // The dance to postpone isn't before the other, as when a swap is approved twice.
  | not_in_that_order
  | pinned(DanceId)
  | too_little_changing_time
  | already_announcing
  | already_here(DancerId)
  // A child can only be expected later than now.
  | not_later_than_now
  | not_in_cast(DancerId)
  // The swap would put a dance of hers on before she could arrive and dress.
  | not_in_time(DancerId)
  | no_such_dance(DanceId)
  // The dance to restore is in the running order, whether it has gone on or is still to come.
  | not_cut(DanceId)

Refusal is Shown {
  fn text(self) -> Text {
    match self {
      :clock_went_back(latest) => "the clock has already reached {latest}"
      :no_such_dancer(dancer) => "there's no dancer {dancer}"
      :no_such_helper(helper) => "there's no helper {helper}"
      :no_such_costume(costume) => "there's no costume {costume}"
      :not_checked_in(dancer) => "dancer {dancer} isn't checked in"
      :still_dancing(dancer) => "dancer {dancer} is on stage"
      :not_on_stage(dance) => "dance {dance} isn't on stage"
      :not_upcoming(dance) => "dance {dance} isn't still to come"
      :not_in_that_order => "the dance to postpone isn't before the one to bring forward"
      :pinned(dance) => "dance {dance} is pinned"
      :too_little_changing_time => "a child would have too little time to change"
      :already_announcing => "an announcement has already been approved"
      :already_here(dancer) => "dancer {dancer} is already here"
      :not_later_than_now => "the expected time isn't later than now"
      :not_in_cast(dancer) => "dancer {dancer} isn't in that dance"
      :not_in_time(dancer) => "dancer {dancer} wouldn't arrive in time"
      :no_such_dance(dance) => "there's no dance {dance}"
      :not_cut(dance) => "dance {dance} isn't cut, and can't be in the running order twice"
    }
  }
}
