import /backstage { explain_bad_recital, explain_refusal }
import /src/recital { BadRole, Role }

const bad_role = BadRole { dance: 1, role: Role { dancer: 2, costume: 3 } }

test explain_bad_recital {
  :no_length(1)              => "dance 1 has no length"
  :no_such_dancer(bad_role)  => "dance 1 casts unknown dancer 2"
  :no_such_costume(bad_role) => "dance 1 uses unknown costume 3"
  :cast_twice(bad_role)      => "dance 1 casts dancer 2 twice"
  :no_helpers_for(3)         => "costume 3 needs a helper, and there are none"
}

test explain_refusal {
  :clock_went_back(9)       => "the clock has already reached 9"
  :no_such_dancer(2)        => "there's no dancer 2"
  :no_such_helper(4)        => "there's no helper 4"
  :no_such_costume(3)       => "there's no costume 3"
  :not_checked_in(2)        => "dancer 2 isn't checked in"
  :still_dancing(2)         => "dancer 2 is on stage"
  :not_on_stage(1)          => "dance 1 isn't on stage"
  :not_upcoming(1)          => "dance 1 isn't still to come"
  :not_in_that_order        => "the dance to postpone isn't before the one to bring forward"
  :pinned(1)                => "dance 1 is pinned"
  :too_little_changing_time => "a child would have too little time to change"
  :already_announcing       => "an announcement has already been approved"
  :already_here(2)          => "dancer 2 is already here"
  :not_later_than_now       => "the expected time isn't later than now"
  :not_in_cast(2)           => "dancer 2 isn't in that dance"
  :not_in_time(2)           => "dancer 2 wouldn't arrive in time"
  :no_such_dance(1)         => "there's no dance 1"
  :not_cut(1)               => "dance 1 isn't cut, and can't be in the running order twice"
}
