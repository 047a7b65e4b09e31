// What the backstage program supplies before the show: dancers, helpers, costumes and dances.

// A length of time, or a reading of the caller's clock.
pub type Seconds = u32

// These two limits are far beyond any real show, and keep every sum of times inside an Int.
pub const max_dances = 1_000_000
pub const horizon = 1 << 56

// A moment on the caller's clock, in seconds. One in a forecast may lie beyond any reading.
pub type Time = Int where 0 <= it <= horizon

// When something that has begun should end, or did.
pub type Due = Int where 0 <= it <= 2 * horizon

// When the stage should come free.
pub type FreeAt = Int where 0 <= it <= 3 * horizon

// When any dance should begin or end.
pub type Planned = Int where 0 <= it <= 4 * horizon

// Each id is a position in one of the Recital's lists.
pub type DancerId = Int
pub type HelperId = Int
pub type CostumeId = Int
pub type DanceId = Int

pub data Dancer {
  name: Text,
  // The least time that she gets between two dances in different costumes.
  min_change: Seconds,
}

pub data Helper { name: Text }

pub data Costume {
  name: Text,
  // Where a child and her helper go to put it on.
  station: Text,
  // How long it usually takes to get into.
  dressing_time: Seconds,
  needs_helper: Bool = false,
}

// One child's place in a dance, and what she wears for it.
pub data Role { dancer: DancerId, costume: CostumeId }

pub data Dance {
  title: Text,
  // How long it usually takes, including the entrance and the applause.
  length: Seconds,
  cast: List<Role>,
  is_pinned: Bool = false,
}

pub data Recital {
  dancers: List<Dancer>,
  helpers: List<Helper>,
  costumes: List<Costume>,
  // In the printed order.
  dances: List<Dance>,
}

pub data BadRole { dance: DanceId, role: Role }

// Why a recital can't be run.
pub type BadRecital =
  | no_length(DanceId)
  | no_such_dancer(BadRole)
  | no_such_costume(BadRole)
  | cast_twice(BadRole)
  | no_helpers_for(CostumeId)
  | too_many_dances

BadRecital is Shown {
  fn text(self) -> Text {
    match self {
      :no_length(dance) => "dance {dance} has no length"
      :no_such_dancer(bad) => "dance {bad.dance} casts unknown dancer {bad.role.dancer}"
      :no_such_costume(bad) => "dance {bad.dance} uses unknown costume {bad.role.costume}"
      :cast_twice(bad) => "dance {bad.dance} casts dancer {bad.role.dancer} twice"
      :no_helpers_for(costume) => "costume {costume} needs a helper, and there are none"
      :too_many_dances => "there are more than {max_dances} dances"
    }
  }
}

pub fn Recital.has_dancer(self, dancer: DancerId) -> Bool { 0 <= dancer < @dancers.size }
pub fn Recital.has_helper(self, helper: HelperId) -> Bool { 0 <= helper < @helpers.size }
pub fn Recital.has_costume(self, costume: CostumeId) -> Bool { 0 <= costume < @costumes.size }
pub fn Recital.has_dance(self, dance: DanceId) -> Bool { 0 <= dance < @dances.size }

// The time that a child needs to get into this role from another costume.
pub fn Recital.changing_time(self, role: Role) -> Seconds {
  proved require @is_known(role)

  max(@dancers[role.dancer].min_change, @costumes[role.costume].dressing_time)
}

// Every dance has a length and a proper cast, and someone can help with each costume that needs it.
pub spec fn Recital.is_valid(self) -> Bool {
  @dances.size <= 1_000_000
    and (every dance in @dances { dance.length > 0 and @is_valid_cast(dance.cast) })
    and (@helpers.size > 0 or every costume in @costumes { not costume.needs_helper })
}

// It names known dancers and costumes, and no dancer twice.
pub spec fn Recital.is_valid_cast(self, cast: [Role]) -> Bool {
  every at, role in cast {
    @is_known(role) and every earlier in 0..at { cast[earlier].dancer != role.dancer }
  }
}

pub spec fn Recital.is_known(self, role: Role) -> Bool {
  0 <= role.dancer < @dancers.size and 0 <= role.costume < @costumes.size
}

// These are its dances, and there are no more of them than a recital may have.
pub spec fn Recital.has_dances(self, ids: [DanceId]) -> Bool {
  ids.size <= max_dances and every id in ids { 0 <= id < @dances.size }
}

pub fn Recital.validate(self) fails BadRecital {
  claim succeeds == @is_valid()

  if @dances.size > max_dances { fail :too_many_dances }
  for id, dance in @dances {
    if dance.length == 0 { fail :no_length(id) }

    var seen = Set<DancerId>()
    for at, role in dance.cast {
      invariant every dancer: DancerId {
        seen.has(dancer) == any earlier in 0..at { dance.cast[earlier].dancer == dancer }
      }

      bad = BadRole { dance: id, role }
      if not @has_dancer(role.dancer) { fail :no_such_dancer(bad) }
      if not @has_costume(role.costume) { fail :no_such_costume(bad) }
      if seen.has(role.dancer) { fail :cast_twice(bad) }
      seen.add(role.dancer)
    }
  }

  if @helpers.is_empty() and @costumes.find_where(costume => costume.needs_helper) is some(id) {
    fail :no_helpers_for(id)
  }
}
