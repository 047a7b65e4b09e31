// The studio that every example's recital comes from, and the way that its show begins. A test
// changes whatever it needs to, as in `recital.dancers[ava].min_change = 240`.
import ./shows { arrives }
import /backstage { Show }
import /src/recital { Costume, Dance, Dancer, Helper, Recital, Role, Seconds }

pub const ava = 0
pub const bea = 1
pub const cy = 2
pub const di = 3
pub const ed = 4
pub const flo = 5

pub const pat = 0
pub const sam = 1

// A child gets into these by herself, in 60 seconds.
pub const leotard = 0
pub const tails = 1
pub const tutu = 2

// This takes only 30 seconds, which is less than her minimum.
pub const cape = 3

// This takes a helper, and 90 seconds.
pub const gown = 4

pub fn dance(cast: [Int], costume: Int = leotard, length: Seconds = 150) -> Dance {
  mixed_dance(cast.map(dancer => (dancer, costume)), length)
}

// Each role is a dancer and her costume.
pub fn mixed_dance(roles: [(Int, Int)], length: Seconds = 150) -> Dance {
  Dance { title: "", length, cast: roles.map(((dancer, costume)) => Role { dancer, costume }) }
}

pub fn pinned(number: Dance) -> Dance { Dance { ..number, is_pinned: true } }

pub fn studio(dances: [Dance], min_change: Seconds = 60) -> Recital {
  Recital {
    dancers: ["Ava", "Bea", "Cy", "Di", "Ed", "Flo"].map(name => Dancer { name, min_change }),
    helpers: [Helper { name: "Pat" }, Helper { name: "Sam" }],
    costumes: [
      Costume { name: "leotard", station: "hall", dressing_time: 60 },
      Costume { name: "tails", station: "hall", dressing_time: 60 },
      Costume { name: "tutu", station: "hall", dressing_time: 60 },
      Costume { name: "cape", station: "hall", dressing_time: 30 },
      Costume { name: "gown", station: "booth", dressing_time: 90, needs_helper: true },
    ],
    dances,
  }
}

// At 0 these helpers check in, and so does each child but the absent, dressed for her first dance.
pub fn gathered(recital: Recital, absent: [Int] = [], helpers: [Int] = []) -> Show {
  var show = Show.new(recital)
  for helper in helpers { show.report(0, :helper_checked_in(helper)) }
  for role in recital.dances.flat_map(number => number.cast) {
    if not absent.has(role.dancer) { show.report(0, arrives(role.dancer, role.costume)) }
  }

  show
}

// The same, once the show has opened at 1000.
pub fn opened(recital: Recital, absent: [Int] = [], helpers: [Int] = []) -> Show {
  var show = gathered(recital, absent, helpers)
  show.decide(1000, :go)
  show
}
