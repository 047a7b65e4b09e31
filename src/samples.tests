// A small studio for tests to build recitals from.
import ./recital { Costume, Dance, Dancer, Helper, Recital, Role, Seconds }

pub const ava = 0
pub const bea = 1
pub const cal = 2
pub const dot = 3
pub const eve = 4

pub const pat = 0
pub const sam = 1

// A child gets into these by herself, in 30 seconds.
pub const red = 0
pub const blue = 1

// This takes a helper, and 90 seconds.
pub const tutu = 2

// Each role is a dancer and her costume.
pub fn dance(roles: [(Int, Int)], length: Seconds = 100) -> Dance {
  Dance { title: "", length, cast: roles.map(((dancer, costume)) => Role { dancer, costume }) }
}

pub fn pinned(number: Dance) -> Dance { Dance { ..number, is_pinned: true } }

// Every dancer's minimum changing time is 60 seconds.
pub fn studio(dances: [Dance]) -> Recital {
  Recital {
    dancers: ["Ava", "Bea", "Cal", "Dot", "Eve"].map(name => Dancer { name, min_change: 60 }),
    helpers: [Helper { name: "Pat" }, Helper { name: "Sam" }],
    costumes: [
      Costume { name: "red", station: "hall", dressing_time: 30 },
      Costume { name: "blue", station: "hall", dressing_time: 30 },
      Costume { name: "tutu", station: "booth", dressing_time: 90, needs_helper: true },
    ],
    dances,
  }
}
