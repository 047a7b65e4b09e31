// A recital that opens without Ava.
import ./shows { arrives, expected }
import /backstage { Show }
import /src/recital { Costume, Dance, Dancer, Recital, Seconds }
import /src/samples { dance, pinned }

pub const ava = 0
pub const bea = 1
pub const cy = 2
pub const di = 3
pub const ed = 4

pub const opening = 0
pub const swans = 1
pub const jig = 2
pub const hoops = 3
pub const solo = 4
pub const waltz = 5
pub const finale = 6

pub const leotard = 0

pub fn number(cast: [Int], length: Seconds = 150) -> Dance {
  dance(cast.map(dancer => (dancer, leotard)), length)
}

// It's 1010, and Opening went on at 1000. If `only` is given, all the other dances after it are
// cut.
pub fn without_ava(expected_at: Seconds? = none, only: Int? = none) -> Show {
  var show = Show.new(Recital {
    dancers: ["Ava", "Bea", "Cy", "Di", "Ed"].map(name => Dancer { name, min_change: 120 }),
    helpers: [],
    costumes: [Costume { name: "leotard", station: "hall", dressing_time: 60 }],
    dances: [
      pinned(number([cy])),
      number([ava, bea]),
      number([di]),
      number([ed]),
      number([ava]),
      number([di], 100),
      pinned(number([ava, cy])),
    ],
  })

  for dancer in [bea, cy, di, ed] { show.report(0, arrives(dancer, leotard)) }
  for id in swans..=finale {
    if only is some(kept) and id != kept { show.decide(0, :cut(id)) }
  }

  show.decide(1000, :go)
  show.report(1010, if expected_at is some(at) { expected(ava, at) } else { :tick })
  show
}
