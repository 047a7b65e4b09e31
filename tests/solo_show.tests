// A recital of five numbers that opens without Ava, whose solo is second.
import ./late_show { ava, bea, cy, di, leotard, number }
import ./shows { arrives }
import /backstage { Show }
import /src/recital { Costume, Dancer, Recital }
import /src/samples { pinned }

pub const opening = 0
pub const solo = 1
pub const jig = 2
pub const hoops = 3
pub const finale = 4

// It's 1000, and Opening has just gone on.
pub fn with_solo_next() -> Show {
  var show = Show.new(Recital {
    dancers: ["Ava", "Bea", "Cy", "Di"].map(name => Dancer { name, min_change: 120 }),
    helpers: [],
    costumes: [Costume { name: "leotard", station: "hall", dressing_time: 60 }],
    dances: [
      pinned(number([cy])),
      number([ava]),
      number([bea]),
      number([di]),
      pinned(number([cy])),
    ],
  })

  for dancer in [bea, cy, di] { show.report(0, arrives(dancer, leotard)) }
  show.decide(1000, :go)
  show
}
