// The running order that the tests of a late child share.
import ./shows { expected }
import ./studio { ava, bea, cy, dance, di, ed, gathered, pinned, studio }
import /backstage { Show }
import /src/recital { Seconds }

pub const opening = 0
pub const swans = 1
pub const jig = 2
pub const hoops = 3
pub const solo = 4
pub const waltz = 5
pub const finale = 6

// It's 1010, and Opening went on at 1000. If `only` is given, all the other dances after it are
// cut.
pub fn without_ava(expected_at: Seconds? = none, only: Int? = none) -> Show {
  dances = [
    pinned(dance([cy])),
    dance([ava, bea]),
    dance([di]),
    dance([ed]),
    dance([ava]),
    dance([di], length: 100),
    pinned(dance([ava, cy])),
  ]
  var show = gathered(studio(dances, min_change: 120), absent: [ava])
  for id in swans..=finale {
    if only is some(kept) and id != kept { show.decide(0, :cut(id)) }
  }

  show.decide(1000, :go)
  show.report(1010, if expected_at is some(at) { expected(ava, at) } else { :tick })
  show
}
