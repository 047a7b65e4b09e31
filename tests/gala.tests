// A recital in which dances last 150 seconds, and costumes and minimums take 60, unless a test
// changes them.
import ./shows { arrives, dressed }
import /backstage { Show, approval }
import /src/proposal { Remedy }
import /src/recital { Costume, Dance, Dancer, Helper, Recital, Seconds }
import /src/samples { dance }

pub const ava = 0
pub const bea = 1
pub const cy = 2
pub const di = 3

pub const pat = 0

pub const leotard = 0
pub const tails = 1
pub const tutu = 2
pub const gown = 3

pub fn number(cast: [Int], costume: Int = leotard, length: Seconds = 150) -> Dance {
  dance(cast.map(dancer => (dancer, costume)), length)
}

pub fn gala(dances: [Dance]) -> Recital {
  Recital {
    dancers: ["Ava", "Bea", "Cy", "Di"].map(name => Dancer { name, min_change: 60 }),
    helpers: [Helper { name: "Pat" }],
    costumes: ["leotard", "tails", "tutu", "gown"].map(name => {
      Costume { name, station: "hall", dressing_time: 60 }
    }),
    dances,
  }
}

// At 0 the helpers check in, and so does each child but the absent, dressed for her first dance.
pub fn gathered(recital: Recital, absent: [Int] = []) -> Show {
  var show = Show.new(recital)
  for helper in 0..recital.helpers.size { show.report(0, :helper_checked_in(helper)) }
  for role in recital.dances.flat_map(each_dance => each_dance.cast) {
    if not absent.has(role.dancer) { show.report(0, arrives(role.dancer, role.costume)) }
  }

  show
}

// The same, once the show has opened at 1000.
pub fn opened(recital: Recital, absent: [Int] = []) -> Show {
  var show = gathered(recital, absent)
  show.decide(1000, :go)
  show
}

pub data Playing {
  // When each dance went on, leaving out any that had already.
  starts: List<Int> = [],
  // Each proposal that was approved, and when.
  approved: List<(Int, Remedy)> = [],
}

// Plays the show out a second at a time, with each change and ending reported when it's due.
pub fn play_out(take show: Show, from: Seconds, is_approving: Bool) -> Playing {
  var playing = Playing {}
  started = show.stage().next_position
  for now in from..from + 10_000 {
    show.report(now, :tick)
    if show.stage().activity is :dance(on) and on.due <= now {
      show.report(now, :dance_ended(on.dance))
    }

    for call in show.calls() {
      if call.task is :dress(change) and change.due <= now {
        show.report(now, dressed(call.dancer, change.costume))
      }
    }

    while is_approving and show.proposal() is some(proposal) {
      show.decide(now, approval(proposal.remedy))
      playing.approved.push((Int(now), proposal.remedy))
    }

    if show.stage().next_position > started + playing.starts.size { playing.starts.push(now) }
    if show.stage().is_over { return playing }
  }

  panic("the show never ends")
}
