// Draws the recital for a random evening, and who has come by the time that it opens.
import random { Rng }
import ./evening { ChildNotes, Evening }
import /backstage { Show }
import /src/recital { Costume, Dance, Dancer, Helper, Recital, Role }
import /tests/shows { arrives }

pub const dancer_count = 8
pub const costume_count = 3

pub fn random_recital(edit rng: Rng, helper_count: Size) -> Recital {
  dancers =
    List.filled_by(dancer_count, _ => Dancer { name: "", min_change: u32(rng.below(5) * 30) })
  costumes = List.filled_by(costume_count, _ => Costume {
    name: "",
    station: "",
    dressing_time: u32(rng.below(5) * 25),
    needs_helper: rng.below(2) == 0,
  })

  dances = List.filled_by(1 + rng.below(14), _ => random_dance(edit rng))
  Recital { dancers, helpers: List.filled(helper_count, Helper { name: "" }), costumes, dances }
}

fn random_dance(edit rng: Rng) -> Dance {
  var cast = List<Role>()
  for dancer in 0..dancer_count {
    if rng.below(4) == 0 {
      cast.push(Role { dancer, costume: rng.below(costume_count) })
    }
  }

  Dance { title: "", length: u32(20 + rng.below(8) * 20), cast, is_pinned: rng.below(6) == 0 }
}

pub fn random_evening(edit rng: Rng, helper_count: Size) -> Evening {
  recital = random_recital(edit rng, helper_count)
  opened_evening(recital, edit rng)
}

// Most children and all of the helpers check in, and the show opens.
pub fn opened_evening(recital: Recital, edit rng: Rng) -> Evening {
  var evening = Evening {
    recital,
    show: Show.new(recital),
    children: List.filled(dancer_count, ChildNotes {}),
  }

  for helper in 0..recital.helpers.size { evening.report(:helper_checked_in(helper)) }
  for dancer in 0..dancer_count {
    if rng.below(6) > 0 { evening.report(arrives(dancer)) }
  }

  evening.decide(:go)
  evening
}
