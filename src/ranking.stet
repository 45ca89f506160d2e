// Picks the best of a request's readings.
import ./readings { Reading }
import ./vocabulary { Vocabulary }

// Readings are compared by these fields, in this order, and less is better. `phrases` lets a whole
// name beat a shorter one with other words around it.
data Penalty {
  misspelled_ends: Int,
  ends_elsewhere: Int,
  ends_off_route: Int,
  typos: Int,
  phrases: Int,
}

Penalty is Ordered

pub spec fn exact_ends(reading: Reading) -> Int {
  match (reading.origin.typos, reading.destination.typos) {
    (0, 0) => 2
    (0, _) | (_, 0) => 1
    else => 0
  }
}

// Returns all the readings that tie for first place.
pub fn best(vocabulary: Vocabulary, readings: [Reading]) -> List<Reading> {
  spec named = named_homes(vocabulary, readings)
  claim result.is_empty() == readings.is_empty()
  claim every chosen in result { readings.has(chosen) }
  claim every chosen in result {
    every other in readings {
      penalty(vocabulary, named, chosen) <= penalty(vocabulary, named, other)
        and result.has(other)
          == (penalty(vocabulary, named, other) == penalty(vocabulary, named, chosen))
    }
  }

  // Whatever else is in its favor, a misspelled match never beats an exact one, or ties with it.
  claim every chosen in result {
    every other in readings { exact_ends(chosen) >= exact_ends(other) }
  }

  // No route makes up for a stage that's outside the neighborhood that's given for it.
  claim every chosen in result {
    every other in readings {
      if exact_ends(other) == exact_ends(chosen) { chosen.ends_elsewhere <= other.ends_elsewhere }
    }
  }

  homes = named_homes(vocabulary, readings)
  least = readings.map(reading => penalty(vocabulary, homes, reading)).min() else return []
  readings.filter(reading => penalty(vocabulary, homes, reading) == least)
}

// A stage's own neighborhood may have another reading: "Total Umoja 2" could be the Total in Umoja,
// and a route. So a reading that moves an end out of the neighborhood that was named for it counts
// as no better on routes than the best that doesn't.
fn penalty(vocabulary: Vocabulary, homes: NamedHomes, reading: Reading) -> Penalty {
  is_held_back =
    reading.ends_off_route < homes.ends_off_route and leaves(vocabulary, homes.by_half, reading)
  ends_off_route = if is_held_back { homes.ends_off_route } else { reading.ends_off_route }
  Penalty { ..penalty_without_routes(reading), ends_off_route }
}

fn penalty_without_routes(reading: Reading) -> Penalty {
  Penalty {
    misspelled_ends: 2 - reading.exact_stages(),
    ends_elsewhere: reading.ends_elsewhere,
    ends_off_route: 0,
    typos: reading.typos(),
    phrases: reading.phrases,
  }
}

// The leaders are the readings that would win if routes didn't count.
data NamedHomes {
  by_half: List<Set<Text>>,  // the neighborhoods that they give each half's stage, if its own
  ends_off_route: Int,       // the fewest of any leader that stays in those, or 0 if none does
}

fn named_homes(vocabulary: Vocabulary, readings: [Reading]) -> NamedHomes {
  least = readings.map(penalty_without_routes).min()
  leaders = readings.filter(reading => penalty_without_routes(reading) == least)
  by_half = [0, 1].map(half => Set.of(leaders.filter_map(leader => leader.homes[half])))
  at_home = leaders.filter(leader => not leaves(vocabulary, by_half, leader))
  NamedHomes { by_half, ends_off_route: at_home.map(leader => leader.ends_off_route).min() else 0 }
}

// True if one of the reading's stages is in none of the neighborhoods named for its half.
fn leaves(vocabulary: Vocabulary, homes: [Set<Text>], reading: Reading) -> Bool {
  stages = reading.stages_as_typed()
  [0, 1].any(half => {
    not homes[half].is_empty() and not homes[half].any(home => vocabulary.is_in(stages[half], home))
  })
}
