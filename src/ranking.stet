// Picks the best of a request's readings.
import ./readings { Reading }

// Readings are compared by these fields, in this order, and less is better. `phrases` lets a whole
// name beat a shorter one with other words around it.
pub data Penalty {
  misspelled_ends: Int,
  ends_elsewhere: Int,
  ends_off_route: Int,
  typos: Int,
  phrases: Int,
}

pub Penalty is Ordered

pub fn penalty(reading: Reading) -> Penalty {
  Penalty {
    misspelled_ends: [reading.origin.typos, reading.destination.typos].count(typos => typos != 0),
    ends_elsewhere: reading.ends_elsewhere,
    ends_off_route: reading.ends_off_route,
    typos: reading.typos(),
    phrases: reading.phrases,
  }
}

pub fn penalty_without_routes(reading: Reading) -> Penalty {
  Penalty { ..penalty(reading), ends_off_route: 0 }
}

pub spec fn exact_ends(reading: Reading) -> Int {
  match (reading.origin.typos, reading.destination.typos) {
    (0, 0) => 2
    (0, _) | (_, 0) => 1
    else => 0
  }
}

// Returns all the readings that tie for first place.
pub fn best(readings: [Reading]) -> List<Reading> {
  claim result.is_empty() == readings.is_empty()
  claim every chosen in result { readings.has(chosen) }
  claim every chosen in result {
    every other in readings {
      penalty(chosen) <= penalty(other) and result.has(other) == (penalty(other) == penalty(chosen))
    }
  }

  // Whatever else is in its favor, a misspelled match never beats an exact one, or ties with it.
  claim every chosen in result {
    every other in readings { exact_ends(chosen) >= exact_ends(other) }
  }

  // No route makes up for a stage that's outside the neighborhood that's given for it.
  claim every chosen in result {
    every other in readings {
      if exact_ends(other) == exact_ends(chosen) { chosen.ends_elsewhere <= other.ends_elsewhere }
    }
  }

  least = readings.map(penalty).min() else return []
  readings.filter(reading => penalty(reading) == least)
}
