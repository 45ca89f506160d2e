// Leaves out the readings that no route or neighborhood may favor, before the rest are ranked.
part of readings

// Leaves out the readings that pass over an exact name for a misspelled match, before any hint can
// favor them. The "market" in an exact Kenyatta Market isn't a misspelled Markit.
fn with_exact_names(readings: [Reading], lone_typos: Int?) -> List<Reading> {
  claim every reading in result { readings.has(reading) }

  // Nothing that's spelled exactly is left out.
  claim every reading in readings {
    if exact_ends(reading) == 2 and reading.neighborhood_typos == 0 { result.has(reading) }
  }

  // No exact stage is lost, unless the request may name just one. What's left then has one too.
  claim every reading in readings {
    lone_typos is not none or any kept in result { is_as_well_spelled(kept, reading) }
  } by {
    some_rival_stands(readings, reading)
  }

  claim if lone_typos is not none {
    every kept in result { exact_ends(kept) >= 1 }
  }

  readings.filter(reading => not reading.passes_over_a_name(readings, lone_typos))
}

// It has to take more typos than the other way to read the name. "Ruai Bypass Kamakiss" may end in
// a misspelled Bypass Kamakis just as well as in a misspelled Kamakis.
fn Reading.passes_over_a_name(self, rivals: [Reading], lone_typos: Int?) -> Bool {
  if lone_typos is not none and @exact_stages() == 0 { return true }
  if @typos() <= 0 or @misreadings == 0 { return false }
  (lone_typos is some(typos) and typos < @typos()) or rivals.any(rival => rival.corrects(self))
}

fn Reading.corrects(self, other: Reading) -> Bool {
  @misreadings < other.misreadings
    and @typos() < other.typos()
    and @exact_stages() >= other.exact_stages()
    and @neighborhood_typos <= other.neighborhood_typos
}

// Leaves out the readings that split a whole name, by reading it in pieces or taking its number
// away. They stay if there's no other way to read the request, as in "Total Umoja 2 Kencom".
fn with_whole_names(readings: [Reading]) -> List<Reading> {
  claim every reading in result { readings.has(reading) }

  // A reading is only left out for one that makes up for each exact stage that's lost.
  claim every reading in readings {
    result.has(reading) or any rival in readings {
      rival.splits < reading.splits and is_as_exact(rival, reading)
    }
  }

  // That rival may be left out in its turn. Even so, no exact stage is lost unless a neighborhood
  // was misspelled.
  claim every reading in readings {
    reading.neighborhood_typos > 0 or any kept in result { exact_ends(kept) >= exact_ends(reading) }
  }

  // No hint can swap a whole name for a piece of it, since that reading isn't there to be chosen.
  claim every whole in readings {
    every kept in result {
      if whole.splits == 0 and exact_ends(whole) >= exact_ends(kept) { kept.splits == 0 }
    }
  }

  // That holds for one end's name even if the other's has to be split.
  claim every rival in result {
    every kept in result {
      if exact_ends(rival) >= exact_ends(kept) { kept.splits <= rival.splits }
    }
  }

  in_order = readings.sorted_by(reading => reading.splits)
  var kept = List<Reading>()
  for at, reading in in_order {
    invariant every one in kept { in_order[..at].has(one) }
    invariant every done in in_order[..at] {
      kept.has(done)
        or any rival in readings { rival.splits < done.splits and is_as_exact(rival, done) }
    }

    invariant every done in in_order[..at] {
      done.neighborhood_typos > 0 or any one in kept { exact_ends(one) >= exact_ends(done) }
    }

    invariant every whole in in_order {
      every one in kept {
        if whole.splits == 0 and exact_ends(whole) >= exact_ends(one) { one.splits == 0 }
      }
    }

    invariant every rival in kept {
      every one in kept {
        if exact_ends(rival) >= exact_ends(one) { one.splits <= rival.splits }
      }
    }

    // If it could yield to a reading that's left out, it could lose an exact stage at second hand.
    rivals = if reading.neighborhood_typos > 0 { readings } else { kept[..] }
    if reading.splits == 0 or not rivals.any(rival => reading.yields_to(rival)) {
      kept.push(reading)
    }
  }

  kept
}

// Exact neighborhoods only count against a reading that has a misspelled one.
spec fn is_as_exact(rival: Reading, reading: Reading) -> Bool {
  exact_ends(rival) >= exact_ends(reading)
    or (reading.neighborhood_typos > 0
      and exact_ends(rival) + rival.exact_neighborhoods
        >= exact_ends(reading) + reading.exact_neighborhoods)
}

// An exact name never yields to a misspelled match. But "Umoha 2 Kayole" may be a misspelled stage
// in an exact neighborhood just as well as an exact stage in a misspelled one.
fn Reading.yields_to(self, rival: Reading) -> Bool {
  lost_stages = @exact_stages() - rival.exact_stages()
  gained_neighborhoods = rival.exact_neighborhoods - @exact_neighborhoods
  rival.splits < @splits
    and (lost_stages <= 0 or (@neighborhood_typos > 0 and lost_stages <= gained_neighborhoods))
}
