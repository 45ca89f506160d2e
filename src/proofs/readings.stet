part of readings

spec fn Draft.holds(
  self,
  first: Half?,
  current: Half,
  neighborhood_typos: Int,
  via: Size?,
) -> Bool {
  @first == first
    and @current == current
    and @neighborhood_typos == neighborhood_typos
    and @via == via
}

spec fn has_draft(
  drafts: Set<Draft>,
  first: Half?,
  current: Half,
  neighborhood_typos: Int,
  via: Size?,
) -> Bool {
  any draft in drafts { draft.holds(first, current, neighborhood_typos, via) }
}

spec fn Draft.can_start_second_half(self) -> Bool { @first is none and @current.end is not none }

// `longer` has this draft with the phrase added, in each half that can take it.
spec fn Draft.is_extended(self, mention: Mention, via_after: Size?, longer: Set<Draft>) -> Bool {
  found = mention.found
  typos = @neighborhood_typos + typos_in_neighborhood(found)
  via = next_via(@via, @current, found.meaning, via_after)
  second_via = next_via(none, Half {}, found.meaning, via_after)
  (not (may_come_next(@current, found.meaning) and stops_short(mention, via))
      or has_draft(longer, @first, with_phrase(@current, found), typos, via))
    and (not (@can_start_second_half() and stops_short(mention, second_via))
      or has_draft(longer, @current, with_phrase(Half {}, found), typos, second_via))
}

spec fn are_extended(
  known: [Mention],
  drafts: Set<Draft>,
  mention: Mention,
  longer: Set<Draft>,
) -> Bool {
  every draft in drafts { draft.is_extended(mention, mention.via_after(known), longer) }
}

spec fn Draft.leads_to(self, found: Match, next: Draft) -> Bool {
  (may_come_next(@current, found.meaning)
      and next.first == @first
      and next.current == with_phrase(@current, found))
    or (next.first == @current and next.current == with_phrase(Half {}, found))
}

spec fn Draft.has_end(self, end: End) -> Bool {
  @current.end == end or (@first is some(half) and half.end == end)
}

// The draft says nothing that the first `size` words don't.
spec fn Draft.is_grounded(self, known: [Mention], size: Int) -> Bool {
  (every end: End {
    if @has_end(end) { is_mentioned(known, end) }
  })
    and if @first is none and @current.neighborhood is none {
      match @current.end {
        none => may_name_no_place(known, 0, size)
        some(end) => end.typos != 0 or may_be_one_name(known, size)
      }
    }
    and if @first is none {
      match @current.end {
        none => may_name_no_stage(known, 0, size)
        some(end) => end.typos != 0 or may_be_one_stage(known, size)
      }
    }
}

spec fn Draft.has_its_readings(self, readings: [Reading]) -> Bool {
  half = @first else return true
  first = half.end else return true
  second = @current.end else return true
  (not is_forward(half, @current) or any reading in readings {
    reading.origin == first
      and reading.destination == second
      and reading.neighborhood_typos == @neighborhood_typos
  })
    and (not is_backward(half, @current) or any reading in readings {
      reading.origin == second
        and reading.destination == first
        and reading.neighborhood_typos == @neighborhood_typos
    })
}

// Every mention has been added to every draft that ends where it starts.
spec fn are_complete(known: [Mention], drafts: [Set<Draft>]) -> Bool {
  drafts.size > 0 and drafts[0].has(Draft {}) and every mention in known {
    mention.start < mention.end < drafts.size
      and are_extended(known, drafts[mention.start], mention, drafts[mention.end])
  }
}

proof fn first_half_is_drafted(known: [Mention], drafts: [Set<Draft>], phrases: [Mention]) {
  require are_complete(known, drafts) and is_run(known, phrases, 0)
  claim 0 <= end_of(phrases, 0) < drafts.size
    and has_draft(
      drafts[end_of(phrases, 0)],
      none,
      half_of(phrases),
      typos_in_neighborhoods(phrases),
      via_ahead(known, phrases),
    )

  if phrases.size > 0 {
    first_half_is_drafted(known, drafts, phrases[..phrases.size - 1])
  }
}

proof fn second_half_is_drafted(
  known: [Mention],
  drafts: [Set<Draft>],
  first: [Mention],
  phrases: [Mention],
) {
  require are_complete(known, drafts) and is_half(known, first, 0)
  require phrases.size > 0 and is_run(known, phrases, end_of(first, 0))
  claim 0 <= end_of(phrases, 0) < drafts.size
    and has_draft(
      drafts[end_of(phrases, 0)],
      half_of(first),
      half_of(phrases),
      typos_in_neighborhoods(first) + typos_in_neighborhoods(phrases),
      via_ahead(known, phrases),
    )

  if phrases.size == 1 {
    first_half_is_drafted(known, drafts, first)
  } else {
    second_half_is_drafted(known, drafts, first, phrases[..phrases.size - 1])
  }
}

proof fn every_trip_is_drafted(known: [Mention], drafts: [Set<Draft>]) {
  require are_complete(known, drafts)
  claim every trip: Division {
    if is_trip(known, drafts.size - 1, trip) {
      has_draft(
        drafts[drafts.size - 1],
        half_of(trip.first),
        half_of(trip.second),
        neighborhood_typos_in(trip),
        none,
      )
    }
  } by {
    second_half_is_drafted(known, drafts, trip.first, trip.second)
  }
}

// The claims about every trip would say nothing if no request were one.
pub proof fn two_stages_are_a_trip(first: Mention, second: Mention) {
  require first.found.meaning is :stage(_) and second.found.meaning is :stage(_)
  require first.start == 0 and second.start == first.end and 0 < first.end < second.end
  claim is_trip([first, second], second.end, Division { first: [first], second: [second] })
  claim not may_be_one_name([first, second], second.end)
}

spec fn is_as_well_spelled(rival: Reading, reading: Reading) -> Bool {
  exact_ends(rival) >= exact_ends(reading)
    and rival.neighborhood_typos <= reading.neighborhood_typos
}

spec fn may_correct(rival: Reading, reading: Reading) -> Bool {
  rival.misreadings < reading.misreadings and is_as_well_spelled(rival, reading)
}

// The reading that corrects another may be corrected in its turn, but not for ever.
proof fn some_rival_stands(readings: [Reading], reading: Reading) {
  require readings.has(reading)
  claim any kept in readings {
    is_as_well_spelled(kept, reading) and every rival in readings { not may_correct(rival, kept) }
  }

  decreases reading.misreadings

  if readings.first_where(rival => may_correct(rival, reading)) is some(rival) {
    some_rival_stands(readings, rival)
  }
}
