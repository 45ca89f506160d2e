// What makes a request a trip, in the terms that the claims use. None of it is run.
part of readings

// One way to divide a request into two halves, and each half into phrases.
data Division { first: List<Mention>, second: List<Mention> }

// The halves cover all the request's `size` words, and one of them can be the origin.
spec fn is_trip(known: [Mention], size: Int, trip: Division) -> Bool {
  is_half(known, trip.first, 0)
    and is_half(known, trip.second, end_of(trip.first, 0))
    and end_of(trip.second, 0) == size
    and (may_go_forward(trip) or may_go_backward(trip))
}

spec fn is_half(known: [Mention], phrases: [Mention], start: Int) -> Bool {
  phrases.size > 0 and is_run(known, phrases, start) and half_of(phrases).end is not none
}

// The phrases follow one another from the word at `start`, in an order that makes sense.
spec fn is_run(known: [Mention], phrases: [Mention], start: Int) -> Bool {
  last = phrases.last() else return true
  before = phrases[..phrases.size - 1]
  is_run(known, before, start)
    and known.has(last)
    and last.start == end_of(before, start)
    and may_come_next(half_of(before), last.found.meaning)
    and stops_short(last, via_ahead(known, phrases))
}

// A neighborhood that may be a stage has to get its own stage before the next "via" or "then". This
// is where that word is, for as long as the phrases have such a neighborhood and no stage.
spec fn via_ahead(known: [Mention], phrases: [Mention]) -> Size? {
  claim half_of(phrases).end is none or result is none

  last = phrases.last() else return none
  before = phrases[..phrases.size - 1]
  next_via(via_ahead(known, before), half_of(before), last.found.meaning, last.via_after(known))
}

spec fn next_via(so_far: Size?, half: Half, meaning: Meaning, via_after: Size?) -> Size? {
  match meaning {
    :stage(_) => none
    :neighborhood(_) if half.end is none => via_after
    else => so_far
  }
}

spec fn stops_short(phrase: Mention, via: Size?) -> Bool {
  not (via is some(at) and at < phrase.end)
}

spec fn end_of(phrases: [Mention], start: Int) -> Int {
  if phrases.last() is some(last) { last.end } else { start }
}

// A half has one stage and at most one neighborhood, and any "from" or "to" comes before both. A
// "2" that follows "from" can't be "to".
spec fn may_come_next(half: Half, meaning: Meaning) -> Bool {
  match meaning {
    :stage(_) => half.end is none
    :neighborhood(_) => half.neighborhood is none
    :direction(_) => half.end is none and half.neighborhood is none
    :short_to => half.end is none and half.neighborhood is none and half.direction != :from
    :route(_) | :via | :filler => true
  }
}

spec fn half_of(phrases: [Mention]) -> Half {
  last = phrases.last() else return Half {}
  with_phrase(half_of(phrases[..phrases.size - 1]), last.found)
}

spec fn with_phrase(half: Half, found: Match) -> Half {
  match found.meaning {
    :stage(stage) => Half { ..half, end: End { stage, typos: found.typos } }
    :neighborhood(name) => Half { ..half, neighborhood: name }
    :direction(direction) => Half { ..half, direction }
    :short_to => Half { ..half, direction: :to }
    :route(_) | :via | :filler => half
  }
}

// The origin comes first, unless the second stage follows a word for "from".
spec fn may_go_forward(trip: Division) -> Bool {
  is_forward(half_of(trip.first), half_of(trip.second))
}

spec fn may_go_backward(trip: Division) -> Bool {
  is_backward(half_of(trip.first), half_of(trip.second))
}

spec fn is_forward(_first: Half, second: Half) -> Bool { second.direction != :from }

spec fn is_backward(first: Half, second: Half) -> Bool {
  (second.direction == :from and first.direction != :from)
    or (second.direction is none and first.direction == :to)
}

spec fn has_reading(readings: [Reading], trip: Division, from: [Mention], to: [Mention]) -> Bool {
  any reading in readings {
    half_of(from).end == reading.origin
      and half_of(to).end == reading.destination
      and reading.neighborhood_typos == neighborhood_typos_in(trip)
  }
}

spec fn exact_stages_in(trip: Division) -> Int {
  (if half_of(trip.first).end?.typos == 0 { 1 } else { 0 })
    + (if half_of(trip.second).end?.typos == 0 { 1 } else { 0 })
}

spec fn neighborhood_typos_in(trip: Division) -> Int {
  typos_in_neighborhoods(trip.first) + typos_in_neighborhoods(trip.second)
}

spec fn typos_in_neighborhoods(phrases: [Mention]) -> Int {
  phrases.sum(phrase => typos_in_neighborhood(phrase.found))
}

spec fn typos_in_neighborhood(found: Match) -> Int {
  if found.meaning is :neighborhood(_) { found.typos } else { 0 }
}

spec fn is_mentioned(known: [Mention], end: End) -> Bool {
  any mention in known { is_match_for(mention.found, end) }
}

spec fn is_match_for(found: Match, end: End) -> Bool {
  found.meaning == :stage(end.stage) and found.typos == end.typos
}

// The first `size` words are one stage's exact name, and others that needn't name any place.
spec fn may_be_one_name(known: [Mention], size: Int) -> Bool {
  any name in known {
    name.found.meaning is :stage(_)
      and name.found.typos == 0
      and may_name_no_place(known, 0, name.start)
      and may_name_no_place(known, name.end, size)
  }
}

// Each of the words is in a route's name, a linking word or filler.
spec fn may_name_no_place(known: [Mention], start: Int, end: Int) -> Bool {
  every at in start..end { is_in_no_place(known, at) }
}

// The first `size` words are one stage's exact name, and others that needn't name any stage.
spec fn may_be_one_stage(known: [Mention], size: Int) -> Bool {
  any name in known {
    name.found.meaning is :stage(_)
      and name.found.typos == 0
      and may_name_no_stage(known, 0, name.start)
      and may_name_no_stage(known, name.end, size)
  }
}

spec fn may_name_no_stage(known: [Mention], start: Int, end: Int) -> Bool {
  every at in start..end { is_in_no_stage(known, at) }
}

spec fn is_in_no_stage(known: [Mention], at: Int) -> Bool {
  any mention in known {
    mention.start <= at < mention.end and mention.found.meaning is not :stage(_)
  }
}
