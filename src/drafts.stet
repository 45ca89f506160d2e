// Puts a request's phrases together from left to right, in every way that makes sense.
part of readings

data Half { direction: Direction? = none, end: End? = none, neighborhood: Text? = none }

fn Half.has_place(self) -> Bool { @end is not none or @neighborhood is not none }

// A reading of the words so far. `current` is the second half once there's a `first`.
data Draft {
  first: Half? = none,
  current: Half = Half {},
  routes: List<Text> = [],
  neighborhood_typos: Int = 0,
  exact_neighborhoods: Int = 0,
  phrases: Int = 0,
  weighted_phrases: Int = 0,  // like `phrases`, but each word of a route's name counts
  splits: Size = 0,
  misreadings: Size = 0,
  via: Size? = none,  // a word that mustn't come between the current neighborhood and its stage
  name_end: Size? = none,  // where a name ends that the last phrase left unfinished
}

fn Draft.is_one_exact_stage(self) -> Bool { @first is none and @current.end?.typos == 0 }

// Returns the drafts that account for every word.
fn finished_drafts(words: [Word], known: [Mention]) -> List<Draft> {
  proved require are_in_order(known, words.size)
  claim every trip: Division {
    if is_trip(known, words.size, trip) {
      any draft in result {
        draft.holds(half_of(trip.first), half_of(trip.second), neighborhood_typos_in(trip), none)
      }
    }
  }

  claim every draft in result { draft.is_grounded(known, words.size) }

  // Item n has the drafts of the first n words. They're sets, so that the many ways to divide a
  // long request aren't each followed separately.
  var drafts = List.filled(words.size + 1, Set<Draft>())
  drafts[0].add(Draft {})
  names = whole_names(words, known)
  exact_words = words_of(known.filter(one => one.is_stage() and one.found.typos == 0))
  for at, mention in known {
    invariant drafts.size == words.size + 1 and drafts[0].has(Draft {})
    invariant every i in 0..at {
      are_extended(known, drafts[known[i].start], known[i], drafts[known[i].end])
    }

    invariant every n in 0..drafts.size {
      every draft in drafts[n] { draft.is_grounded(known, n) }
    }

    // Finding the flaws takes a pass over the request, so it's only done if a draft needs them.
    if drafts[mention.start].is_empty() { continue }

    flaws = Flaws {
      lacks_a_number: names.any(name => name.loses_its_number_in(mention, words)),
      is_misreading: mention.found.typos > 0 and mention.has_any(exact_words),
      via: mention.via_after(known),
      name_end: names.filter(name => name.is_cut_short_by(mention)).map(name => name.end).max(),
    }

    extend(drafts[mention.start].keys(), mention, flaws, edit drafts[mention.end])
  }

  proof every_trip_is_drafted(known, drafts)
  drafts[words.size].keys()
}

// Adds to `longer` each draft that one of `drafts` becomes if the phrase comes next.
fn extend(drafts: [Draft], mention: Mention, flaws: Flaws, edit longer: Set<Draft>) {
  claim every draft in old longer { longer.has(draft) }
  claim every draft in drafts { draft.is_extended(mention, flaws.via, longer) }
  claim every next in longer {
    (old longer).has(next) or any draft in drafts { draft.leads_to(mention.found, next) }
  }

  for at, draft in drafts {
    invariant every one in old longer { longer.has(one) }
    invariant every done in drafts[..at] { done.is_extended(mention, flaws.via, longer) }
    invariant every next in longer {
      (old longer).has(next) or any one in drafts { one.leads_to(mention.found, next) }
    }

    if draft.followed_by(mention, flaws) is some(next) { longer.add(next) }
    if draft.with_second_half()?.followed_by(mention, flaws) is some(next) { longer.add(next) }
  }
}

// Returns none if the phrase can't come next in the current half.
fn Draft.followed_by(self, mention: Mention, flaws: Flaws) -> Draft? {
  spec via = next_via(@via, @current, mention.found.meaning, flaws.via)
  claim (result is not none)
    == (may_come_next(@current, mention.found.meaning) and stops_short(mention, via))
  claim if result is some(next) {
    next.holds(
      @first,
      with_phrase(@current, mention.found),
      @neighborhood_typos + typos_in_neighborhood(mention.found),
      via,
    )
  }

  found = mention.found
  var next = Draft { ..self, phrases: @phrases + 1, name_end: flaws.name_end }
  next.weighted_phrases += if found.meaning is :route(name) { name.words().count() } else { 1 }
  if flaws.lacks_a_number { next.splits += 1 }
  if flaws.is_misreading { next.misreadings += 1 }

  // A name that was left unfinished is split, unless this is a stage that overlaps its end.
  if @name_end is some(end) and not (mention.is_stage() and mention.end > end) { next.splits += 1 }

  match found.meaning {
    :via | :filler => {}
    :route(name) => next.routes.push_unique(name)

    // The last one counts, as in "how to get from".
    :direction(direction) if not @current.has_place() => next.current.direction = direction

    // But the 2 in "from route 2" mustn't turn the trip around.
    :short_to if not @current.has_place() and @current.direction != :from => {
      next.current.direction = :to
    }
    :stage(stage) if @current.end is none => {
      next.current.end = End { stage, typos: found.typos }
      next.via = none
    }
    :neighborhood(name) if @current.neighborhood is none => {
      next.current.neighborhood = name
      next.neighborhood_typos += found.typos
      if found.typos == 0 { next.exact_neighborhoods += 1 }
      if @current.end is none { next.via = flaws.via }
    }
    :direction(_) | :short_to | :stage(_) | :neighborhood(_) => return none
  }

  if next.via is some(at) and at < mention.end { return none }
  next
}

fn Draft.with_second_half(self) -> Draft? {
  if @first is not none or @current.end is none { return none }
  Draft { ..self, first: @current, current: Half {}, via: none }
}

// What counts against a phrase, given the other ways to read its words. `lacks_a_number` is true if
// it splits a name from its number.
data Flaws { lacks_a_number: Bool, is_misreading: Bool, via: Size?, name_end: Size? }

// The words from `start` up to `end` match a stage's name, which is exact or has a number in it.
data WholeName { start: Size, end: Size, typos: Int }

fn whole_names(words: [Word], known: [Mention]) -> Set<WholeName> {
  var names = Set<WholeName>()
  for mention in known {
    Mention { start, end, found } = mention
    if mention.is_stage() and (found.typos == 0 or has_number(words[start..end])) {
      names.add(WholeName { start, end, typos: found.typos })
    }
  }

  // "Kawangware 46A" doesn't name Kawangware 46, if 46A is a route.
  stub_ends = Set.of(route_stubs(words, known).map(((_, end)) => end))
  names.retain(name => not (stub_ends.has(name.end) and has_number(words[name.start..name.end])))
  names
}

// True if the phrase is part of the name, leaves out a number of it, and is spelled no better.
fn WholeName.loses_its_number_in(self, phrase: Mention, words: [Word]) -> Bool {
  @start <= phrase.start
    and phrase.end <= @end
    and @typos <= phrase.found.typos
    and (has_number(words[@start..phrase.start]) or has_number(words[phrase.end..@end]))
}

// True if the name is exact, and the phrase ends inside it. That's no fault in a stage that begins
// before it, since the two names then overlap, as Ruai Bypass and Bypass Kamakis do.
fn WholeName.is_cut_short_by(self, phrase: Mention) -> Bool {
  @typos == 0 and @start < phrase.end < @end and not (phrase.is_stage() and phrase.start < @start)
}

fn readings_of(drafts: [Draft], vocabulary: Vocabulary) -> List<Reading> {
  claim every draft in drafts { draft.has_its_readings(result) }
  claim every reading in result {
    any draft in drafts {
      draft.has_end(reading.origin) and draft.has_end(reading.destination)
    }
  }

  drafts.flat_map(draft => draft.readings(vocabulary))
}

fn Draft.readings(self, vocabulary: Vocabulary) -> List<Reading> {
  claim @has_its_readings(result)
  claim every reading in result { @has_end(reading.origin) and @has_end(reading.destination) }

  half = @first else return []
  first = half.end else return []
  second = @current.end else return []
  places = [
    Place { stage: first.stage, neighborhood: half.neighborhood },
    Place { stage: second.stage, neighborhood: @current.neighborhood },
  ]

  forward = Reading {
    origin: first,
    destination: second,
    is_backward: false,
    homes: [places[0].home(vocabulary), places[1].home(vocabulary)],
    routes: @routes.flat_map(name => copy vocabulary.positions_of(name)),
    ends_elsewhere: places.count(place => place.is_elsewhere(vocabulary)),
    ends_off_route: places.count(place => place.is_off_route(vocabulary, @routes)),
    neighborhood_typos: @neighborhood_typos,
    exact_neighborhoods: @exact_neighborhoods,
    phrases: @phrases,
    splits: @splits,
    misreadings: @misreadings,
  }

  backward = Reading { ..forward, origin: second, destination: first, is_backward: true }
  match order_of(half.direction, @current.direction) {
    :origin_first => [forward]
    :destination_first => [backward]
    :either => [forward, backward]
    :neither => []
  }
}

type Order = origin_first | destination_first | either | neither

// A "to" at the start settles nothing, since it may be the one in "I want to go".
table order_of(first: Direction?, second: Direction?) -> Order {
  _           | some(:to)   => :origin_first
  some(:from) | some(:from) => :neither
  _           | some(:from) => :destination_first
  some(:to)   | none        => :either
  _           | none        => :origin_first
}

// A stage, and the neighborhood that the request gives for it.
data Place { stage: StageId, neighborhood: Text? }

fn Place.is_elsewhere(self, vocabulary: Vocabulary) -> Bool {
  @neighborhood is some(name) and not vocabulary.is_in(@stage, name)
}

// Returns the neighborhood that's given for the stage, if it's the stage's own.
fn Place.home(self, vocabulary: Vocabulary) -> Text? {
  if @is_elsewhere(vocabulary) { none } else { @neighborhood }
}

// Where a route is mentioned doesn't say which end it serves, as in "Total to Kencom on the 46". So
// each end is tried against all the routes.
fn Place.is_off_route(self, vocabulary: Vocabulary, routes: [Text]) -> Bool {
  not routes.is_empty() and not routes.any(route => vocabulary.is_on(@stage, route))
}
