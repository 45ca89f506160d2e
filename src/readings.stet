// Finds every way to read a request as an origin and a destination.
//
// A request has two halves, and each names one stage, perhaps after a word such as "from" or "to".
// A neighborhood may come before or after its stage, and routes and filler anywhere. Every word has
// to be accounted for, since one that's skipped could be what tells Kenyatta from Kenyatta Market.
import ./cleaner { Word }
import ./labels { is_in_no_place, is_one_label, is_stage_and_home }
import ./mentions { Mention, are_in_order, has_number, route_stubs, words_of }
import ./messages { Message }
import ./network { StageId }
import ./ranking { exact_ends }
import ./vocabulary { Direction, Match, Meaning, Vocabulary }

part grammar/readings, proofs/readings

// One end of a trip, and how the passenger referred to it.
pub data End { stage: StageId, typos: Int }

pub data Reading {
  origin: End,
  destination: End,
  is_backward: Bool,    // true if the destination was typed first
  homes: [Text?; 2],    // the neighborhood given in each half, as typed, if it's its stage's own
  routes: List<Size>,   // the positions in the network of the routes that were mentioned
  ends_elsewhere: Int,  // how many of its stages aren't in the neighborhood that's given for them
  ends_off_route: Int,  // how many are on none of the routes that were mentioned
  neighborhood_typos: Int,
  exact_neighborhoods: Int,
  phrases: Int,       // how many phrases the request was divided into
  fragments: Size,    // how often those part a stage's whole name
  misreadings: Size,  // how many are misspelled, and have a word of an exactly typed stage's name
}

pub fn Reading.typos(self) -> Int { @origin.typos + @destination.typos + @neighborhood_typos }

pub fn Reading.exact_stages(self) -> Int {
  (if @origin.typos == 0 { 1 } else { 0 }) + (if @destination.typos == 0 { 1 } else { 0 })
}

pub fn Reading.stages_as_typed(self) -> [StageId; 2] {
  if @is_backward {
    [@destination.stage, @origin.stage]
  } else {
    [@origin.stage, @destination.stage]
  }
}

// The words from `start` up to `end` match a stage's name, which is exact or has a number in it.
data WholeName { start: Size, end: Size, typos: Int }

data Half { direction: Direction? = none, end: End? = none, neighborhood: Text? = none }

fn Half.has_place(self) -> Bool { @end is not none or @neighborhood is not none }

// A reading of the words so far. `current` is the second half once there's a `first`.
data Draft {
  first: Half? = none,
  current: Half = Half {},
  routes: List<Text> = [],
  neighborhood_typos: Int = 0,
  exact_neighborhoods: Int = 0,
  phrases: Int = 0,
  pieces: Int = 0,  // like `phrases`, but each word of a route's name counts
  fragments: Size = 0,
  misreadings: Size = 0,
  via: Size? = none,  // a word that mustn't come between the current neighborhood and its stage
  name_end: Size? = none,  // where a name ends that the last phrase left unfinished
}

// What counts against a phrase, given the other ways to read its words.
data Flaws { is_fragment: Bool, is_misreading: Bool, via: Size?, name_end: Size? }

// `lone_typos` is none unless the request can also be read as one exactly typed stage. It's then
// the fewest typos that this takes, which are all in its neighborhood.
data Candidates { trips: List<Reading>, lone_typos: Int? }

pub fn all(vocabulary: Vocabulary, message: Message) -> List<Reading> {
  spec known = message.known
  spec size = message.words.size

  // One stage with its own neighborhood is never read as a trip.
  claim if is_stage_and_home(vocabulary, known, size) { result.is_empty() }

  // However the request can be divided into a trip, the best readings have as many exact stages.
  claim every trip: Division {
    if is_trip(known, size, trip)
        and neighborhood_typos_in(trip) == 0
        and not may_be_one_name(known, size)
        and not is_stage_and_home(vocabulary, known, size) {
      every chosen in ranking.best(vocabulary, result) {
        exact_ends(chosen) >= exact_stages_in(trip)
      }
    }
  }

  // And there are some, unless the trip has a misspelled stage and the request may name just one.
  claim every trip: Division {
    if is_trip(known, size, trip)
        and neighborhood_typos_in(trip) == 0
        and not may_be_one_name(known, size)
        and not is_stage_and_home(vocabulary, known, size)
        and (exact_stages_in(trip) == 2 or not may_be_one_stage(known, size)) {
      not result.is_empty()
    }
  }

  // Each end of a reading is a stage that the request mentions, with as many typos.
  claim every reading in result {
    is_mentioned(known, reading.origin) and is_mentioned(known, reading.destination)
  }

  if is_one_label(vocabulary, message.known, message.words.size) { return [] }

  found = candidates(vocabulary, message.words, message.known)
  exact = with_exact_names(found.trips, found.lone_typos)
  kept = with_whole_names(exact)

  // These steps only make the proof quicker.
  prove every trip: Division {
    if is_trip(known, size, trip) and not may_be_one_name(known, size) {
      any reading in found.trips {
        exact_ends(reading) == exact_stages_in(trip)
          and reading.neighborhood_typos == neighborhood_typos_in(trip)
      }
    }
  }

  prove every reading in found.trips {
    if reading.neighborhood_typos == 0 and (found.lone_typos is none or exact_ends(reading) == 2) {
      any one in kept { exact_ends(one) >= exact_ends(reading) }
    }
  } by {
    prove any one in exact { is_as_well_spelled(one, reading) }
  }

  prove found.lone_typos is none or every one in kept { exact_ends(one) >= 1 }

  kept
}

fn candidates(vocabulary: Vocabulary, words: [Word], known: [Mention]) -> Candidates {
  proved require are_in_order(known, words.size)

  // Every way to divide the request into a trip is found, in each direction that its words allow.
  claim every trip: Division {
    if is_trip(known, words.size, trip) and not may_be_one_name(known, words.size) {
      (not may_go_forward(trip) or has_reading(result.trips, trip, trip.first, trip.second))
        and (not may_go_backward(trip) or has_reading(result.trips, trip, trip.second, trip.first))
    }
  }

  claim every reading in result.trips {
    is_mentioned(known, reading.origin) and is_mentioned(known, reading.destination)
  }

  claim result.lone_typos is none or may_be_one_stage(known, words.size)

  // "To Kenyatta Market" lacks an origin, and isn't a trip from Kenyatta to something like Market.
  // But "33 Pipeline to Kencom" only splits a route's name, and is a trip.
  finished = finished_drafts(words, known)
  lone_stages = finished.filter(draft => draft.is_one_exact_stage())
  lone_names = lone_stages.filter(draft => draft.current.neighborhood is none)
  trips = finished.filter(draft => not lone_names.any(lone => lone.pieces < draft.pieces))
  Candidates {
    trips: readings_of(trips, vocabulary),
    lone_typos: lone_stages.map(lone => lone.neighborhood_typos).min(),
  }
}

// Returns each exactly typed stage that the message could be about, were it half of a request.
pub fn lone_exact_stages(message: Message) -> List<StageId> {
  finished = finished_drafts(message.words, message.known)
  finished.filter(draft => draft.is_one_exact_stage()).filter_map(draft => draft.current.end?.stage)
}

fn readings_of(drafts: [Draft], vocabulary: Vocabulary) -> List<Reading> {
  claim every draft in drafts { draft.has_its_readings(result) }
  claim every reading in result {
    any draft in drafts {
      draft.has_end(reading.origin) and draft.has_end(reading.destination)
    }
  }

  drafts.flat_map(draft => draft.readings(vocabulary))
}

// Returns the drafts that account for every word.
fn finished_drafts(words: [Word], known: [Mention]) -> List<Draft> {
  proved require are_in_order(known, words.size)
  claim every trip: Division {
    if is_trip(known, words.size, trip) {
      any draft in result {
        draft.holds(half_of(trip.first), half_of(trip.second), neighborhood_typos_in(trip), none)
      }
    }
  }

  claim every draft in result { draft.is_grounded(known, words.size) }

  // Item n has the drafts of the first n words. They're sets, so that the many ways to divide a
  // long request aren't each followed separately.
  var drafts = List.filled(words.size + 1, Set<Draft>())
  drafts[0].add(Draft {})
  names = whole_names(words, known)
  exact_words = words_of(known.filter(one => one.is_stage() and one.found.typos == 0))
  for at, mention in known {
    invariant drafts.size == words.size + 1 and drafts[0].has(Draft {})
    invariant every i in 0..at {
      are_extended(known, drafts[known[i].start], known[i], drafts[known[i].end])
    }

    invariant every n in 0..drafts.size {
      every draft in drafts[n] { draft.is_grounded(known, n) }
    }

    // Finding the flaws takes a pass over the request, so it's only done if a draft needs them.
    if drafts[mention.start].is_empty() { continue }

    flaws = Flaws {
      is_fragment: names.any(name => name.loses_its_number_in(mention, words)),
      is_misreading: mention.found.typos > 0 and mention.has_any(exact_words),
      via: mention.via_after(known),
      name_end: names.filter(name => name.is_cut_short_by(mention)).map(name => name.end).max(),
    }

    extend(drafts[mention.start].keys(), mention, flaws, edit drafts[mention.end])
  }

  proof every_trip_is_drafted(known, drafts)
  drafts[words.size].keys()
}

// Adds to `longer` each draft that one of `drafts` becomes if the phrase comes next.
fn extend(drafts: [Draft], mention: Mention, flaws: Flaws, edit longer: Set<Draft>) {
  claim every draft in old longer { longer.has(draft) }
  claim every draft in drafts { draft.is_extended(mention, flaws.via, longer) }
  claim every next in longer {
    (old longer).has(next) or any draft in drafts { draft.leads_to(mention.found, next) }
  }

  for at, draft in drafts {
    invariant every one in old longer { longer.has(one) }
    invariant every done in drafts[..at] { done.is_extended(mention, flaws.via, longer) }
    invariant every next in longer {
      (old longer).has(next) or any one in drafts { one.leads_to(mention.found, next) }
    }

    if draft.followed_by(mention, flaws) is some(next) { longer.add(next) }
    if draft.with_second_half()?.followed_by(mention, flaws) is some(next) { longer.add(next) }
  }
}

// Leaves out the readings that pass over an exact name for a misspelled match, before any hint can
// favor them. The "market" in an exact Kenyatta Market isn't a misspelled Markit.
fn with_exact_names(readings: [Reading], lone_typos: Int?) -> List<Reading> {
  claim every reading in result { readings.has(reading) }

  // Nothing that's spelled exactly is left out.
  claim every reading in readings {
    if exact_ends(reading) == 2 and reading.neighborhood_typos == 0 { result.has(reading) }
  }

  // No exact stage is lost, unless the request may name just one. What's left then has one too.
  claim every reading in readings {
    lone_typos is not none or any kept in result { is_as_well_spelled(kept, reading) }
  } by {
    some_rival_stands(readings, reading)
  }

  claim if lone_typos is not none {
    every kept in result { exact_ends(kept) >= 1 }
  }

  readings.filter(reading => not reading.passes_over_a_name(readings, lone_typos))
}

// It has to take more typos than the other way to read the name. "Ruai Bypass Kamakiss" may end in
// a misspelled Bypass Kamakis just as well as in a misspelled Kamakis.
fn Reading.passes_over_a_name(self, rivals: [Reading], lone_typos: Int?) -> Bool {
  if lone_typos is not none and @exact_stages() == 0 { return true }
  if @typos() <= 0 or @misreadings == 0 { return false }
  (lone_typos is some(typos) and typos < @typos()) or rivals.any(rival => rival.corrects(self))
}

fn Reading.corrects(self, other: Reading) -> Bool {
  @misreadings < other.misreadings
    and @typos() < other.typos()
    and @exact_stages() >= other.exact_stages()
    and @neighborhood_typos <= other.neighborhood_typos
}

// Leaves out the readings that part a whole name, before any hint can favor them. They stay if
// there's no other way to read the request, as in "Total Umoja 2 Kencom".
fn with_whole_names(readings: [Reading]) -> List<Reading> {
  claim every reading in result { readings.has(reading) }

  // A reading is only left out for one that makes up for each exact stage that's lost.
  claim every reading in readings {
    result.has(reading) or any rival in readings {
      rival.fragments < reading.fragments and is_as_exact(rival, reading)
    }
  }

  // That rival may be left out in its turn. Even so, no exact stage is lost unless a neighborhood
  // was misspelled.
  claim every reading in readings {
    reading.neighborhood_typos > 0 or any kept in result { exact_ends(kept) >= exact_ends(reading) }
  }

  // No hint can swap a whole name for a piece of it, since that reading isn't there to be chosen.
  claim every whole in readings {
    every kept in result {
      if whole.fragments == 0 and exact_ends(whole) >= exact_ends(kept) { kept.fragments == 0 }
    }
  }

  // That holds for one end's name even if the other's has to be parted.
  claim every rival in result {
    every kept in result {
      if exact_ends(rival) >= exact_ends(kept) { kept.fragments <= rival.fragments }
    }
  }

  in_order = readings.sorted_by(reading => reading.fragments)
  var kept = List<Reading>()
  for at, reading in in_order {
    invariant every one in kept { in_order[..at].has(one) }
    invariant every done in in_order[..at] {
      kept.has(done) or any rival in readings {
        rival.fragments < done.fragments and is_as_exact(rival, done)
      }
    }

    invariant every done in in_order[..at] {
      done.neighborhood_typos > 0 or any one in kept { exact_ends(one) >= exact_ends(done) }
    }

    invariant every whole in in_order {
      every one in kept {
        if whole.fragments == 0 and exact_ends(whole) >= exact_ends(one) { one.fragments == 0 }
      }
    }

    invariant every rival in kept {
      every one in kept {
        if exact_ends(rival) >= exact_ends(one) { one.fragments <= rival.fragments }
      }
    }

    // If it could yield to a reading that's left out, it could lose an exact stage at second hand.
    rivals = if reading.neighborhood_typos > 0 { readings } else { kept[..] }
    if reading.fragments == 0 or not rivals.any(rival => reading.yields_to(rival)) {
      kept.push(reading)
    }
  }

  kept
}

// Exact neighborhoods only count against a reading that has a misspelled one.
spec fn is_as_exact(rival: Reading, reading: Reading) -> Bool {
  exact_ends(rival) >= exact_ends(reading)
    or (reading.neighborhood_typos > 0
      and exact_ends(rival) + rival.exact_neighborhoods
        >= exact_ends(reading) + reading.exact_neighborhoods)
}

// An exact name never yields to a misspelled match. But "Umoha 2 Kayole" may be a misspelled stage
// in an exact neighborhood just as well as an exact stage in a misspelled one.
fn Reading.yields_to(self, rival: Reading) -> Bool {
  lost_stages = @exact_stages() - rival.exact_stages()
  gained_neighborhoods = rival.exact_neighborhoods - @exact_neighborhoods
  rival.fragments < @fragments
    and (lost_stages <= 0 or (@neighborhood_typos > 0 and lost_stages <= gained_neighborhoods))
}

fn whole_names(words: [Word], known: [Mention]) -> Set<WholeName> {
  var names = Set<WholeName>()
  for mention in known {
    Mention { start, end, found } = mention
    if mention.is_stage() and (found.typos == 0 or has_number(words[start..end])) {
      names.add(WholeName { start, end, typos: found.typos })
    }
  }

  // "Kawangware 46A" doesn't name Kawangware 46, if 46A is a route.
  stub_ends = Set.of(route_stubs(words, known).map(((_, end)) => end))
  names.retain(name => not (stub_ends.has(name.end) and has_number(words[name.start..name.end])))
  names
}

// True if the phrase is part of the name, leaves out a number of it, and is spelled no better.
fn WholeName.loses_its_number_in(self, phrase: Mention, words: [Word]) -> Bool {
  @start <= phrase.start
    and phrase.end <= @end
    and @typos <= phrase.found.typos
    and (has_number(words[@start..phrase.start]) or has_number(words[phrase.end..@end]))
}

// True if the name is exact, and the phrase ends inside it. That's no fault in a stage that begins
// before it, since the two names then overlap, as Ruai Bypass and Bypass Kamakis do.
fn WholeName.is_cut_short_by(self, phrase: Mention) -> Bool {
  @typos == 0 and @start < phrase.end < @end and not (phrase.is_stage() and phrase.start < @start)
}

// Returns none if the phrase can't come next in the current half.
fn Draft.followed_by(self, mention: Mention, flaws: Flaws) -> Draft? {
  spec via = next_via(@via, @current, mention.found.meaning, flaws.via)
  claim (result is not none)
    == (may_come_next(@current, mention.found.meaning) and stops_short(mention, via))
  claim if result is some(next) {
    next.holds(
      @first,
      with_phrase(@current, mention.found),
      @neighborhood_typos + typos_in_neighborhood(mention.found),
      via,
    )
  }

  found = mention.found
  var next = Draft { ..self, phrases: @phrases + 1, name_end: flaws.name_end }
  next.pieces += if found.meaning is :route(name) { name.words().count() } else { 1 }
  if flaws.is_fragment { next.fragments += 1 }
  if flaws.is_misreading { next.misreadings += 1 }

  // A name that was left unfinished is parted, unless this is a stage that overlaps its end.
  if @name_end is some(end) and not (mention.is_stage() and mention.end > end) {
    next.fragments += 1
  }

  match found.meaning {
    :via | :filler => {}
    :route(name) => next.routes.push_unique(name)

    // The last one counts, as in "how to get from".
    :direction(direction) if not @current.has_place() => next.current.direction = direction

    // But the 2 in "from route 2" mustn't turn the trip around.
    :short_to if not @current.has_place() and @current.direction != :from => {
      next.current.direction = :to
    }
    :stage(stage) if @current.end is none => {
      next.current.end = End { stage, typos: found.typos }
      next.via = none
    }
    :neighborhood(name) if @current.neighborhood is none => {
      next.current.neighborhood = name
      next.neighborhood_typos += found.typos
      if found.typos == 0 { next.exact_neighborhoods += 1 }
      if @current.end is none { next.via = flaws.via }
    }
    :direction(_) | :short_to | :stage(_) | :neighborhood(_) => return none
  }

  if next.via is some(at) and at < mention.end { return none }
  next
}

fn Draft.with_second_half(self) -> Draft? {
  if @first is not none or @current.end is none { return none }
  Draft { ..self, first: @current, current: Half {}, via: none }
}

fn Draft.is_one_exact_stage(self) -> Bool { @first is none and @current.end?.typos == 0 }

type Order = origin_first | destination_first | either | neither

// A "to" at the start settles nothing, since it may be the one in "I want to go".
table order_of(first: Direction?, second: Direction?) -> Order {
  _           | some(:to)   => :origin_first
  some(:from) | some(:from) => :neither
  _           | some(:from) => :destination_first
  some(:to)   | none        => :either
  _           | none        => :origin_first
}

fn Draft.readings(self, vocabulary: Vocabulary) -> List<Reading> {
  claim @has_its_readings(result)
  claim every reading in result { @has_end(reading.origin) and @has_end(reading.destination) }

  half = @first else return []
  first = half.end else return []
  second = @current.end else return []
  places = [
    Place { stage: first.stage, neighborhood: half.neighborhood },
    Place { stage: second.stage, neighborhood: @current.neighborhood },
  ]

  forward = Reading {
    origin: first,
    destination: second,
    is_backward: false,
    homes: [places[0].home(vocabulary), places[1].home(vocabulary)],
    routes: @routes.flat_map(name => copy vocabulary.positions_of(name)),
    ends_elsewhere: places.count(place => place.is_elsewhere(vocabulary)),
    ends_off_route: places.count(place => place.is_off_route(vocabulary, @routes)),
    neighborhood_typos: @neighborhood_typos,
    exact_neighborhoods: @exact_neighborhoods,
    phrases: @phrases,
    fragments: @fragments,
    misreadings: @misreadings,
  }

  backward = Reading { ..forward, origin: second, destination: first, is_backward: true }
  match order_of(half.direction, @current.direction) {
    :origin_first => [forward]
    :destination_first => [backward]
    :either => [forward, backward]
    :neither => []
  }
}

// A stage, and the neighborhood that the request gives for it.
data Place { stage: StageId, neighborhood: Text? }

fn Place.is_elsewhere(self, vocabulary: Vocabulary) -> Bool {
  @neighborhood is some(name) and not vocabulary.is_in(@stage, name)
}

// Returns the neighborhood that's given for the stage, if it's the stage's own.
fn Place.home(self, vocabulary: Vocabulary) -> Text? {
  if @is_elsewhere(vocabulary) { none } else { @neighborhood }
}

// Where a route is mentioned doesn't say which end it serves, as in "Total to Kencom on the 46". So
// each end is tried against all the routes.
fn Place.is_off_route(self, vocabulary: Vocabulary, routes: [Text]) -> Bool {
  not routes.is_empty() and not routes.any(route => vocabulary.is_on(@stage, route))
}
