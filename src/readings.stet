// Finds every way to read a request as an origin and a destination.
//
// A request has two halves, and each names one stage, perhaps after a word such as "from" or "to".
// A neighborhood may come before or after its stage, and routes and filler anywhere. Every word has
// to be accounted for, since one that's skipped could be what tells Kenyatta from Kenyatta Market.
import ./cleaner { Word }
import ./labels { is_in_no_place, is_one_label, is_stage_and_home }
import ./mentions { Mention, are_in_order, has_number, route_stubs, words_of }
import ./messages { Message }
import ./network { StageId }
import ./ranking { exact_ends }
import ./vocabulary { Direction, Match, Meaning, Vocabulary }

part drafts, pruning, grammar/readings, proofs/readings

// One end of a trip, and how the passenger referred to it.
pub data End { stage: StageId, typos: Int }

pub data Reading {
  origin: End,
  destination: End,
  is_backward: Bool,    // true if the destination was typed first
  homes: [Text?; 2],    // the neighborhood given in each half, as typed, if it's its stage's own
  routes: List<Size>,   // the positions in the network of the routes that were mentioned
  ends_elsewhere: Int,  // how many of its stages aren't in the neighborhood that's given for them
  ends_off_route: Int,  // how many are on none of the routes that were mentioned
  neighborhood_typos: Int,
  exact_neighborhoods: Int,
  phrases: Int,       // how many phrases the request was divided into
  splits: Size,       // how often those split a stage's whole name
  misreadings: Size,  // how many are misspelled, and have a word of an exactly typed stage's name
}

pub fn Reading.typos(self) -> Int { @origin.typos + @destination.typos + @neighborhood_typos }

pub fn Reading.exact_stages(self) -> Int {
  (if @origin.typos == 0 { 1 } else { 0 }) + (if @destination.typos == 0 { 1 } else { 0 })
}

pub fn Reading.stages_as_typed(self) -> [StageId; 2] {
  if @is_backward {
    [@destination.stage, @origin.stage]
  } else {
    [@origin.stage, @destination.stage]
  }
}

pub fn all(vocabulary: Vocabulary, message: Message) -> List<Reading> {
  spec known = message.known
  spec size = message.words.size

  // One stage with its own neighborhood is never read as a trip.
  claim if is_stage_and_home(vocabulary, known, size) { result.is_empty() }

  // However the request can be divided into a trip, the best readings have as many exact stages.
  claim every trip: Division {
    if is_trip(known, size, trip)
        and neighborhood_typos_in(trip) == 0
        and not may_be_one_name(known, size)
        and not is_stage_and_home(vocabulary, known, size) {
      every chosen in ranking.best(vocabulary, result) {
        exact_ends(chosen) >= exact_stages_in(trip)
      }
    }
  }

  // And there are some, unless the trip has a misspelled stage and the request may name just one.
  claim every trip: Division {
    if is_trip(known, size, trip)
        and neighborhood_typos_in(trip) == 0
        and not may_be_one_name(known, size)
        and not is_stage_and_home(vocabulary, known, size)
        and (exact_stages_in(trip) == 2 or not may_be_one_stage(known, size)) {
      not result.is_empty()
    }
  }

  // Each end of a reading is a stage that the request mentions, with as many typos.
  claim every reading in result {
    is_mentioned(known, reading.origin) and is_mentioned(known, reading.destination)
  }

  if is_one_label(vocabulary, message.known, message.words.size) { return [] }

  found = candidates(vocabulary, message.words, message.known)
  exact = with_exact_names(found.trips, found.lone_typos)
  kept = with_whole_names(exact)

  // These steps only make the proof quicker.
  prove every trip: Division {
    if is_trip(known, size, trip) and not may_be_one_name(known, size) {
      any reading in found.trips {
        exact_ends(reading) == exact_stages_in(trip)
          and reading.neighborhood_typos == neighborhood_typos_in(trip)
      }
    }
  }

  prove every reading in found.trips {
    if reading.neighborhood_typos == 0 and (found.lone_typos is none or exact_ends(reading) == 2) {
      any one in kept { exact_ends(one) >= exact_ends(reading) }
    }
  } by {
    prove any one in exact { is_as_well_spelled(one, reading) }
  }

  prove found.lone_typos is none or every one in kept { exact_ends(one) >= 1 }

  kept
}

// `lone_typos` is none unless the request can also be read as one exactly typed stage. It's then
// the fewest typos that this takes, which are all in its neighborhood.
data Candidates { trips: List<Reading>, lone_typos: Int? }

fn candidates(vocabulary: Vocabulary, words: [Word], known: [Mention]) -> Candidates {
  proved require are_in_order(known, words.size)

  // Every way to divide the request into a trip is found, in each direction that its words allow.
  claim every trip: Division {
    if is_trip(known, words.size, trip) and not may_be_one_name(known, words.size) {
      (not may_go_forward(trip) or has_reading(result.trips, trip, trip.first, trip.second))
        and (not may_go_backward(trip) or has_reading(result.trips, trip, trip.second, trip.first))
    }
  }

  claim every reading in result.trips {
    is_mentioned(known, reading.origin) and is_mentioned(known, reading.destination)
  }

  claim result.lone_typos is none or may_be_one_stage(known, words.size)

  // "To Kenyatta Market" lacks an origin, and isn't a trip from Kenyatta to something like Market.
  // But "33 Pipeline to Kencom" only divides a route's name, and is a trip.
  finished = finished_drafts(words, known)
  lone_stages = finished.filter(draft => draft.is_one_exact_stage())
  lone_names = lone_stages.filter(draft => draft.current.neighborhood is none)
  trips = finished.filter(
    draft => not lone_names.any(lone => lone.weighted_phrases < draft.weighted_phrases)
  )
  Candidates {
    trips: readings_of(trips, vocabulary),
    lone_typos: lone_stages.map(lone => lone.neighborhood_typos).min(),
  }
}

// Returns each exactly typed stage that the message could be about, were it half of a request.
pub fn lone_exact_stages(message: Message) -> List<StageId> {
  finished = finished_drafts(message.words, message.known)
  finished.filter(draft => draft.is_one_exact_stage()).filter_map(draft => draft.current.end?.stage)
}
