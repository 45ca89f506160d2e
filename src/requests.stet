// Finds the limit on walking in a request, and sets it apart from the words that name the trip.
import ./built_in { limit_mark }
import ./cleaner { Word }

const usual_limit = 20

// `limit` is the most minutes that a ride's walks may add up to. In `words`, each phrase that sets
// one has become `limit_mark`. Dropping it would join the words on either side.
pub data Request { words: List<Word>, limit: Int } where limit >= 0

data LimitPhrase { size: Size, minutes: Int }

// Returns the minutes of the limit that begins at that word, if one does.
spec fn limit_at(words: [Word], at: Int) -> Int? {
  if at < 0 or at + 1 >= words.size { return none }
  (first, second) = (words[at], words[at + 1])
  if (first == "no" and second == "walking") or (first == "bila" and second == "kutembea") {
    return 0
  }

  has_unit = at + 2 < words.size
    and (words[at + 2] == "min" or words[at + 2] == "mins" or words[at + 2] == "minutes")
  is_number = every byte in second.bytes { byte.is_digit() }
  if first == "walk" and is_number and has_unit { parsed_int(second) } else { none }
}

// The limit is one of those that begin before `end`, as far as an Int can hold it.
spec fn was_typed(words: [Word], end: Int, limit: Int) -> Bool {
  any at in 0..end {
    limit_at(words, at) is some(minutes) and limit == min(minutes, Int.max_value())
  }
}

pub fn parse(typed: [Word]) -> Request {
  // No limit is overlooked, wherever it stands.
  claim every at in 0..typed.size {
    if limit_at(typed, at) is some(minutes) { result.limit <= minutes }
  }

  // None is made up, and a request that has none keeps its words.
  claim if (any at in 0..typed.size { limit_at(typed, at) is not none }) {
    was_typed(typed, typed.size, result.limit)
  } else {
    result.limit == 20 and result.words == typed
  }

  var words = List<Word>(), limits = List<Int>(), at: Size = 0
  while at < typed.size {
    invariant at <= typed.size and (not limits.is_empty() or words == typed[..at])
    invariant every limit in limits { was_typed(typed, at, limit) }
    invariant every done in 0..at {
      if limit_at(typed, done) is some(minutes) {
        any limit in limits { limit <= minutes }
      }
    }

    if limit_at_start(typed[at..]) is some(phrase) {
      limits.push(phrase.minutes)
      words.push(limit_mark)
      at += phrase.size
    } else {
      words.push(typed[at])
      at += 1
    }
  }

  Request { words, limit: limits.min() else usual_limit }
}

fn limit_at_start(words: [Word]) -> LimitPhrase? {
  match words {
    ["no", "walking", ..] | ["bila", "kutembea", ..] => LimitPhrase { size: 2, minutes: 0 }
    ["walk", number, "min" | "mins" | "minutes", ..]
        if number.bytes.all(byte => byte.is_digit()) => {
      // A number that's too large for an Int allows every ride, just as the largest Int does.
      LimitPhrase { size: 3, minutes: number.to_int() else Int.max_value() }
    }
    else => none
  }
}
