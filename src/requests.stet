// Finds the limit on walking in a request, and sets it apart from the words that name the trip.
import ./cleaner { Word }
import ./vocabulary { limit_mark }

const usual_limit = 20

// `limit` is the most minutes that a ride's walks may add up to. In `words`, each phrase that sets
// one has become the vocabulary's mark. Dropping it would join the words on either side.
pub data Request { words: List<Word>, limit: Int } where limit >= 0

data LimitPhrase { size: Size, minutes: Int }

pub fn parse(typed: [Word]) -> Request {
  var words = List<Word>(), limits = List<Int>(), at: Size = 0
  while at < typed.size {
    if limit_at_start(typed[at..]) is some(phrase) {
      limits.push(phrase.minutes)
      words.push(limit_mark)
      at += phrase.size
    } else {
      words.push(typed[at])
      at += 1
    }
  }

  Request { words, limit: limits.min() else usual_limit }
}

fn limit_at_start(words: [Word]) -> LimitPhrase? {
  match words {
    ["no", "walking", ..] | ["bila", "kutembea", ..] => LimitPhrase { size: 2, minutes: 0 }
    ["walk", number, "min" | "mins" | "minutes", ..]
        if number.bytes.all(byte => byte.is_digit()) => {
      // A number that's too large for an Int allows every ride, just as the largest Int does.
      LimitPhrase { size: 3, minutes: number.to_int() else Int.max_value() }
    }
    else => none
  }
}
