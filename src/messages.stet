// A passenger's message, made ready to be tried as a request or as an answer.
import ./built_in { limit_mark }
import ./cleaner { Word }
import ./mentions { Mention, are_in_order }
import ./requests { Request }
import ./vocabulary { Vocabulary }

// Finding the known phrases compares them with every name, so it's done once for each message.
pub type Message {
  pub readonly words: List<Word>,     // with a mark in place of each limit on walking
  pub readonly limit: Int,            // the most minutes that a ride's walks may add up to
  pub readonly known: List<Mention>,  // the phrases among the words that mean something
}
  claim @limit >= 0 and are_in_order(@known, @words.size)

pub fn Message.new(vocabulary: Vocabulary, typed: [Word]) -> Message {
  claim result.words == requests.parse(typed).words and result.limit == requests.parse(typed).limit
  claim result.known == mentions.find(vocabulary, result.words)

  Request { words, limit } = requests.parse(typed)
  known = mentions.find(vocabulary, words)
  Message { words, limit, known }
}

pub fn Message.sets_a_limit(self) -> Bool { @words.has(limit_mark) }
