part of mentions

pub spec fn are_in_order(known: [Mention], size: Int) -> Bool {
  (every mention in known { mention.start < mention.end <= size }) and every j in 0..known.size {
    every i in 0..j { known[i].start <= known[j].start }
  }
}

// The mention's words, just as they're spelled, have its meaning.
spec fn is_spelled_right(vocabulary: Vocabulary, words: [Word], mention: Mention) -> Bool {
  mention.start < mention.end <= words.size
    and vocabulary.knows(words[mention.start..mention.end].join(" "), mention.found.meaning)
}

spec fn is_exact(vocabulary: Vocabulary, words: [Word], mention: Mention) -> Bool {
  mention.found.typos == 0 and is_spelled_right(vocabulary, words, mention)
}

spec fn is_counted_right(vocabulary: Vocabulary, words: [Word], mention: Mention) -> Bool {
  mention.start < mention.end <= words.size
    and mention.found.typos >= 0
    and (mention.found.typos == 0) == is_spelled_right(vocabulary, words, mention)
}

// The name is a misspelled stage's, and has some of the neighborhood's words but not all of them.
spec fn breaks_up(name: Mention, area: Mention) -> Bool {
  name.is_stage()
    and name.found.typos > 0
    and area.found.meaning is :neighborhood(_)
    and name.overlaps(area)
    and not (name.start <= area.start and area.end <= name.end)
}

proof fn no_words_are_lost(words: [Word]) { claim word_count(words.join(" ")) >= words.size }

proof fn exact_phrases_are_short(vocabulary: Vocabulary, words: [Word]) {
  claim every mention: Mention {
    if is_exact(vocabulary, words, mention) {
      mention.end - mention.start <= vocabulary.longest_phrase()
    }
  } by {
    no_words_are_lost(words[mention.start..mention.end])
  }
}
