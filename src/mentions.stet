// Notices the phrases in a message that mean something. They may overlap, since it isn't settled
// yet which of them the passenger meant.
import ./cleaner { Word }
import ./vocabulary { Match, Vocabulary, word_count }

part proofs/mentions

// A known phrase, which is the message's words from `start` up to `end`.
pub data Mention { start: Size, end: Size, found: Match }

pub fn Mention.has(self, at: Int) -> Bool { @start <= at < @end }
pub fn Mention.overlaps(self, other: Mention) -> Bool { @start < other.end and other.start < @end }
pub fn Mention.is_stage(self) -> Bool { @found.meaning is :stage(_) }
pub fn Mention.is_place(self) -> Bool { @found.meaning is :stage(_) | :neighborhood(_) }

pub fn Mention.has_any(self, positions: Set<Int>) -> Bool {
  for at in @start..@end {
    if positions.has(at) { return true }
  }

  false
}

// The "a" in a route's name, such as 2A, isn't filler.
pub fn Mention.is_lettered_route(self, words: [Word]) -> Bool {
  typed = words[@start..@end]
  @found.meaning is :route(_)
    and has_number(typed)
    and typed.any(word => word.size == 1 and word[0].is_letter())
}

// If the phrase is a neighborhood that may be a stage, returns where the next "via" or "then" is.
// It can't be the neighborhood of any stage beyond that.
pub fn Mention.via_after(self, known: [Mention]) -> Size? {
  // It's only ever such a word, after a stage that shares a word with this phrase.
  claim if result is some(at) {
    (any via in known { via.found.meaning is :via and via.start == at }) and any name in known {
      name.is_stage() and name.start < @end and @start < name.end <= at
    }
  }

  // And none is missed after a stage whose name is this neighborhood's, or has it as a piece.
  claim if @found.meaning is :neighborhood(_) and @start < @end {
    every name in known {
      every via in known {
        if name.is_stage()
            and name.start <= @start
            and @end <= name.end <= via.start
            and via.found.meaning is :via {
          result is some(at) and at <= via.start
        }
      }
    }
  }

  if @found.meaning is not :neighborhood(_) { return none }
  end = try known.filter(name => @may_be_stage(name, known)).map(name => name.end).min()
  known.filter(one => one.found.meaning is :via and one.start >= end).map(via => via.start).min()
}

// True if the phrase is all or part of that stage's name. A misspelled one may have taken in the
// words beside the name too, as "Mountain via" does if it's read as Mountain View.
pub fn Mention.may_be_stage(self, name: Mention, known: [Mention]) -> Bool {
  if not name.is_stage() or not @overlaps(name) { return false }
  for at in @start..@end {
    if name.has(at) { continue }
    if @found.typos == 0 or not known.any(one => one.has(at) and not one.is_place()) {
      return false
    }
  }

  true
}

// Returns the mentions in order of where they start.
pub fn find(vocabulary: Vocabulary, words: [Word]) -> List<Mention> {
  claim are_in_order(result, words.size)

  // A mention has no typos just if its words are spelled exactly.
  claim every mention in result { is_counted_right(vocabulary, words, mention) }

  // No exact phrase is missed, however long it is, unless it's a route.
  claim every mention: Mention {
    if is_exact(vocabulary, words, mention) and mention.found.meaning is not :route(_) {
      result.has(mention)
    }
  }

  // No trip or answer can break up a neighborhood's exact name to make a misspelled stage, since
  // they only have these phrases to choose from.
  claim every name in result {
    every area: Mention {
      if is_exact(vocabulary, words, area) { not breaks_up(name, area) }
    }
  }

  var all_found = List<Mention>()
  for start in 0..words.size {
    invariant are_in_order(all_found, words.size) and every one in all_found { one.start < start }
    invariant every one: Mention {
      if one.start < start and is_exact(vocabulary, words, one) { all_found.has(one) }
    }

    all_found.append(mentions_at(vocabulary, words, start))
  }

  known = with_whole_neighborhoods(all_found)

  // 17A isn't also the 17 and the word "a".
  stubs = route_stubs(words, known)
  known.filter(one => one.found.meaning is not :route(_) or not stubs.has((one.start, one.end)))
}

fn mentions_at(vocabulary: Vocabulary, words: [Word], start: Size) -> List<Mention> {
  claim every one in result {
    one.start == start and is_counted_right(vocabulary, words, one)
  }

  claim every one: Mention {
    if one.start == start and is_exact(vocabulary, words, one) { result.has(one) }
  }

  proof exact_phrases_are_short(vocabulary, words)
  var all_found = List<Mention>()
  for end in reverse start + 1..min(start + vocabulary.longest_phrase(), words.size) + 1 {
    invariant every one: Mention {
      if one.start == start and one.end >= end and is_exact(vocabulary, words, one) {
        all_found.has(one)
      }
    }

    spec longer = all_found
    matches = vocabulary.look_up(words[start..end].join(" "))
    for at, found in matches {
      invariant every one in all_found {
        one.start == start and is_counted_right(vocabulary, words, one)
      }

      invariant every one in longer { all_found.has(one) }
      invariant every done in matches[..at] { all_found.has(Mention { start, end, found: done }) }

      all_found.push(Mention { start, end, found })
    }
  }

  all_found
}

// Leaves out each misspelled stage that begins or ends inside a neighborhood's exact name. The
// "west" in Kahawa West isn't a misspelled Westi.
fn with_whole_neighborhoods(known: [Mention]) -> List<Mention> {
  // These are the words of each such name but its first. A phrase's `end` is the word after it.
  areas = known.filter(one => one.found is Match { meaning: :neighborhood(_), typos: 0 })
  later_words = words_of(areas.map(area => Mention { ..area, start: area.start + 1 }))
  known.filter(one => {
    is_misspelled_stage = one.is_stage() and one.found.typos > 0
    not (is_misspelled_stage and (later_words.has(one.start) or later_words.has(one.end)))
  })
}

// Returns where each run of words starts and ends that's only the beginning of a route's name. The
// 33 in "33 Pipeline" isn't one if Pipeline is a place, since that may be where the passenger is.
pub fn route_stubs(words: [Word], known: [Mention]) -> Set<(Int, Int)> {
  // Any long name is within two typos of itself with a route's letter in front.
  places =
    known.filter(one => one.is_place() and (one.found.typos == 0 or words[one.start].size > 1))

  place_starts = Set.of(places.map(place => place.start))
  var stubs = Set<(Int, Int)>()
  for route in known {
    if route.found.meaning is not :route(_) { continue }
    for end in reverse route.start + 1..route.end {
      if place_starts.has(end) { break }
      stubs.add((route.start, end))
    }
  }

  stubs
}

// Returns the positions in the message of all their words.
pub fn words_of(phrases: [Mention]) -> Set<Int> {
  claim every at: Int {
    result.has(at) == any phrase in phrases { phrase.has(at) }
  }

  var positions = Set<Int>()
  for phrase in phrases {
    spec before = positions
    for next in phrase.start..phrase.end {
      invariant every at: Int {
        positions.has(at) == (before.has(at) or phrase.start <= at < next)
      }

      positions.add(next)
    }
  }

  positions
}

pub fn has_number(words: [Word]) -> Bool { words.any(word => word[0].is_digit()) }
