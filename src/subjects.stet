// Finds what a message names, if it's read as the answer to a question and not as a trip.
part of readings

// Returns each stage, neighborhood or route that the message may name, with nothing but filler
// around it. Only those that take the fewest typos count.
pub fn subjects(vocabulary: Vocabulary, words: [Word]) -> List<Meaning> {
  found = namings(vocabulary, mentions(vocabulary, words), words.size)
  fewest = found.map(naming => naming.typos()).min() else return []
  found.filter(naming => naming.typos() == fewest).map(naming => naming.name.found.meaning)
}

// The phrases that name one thing. Only a stage can have a `home`, which is its own neighborhood.
data Naming { name: Mention, home: Mention? = none }

fn Naming.has(self, at: Int) -> Bool { @name.has(at) or (@home is some(home) and home.has(at)) }
fn Naming.typos(self) -> Int { @name.found.typos + (@home?.found.typos else 0) }

fn namings(vocabulary: Vocabulary, known: [Mention], size: Size) -> List<Naming> {
  filler = words_of(known.filter(one => one.found.meaning is :via | :filler))
  needed = List.filled_by(size, at => at).filter(at => not filler.has(at))
  names = known.filter(one => one.found.meaning is :stage(_) | :neighborhood(_) | :route(_))

  // A long message has too many pairs of phrases to try, but few with only filler before them.
  firsts = names.filter(name => needed.is_empty() or name.start <= needed[0])
  labels = firsts.flat_map(first => names.filter_map(later => {
    if later.start < first.end or not first.makes_a_label_with(later, vocabulary, known) {
      return none
    }

    if first.is_stage() {
      Naming { name: first, home: later }
    } else {
      Naming { name: later, home: first }
    }
  }))

  (firsts.map(name => Naming { name }) + labels).filter(naming => needed.all(at => naming.has(at)))
}
