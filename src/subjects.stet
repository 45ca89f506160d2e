// Finds what a message names, if it's read as the answer to a question and not as a trip.
part of readings

// `hides_a_name` is true if this meaning would pass over a stage's name that was typed exactly.
pub data Subject { meaning: Meaning, hides_a_name: Bool }

// Returns each stage, neighborhood or route that the message may name, with nothing but filler
// around it. Only those that take the fewest typos count.
pub fn subjects(vocabulary: Vocabulary, words: [Word]) -> List<Subject> {
  known = mentions(vocabulary, words)
  found = namings(vocabulary, known, words.size)
  fewest = found.map(naming => naming.typos()).min() else return []
  exact = lone_exact_stages(words, known)
  found.filter(naming => naming.typos() == fewest).map(naming => Subject {
    meaning: naming.name.found.meaning,
    hides_a_name: naming.misspells_one_of(exact) or naming.shortens_one_of(exact, known),
  })
}

// Returns each exactly typed stage that the message could be about, were it half of a request.
fn lone_exact_stages(words: [Word], known: [Mention]) -> List<StageId> {
  proved require are_in_order(known, words.size)

  lone_stages = finished_drafts(words, known).filter(draft => draft.is_one_exact_stage())
  lone_stages.filter_map(draft => draft.current.end?.stage)
}

// The phrases that name one thing. Only a stage can have a `home`, which is its own neighborhood.
data Naming { name: Mention, home: Mention? = none }

fn Naming.has(self, at: Int) -> Bool { @name.has(at) or (@home is some(home) and home.has(at)) }
fn Naming.typos(self) -> Int { @name.found.typos + (@home?.found.typos else 0) }

// "Ungwaro 46" is Ungwaro on route 46, which is no answer. So it mustn't pick an Ungwaru 46.
fn Naming.misspells_one_of(self, exact: [StageId]) -> Bool {
  @name.found.typos > 0
    and not exact.is_empty()
    and not (@name.found.meaning is :stage(stage) and exact.has(stage))
}

// The neighborhood in "Kwa Chief Ruai" mustn't swap Kwa Chief for the Chief that's in Ruai.
fn Naming.shortens_one_of(self, exact: [StageId], known: [Mention]) -> Bool {
  @home is not none and known.any(whole => {
    whole.found is Match { meaning: :stage(stage), typos: 0 }
      and exact.has(stage)
      and whole.found.meaning != @name.found.meaning
      and whole.start <= @name.start
      and @name.end <= whole.end
      and @name.end - @name.start < whole.end - whole.start
  })
}

fn namings(vocabulary: Vocabulary, known: [Mention], size: Size) -> List<Naming> {
  filler = words_of(known.filter(one => one.found.meaning is :via | :filler))
  needed = List.filled_by(size, at => at).filter(at => not filler.has(at))
  names = known.filter(one => one.found.meaning is :stage(_) | :neighborhood(_) | :route(_))

  // A long message has too many pairs of phrases to try, but few with only filler before them.
  firsts = names.filter(name => needed.is_empty() or name.start <= needed[0])
  labels = firsts.flat_map(first => names.filter_map(later => {
    if later.start < first.end or not first.makes_a_label_with(later, vocabulary, known) {
      return none
    }

    if first.is_stage() {
      Naming { name: first, home: later }
    } else {
      Naming { name: later, home: first }
    }
  }))

  (firsts.map(name => Naming { name }) + labels).filter(naming => needed.all(at => naming.has(at)))
}
