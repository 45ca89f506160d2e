// Finds what a message names, if it's read as the answer to a question and not as a trip.
import ./labels { is_via_between, make_a_label }
import ./mentions { Mention, are_in_order, words_of }
import ./messages { Message }
import ./network { StageId }
import ./readings
import ./vocabulary { Match, Meaning, Vocabulary }

part grammar/subjects

// How a meaning would pass over a stage's name that was typed exactly.
pub type Oversight =
  | misspelling  // It takes a typo, and the exact name is another stage's.
  | exact_piece  // It takes none, but its stage is named by only a piece of that name.

pub data Subject { meaning: Meaning, typos: Int, oversight: Oversight? }

// Returns each stage, neighborhood or route that the message may name, with nothing but filler
// around it. Only those that take the fewest typos count.
pub fn find(vocabulary: Vocabulary, message: Message) -> List<Subject> {
  // No meaning is made up.
  claim every subject in result {
    any naming: Naming {
      is_closest(vocabulary, message.known, message.words.size, naming)
        and subject.meaning == naming.name.found.meaning
        and subject.typos == typos_in(naming)
    }
  }

  // None is missed, and one that's a single exact name can always pick a choice.
  claim every naming: Naming {
    if is_closest(vocabulary, message.known, message.words.size, naming) {
      any subject in result {
        subject.meaning == naming.name.found.meaning
          and if naming.home is none and naming.name.found.typos == 0 { subject.oversight is none }
      }
    }
  }

  // An oversight is a misspelling just if its meaning has a typo.
  claim every subject in result {
    if subject.oversight is some(oversight) { (oversight == :misspelling) == (subject.typos > 0) }
  }

  Message { words, known, .. } = message
  found = namings(vocabulary, known, words.size)
  fewest = found.map(naming => naming.typos()).min() else return []
  exact = readings.lone_exact_stages(message)
  found.filter(naming => naming.typos() == fewest).map(naming => Subject {
    meaning: naming.name.found.meaning,
    typos: fewest,
    oversight: naming.oversight(exact, known),
  })
}

// The phrases that name one thing. Only a stage can have a `home`, which is its own neighborhood.
data Naming { name: Mention, home: Mention? = none }

fn Naming.has(self, at: Int) -> Bool { @name.has(at) or (@home is some(home) and home.has(at)) }
fn Naming.typos(self) -> Int { @name.found.typos + (@home?.found.typos else 0) }

// `exact` has the exactly typed stages that the message could be about.
fn Naming.oversight(self, exact: [StageId], known: [Mention]) -> Oversight? {
  if not @misspells_one_of(exact) and not @shortens_one_of(exact, known) { return none }
  if @typos() > 0 { :misspelling } else { :exact_piece }
}

// "Ungwaro 46" is Ungwaro on route 46, which is no answer. So it mustn't pick an Ungwaru 46.
fn Naming.misspells_one_of(self, exact: [StageId]) -> Bool {
  @name.found.typos > 0
    and not exact.is_empty()
    and not (@name.found.meaning is :stage(stage) and exact.has(stage))
}

// The neighborhood in "Kwa Chief Ruai" mustn't swap Kwa Chief for the Chief that's in Ruai.
fn Naming.shortens_one_of(self, exact: [StageId], known: [Mention]) -> Bool {
  @home is not none and known.any(whole => {
    whole.found is Match { meaning: :stage(stage), typos: 0 }
      and exact.has(stage)
      and whole.found.meaning != @name.found.meaning
      and whole.start <= @name.start
      and @name.end <= whole.end
      and @name.end - @name.start < whole.end - whole.start
  })
}

fn namings(vocabulary: Vocabulary, known: [Mention], size: Size) -> List<Naming> {
  proved require are_in_order(known, size)
  claim every naming: Naming {
    result.has(naming) == is_naming(vocabulary, known, size, naming)
  }

  needed = words_beyond_filler(known, size)
  names = known.filter(one => one.found.meaning is :stage(_) | :neighborhood(_) | :route(_))

  // A long message has too many pairs of phrases to try, but few with only filler before them.
  firsts = names.filter(name => needed.is_empty() or name.start <= needed[0])
  prove every naming: Naming {
    if is_naming(vocabulary, known, size, naming) { firsts.has(first_of(naming)) }
  } by {
    prove needed.is_empty() or (needed.has(needed[0]) and naming.has(needed[0]))
  }

  (singles, pairs) = (firsts.map(name => Naming { name }), labels_from(vocabulary, known, firsts))
  prove every naming: Naming {
    if is_naming(vocabulary, known, size, naming) and naming.home is none { singles.has(naming) }
  }

  prove every naming: Naming {
    if is_naming(vocabulary, known, size, naming) {
      every at in needed { naming.has(at) }
    }
  }

  (singles + pairs).filter(naming => needed.all(at => naming.has(at)))
}

// Returns the position of each word that can't be filler.
fn words_beyond_filler(known: [Mention], size: Size) -> List<Int> {
  claim every at: Int {
    result.has(at) == (0 <= at < size and not is_filler(known, at))
  }

  filler = words_of(known.filter(one => one.found.meaning is :via | :filler))
  List.filled_by(size, at => at).filter(at => not filler.has(at))
}

// Returns each stage with its own neighborhood, in either order, that begins with one of `firsts`.
fn labels_from(vocabulary: Vocabulary, known: [Mention], firsts: [Mention]) -> List<Naming> {
  proved require every one in known { one.start < one.end }
  proved require every first in firsts { known.has(first) }
  claim every naming in result { is_stage_with_home(vocabulary, known, naming) }
  claim every naming: Naming {
    if is_stage_with_home(vocabulary, known, naming) and firsts.has(first_of(naming)) {
      result.has(naming)
    }
  }

  firsts.flat_map(first => known.filter_map(later => label_of(vocabulary, known, first, later)))
}

fn label_of(vocabulary: Vocabulary, known: [Mention], first: Mention, later: Mention) -> Naming? {
  if later.start < first.end or not make_a_label(vocabulary, known, first, later) { return none }
  if first.is_stage() {
    Naming { name: first, home: later }
  } else {
    Naming { name: later, home: first }
  }
}
