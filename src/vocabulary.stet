// Everything that a phrase in a request can mean, and the misspellings that are forgiven.
import ./built_in { Role }
import ./cleaner
import ./network { Network, Route, Stage, StageId }
import ./typos

pub type Direction = from | to

// A neighborhood or a route is given by its clean name. `short_to` is a "2", which may stand for
// "to". `via` is filler too, but may come between two stages.
pub type Meaning =
  | stage(StageId)
  | neighborhood(Text)
  | route(Text)
  | direction(Direction)
  | short_to
  | via
  | filler

// `typos` counts the letters that were added, dropped, changed or swapped. It's 0 for an exact
// match.
pub data Match { meaning: Meaning, typos: Int }

table meaning_of(role: Role) -> Meaning {
  :from                              => :direction(:from)
  :to                                => :direction(:to)
  :short_to                          => :short_to
  :via                               => :via
  :filler or :route_filler or :limit => :filler
}

const max_typos = 2

// In a very short name, such as GPO, one letter is enough to make another word.
table typos_forgiven(name_length: Size) -> Int {
  0..=3 => 0
  4..=7 => 1
  else  => max_typos
}

// A name that may be misspelled.
type Name { letters: List<Char>, digits: Text, meaning: Meaning }

pub type Vocabulary {
  meanings: Map<Text, List<Meaning>> = Map(),
  names: List<Name> = [],
  most_words: Size = 0,
  neighborhoods: Map<Text, Set<StageId>> = Map(),
  routes_named: Map<Text, List<Size>> = Map(),
  routes_at: Map<StageId, Set<Text>> = Map(),
}
  // Each name that may be misspelled is known in its right spelling too.
  claim every name in @names {
    any phrase, _ in @meanings { phrase.chars.remaining() == name.letters }
  }
  claim every phrase, _ in @meanings { word_count(phrase) <= @most_words }

// The phrase, spelled just so, has this meaning.
pub spec fn Vocabulary.knows(self, phrase: Str, meaning: Meaning) -> Bool {
  @meanings.get(phrase) is some(known) and known.has(meaning)
}

// A clean phrase has one space between each two words.
pub spec fn word_count(phrase: [u8]) -> Int { phrase.count_of(' ') + 1 }

pub fn Vocabulary.of(network: Network) -> Vocabulary {
  Vocabulary.of_clean(network, cleaner.clean_all(network.names()))
}

// The phrase is the clean form of the stage's name, or of one of its nicknames.
spec fn is_called(stage: Stage, phrase: Str, clean: Map<Text, Text>) -> Bool {
  clean.get(stage.name) == phrase
    or any nickname in stage.nicknames { clean.get(nickname) == phrase }
}

// Each of the stages is known by its name and its nicknames, and by nothing else.
spec fn Vocabulary.knows_just(self, stages: [Stage], clean: Map<Text, Text>) -> Bool {
  every id: StageId {
    every phrase: Text {
      @knows(phrase, :stage(id))
        == (Int(id) < stages.size and is_called(stages[Int(id)], phrase, clean))
    }
  }
}

// `clean` has the clean form of each of the network's names.
fn Vocabulary.of_clean(network: Network, clean: Map<Text, Text>) -> Vocabulary {
  claim result.knows_just(network.stages, clean)

  var vocabulary = Vocabulary {}
  for word, role in built_in.roles { vocabulary.add(word, meaning_of(role)) }

  // This step only makes the proof quicker.
  prove every id: StageId {
    every phrase: Text { not vocabulary.knows(phrase, :stage(id)) }
  }

  for id: StageId, stage in network.stages {
    invariant vocabulary.knows_just(network.stages[..Int(id)], clean)

    vocabulary.add_stage(id, stage, clean)
  }

  for position, route in network.routes { vocabulary.add_route(position, route, clean[route.name]) }

  vocabulary
}

fn Vocabulary.add_stage(edit self, id: StageId, stage: Stage, clean: Map<Text, Text>) {
  claim every other: StageId {
    every phrase: Text {
      @knows(phrase, :stage(other))
        == ((old self).knows(phrase, :stage(other))
          or (other == id and is_called(stage, phrase, clean)))
    }
  }

  @add_name(clean[stage.name], :stage(id))
  for at, nickname in stage.nicknames {
    invariant every other: StageId {
      every phrase: Text {
        @knows(phrase, :stage(other))
          == ((old self).knows(phrase, :stage(other))
            or (other == id
              and is_called(Stage { ..stage, nicknames: stage.nicknames[..at] }, phrase, clean)))
      }
    }

    @add_name(clean[nickname], :stage(id))
  }

  if stage.neighborhood is some(name) { @add_neighborhood(clean[name], id) }
}

fn Vocabulary.add_route(edit self, position: Size, route: Route, name: Str) {
  @add(name, :route(name))
  @routes_named.get_or_insert(name, []).push(position)
  for stage in route.stages { @routes_at.get_or_insert(stage, Set()).add(name) }
}

// Adds a phrase that only matches exactly.
fn Vocabulary.add(edit self, phrase: Str, meaning: Meaning) {
  claim @meanings.has(phrase)
  claim every id: StageId {
    every other: Text {
      @knows(other, :stage(id))
        == ((old self).knows(other, :stage(id)) or (other == phrase and meaning == :stage(id)))
    }
  }

  @meanings.get_or_insert(phrase, []).push_unique(meaning)
  @most_words = max(@most_words, phrase.bytes.count(byte => byte == ' ') + 1)
}

fn Vocabulary.add_name(edit self, name: Str, meaning: Meaning) {
  @add(name, meaning)
  @names.push(Name { letters: name.char_list(), digits: digits_of(name), meaning })
}

fn Vocabulary.add_neighborhood(edit self, name: Str, stage: StageId) {
  if not @neighborhoods.has(name) { @add_name(name, :neighborhood(name)) }
  @neighborhoods.get_or_insert(name, Set()).add(stage)
}

pub fn Vocabulary.stages_in(self, neighborhood: Str) -> read Set<StageId> {
  @neighborhoods[neighborhood]
}

pub fn Vocabulary.is_in(self, stage: StageId, neighborhood: Str) -> Bool {
  @neighborhoods.get(neighborhood) is some(stages) and stages.has(stage)
}

pub fn Vocabulary.is_on(self, stage: StageId, route: Str) -> Bool {
  @routes_at.get(stage) is some(routes) and routes.has(route)
}

// `position` is that of one of the network's routes.
pub fn Vocabulary.is_named(self, position: Size, route: Str) -> Bool {
  @routes_named.get(route) is some(positions) and positions.has(position)
}

// Returns the position in the network of each direction and branch of the route.
pub fn Vocabulary.positions_of(self, route: Str) -> [Size] { @routes_named[route] }

// No phrase with more words than this matches anything. Each typo could be a stray space.
pub fn Vocabulary.longest_phrase(self) -> Int { @most_words + max_typos }

// Returns all that a clean phrase may mean.
pub fn Vocabulary.look_up(self, phrase: Str) -> List<Match> {
  // A known phrase means just what it's known for, and is never taken for a misspelling.
  claim if @meanings.get(phrase) is some(known) {
    result.map(found => found.meaning) == known and every found in result { found.typos == 0 }
  }

  claim every meaning: Meaning {
    if @knows(phrase, meaning) { result.has(Match { meaning, typos: 0 }) }
  }

  // Nor is a misspelling ever taken for an exact match.
  claim every found in result {
    found.typos >= 0 and (found.typos == 0) == @knows(phrase, found.meaning)
  }

  claim if not result.is_empty() { word_count(phrase) <= @longest_phrase() }

  if @meanings.get(phrase) is some(known) {
    return known.map(meaning => Match { meaning, typos: 0 })
  }

  letters = phrase.char_list()
  prove typos.spaces(letters) + 1 == word_count(phrase) by { spaces_are_bytes(phrase) }
  prove every known, _ in @meanings {
    known.chars.remaining() != letters and typos.spaces(known.chars.remaining()) < @most_words
  } by {
    utf8_back(known, phrase)
    spaces_are_bytes(known)
  }

  digits = digits_of(phrase)
  @names.filter_map(name => {
    // A different number is another place, and no typo: Umoja 2 isn't Umoja 1.
    if name.digits != digits { return none }
    count = try typos.count(letters, name.letters, typos_forgiven(name.letters.size))
    Match { meaning: name.meaning, typos: count }
  })
}

fn digits_of(phrase: Str) -> Text { phrase.words().filter(word => word[0].is_digit()).join("") }

proof fn spaces_are_bytes(phrase: Str) {
  claim typos.spaces(phrase.chars.remaining()) == phrase.bytes.count_of(' ')
}
