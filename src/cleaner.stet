// Turns what people type into plain words. cleaner.py answers the port, with Python's unicodedata.
import ./built_in { is_direction }

pub type Word = Text where not it.is_empty() and not it.has(' ')

pub port Cleaner {
  // Returns the text's words in lower case, without accents, apostrophes or punctuation. Each arrow
  // is a token too, which is ">" or "<".
  tokens(text: Str) readonly -> List<Word>

  // Does the same for many texts, which is much quicker than a call for each.
  tokens_of_each(texts: [Text]) readonly -> Map<Text, List<Word>>
}

pub fn clean_words(text: Str) -> List<Word> { with_arrows_as_words(Cleaner.tokens(text)) }

// Names and requests are compared in this form: their clean words, with one space between each two.
// The result has each of the texts as a key.
pub fn clean_all(texts: [Text]) -> Map<Text, Text> {
  Map.of_pairs(Cleaner.tokens_of_each(texts)
    .map((text, tokens) => { (text, with_arrows_as_words(tokens).join(" ")) }))
}

// Arrows that follow a word for "from" or "to" are only punctuation, as in "From -> Kencom".
fn with_arrows_as_words(tokens: [Word]) -> List<Word> {
  var words = List<Word>(), last_typed: Str = ""
  for token in tokens {
    if token != ">" and token != "<" {
      words.push(token)
      last_typed = token
    } else if not is_direction(last_typed) {
      words.push(if token == ">" { "to" } else { "from" })
    }
  }

  words
}
