// Turns what people type into plain words. cleaner.py answers the port, with Python's unicodedata.

pub type Word = Text where not it.is_empty() and not it.has(' ')

pub port Cleaner {
  // Returns the text's words in lower case, without accents, apostrophes or punctuation.
  words(text: Str) readonly -> List<Word>

  // Does the same for many texts, which is much quicker than a call for each.
  words_of_each(texts: [Text]) readonly -> Map<Text, List<Word>>
}

// Names and requests are compared in this form: their clean words, with one space between each two.
// The result has each of the texts as a key.
pub fn clean_all(texts: [Text]) -> Map<Text, Text> {
  Map.of_pairs(Cleaner.words_of_each(texts).map((text, words) => (text, words.join(" "))))
}
