// Turns what people type into plain words. cleaner.py answers the port, with Python's unicodedata.

pub type Word = Text where not it.is_empty() and not it.has(' ')

pub port Cleaner {
  // Returns the text's words in lower case, without accents, apostrophes or punctuation.
  words(text: Str) readonly -> List<Word>
}

// Names and requests are compared in this form: their clean words, with one space between each two.
pub fn clean(text: Str) -> Text { Cleaner.words(text).join(" ") }
