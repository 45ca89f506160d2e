import ./cleaner { clean_words }
import ./helpers { sample }

test "words that aren't known are picked out" {
  vocabulary = Vocabulary.of(sample())
  found = find(vocabulary, Message(vocabulary, clean_words("Two Rivers to ngong road")))
  expect found == :unknown_phrases(["two rivers", "road"])
}
