// Works out why a message can't be read as a trip.
import ./cleaner { Word }
import ./labels { is_one_label, is_stage_and_home }
import ./mentions { Mention }
import ./messages { Message }
import ./network { StageId }
import ./vocabulary { Vocabulary }

pub type Obstacle =
  | unknown_phrases(List<Text>)
  | only_a_neighborhood(name: Text, stages: List<StageId>)
  | not_two_stages

pub fn find(vocabulary: Vocabulary, message: Message) -> Obstacle {
  claim if is_stage_and_home(vocabulary, message.known, message.words.size) {
    result is :not_two_stages
  }

  Message { words, known, .. } = message
  if is_one_label(vocabulary, known, words.size) { return :not_two_stages }

  unknown = unknown_phrases(words, known)
  if not unknown.is_empty() { return :unknown_phrases(unknown) }

  // "Kencom to Karen via Adams" has a stage too many, and isn't about the neighborhood Karen.
  has_a_stopover = known.any(one => one.found.meaning is :via) and known.any(one => {
    one.via_after(known) is some(via) and known.any(later => later.is_stage() and later.start > via)
  })

  for mention in known {
    :neighborhood(name) = mention.found.meaning else continue
    if has_a_stopover and known.any(other => mention.may_be_stage(other, known)) { continue }

    stages = vocabulary.stages_in(name)
    if not known.any(other => other.found.meaning is :stage(stage) and stages.has(stage)) {
      return :only_a_neighborhood(name, stages.keys())
    }
  }

  :not_two_stages
}

// Returns each run of words that's in no known phrase.
fn unknown_phrases(words: [Word], known: [Mention]) -> List<Text> {
  var is_known = List.filled(words.size, false)
  for mention in known {
    for at in mention.start..mention.end { is_known[at] = true }
  }

  var unknown = List<Text>()
  for at, word in words {
    if is_known[at] { continue }
    if at == 0 or is_known[at - 1] {
      unknown.push(word)
    } else {
      unknown[unknown.size - 1].add(" {word}")
    }
  }

  unknown
}
