// The help desk, which replies to each message that a passenger types.
import ./cleaner { Cleaner }
import ./decision
import ./network { Network }
import ./readings
import ./vocabulary { Vocabulary }
import ./wording { Wording }

pub type Desk { network: Network, vocabulary: Vocabulary, wording: Wording }

// `is_refusal` is true if the reply is neither a ride nor a question.
pub data Reply { lines: List<Text>, is_refusal: Bool = false }

pub fn Desk.new(take network: Network) -> Desk {
  Desk { vocabulary: Vocabulary.of(network), wording: Wording.of(network), network }
}

pub fn Desk.reply(self, message: Str) -> Reply {
  words = Cleaner.words(message)
  match decision.decide(@network, readings.all(@vocabulary, words)) {
    :ride(ride) => Reply { lines: @wording.ride(ride) }
    :question(choices) => Reply { lines: @wording.question(choices) }
    :no_ride(best) => refusal(@wording.no_ride(best))
    :not_understood => refusal(wording.not_understood(readings.unknown_phrases(@vocabulary, words)))
  }
}

fn refusal(take lines: List<Text>) -> Reply { Reply { lines, is_refusal: true } }
