// The help desk, which replies to each message that a passenger types.
import ./answers
import ./cleaner { Word, clean_words }
import ./decision
import ./messages { Message }
import ./network { Network, have_plain_codes }
import ./obstacles
import ./ranking
import ./readings
import ./rides { Ride }
import ./subjects
import ./vocabulary { Vocabulary }
import ./wording { Wording }

pub type Desk {
  network: Network,
  vocabulary: Vocabulary,
  wording: Wording,
  choices: List<Ride> = [],  // from the latest request that was understood, if it got a question
}

// `is_refusal` is true if the reply is neither a ride nor a question.
pub data Reply { lines: List<Text>, is_refusal: Bool = false }

pub fn Desk.new(take network: Network) -> Desk {
  proved require have_plain_codes(network.stages)

  Desk { vocabulary: Vocabulary.of(network), wording: Wording.of(network), network }
}

pub fn Desk.reply(edit self, text: Str) -> Reply { @reply_to_words(clean_words(text)) }

// A request names two stages, so a number by itself can only be the answer to a question.
fn Desk.reply_to_words(edit self, words: [Word]) -> Reply {
  spec is_number = words.size == 1 and every byte in words[0].bytes { byte.is_digit() }
  spec message = Message(old @vocabulary, words)
  spec trips = readings.all(old @vocabulary, message)
  spec numbered = (old self).choice_numbered(message)
  spec beats_trips = answers.beats_trips(old @vocabulary, old @choices, message, trips)

  // Answering n gives choice n, even if a route has that name.
  claim if is_number {
    if parsed_int(words[0]) is some(number) and 1 <= number <= @choices.size {
      result == Reply { lines: @wording.ride(@choices[number - 1]) }
    } else {
      @is_answer_or_refusal(message, result)
    }
  }

  // The question stays open, so that a slip of the thumb can be corrected.
  claim if is_number { @choices == old @choices }

  // Filler around the number changes nothing, unless it has a limit that the ride doesn't suit.
  claim if not is_number and numbered is some(ride) {
    @choices == old @choices
      and if not message.sets_a_limit() or answers.suits_limit(@network, ride, message.limit) {
        result == Reply { lines: @wording.ride(ride) }
      } else {
        result.is_refusal
      }
  }

  // An answer that could be a trip never gives that trip, or loses the question.
  claim if not is_number and numbered is none and beats_trips {
    @is_answer_or_refusal(message, result) and @choices == old @choices
  }

  // The passenger is told what was decided, and the choices that are kept are the ones listed.
  claim if not is_number and numbered is none and not beats_trips {
    match decision.decide(@network, ranking.best(@vocabulary, trips), message.limit) {
      :ride(ride) => result == Reply { lines: @wording.ride(ride) } and @choices.is_empty()
      :question(choices) => {
        result == Reply { lines: @wording.question(choices) } and @choices == choices
      }
      :no_ride(_) => result.is_refusal and @choices.is_empty()

      // What isn't understood never changes which ride a number gives.
      :not_understood => @is_answer_or_refusal(message, result) and @choices == old @choices
    }
  }

  claim identical(self, Desk { ..old self, choices: @choices })

  if words is [word] and word.bytes.all(byte => byte.is_digit()) {
    @reply_to_number(word)
  } else {
    @reply_to_request(Message(@vocabulary, words))
  }
}

spec fn Desk.is_answer_or_refusal(self, message: Message, reply: Reply) -> Bool {
  if @reply_to_answer(message) is some(answer) { reply == answer } else { reply.is_refusal }
}

fn Desk.reply_to_number(self, digits: Word) -> Reply {
  if digits.to_int() is some(number) and 1 <= number <= @choices.size {
    Reply { lines: @wording.ride(@choices[number - 1]) }
  } else {
    @reply_to_answer(Message(@vocabulary, [digits]))
      else refusal(wording.no_such_choice(@choices.size))
  }
}

// Returns the choice whose number the message has, with only filler around it.
fn Desk.choice_numbered(self, message: Message) -> Ride? {
  claim every at, ride in @choices {
    if answers.polite_number(message) == at + 1 { result == ride }
  }

  claim if result is some(ride) {
    any at, choice in @choices { ride == choice and answers.polite_number(message) == at + 1 }
  }

  number = try answers.polite_number(message)
  if 1 <= number <= @choices.size { @choices[number - 1] } else { none }
}

// Returns none if the answer sets a limit on walking that the choice doesn't suit.
fn Desk.reply_with_choice(self, answer: Message, choice: Ride) -> Reply? {
  if answer.sets_a_limit() and not answers.suits_limit(@network, choice, answer.limit) {
    return none
  }

  Reply { lines: @wording.ride(choice) }
}

// Returns none unless the message is an answer in words that fits a choice.
fn Desk.reply_to_answer(self, message: Message) -> Reply? {
  spec named = subjects.find(@vocabulary, message)

  // It only gives a choice that it fits, and never one of several. Nor does it overrun a limit.
  claim if result is some(reply) and not reply.is_refusal {
    any at, ride in @choices {
      reply.lines == @wording.ride(ride)
        and answers.picks(@vocabulary, @choices, named, at)
        and (not message.sets_a_limit() or answers.suits_limit(@network, ride, message.limit))
    }
  }

  // If it picks one, that's the reply, just as it would be to the choice's number.
  claim every at, ride in @choices {
    if answers.picks(@vocabulary, @choices, named, at)
        and (not message.sets_a_limit() or answers.suits_limit(@network, ride, message.limit)) {
      result == Reply { lines: @wording.ride(ride) }
    }
  }

  claim if answers.fits_several(@vocabulary, @choices, named) {
    result == refusal(wording.several_choices(@choices.size))
  }

  if @choices.is_empty() { return none }

  match answers.fit(@vocabulary, @choices, subjects.find(@vocabulary, message)) {
    :one(ride) => @reply_with_choice(message, ride)
    :several => refusal(wording.several_choices(@choices.size))
    :nothing => none
  }
}

fn Desk.reply_to_request(edit self, message: Message) -> Reply {
  if @choice_numbered(message) is some(ride) {
    return @reply_with_choice(message, ride) else @not_understood(message)
  }

  trips = readings.all(@vocabulary, message)
  if answers.beats_trips(@vocabulary, @choices, message, trips) {
    return @reply_to_answer(message) else @not_understood(message)
  }

  match decision.decide(@network, ranking.best(@vocabulary, trips), message.limit) {
    :ride(ride) => {
      @choices.clear()
      Reply { lines: @wording.ride(ride) }
    }
    :question(choices) => {
      @choices = choices
      Reply { lines: @wording.question(@choices) }
    }
    :no_ride(missed) => {
      @choices.clear()
      refusal(@wording.no_ride(missed))
    }
    :not_understood => @reply_to_answer(message) else @not_understood(message)
  }
}

fn Desk.not_understood(self, message: Message) -> Reply {
  reason = @wording.not_understood(obstacles.find(@vocabulary, message))
  refusal(reason + wording.open_question(@choices.size))
}

fn refusal(take lines: List<Text>) -> Reply { Reply { lines, is_refusal: true } }
