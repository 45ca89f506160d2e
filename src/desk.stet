// The help desk, which replies to each message that a passenger types.
import ./answers
import ./cleaner { Word, clean_words }
import ./decision
import ./messages { Message }
import ./network { Network, have_plain_codes }
import ./obstacles
import ./ranking
import ./readings { Reading }
import ./rides { Ride }
import ./subjects
import ./vocabulary { Vocabulary }
import ./wording { Wording }

pub type Desk {
  network: Network,
  vocabulary: Vocabulary,
  wording: Wording,
  choices: List<Ride> = [],  // from the latest request that was understood, if it got a question
}

// `is_refusal` is true if the reply is neither a ride nor a question.
pub data Reply { lines: List<Text>, is_refusal: Bool = false }

pub fn Desk.new(take network: Network) -> Desk {
  proved require have_plain_codes(network.stages)

  Desk { vocabulary: Vocabulary.of(network), wording: Wording.of(network), network }
}

pub fn Desk.reply(edit self, text: Str) -> Reply { @reply_to_words(clean_words(text)) }

// A message is tried as a choice's number, then as a request, and then as an answer in words.
fn Desk.reply_to_words(edit self, words: [Word]) -> Reply {
  spec is_number = words.size == 1 and every byte in words[0].bytes { byte.is_digit() }
  spec sent = Message(old @vocabulary, words)
  spec its_trips = readings.all(old @vocabulary, sent)
  spec numbered = (old self).choice_numbered(answers.polite_number(sent))
  spec beats_trips = answers.beats_trips(old @vocabulary, old @choices, sent, its_trips)

  // Answering n gives choice n, even if a route has that name.
  claim if is_number {
    if parsed_int(words[0]) is some(number) and 1 <= number <= @choices.size {
      result == Reply { lines: @wording.ride(@choices[number - 1]) }
    } else {
      @is_answer_or_refusal(sent, result)
    }
  }

  // The question stays open, so that a slip of the thumb can be corrected.
  claim if is_number { @choices == old @choices }

  // Filler around the number changes nothing, unless it has a limit that the ride doesn't suit.
  claim if not is_number and numbered is some(ride) {
    @choices == old @choices
      and if not sent.sets_a_limit() or answers.suits_limit(@network, ride, sent.limit) {
        result == Reply { lines: @wording.ride(ride) }
      } else {
        result.is_refusal
      }
  }

  // An answer that could be a trip never gives that trip, or loses the question.
  claim if not is_number and numbered is none and beats_trips {
    @is_answer_or_refusal(sent, result) and @choices == old @choices
  }

  // The passenger is told what was decided, and the choices that are kept are the ones listed.
  claim if not is_number and numbered is none and not beats_trips {
    match decision.decide(@network, ranking.best(@vocabulary, its_trips), sent.limit) {
      :ride(ride) => result == Reply { lines: @wording.ride(ride) } and @choices.is_empty()
      :question(choices) => {
        result == Reply { lines: @wording.question(choices) } and @choices == choices
      }
      :no_ride(_) => result.is_refusal and @choices.is_empty()

      // What isn't understood never changes which ride a number gives.
      :not_understood => @is_answer_or_refusal(sent, result) and @choices == old @choices
    }
  }

  claim identical(self, Desk { ..old self, choices: @choices })

  if words is [word] and word.bytes.all(byte => byte.is_digit()) {
    return @reply_to_bare_number(word)
  }

  message = Message(@vocabulary, words)
  if @choice_numbered(answers.polite_number(message)) is some(ride) {
    return @reply_with_choice(message, ride) else @not_understood(message)
  }

  trips = readings.all(@vocabulary, message)
  if not answers.beats_trips(@vocabulary, @choices, message, trips) {
    if @reply_to_request(trips, message.limit) is some(reply) { return reply }
  }

  @reply_to_answer(message) else @not_understood(message)
}

spec fn Desk.is_answer_or_refusal(self, message: Message, reply: Reply) -> Bool {
  if @reply_to_answer(message) is some(answer) { reply == answer } else { reply.is_refusal }
}

// A request names two stages, so a number by itself can only be a choice's, or a name in an answer.
fn Desk.reply_to_bare_number(self, digits: Word) -> Reply {
  if @choices.is_empty() { return refusal(wording.no_question()) }
  if @choice_numbered(digits.to_int()) is some(ride) { return Reply { lines: @wording.ride(ride) } }

  @reply_to_answer(Message(@vocabulary, [digits]))
    else refusal(wording.no_such_choice(@choices.size))
}

fn Desk.choice_numbered(self, number: Int?) -> Ride? {
  claim every at, ride in @choices {
    if number == at + 1 { result == ride }
  }

  claim if result is some(ride) {
    any at, choice in @choices { ride == choice and number == at + 1 }
  }

  if number is some(n) and 1 <= n <= @choices.size { @choices[n - 1] } else { none }
}

// Returns none if the answer sets a limit on walking that the choice doesn't suit.
fn Desk.reply_with_choice(self, answer: Message, choice: Ride) -> Reply? {
  if answer.sets_a_limit() and not answers.suits_limit(@network, choice, answer.limit) {
    return none
  }

  Reply { lines: @wording.ride(choice) }
}

// Returns none, and leaves any question open, if there are no trips.
fn Desk.reply_to_request(edit self, trips: [Reading], limit: Int) -> Reply? {
  require limit >= 0

  match decision.decide(@network, ranking.best(@vocabulary, trips), limit) {
    :ride(ride) => {
      @choices.clear()
      Reply { lines: @wording.ride(ride) }
    }
    :question(choices) => {
      @choices = choices
      Reply { lines: @wording.question(@choices) }
    }
    :no_ride(missed) => {
      @choices.clear()
      refusal(@wording.no_ride(missed))
    }
    :not_understood => none
  }
}

// Returns none unless the message is an answer in words that fits a choice.
fn Desk.reply_to_answer(self, message: Message) -> Reply? {
  spec named = subjects.find(@vocabulary, message)

  // It only gives a choice that it fits, and never one of several. Nor does it overrun a limit.
  claim if result is some(reply) and not reply.is_refusal {
    any at, ride in @choices {
      reply.lines == @wording.ride(ride)
        and answers.picks(@vocabulary, @choices, named, at)
        and (not message.sets_a_limit() or answers.suits_limit(@network, ride, message.limit))
    }
  }

  // If it picks one, that's the reply, just as it would be to the choice's number.
  claim every at, ride in @choices {
    if answers.picks(@vocabulary, @choices, named, at)
        and (not message.sets_a_limit() or answers.suits_limit(@network, ride, message.limit)) {
      result == Reply { lines: @wording.ride(ride) }
    }
  }

  claim if answers.fits_several(@vocabulary, @choices, named) {
    result == refusal(wording.several_choices(@choices.size))
  }

  if @choices.is_empty() { return none }

  match answers.fit(@vocabulary, @choices, subjects.find(@vocabulary, message)) {
    :one(ride) => @reply_with_choice(message, ride)
    :several => refusal(wording.several_choices(@choices.size))
    :nothing => none
  }
}

fn Desk.not_understood(self, message: Message) -> Reply {
  reason = @wording.not_understood(obstacles.find(@vocabulary, message))
  refusal(reason + wording.open_question(@choices.size))
}

fn refusal(take lines: List<Text>) -> Reply { Reply { lines, is_refusal: true } }
