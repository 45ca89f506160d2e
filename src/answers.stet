// Decides which of a question's choices a message means.
import ./built_in { is_link, is_plain_filler }
import ./messages { Message }
import ./network { Network }
import ./readings { Reading }
import ./rides { Ride, Step, destination_of, matatus_of, minutes_of, origin_of }
import ./subjects { Subject }
import ./vocabulary { Meaning, Vocabulary }
import ./wording { Doubt, shows }

pub type Fit = one(Ride) | several | nothing

// Returns the message's number, if the rest is plain filler and no name is spelled exactly.
pub fn polite_number(message: Message) -> Int? {
  claim if result is some(number) {
    (any word in message.words { parsed_int(word) == number })
      and every word in message.words { parsed_int(word) == number or is_plain_filler(word) }
  }

  [digits] = message.words.filter(word => not is_plain_filler(word)) else return none
  number = try digits.to_int()
  exact = message.known.filter(one => one.found.typos == 0)
  if exact.any(one => one.is_place() or one.is_lettered_route(message.words)) {
    none
  } else {
    number
  }
}

spec fn means(vocabulary: Vocabulary, choices: [Ride], meaning: Meaning, ride: Ride) -> Bool {
  match meaning {
    :stage(stage) => shows(choices, ride, stage)
    :neighborhood(name) => any stage in [origin_of(ride), destination_of(ride)] {
      shows(choices, ride, stage) and vocabulary.is_in(stage, name)
    }
    :route(name) => any step in ride { step is :leg(leg) and vocabulary.is_named(leg.route, name) }
    :direction(_) | :short_to | :via | :filler => false
  }
}

// The answer fits the choice at that position.
pub spec fn fits(vocabulary: Vocabulary, choices: [Ride], subjects: [Subject], at: Int) -> Bool {
  0 <= at < choices.size
    and any subject in subjects { means(vocabulary, choices, subject.meaning, choices[at]) }
}

// It fits that choice and no other, and does so without passing over an exact name.
pub spec fn picks(vocabulary: Vocabulary, choices: [Ride], subjects: [Subject], at: Int) -> Bool {
  0 <= at < choices.size
    and (any subject in subjects {
      subject.oversight is none and means(vocabulary, choices, subject.meaning, choices[at])
    })
    and every other in 0..choices.size {
      other == at or not fits(vocabulary, choices, subjects, other)
    }
}

pub spec fn fits_several(vocabulary: Vocabulary, choices: [Ride], subjects: [Subject]) -> Bool {
  any j in 0..choices.size {
    any i in 0..j {
      fits(vocabulary, choices, subjects, i) and fits(vocabulary, choices, subjects, j)
    }
  }
}

// `subjects` has all that the answer may name.
pub fn fit(vocabulary: Vocabulary, choices: [Ride], subjects: [Subject]) -> Fit {
  claim if result is :one(ride) {
    any at in 0..choices.size {
      picks(vocabulary, choices, subjects, at) and ride == choices[at]
    }
  }

  claim every at in 0..choices.size {
    if picks(vocabulary, choices, subjects, at) { result == :one(choices[at]) }
  }

  claim (result is :several) == fits_several(vocabulary, choices, subjects)

  doubt = wording.doubt_among(choices)
  prove every at, ride in choices {
    any_fits(vocabulary, subjects, ride, doubt) == fits(vocabulary, choices, subjects, at)
  }

  first =
    choices.find_where(ride => any_fits(vocabulary, subjects, ride, doubt)) else return :nothing
  last = choices.find_last_where(ride => any_fits(vocabulary, subjects, ride, doubt))
  if last != first { return :several }

  // A meaning with an oversight may leave the choice in doubt, but it can't settle it.
  plain = subjects.filter(subject => subject.oversight is none)
  if any_fits(vocabulary, plain, choices[first], doubt) { :one(choices[first]) } else { :nothing }
}

fn any_fits(vocabulary: Vocabulary, subjects: [Subject], ride: Ride, doubt: Doubt) -> Bool {
  shown = doubt.stages_shown(ride)
  subjects.any(subject => match subject.meaning {
    :stage(stage) => shown.has(stage)
    :neighborhood(name) => shown.any(stage => vocabulary.is_in(stage, name))
    :route(name) => ride.any(step => step is :leg(leg) and vocabulary.is_named(leg.route, name))
    :direction(_) | :short_to | :via | :filler => false
  })
}

// True if the message is an answer, though it could be one of the trips.
pub fn beats_trips(
  vocabulary: Vocabulary,
  choices: [Ride],
  message: Message,
  trips: [Reading],
) -> Bool {
  claim result
    == (not trips.is_empty()
      and (every word in message.words { not is_link(word) })
      and any subject in subjects.find(vocabulary, message) {
        (any ride in choices { means(vocabulary, choices, subject.meaning, ride) })
          and (every trip in trips { subject.typos <= trip.typos() })
          and subject.oversight != :exact_piece
      })

  if choices.is_empty() or trips.is_empty() or message.words.any(word => is_link(word)) {
    return false
  }

  // "Kwa Chief Ruai" stays a trip, since only a piece of its exact name fits the Chief in Ruai.
  rivals = subjects.find(vocabulary, message).filter(subject => {
    trips.all(trip => subject.typos <= trip.typos()) and subject.oversight != :exact_piece
  })

  fits_a_choice(vocabulary, choices, rivals)
}

fn fits_a_choice(vocabulary: Vocabulary, choices: [Ride], subjects: [Subject]) -> Bool {
  claim result == any subject in subjects {
    any ride in choices { means(vocabulary, choices, subject.meaning, ride) }
  }

  doubt = wording.doubt_among(choices)
  choices.any(ride => any_fits(vocabulary, subjects, ride, doubt))
}

// A choice was found under its request's limit on walking, and an answer may give another. This is
// true if the ride is within that limit too, and no other that is has fewer matatus.
pub fn suits_limit(network: Network, ride: Ride, limit: Int) -> Bool {
  require limit >= 0
  spec from = origin_of(ride)
  spec to = destination_of(ride)
  claim if from != to {
    result
      == (rides.minutes_walked(ride) <= limit and every other: List<Step> {
        if rides.can_be_ridden(network, other, from, to) and rides.minutes_walked(other) <= limit {
          rides.matatus_taken(ride) <= rides.matatus_taken(other)
        }
      })
  }

  destination = destination_of(ride)
  best = rides.find(network, origin_of(ride), [destination], limit)
  minutes_of(ride) <= limit
    and not (best.get(destination) is some(other) and matatus_of(other) < matatus_of(ride))
}
