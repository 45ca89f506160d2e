// Decides which of a question's choices an answer in words means.
import ./network { Network }
import ./readings { Subject }
import ./rides { Ride, destination_of, matatus_of, minutes_of, origin_of }
import ./vocabulary { Vocabulary }
import ./wording { Doubt }

pub type Fit = one(Ride) | several | nothing

// `subjects` has all that the answer may name.
pub fn fit(vocabulary: Vocabulary, choices: [Ride], subjects: [Subject]) -> Fit {
  doubt = wording.doubt_among(choices)
  fitting = choices.filter(ride => any_fits(vocabulary, subjects, ride, doubt))

  // A meaning that hides an exact name may leave the choice in doubt, but it can't settle it.
  plain = subjects.filter(subject => not subject.hides_a_name)
  match fitting {
    [only] if any_fits(vocabulary, plain, only, doubt) => :one(only)
    [] | [_] => :nothing
    else => :several
  }
}

fn any_fits(vocabulary: Vocabulary, subjects: [Subject], ride: Ride, doubt: Doubt) -> Bool {
  shown = doubt.stages_shown(ride)
  subjects.any(subject => match subject.meaning {
    :stage(stage) => shown.has(stage)
    :neighborhood(name) => shown.any(stage => vocabulary.is_in(stage, name))
    :route(name) => takes_one_of(ride, vocabulary.positions_of(name))
    :direction(_) | :short_to | :via | :filler => false
  })
}

fn takes_one_of(ride: Ride, routes: [Size]) -> Bool {
  ride.any(step => step is :leg(leg) and routes.has(leg.route))
}

// A choice was found under its request's limit on walking, and an answer may give another. This is
// true if the ride is within that limit too, and no other that is has fewer matatus.
pub fn suits_limit(network: Network, ride: Ride, limit: Int) -> Bool {
  require limit >= 0

  destination = destination_of(ride)
  best = rides.find(network, origin_of(ride), [destination], limit)
  minutes_of(ride) <= limit and best.all((_, other) => matatus_of(ride) <= matatus_of(other))
}
