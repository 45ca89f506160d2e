// Decides which of a question's choices an answer in words means.
import ./readings { Subject }
import ./rides { Ride }
import ./vocabulary { Vocabulary }
import ./wording { Doubt }

pub type Fit = one(Ride) | several | nothing

// `subjects` has all that the answer may name.
pub fn fit(vocabulary: Vocabulary, choices: [Ride], subjects: [Subject]) -> Fit {
  doubt = wording.doubt_among(choices)
  fitting = choices.filter(ride => any_fits(vocabulary, subjects, ride, doubt))

  // A meaning that hides an exact name may leave the choice in doubt, but it can't settle it.
  plain = subjects.filter(subject => not subject.hides_a_name)
  match fitting {
    [only] if any_fits(vocabulary, plain, only, doubt) => :one(only)
    [] | [_] => :nothing
    else => :several
  }
}

fn any_fits(vocabulary: Vocabulary, subjects: [Subject], ride: Ride, doubt: Doubt) -> Bool {
  shown = doubt.stages_shown(ride)
  subjects.any(subject => match subject.meaning {
    :stage(stage) => shown.has(stage)
    :neighborhood(name) => shown.any(stage => vocabulary.is_in(stage, name))
    :route(name) => takes_one_of(ride, vocabulary.positions_of(name))
    :direction(_) | :short_to | :via | :filler => false
  })
}

fn takes_one_of(ride: Ride, routes: [Size]) -> Bool {
  ride.any(step => step is :leg(leg) and routes.has(leg.route))
}
