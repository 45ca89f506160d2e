// Decides which of a question's choices an answer in words means.
import ./rides { Ride }
import ./vocabulary { Meaning, Vocabulary }
import ./wording { Doubt }

pub type Fit = one(Ride) | several | nothing

// `subjects` has all that the answer may name.
pub fn fit(vocabulary: Vocabulary, choices: [Ride], subjects: [Meaning]) -> Fit {
  doubt = wording.doubt_among(choices)
  fitting = choices.filter(ride => subjects.any(subject => fits(vocabulary, subject, ride, doubt)))
  match fitting {
    [] => :nothing
    [only] => :one(only)
    else => :several
  }
}

fn fits(vocabulary: Vocabulary, subject: Meaning, ride: Ride, doubt: Doubt) -> Bool {
  match subject {
    :stage(stage) => doubt.stages_shown(ride).has(stage)
    :neighborhood(name) => doubt.stages_shown(ride).any(stage => vocabulary.is_in(stage, name))
    :route(name) =>
      ride.any(step => step is :leg(leg) and vocabulary.positions_of(name).has(leg.route))
    :direction(_) | :short_to | :via | :filler => false
  }
}
