// Puts rides, questions and refusals into words. Each reply is a list of lines, and all but the
// first are indented, so that a batch's replies can be told apart.
import printf
import ./cleaner
import ./decision { MissedTrip }
import ./network { Network, Stage, StageId, have_plain_codes }
import ./obstacles { Obstacle }
import ./rides { Ride, Step, destination_of, matatus_of, minutes_of, origin_of }

part proofs/wording

pub type Wording { labels: SideTable<StageId, Text>, codes: List<Text>, routes: List<Sign> }
  claim @codes.all_distinct(code => code) and every code in @codes { not code.has(' ') }

// What a matatu's conductor calls out.
data Sign { name: Text, terminus: Text }

pub fn Wording.of(network: Network) -> Wording {
  proved require have_plain_codes(network.stages)

  clean = cleaner.clean_all(network.names())
  plain = network.stages.map(stage => label(stage, clean))
  var uses = Map<Text, Int>()
  for one in plain { uses.increment(one.clean) }

  // A passenger can only answer a question if its stages look different.
  var labels = SideTable<StageId, Text>.filled(network.stages, "")
  for id: StageId, stage in network.stages {
    Label { shown, clean: key } = plain[Int(id)]
    labels[id] = if uses[key] > 1 { "{shown} [{stage.code}]" } else { shown }
  }

  routes = network.routes.map(route => {
    terminus = route.stages.last() else panic("a route has stages")
    Sign { name: route.name, terminus: network.stages[terminus].name }
  })

  Wording { labels, codes: network.stages.map(stage => stage.code), routes }
}

data Label { shown: Text, clean: Text }

fn label(stage: Stage, clean: Map<Text, Text>) -> Label {
  if stage.neighborhood is some(neighborhood) and clean[neighborhood] != clean[stage.name] {
    Label {
      shown: "{stage.name} ({neighborhood})",
      clean: "{clean[stage.name]} {clean[neighborhood]}",
    }
  } else {
    Label { shown: stage.name, clean: clean[stage.name] }
  }
}

fn Wording.trip(self, from: StageId, to: StageId) -> Text { "{@labels[from]} to {@labels[to]}" }

pub fn Wording.ride(self, ride: Ride) -> List<Text> {
  changes = match matatus_of(ride) {
    0 => ""
    1 => ", direct"
    matatus => ", {(matatus - 1).with_noun("change", "changes")}"
  }

  minutes = minutes_of(ride)
  walking = if minutes == 0 { "" } else { ", {minutes} min walk" }
  ["{@trip(origin_of(ride), destination_of(ride))}{changes}{walking}"]
    + ride.map(step => "  {@step(step)}")
}

fn Wording.step(self, step: Step) -> Text {
  match step {
    :leg(leg) => {
      sign = @routes[leg.route]
      stops = (leg.alights_at - leg.boards_at).with_noun("stop", "stops")
      "Take the {sign.name} towards {sign.terminus}: {@trip(leg.from, leg.to)}, {stops}"
    }
    :walk(walk) => "Walk from {@trip(walk.from, walk.to)}, {walk.minutes} min"
  }
}

pub table Doubt | question: Str {
  origin        | "Which stage did you mean to start from?"
  destination   | "Which stage did you mean to go to?"
  trip          | "Which trip did you mean?"
}

// A choice's line shows both its ends, unless just the other one differs among the choices.
pub spec fn shows(choices: [Ride], ride: Ride, stage: StageId) -> Bool {
  origins_differ = any other in choices { origin_of(other) != origin_of(ride) }
  destinations_differ = any other in choices { destination_of(other) != destination_of(ride) }
  (stage == origin_of(ride) and (origins_differ or not destinations_differ))
    or (stage == destination_of(ride) and (destinations_differ or not origins_differ))
}

// A question is only about the end that's in doubt, if there's just one.
pub fn doubt_among(choices: [Ride]) -> Doubt {
  claim every ride in choices {
    every stage: StageId {
      result.stages_shown(ride).has(stage) == shows(choices, ride, stage)
    }
  }

  has_one_origin = choices.all(ride => origin_of(ride) == origin_of(choices[0]))
  has_one_destination = choices.all(ride => destination_of(ride) == destination_of(choices[0]))
  match (has_one_origin, has_one_destination) {
    (false, true) => :origin
    (true, false) => :destination
    else => :trip
  }
}

// The stages that a choice's line shows.
pub fn Doubt.stages_shown(self, ride: Ride) -> List<StageId> {
  match self {
    :origin => [origin_of(ride)]
    :destination => [destination_of(ride)]
    :trip => [origin_of(ride), destination_of(ride)]
  }
}

pub fn Wording.question(self, choices: [Ride]) -> List<Text> {
  require choices.size >= 2

  // Line n has the number n, and describes choice n.
  claim result.size == choices.size + 1
  claim every at, text in @descriptions(choices) { result[at + 1] == "  {at + 1}. {text}" }

  texts = @descriptions(choices)
  [copy doubt_among(choices).question] + List.filled_by(texts.size, at => "  {at + 1}. {texts[at]}")
}

fn Wording.descriptions(self, choices: [Ride]) -> List<Text> {
  claim result.size == choices.size
  claim every at, ride in choices {
    result[at].starts_with(@description(ride, doubt_among(choices)))
  }

  // Two different trips never read the same, whatever their stages are called.
  claim every j in 0..choices.size {
    every i in 0..j {
      result[i] != result[j] or is_same_trip(choices[i], choices[j])
    }
  }

  doubt = doubt_among(choices)
  plain = choices.map(ride => @description(ride, doubt))
  printed = plain.map(text => printf.replace_control_chars(text))
  if Set.of(printed).size == printed.size { return plain }

  // Different labels can add up to the same text, as they do in "Gate to Heaven to Karen".
  origins = choices.map(ride => @codes[Int(origin_of(ride))])
  destinations = choices.map(ride => @codes[Int(destination_of(ride))])
  texts = List.filled_by(choices.size, at => "{plain[at]} [{origins[at]} to {destinations[at]}]")
  prove every j in 0..choices.size {
    every i in 0..j {
      if texts[i] == texts[j] {
        origins[i] == origins[j] and destinations[i] == destinations[j]
      }
    }
  } by {
    codes_read_back(plain[i], origins[i], destinations[i], plain[j], origins[j], destinations[j])
  }

  texts
}

spec fn is_same_trip(a: Ride, b: Ride) -> Bool {
  origin_of(a) == origin_of(b) and destination_of(a) == destination_of(b)
}

fn Wording.description(self, ride: Ride, doubt: Doubt) -> Text {
  ways = ride.map(step => @way(step)).join(" then ")
  stages = doubt.stages_shown(ride).map(stage => @labels[stage]).join(" to ")
  "{stages}, by {ways}"
}

fn Wording.way(self, step: Step) -> Text {
  match step {
    :leg(leg) => @routes[leg.route].name
    :walk(walk) => "{walk.minutes} min walk"
  }
}

pub fn Wording.no_ride(self, trips: [MissedTrip]) -> List<Text> {
  reasons = trips.map(trip => {
    (from, to) = (trip.origin, trip.destination)
    if from == to {
      "You're already at {@labels[from]}."
    } else if trip.least_walking is some(minutes) {
      "{@trip(from, to)} needs {minutes} min of walking. "
        + "To allow that, ask with \"walk {minutes} min\"."
    } else {
      "No listed routes go from {@trip(from, to)}."
    }
  })

  [Set.of(reasons).keys().join(" ")]
}

pub fn Wording.not_understood(self, obstacle: Obstacle) -> List<Text> {
  match obstacle {
    :unknown_phrases(phrases) => [
      "I don't know {phrases.map(phrase => "\"{phrase}\"").join(" or ")}.",
    ]
    :only_a_neighborhood(name, stages) => {
      ["\"{name}\" is a neighborhood. Please ask again with a stage, such as:"]
        + stages.map(stage => "  {@labels[stage]}")
    }
    :not_two_stages => ["Please name two stages: from where, and to where?"]
  }
}

pub fn no_question() -> List<Text> {
  ["There's no question to answer. Please name two stages: from where, and to where?"]
}

pub fn no_such_choice(choice_count: Size) -> List<Text> {
  ["Please answer with a number from 1 to {choice_count}."]
}

pub fn several_choices(choice_count: Size) -> List<Text> {
  ["That fits more than one choice. Please answer with a number from 1 to {choice_count}."]
}

// Ends a refusal that leaves a question open. It has no line if there's no question.
pub fn open_question(choice_count: Size) -> List<Text> {
  if choice_count == 0 { [] } else { ["  Or answer with a number from 1 to {choice_count}."] }
}
