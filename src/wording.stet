// Puts rides, questions and refusals into words. Each reply is a list of lines, and all but the
// first are indented, so that a batch's replies can be told apart.
import ./cleaner
import ./network { Network, Stage, StageId }
import ./readings { Obstacle, Reading }
import ./rides { Leg, Ride, destination_of, origin_of }

pub type Wording { labels: SideTable<StageId, Text>, routes: List<Sign> }

// What a matatu's conductor calls out.
data Sign { name: Text, terminus: Text }

pub fn Wording.of(network: Network) -> Wording {
  clean = cleaner.clean_all(network.names())
  plain = network.stages.map(stage => label(stage, clean))
  var uses = Map<Text, Int>()
  for one in plain { uses.increment(one.clean) }

  // A passenger can only answer a question if its stages look different.
  var labels = SideTable<StageId, Text>.filled(network.stages, "")
  for id: StageId, stage in network.stages {
    Label { shown, clean: key } = plain[Int(id)]
    labels[id] = if uses[key] > 1 { "{shown} [{stage.code}]" } else { shown }
  }

  routes = network.routes.map(route => {
    terminus = route.stages.last() else panic("a route has stages")
    Sign { name: route.name, terminus: network.stages[terminus].name }
  })

  Wording { labels, routes }
}

data Label { shown: Text, clean: Text }

fn label(stage: Stage, clean: Map<Text, Text>) -> Label {
  if stage.neighborhood is some(neighborhood) and clean[neighborhood] != clean[stage.name] {
    Label {
      shown: "{stage.name} ({neighborhood})",
      clean: "{clean[stage.name]} {clean[neighborhood]}",
    }
  } else {
    Label { shown: stage.name, clean: clean[stage.name] }
  }
}

fn Wording.trip(self, from: StageId, to: StageId) -> Text { "{@labels[from]} to {@labels[to]}" }

pub fn Wording.ride(self, ride: Ride) -> List<Text> {
  changes = if ride.size == 1 { "direct" } else { (ride.size - 1).with_noun("change", "changes") }
  ["{@trip(origin_of(ride), destination_of(ride))}, {changes}"] + ride.map(leg => "  {@leg(leg)}")
}

fn Wording.leg(self, leg: Leg) -> Text {
  sign = @routes[leg.route]
  stops = (leg.alights_at - leg.boards_at).with_noun("stop", "stops")
  "Take the {sign.name} towards {sign.terminus}: {@trip(leg.from, leg.to)}, {stops}"
}

// Asks only about the end that's in doubt, if there's just one.
pub fn Wording.question(self, choices: [Ride]) -> List<Text> {
  require choices.size >= 2

  (from, to) = (origin_of(choices[0]), destination_of(choices[0]))
  has_one_origin = choices.all(ride => origin_of(ride) == from)
  has_one_destination = choices.all(ride => destination_of(ride) == to)
  if has_one_destination and not has_one_origin {
    ["Which stage did you mean to start from?"]
      + @numbered(choices, ride => @labels[origin_of(ride)])
  } else if has_one_origin and not has_one_destination {
    ["Which stage did you mean to go to?"]
      + @numbered(choices, ride => @labels[destination_of(ride)])
  } else {
    ["Which trip did you mean?"]
      + @numbered(choices, ride => @trip(origin_of(ride), destination_of(ride)))
  }
}

fn Wording.numbered(self, choices: [Ride], describe: fn(Ride) -> Text) -> List<Text> {
  List.filled_by(choices.size, at => {
    routes = choices[at].map(leg => @routes[leg.route].name).join(" then ")
    "  {at + 1}. {describe(choices[at])}, by {routes}"
  })
}

pub fn Wording.no_ride(self, readings: [Reading]) -> List<Text> {
  reasons = readings.map(reading => {
    (from, to) = (reading.origin.stage, reading.destination.stage)
    if from == to {
      "You're already at {@labels[from]}."
    } else {
      "No listed routes go from {@trip(from, to)}."
    }
  })

  [Set.of(reasons).keys().join(" ")]
}

pub fn Wording.not_understood(self, obstacle: Obstacle) -> List<Text> {
  match obstacle {
    :unknown_phrases(phrases) => [
      "I don't know {phrases.map(phrase => "\"{phrase}\"").join(" or ")}.",
    ]
    :only_a_neighborhood(name, stages) => {
      ["\"{name}\" is a neighborhood. Please ask again with a stage, such as:"]
        + stages.map(stage => "  {@labels[stage]}")
    }
    :not_two_stages => ["Please name two stages: from where, and to where?"]
  }
}

pub fn no_such_choice(choice_count: Size) -> List<Text> {
  if choice_count == 0 {
    ["There's no question to answer. Please name two stages: from where, and to where?"]
  } else {
    ["Please answer with a number from 1 to {choice_count}."]
  }
}
