import random { Rng }
import ./cleaner { clean_words }
import ./desk { Desk }
import ./messages { Message }
import ./network { Network, Route, Stage, StageId, Walk }
import ./network_files
import ./ranking
import ./readings { Reading }
import ./vocabulary { Vocabulary }

pub const stages_csv: Str = embed "../sample/stages.csv"
pub const routes_csv: Str = embed "../sample/routes.csv"
pub const nicknames_csv: Str = embed "../sample/nicknames.csv"
pub const walks_csv: Str = embed "../sample/walks.csv"

// This leaves out the walks, so that only routes join the stages.
pub fn sample() -> Network { network_files.parse(stages_csv, routes_csv, nicknames_csv) }

// The whole sample, and some more rows for each of its files.
pub fn sample_with(stages: Str = "", routes: Str = "", walks: Str = "") -> Network {
  network_files.parse(stages_csv + stages, routes_csv + routes, nicknames_csv, walks_csv + walks)
}

// Returns the replies to the messages, from a new desk that has first been sent those in `after`.
// It marks each refusal, so that a test sees which replies would set the exit code.
pub fn replies(network: Network, messages: [Str], after: [Str] = []) -> Text {
  var desk = Desk(network), lines = List<Text>()
  for message in after { _ = desk.reply(message) }
  for message in messages {
    reply = desk.reply(message)
    if reply.is_refusal { lines.push("REFUSED") }
    lines.extend(reply.lines)
  }

  lines.join("\n")
}

pub fn refused(reason: Str) -> Text { "REFUSED\n{reason}" }

// A refusal that leaves a question open.
pub fn still_asking(reason: Str, choice_count: Int) -> Text {
  refused("{reason}\n  Or answer with a number from 1 to {choice_count}.")
}

pub fn fits_several_of(choice_count: Int) -> Text {
  refused("That fits more than one choice. Please answer with a number from 1 to {choice_count}.")
}

pub const not_two_stages = "Please name two stages: from where, and to where?"
pub const no_question = "There's no question to answer. " + not_two_stages

pub fn pick(edit rng: Rng, texts: [Text]) -> Text { texts[rng.below(texts.size)] }

pub fn id_of(network: Network, code: Str) -> StageId {
  at = network.stages.find_where(stage => stage.code == code) else panic("no such stage")
  StageId.at(network.stages, at)
}

// A walk between two positions in a list of stages.
pub data Footpath { from: Int, to: Int, minutes: Int }

// Joins up to `count` different pairs of stages, by walks of at most `longest` minutes.
pub fn random_walks(edit rng: Rng, stage_count: Int, count: Int, longest: Int) -> List<Footpath> {
  var walks = List<Footpath>()
  for _ in 0..count {
    (from, to) = (rng.below(stage_count), rng.below(stage_count))
    if from != to and minutes_between(walks, from, to) is none {
      walks.push(Footpath { from, to, minutes: 1 + rng.below(longest) })
    }
  }

  walks
}

pub fn minutes_between(walks: [Footpath], a: Int, b: Int) -> Int? {
  walks.first_where(walk => [(a, b), (b, a)].has((walk.from, walk.to)))?.minutes
}

// Makes a network from positions in `stages`. Each route is named by its own position.
pub fn network_of(stages: [Stage], routes: [List<Int>], walks: [Footpath] = []) -> Network {
  var network = Network { stages: copy stages, routes: [] }
  for number, positions in routes {
    ids = positions.map(at => StageId.at(network.stages, at))
    network.routes.push(Route { name: "{number}", stages: ids })
  }

  network.walks = walks.map(walk => Walk {
    from: StageId.at(network.stages, walk.from),
    to: StageId.at(network.stages, walk.to),
    minutes: walk.minutes,
  })

  network
}

pub fn stages_named(names: [Str]) -> Network {
  network_of(names.map(name => Stage { code: name, name, neighborhood: none }), [])
}

pub fn readings_for(request: Str, vocabulary: Vocabulary) -> List<Reading> {
  readings.all(vocabulary, Message(vocabulary, clean_words(request)))
}

// Lists the distinct trips among the readings, by their stages' codes.
pub fn trips_of(readings: [Reading], network: Network) -> Text {
  trips = readings.map(reading => {
    "{network.stages[reading.origin.stage].code} > {network.stages[reading.destination.stage].code}"
  })

  Set.of(trips).keys().sorted().join(", ")
}

// A test with many requests passes the network's vocabulary, so that it's only made once.
pub fn best_trips(request: Str, network: Network, known: Vocabulary? = none) -> Text {
  vocabulary = known else Vocabulary.of(network)
  trips_of(ranking.best(vocabulary, readings_for(request, vocabulary)), network)
}

// The textbook table for the optimal string alignment distance.
pub fn plain_count(a: [Char], b: [Char]) -> Int {
  var cost = List.filled_by(a.size + 1, i => List.filled_by(b.size + 1, j => i + j))
  for i in 1..=a.size {
    for j in 1..=b.size {
      change = if a[i - 1] == b[j - 1] { 0 } else { 1 }
      cost[i][j] = min(min(cost[i - 1][j], cost[i][j - 1]) + 1, cost[i - 1][j - 1] + change)
      if i > 1 and j > 1 and a[i - 1] == b[j - 2] and a[i - 2] == b[j - 1] {
        cost[i][j] = min(cost[i][j], cost[i - 2][j - 2] + 1)
      }
    }
  }

  cost[a.size][b.size]
}

// Rides are compared by these fields, in this order.
pub data Effort {
  legs: Int = 0,
  minutes: Int = 0,
  unpreferred: Int = 0,
  stops: Int = 0,
  walks: Int = 0,
}

pub Effort is Ordered

// Returns the least effort from the origin to each stage that's within the limit. It keeps a way
// for every stage and every total of minutes, and tries each leg and walk until nothing improves.
pub fn least_costs(
  routes: [List<Int>],
  walks: [Footpath],
  preferred: [Size],
  origin: Int,
  limit: Int,
) -> Map<Int, Effort> {
  var ways = Map<(Int, Int), Effort>(), least = Map<Int, Effort>(), untried = Deque<(Int, Effort)>()
  untried.push_back((origin, Effort {}))
  while untried.pop_front() is some((stage, effort)) {
    if effort.minutes > limit { continue }
    if ways.get((stage, effort.minutes)) is some(known) and known <= effort { continue }
    ways[(stage, effort.minutes)] = effort
    least[stage] = min(effort, least.get(stage) else effort)

    for number, route in routes {
      unpreferred = effort.unpreferred + if preferred.has(number) { 0 } else { 1 }
      for i in 0..route.size {
        if route[i] != stage { continue }
        for j in i + 1..route.size {
          stops = effort.stops + j - i
          untried.push_back(
            (route[j], Effort { ..effort, legs: effort.legs + 1, unpreferred, stops })
          )
        }
      }
    }

    for walk in walks {
      walked = Effort { ..effort, minutes: effort.minutes + walk.minutes, walks: effort.walks + 1 }
      if walk.from == stage { untried.push_back((walk.to, walked)) }
      if walk.to == stage { untried.push_back((walk.from, walked)) }
    }
  }

  least
}
