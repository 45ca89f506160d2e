// Compares what the desk prints with a plain model of the spec, on small random networks in which
// names are often shared, one letter apart, or the same but for a number.
import random { Rng }
import ./desk { Desk }
import ./helpers { Footpath, minutes_between, network_of, pick, random_walks }
import ./network { Stage }

const names: List<Text> = ["karen", "karan", "ngara", "total"]
const all_names: List<Text> = names + ["karen 1", "total 1"]
const neighborhoods: List<Text> = ["eastleigh", "lavington", "umoja"]
const spellings: List<Text> = names + ["karin", "ngar", "ttoal"]

table one_typo_from(typed: Str) -> List<Text> {
  "karen"                => ["karan"]
  "karan"                => ["karen"]
  "karin"                => ["karen", "karan"]
  "ngar"                 => ["ngara"]
  "ttoal"                => ["total"]
  "karan 1" or "karin 1" => ["karen 1"]
  "ttoal 1"              => ["total 1"]
  else                   => []
}

data World { stages: List<Stage>, routes: List<List<Int>>, walks: List<Footpath> }
data Place { name: Text, number: Int?, neighborhood: Text? }

// No two stages share both a name and a neighborhood, so a printed label says which one is meant.
fn random_world(edit rng: Rng) -> World {
  var stages = List<Stage>()
  for neighborhood in neighborhoods {
    for name in all_names {
      nicknames: List<Text> = if rng.below(6) == 0 { [pick(edit rng, all_names)] } else { [] }
      if name == "total" or rng.below(3) == 0 {
        stages.push(Stage { code: "{name} ({neighborhood})", name, neighborhood, nicknames })
      }
    }
  }

  routes = List.filled_by(
    2 + rng.below(4),
    _ => List.filled_by(2 + rng.below(3), _ => rng.below(stages.size)),
  )
  walks = random_walks(edit rng, stages.size, rng.below(2) * rng.below(12), longest: 15)
  World { stages, routes, walks }
}

fn random_place(edit rng: Rng) -> Place {
  neighborhood: Text? = if rng.below(3) == 0 { pick(edit rng, neighborhoods) } else { none }
  number: Int? = if rng.below(3) == 0 { rng.below(2) } else { none }
  Place { name: pick(edit rng, spellings), number, neighborhood }
}

fn Place.with_number(self) -> Text {
  if @number is some(number) { "{@name} {number}" } else { @name }
}

fn Place.typed(self) -> Text { "{@with_number()} {@neighborhood else ""}" }

fn World.called(self, name: Str) -> List<Int> {
  List
    .filled_by(@stages.size, at => at)
    .filter(at => @stages[at].name == name or @stages[at].nicknames.has(name))
}

fn World.candidates(self, typed: Str) -> List<Int> {
  exact = @called(typed)
  if exact.is_empty() { one_typo_from(typed).flat_map(name => @called(name)) } else { exact }
}

fn World.typos_needed(self, typed: Str) -> Int {
  if @called(typed).is_empty() { 1 } else { 0 }
}

// A number is a route, unless a name has it and needs no more typos than the name without it.
fn World.route_in(self, place: Place) -> Int? {
  is_in_name = not @candidates(place.with_number()).is_empty()
    and @typos_needed(place.with_number()) <= @typos_needed(place.name)
  if is_in_name { none } else { place.number }
}

fn World.likeliest(self, place: Place, routes: [Int]) -> List<Int> {
  candidates = @candidates(if @route_in(place) is none { place.with_number() } else { place.name })
  most = candidates.map(stage => @hints_met(stage, place, routes)).max()
  candidates.filter(stage => @hints_met(stage, place, routes) == most)
}

// A neighborhood outranks a route.
fn World.hints_met(self, stage: Int, place: Place, routes: [Int]) -> (Bool, Bool) {
  (
    @stages[stage].neighborhood == place.neighborhood,
    routes.any(number => @routes[number].has(stage)),
  )
}

fn goes(route: [Int], from: Int, to: Int) -> Bool {
  route.find(from) is some(at) and route[at + 1..].has(to)
}

// Returns none if no ride goes between two different stages.
fn World.least_walking(self, from: Int, to: Int) -> Int? {
  var least = Map.of_pairs([(from, 0)])
  for _ in @stages {
    for stage in least.keys() {
      for next in 0..@stages.size {
        is_served = @routes.any(route => goes(route, stage, next))
        minutes = (if is_served { 0 } else { minutes_between(@walks, stage, next) }) else continue
        total = least[stage] + minutes
        least[next] = min(total, least.get(next) else total)
      }
    }
  }

  if from == to { none } else { least.get(to) }
}

fn World.why_not(self, from: Int, to: Int) -> Text {
  trip = "{@stages[from].code} to {@stages[to].code}"
  if from == to { return "You're already at {@stages[from].code}." }
  minutes = @least_walking(from, to) else return "No listed routes go from {trip}."
  "{trip} needs {minutes} min of walking. To allow that, ask with \"walk {minutes} min\"."
}

// Reads "A to B, anything".
fn World.ends_of(self, line: Str) -> (Int, Int) {
  ends = line.cut(',').0.split_text(" to ").map(label => {
    @stages.find_where(stage => stage.code == label) else panic("no stage has that label")
  })

  (ends[0], ends[1])
}

// Choices are listed by these fields, in this order.
data Followed { matatus: Int = 0, minutes: Int = 0, origin: Int, destination: Int }

Followed is Ordered

// Follows a printed ride as a passenger would, and checks what its first line says of it.
fn World.follow(self, lines: [Text]) -> Followed {
  (origin, destination) = @ends_of(lines[0])
  var here = origin, ride = Followed { origin, destination }
  for line in lines[1..] {
    if line.strip_prefix("  Walk from ") is some(rest) {
      (from, to) = @ends_of(rest)
      minutes = minutes_between(@walks, from, to) else panic("only listed walks are taken")
      expect from == here and rest.ends_with(", {minutes} min")
      ride.minutes += minutes
      here = to
      continue
    }

    (sign, some(rest)) = line.cut_text(": ") else panic("a leg has a colon")
    route = sign.words().get(2)?.to_int() else panic("a leg names its route")
    (from, to) = @ends_of(rest)
    expect from == here and goes(@routes[route], from, to)
    ride.matatus += 1
    here = to
  }

  var summary: List<Text> = match ride.matatus {
    0 => []
    1 => ["direct"]
    2 => ["1 change"]
    else => ["{ride.matatus - 1} changes"]
  }

  if ride.minutes > 0 { summary.push("{ride.minutes} min walk") }
  expect here == destination and lines[0].cut_text(", ").1 == summary.join(", ")
  ride
}

// Returns the ride that's printed, or each one that an answer leads to.
fn World.rides_offered(self, edit desk: Desk, request: Str) -> List<Followed> {
  reply = desk.reply(request)
  if reply.is_refusal { return [] }
  if not reply.lines[0].starts_with("Which") { return [@follow(reply.lines)] }

  expect reply.lines.size > 2
  List.filled_by(reply.lines.size - 1, at => @follow(desk.reply("{at + 1}").lines))
}

test "the desk offers just the trips that the model does, and each can be ridden" (seed: u32) {
  var rng = random.new(seed)
  world = random_world(edit rng)
  var desk = Desk(network_of(world.stages, world.routes, world.walks))
  for _ in 0..20 {
    (from, to) = (random_place(edit rng), random_place(edit rng))
    route: Int? = if rng.below(3) == 0 { rng.below(2) } else { none }
    trip = if rng.below(2) == 0 {
      "{from.typed()} to {to.typed()}"
    } else {
      "{to.typed()} from {from.typed()}"
    }

    on_route = if route is some(number) { "{trip} on {number}" } else { trip }
    limit = if rng.below(2) == 0 { 20 } else { rng.below(40) }
    request = if limit == 20 { on_route } else { "{on_route} walk {limit} min" }

    routes = [route, world.route_in(from), world.route_in(to)].filter_map(number => number)
    var expected = Set<(Int, Int)>(), reasons = Set<Text>()
    for origin in world.likeliest(from, routes) {
      for destination in world.likeliest(to, routes) {
        if world.least_walking(origin, destination) is some(minutes) and minutes <= limit {
          expected.add((origin, destination))
        } else {
          reasons.add(world.why_not(origin, destination))
        }
      }
    }

    offered = world.rides_offered(edit desk, request)
    expect offered.map(ride => (ride.origin, ride.destination)).sorted() == expected.keys().sorted()
    expect offered.is_sorted() and offered.all(ride => ride.minutes <= limit)

    if expected.is_empty() and not reasons.is_empty() {
      [said] = desk.reply(request).lines else panic("a refusal for no ride is one line")
      expect reasons.all(reason => said.contains(reason))
      expect said.size == reasons.keys().join(" ").size
    }
  }
}
