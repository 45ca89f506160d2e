// Finds the ride between two stages that has the fewest matatus, within a limit on walking.
import ./network { Network, Route, StageId, Walk }

// One matatu's part of a ride. `route` is a position in the network's routes, and `boards_at` and
// `alights_at` are the positions of `from` and `to` in that route, which may pass a stage twice.
pub data Leg { route: Size, from: StageId, to: StageId, boards_at: Size, alights_at: Size }

pub type Step = leg(Leg) | walk(Walk)

pub fn Step.from(self) -> StageId {
  match self {
    :leg(leg) => leg.from
    :walk(walk) => walk.from
  }
}

pub fn Step.to(self) -> StageId {
  match self {
    :leg(leg) => leg.to
    :walk(walk) => walk.to
  }
}

pub type Ride = List<Step> where not it.is_empty()

pub fn origin_of(ride: Ride) -> StageId { ride[0].from() }
pub fn destination_of(ride: Ride) -> StageId { ride[ride.size - 1].to() }
pub fn matatus_of(ride: Ride) -> Int { ride.count(step => step is :leg(_)) }

pub fn minutes_of(ride: Ride) -> Int {
  ride.sum(step => if step is :walk(walk) { Int(walk.minutes) } else { 0 })
}

// The leg visits its two stages in that order on a listed route.
pub spec fn is_on_a_route(routes: [Route], leg: Leg) -> Bool {
  leg.route < routes.size
    and leg.boards_at < leg.alights_at < routes[leg.route].stages.size
    and routes[leg.route].stages[leg.boards_at] == leg.from
    and routes[leg.route].stages[leg.alights_at] == leg.to
}

pub spec fn is_listed(network: Network, step: Step) -> Bool {
  match step {
    :leg(leg) => is_on_a_route(network.routes, leg)
    :walk(walk) => {
      network.walks.has(walk) or network.walks.has(Walk { ..walk, from: walk.to, to: walk.from })
    }
  }
}

// A passenger who takes these steps in turn gets from `origin` to `destination`.
pub spec fn can_be_ridden(
  network: Network,
  steps: [Step],
  origin: StageId,
  destination: StageId,
) -> Bool {
  steps.size > 0
    and steps[0].from() == origin
    and steps[steps.size - 1].to() == destination
    and (every step in steps { is_listed(network, step) })
    and (every i in 1..steps.size { steps[i - 1].to() == steps[i].from() })
}

pub spec fn matatus_taken(steps: [Step]) -> Int { steps.count(step => step is :leg(_)) }

pub spec fn minutes_walked(steps: [Step]) -> Int {
  steps.sum(step => if step is :walk(walk) { Int(walk.minutes) } else { 0 })
}

// The ride joins the two stages within the limit. No other that does has fewer matatus, or as many
// and less walking.
pub spec fn is_best(
  network: Network,
  ride: [Step],
  origin: StageId,
  destination: StageId,
  limit: Int,
) -> Bool {
  can_be_ridden(network, ride, origin, destination)
    and minutes_walked(ride) <= limit
    and every other: List<Step> {
      if can_be_ridden(network, other, origin, destination) and minutes_walked(other) <= limit {
        matatus_taken(ride) < matatus_taken(other)
          or (matatus_taken(ride) == matatus_taken(other)
            and minutes_walked(ride) <= minutes_walked(other))
      }
    }
}

pub spec fn are_joined_within(
  network: Network,
  origin: StageId,
  destination: StageId,
  limit: Int,
) -> Bool {
  any steps: List<Step> {
    can_be_ridden(network, steps, origin, destination) and minutes_walked(steps) <= limit
  }
}

pub spec fn are_joined(network: Network, origin: StageId, destination: StageId) -> Bool {
  any steps: List<Step> { can_be_ridden(network, steps, origin, destination) }
}

// There are minutes just if two different stages are joined. Some ride then walks for that long,
// and none walks less.
pub spec fn is_least_walking(
  network: Network,
  origin: StageId,
  destination: StageId,
  found: Int?,
) -> Bool {
  match found {
    some(minutes) => {
      origin != destination
        and are_joined_within(network, origin, destination, minutes)
        and not are_joined_within(network, origin, destination, minutes - 1)
    }
    none => origin == destination or not are_joined(network, origin, destination)
  }
}

// There's a ride just if two different stages are joined within the limit, and it's the best.
pub spec fn is_right_ride(
  network: Network,
  origin: StageId,
  destination: StageId,
  limit: Int,
  found: Ride?,
) -> Bool {
  match found {
    some(ride) => origin != destination and is_best(network, ride, origin, destination, limit)
    none => origin == destination or not are_joined_within(network, origin, destination, limit)
  }
}

// Returns the ride to each destination that has the fewest matatus, of those that walk for at most
// `limit` minutes. Ties go to the fewest minutes, then the most legs on `preferred` routes, then
// the fewest stops, and then the fewest walks. The origin itself gets no ride.
pub fn find(
  network: Network,
  origin: StageId,
  destinations: [StageId],
  limit: Int,
  preferred: [Size] = [],
) -> Map<StageId, Ride> {
  require limit >= 0
  claim every stage in destinations {
    is_right_ride(network, origin, stage, limit, result.get(stage))
  }

  walks = walks_by_stage(network)
  var search = Search(network, origin), round_start: Size = 0, found = Map<StageId, Ride>()

  // Each round ends with its walks, and the next takes one more matatu from where it arrived.
  loop {
    search.spread(walks, limit, round_start)
    for stage in destinations {
      if stage != origin and not found.has(stage) and search.cheapest[Int(stage)] is some(at) {
        found[stage] = search.trace_back(at)
      }
    }

    is_stuck = round_start == search.arrivals.size
    if is_stuck or destinations.all(stage => stage == origin or found.has(stage)) { return found }

    waiting = search.cheapest.map(at => if (try at) >= round_start { at } else { none })
    round_start = search.arrivals.size
    for route in 0..network.routes.size {
      search.ride_along(network, route, preferred.has(route), waiting)
    }
  }
}

// Returns the fewest minutes that any ride to each destination walks, however many matatus it
// takes. The origin itself gets none.
pub fn least_walking(
  network: Network,
  origin: StageId,
  destinations: [StageId],
) -> Map<StageId, Int> {
  claim every stage in destinations { is_least_walking(network, origin, stage, result.get(stage)) }

  // Changes cost nothing here, so a leg is as good as its stops one at a time.
  var steps = walks_by_stage(network)
  for route, Route { stages, .. } in network.routes {
    for at in 1..stages.size {
      leg = Leg { route, from: stages[at - 1], to: stages[at], boards_at: at - 1, alights_at: at }
      steps[Int(leg.from)].push(:leg(leg))
    }
  }

  var search = Search(network, origin)
  search.spread(steps, limit: none, start: 0)

  var found = Map<StageId, Int>()
  for stage in destinations {
    if stage != origin and search.cheapest[Int(stage)] is some(at) {
      found[stage] = search.arrivals[at].cost.minutes
    }
  }

  found
}

// Item n has the walks that start at stage n.
fn walks_by_stage(network: Network) -> List<List<Step>> {
  var steps = List.filled(network.stages.size, List<Step>())
  for walk in network.walks {
    steps[Int(walk.from)].push(:walk(walk))
    steps[Int(walk.to)].push(:walk(Walk { ..walk, from: walk.to, to: walk.from }))
  }

  steps
}

// Ways to a stage are compared by these fields, in this order. The rounds are what puts the fewest
// matatus first. A way with more of them is still kept if it walks less, since only it may leave
// enough of the limit for the rest of the ride.
data Cost {
  minutes: Int = 0,
  legs: Int = 0,
  unpreferred_legs: Int = 0,
  stops: Int = 0,
  walks: Int = 0,
}

Cost is Ordered

// A way to a stage. `previous` is where the way to the start of its last step is in the arrivals.
data Arrival { stage: StageId, cost: Cost, last_step: Step?, previous: Size }

// The origin is the first arrival. None is ever replaced, since later ones may go on from it.
// `cheapest` has the position of each stage's cheapest one.
type Search { arrivals: List<Arrival>, cheapest: List<Size?> }

fn Search.new(network: Network, origin: StageId) -> Search {
  var cheapest = List<Size?>.filled(network.stages.size, none)
  cheapest[Int(origin)] = 0
  Search {
    arrivals: [Arrival { stage: origin, cost: Cost {}, last_step: none, previous: 0 }],
    cheapest,
  }
}

fn Search.is_improved_by(self, stage: StageId, cost: Cost) -> Bool {
  if @cheapest[Int(stage)] is some(at) { cost < @arrivals[at].cost } else { true }
}

fn Search.arrive(edit self, previous: Size, step: Step, cost: Cost) {
  @cheapest[Int(step.to())] = @arrivals.size
  @arrivals.push(Arrival { stage: step.to(), cost, last_step: step, previous })
}

// Boards the route at each stage that has a `waiting` arrival, and records each cheaper one.
fn Search.ride_along(
  edit self,
  network: Network,
  route: Size,
  is_preferred: Bool,
  waiting: [Size?],
) {
  stages = network.routes[route].stages
  var boards_at: Size = 0, previous: Size = 0, aboard: Cost? = none
  for at, stage in stages {
    if edit aboard is some(cost) {
      cost.stops += 1
      if @is_improved_by(stage, cost) {
        leg = Leg { route, from: stages[boards_at], to: stage, boards_at, alights_at: at }
        @arrive(previous, :leg(leg), cost)
      }
    }

    if waiting[Int(stage)] is some(arrival) {
      var boarded = copy @arrivals[arrival].cost
      boarded.legs += 1
      if not is_preferred { boarded.unpreferred_legs += 1 }
      if is_cheaper(boarded, aboard) { (boards_at, previous, aboard) = (at, arrival, copy boarded) }
    }
  }
}

fn is_cheaper(cost: Cost, best: Cost?) -> Bool {
  if best is some(known) { cost < known } else { true }
}

// Goes on from the arrivals since `start`, by as many of the steps in a row as the limit allows.
// This is Dijkstra's method. Its ties go by stage, and not by the order of arrival, so that two
// readings of one trip can't get different rides that read the same.
fn Search.spread(edit self, steps_by_stage: [List<Step>], limit: Int?, start: Size) {
  var queue = Heap<(Cost, StageId)>()
  for at in start..@arrivals.size {
    Arrival { stage, cost, .. } = @arrivals[at]
    if @cheapest[Int(stage)] == at and not steps_by_stage[Int(stage)].is_empty() {
      queue.push((cost, stage), (a, b) => a < b)
    }
  }

  while queue.pop((a, b) => a < b) is some((cost, stage)) {
    at = @cheapest[Int(stage)] else panic("only a stage that was reached is queued")
    if @arrivals[at].cost != cost { continue }

    for step in steps_by_stage[Int(stage)] {
      next = cost.after(step)
      if limit is some(most) and next.minutes > most { continue }
      if @is_improved_by(step.to(), next) {
        @arrive(at, step, next)
        queue.push((next, step.to()), (a, b) => a < b)
      }
    }
  }
}

fn Cost.after(self, step: Step) -> Cost {
  match step {
    :leg(_) => Cost { ..self, legs: @legs + 1 }
    :walk(walk) => Cost { ..self, minutes: @minutes + walk.minutes, walks: @walks + 1 }
  }
}

fn Search.trace_back(self, last: Size) -> Ride {
  var steps = List<Step>(), at = last
  while @arrivals[at].last_step is some(step) {
    steps.insert(0, step)
    at = @arrivals[at].previous
  }

  steps
}
