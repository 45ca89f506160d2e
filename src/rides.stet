// Finds the rides from a stage that have the fewest matatus, within a limit on walking.
import ./network { Network, Route, StageId, Walk }

part proofs/rides

// One matatu's part of a ride. `route` is a position in the network's routes, and `boards_at` and
// `alights_at` are the positions of `from` and `to` in that route, which may pass a stage twice.
pub data Leg { route: Size, from: StageId, to: StageId, boards_at: Size, alights_at: Size }

pub type Step = leg(Leg) | walk(Walk)

pub fn Step.from(self) -> StageId {
  match self {
    :leg(leg) => leg.from
    :walk(walk) => walk.from
  }
}

pub fn Step.to(self) -> StageId {
  match self {
    :leg(leg) => leg.to
    :walk(walk) => walk.to
  }
}

pub type Ride = List<Step> where not it.is_empty()

pub fn origin_of(ride: Ride) -> StageId { ride[0].from() }
pub fn destination_of(ride: Ride) -> StageId { ride[ride.size - 1].to() }
pub fn matatus_of(ride: Ride) -> Int { ride.count(step => step is :leg(_)) }

pub fn minutes_of(ride: Ride) -> Int {
  ride.sum(step => if step is :walk(walk) { Int(walk.minutes) } else { 0 })
}

// The leg visits its two stages in that order on a listed route.
pub spec fn is_on_a_route(routes: [Route], leg: Leg) -> Bool {
  leg.route < routes.size
    and leg.boards_at < leg.alights_at < routes[leg.route].stages.size
    and routes[leg.route].stages[leg.boards_at] == leg.from
    and routes[leg.route].stages[leg.alights_at] == leg.to
}

pub spec fn is_listed(network: Network, step: Step) -> Bool {
  match step {
    :leg(leg) => is_on_a_route(network.routes, leg)
    :walk(walk) => {
      network.walks.has(walk) or network.walks.has(Walk { ..walk, from: walk.to, to: walk.from })
    }
  }
}

// A passenger who takes these steps in turn gets from `origin` to `destination`.
pub spec fn can_be_ridden(
  network: Network,
  steps: [Step],
  origin: StageId,
  destination: StageId,
) -> Bool {
  steps.size > 0
    and steps[0].from() == origin
    and steps[steps.size - 1].to() == destination
    and (every step in steps { is_listed(network, step) })
    and (every i in 1..steps.size { steps[i - 1].to() == steps[i].from() })
}

pub spec fn matatus_taken(steps: [Step]) -> Int { steps.count(step => step is :leg(_)) }

pub spec fn minutes_walked(steps: [Step]) -> Int { steps.sum(step => minutes_on_foot(step)) }

pub spec fn minutes_on_foot(step: Step) -> Int {
  if step is :walk(walk) { Int(walk.minutes) } else { 0 }
}

// The ride joins the two stages within the limit. No other that does has fewer matatus, or as many
// and less walking.
pub spec fn is_best(
  network: Network,
  ride: [Step],
  origin: StageId,
  destination: StageId,
  limit: Int,
) -> Bool {
  can_be_ridden(network, ride, origin, destination)
    and minutes_walked(ride) <= limit
    and every other: List<Step> {
      if can_be_ridden(network, other, origin, destination) and minutes_walked(other) <= limit {
        matatus_taken(ride) < matatus_taken(other)
          or (matatus_taken(ride) == matatus_taken(other)
            and minutes_walked(ride) <= minutes_walked(other))
      }
    }
}

pub spec fn are_joined_within(
  network: Network,
  origin: StageId,
  destination: StageId,
  limit: Int,
) -> Bool {
  any steps: List<Step> {
    can_be_ridden(network, steps, origin, destination) and minutes_walked(steps) <= limit
  }
}

pub spec fn are_joined(network: Network, origin: StageId, destination: StageId) -> Bool {
  any steps: List<Step> { can_be_ridden(network, steps, origin, destination) }
}

// There are minutes just if two different stages are joined. Some ride then walks for that long,
// and none walks less.
pub spec fn is_least_walking(
  network: Network,
  origin: StageId,
  destination: StageId,
  found: Int?,
) -> Bool {
  match found {
    some(minutes) => {
      origin != destination
        and are_joined_within(network, origin, destination, minutes)
        and not are_joined_within(network, origin, destination, minutes - 1)
    }
    none => origin == destination or not are_joined(network, origin, destination)
  }
}

// There's a ride just if two different stages are joined within the limit, and it's the best.
pub spec fn is_right_ride(
  network: Network,
  origin: StageId,
  destination: StageId,
  limit: Int,
  found: Ride?,
) -> Bool {
  match found {
    some(ride) => origin != destination and is_best(network, ride, origin, destination, limit)
    none => origin == destination or not are_joined_within(network, origin, destination, limit)
  }
}

// Returns the ride to each destination that has the fewest matatus, of those that walk for at most
// `limit` minutes. Ties go to the fewest minutes, then the most legs on `preferred` routes, then
// the fewest stops, and then the fewest walks. The origin itself gets no ride.
pub fn find(
  network: Network,
  origin: StageId,
  destinations: [StageId],
  limit: Int,
  preferred: [Size] = [],
) -> Map<StageId, Ride> {
  require limit >= 0
  claim every stage in destinations {
    is_right_ride(network, origin, stage, limit, result.get(stage))
  }

  walks = walks_by_stage(network)
  var search = Search(network, origin, limit), found = Map<StageId, Ride>()
  spec var rounds = 0
  spec start = search
  search.spread(network, walks)
  proof round_keeps_up(network, start, search, origin, rounds)

  // Each round takes one more matatu from where the last one arrived, and then walks on.
  loop {
    invariant search.is_sound(network) and search.starts_at(origin) and search.limit == limit
    invariant rounds >= 0
      and search.takes_at_most(rounds)
      and search.keeps_up(network, origin, rounds)
    invariant search.has_tried_walks(network) and search.has_tried_earlier_legs(network)
    invariant every stage, ride in found { is_right_ride(network, origin, stage, limit, ride) }
    invariant every stage in destinations {
      stage == origin or found.has(stage) or takes_at_least(network, origin, stage, limit, rounds)
    }

    for done, stage in destinations {
      invariant every one, ride in found { is_right_ride(network, origin, one, limit, ride) }
      invariant every one in destinations {
        one == origin or found.has(one) or takes_at_least(network, origin, one, limit, rounds)
      }

      invariant every one in destinations[..done] {
        one == origin or found.has(one) or search.minutes_to(one) is none
      }

      if stage != origin and not found.has(stage) and search.cheapest[Int(stage)] is some(at) {
        found[stage] = search.trace_back(network, at)
      }
    }

    if destinations.all(stage => stage == origin or found.has(stage)) { return found }
    if search.round_start == search.arrivals.size {
      proof nothing_is_missed(network, search, origin)
      return found
    }

    spec before = search
    spec rounds += 1
    search.start_round(network, preferred)
    search.spread(network, walks)
    proof round_keeps_up(network, before, search, origin, rounds)
  }
}

// Returns the fewest minutes that any ride to each destination walks, however many matatus it
// takes. The origin itself gets none.
pub fn least_walking(
  network: Network,
  origin: StageId,
  destinations: [StageId],
) -> Map<StageId, Int> {
  claim every stage in destinations { is_least_walking(network, origin, stage, result.get(stage)) }

  // Changes cost nothing here, so a leg is as good as its stops one at a time.
  var search = Search(network, origin, limit: none)
  search.spread(network, with_stops(network, walks_by_stage(network)))
  proof stops_make_legs(network, search)
  proof nothing_is_missed(network, search, origin)

  var found = Map<StageId, Int>()
  for done, stage in destinations {
    invariant every one, minutes in found { is_least_walking(network, origin, one, minutes) }
    invariant every one in destinations[..done] {
      one == origin or found.has(one) or search.minutes_to(one) is none
    }

    if stage != origin and search.cheapest[Int(stage)] is some(at) {
      proof arrival_is_a_ride(network, search, at)
      found[stage] = search.arrivals[at].cost.minutes
    }
  }

  found
}

// Item n has the walks that start at stage n.
fn walks_by_stage(network: Network) -> List<List<Step>> {
  claim are_by_stage(network, result) and are_all_walks(result) and has_every_walk(network, result)

  var steps = List.filled(network.stages.size, List<Step>())
  for walk in network.walks {
    add_step(edit steps, :walk(walk))
    add_step(edit steps, :walk(Walk { ..walk, from: walk.to, to: walk.from }))
  }

  steps
}

// Adds each leg that goes one stop.
fn with_stops(network: Network, take walks: List<List<Step>>) -> List<List<Step>> {
  proved require are_by_stage(network, walks) and has_every_walk(network, walks)
  claim are_by_stage(network, result) and has_every_walk(network, result)
  claim every leg: Leg {
    if is_one_stop(network, leg) { has_step(result, :leg(leg)) }
  }

  var steps = walks
  for route, Route { stages, .. } in network.routes {
    for at in 1..stages.size {
      invariant are_by_stage(network, steps) and has_every_walk(network, steps)
      invariant every leg: Leg {
        if is_one_stop(network, leg)
            and (leg.route < route or (leg.route == route and leg.alights_at < at)) {
          has_step(steps, :leg(leg))
        }
      }

      stop = Leg { route, from: stages[at - 1], to: stages[at], boards_at: at - 1, alights_at: at }
      add_step(edit steps, :leg(stop))
    }
  }

  steps
}

fn add_step(edit steps_by_stage: [List<Step>], step: Step) {
  claim has_step(steps_by_stage, step)
  claim every at, steps in steps_by_stage {
    every other: Step {
      steps.has(other)
        == ((old steps_by_stage)[at].has(other) or (other == step and at == Int(step.from())))
    }
  }

  steps_by_stage[Int(step.from())].push(step)
}

// Ways to a stage are compared by these fields, in this order. The rounds are what puts the fewest
// matatus first. A way with more of them is still kept if it walks less, since only it may leave
// enough of the limit for the rest of the ride.
data Cost {
  minutes: Int = 0,
  legs: Int = 0,
  unpreferred_legs: Int = 0,
  stops: Int = 0,
  walks: Int = 0,
}

Cost is Ordered

// A way to a stage. `previous` is where the way to the start of its last step is in the arrivals.
data Arrival { stage: StageId, cost: Cost, last_step: Step?, previous: Size }

// The origin is the first arrival. None is ever replaced, since later ones may go on from it.
type Search {
  limit: Int?,
  arrivals: List<Arrival>,
  cheapest: List<Size?>,  // the position of each stage's cheapest arrival
  round_start: Size = 0,  // the position of the latest round's first one
}

fn Search.new(network: Network, origin: StageId, limit: Int?) -> Search {
  require (limit else 0) >= 0
  claim result.is_sound(network) and result.starts_at(origin) and result.takes_at_most(0)
  claim result.limit == limit and result.round_start == 0

  var cheapest = List<Size?>.filled(network.stages.size, none)
  cheapest[Int(origin)] = 0
  arrival = Arrival { stage: origin, cost: Cost {}, last_step: none, previous: 0 }
  Search { limit, arrivals: [arrival], cheapest }
}

// Records the step from an earlier arrival, or returns false if its end already has as cheap a way.
fn Search.offer(edit self, network: Network, previous: Size, step: Step, cost: Cost) -> Bool {
  proved require @is_sound(network) and @may_follow(network, previous, step, cost)
  claim @is_sound(network) and @extends(old self) and @reaches(step.to(), cost.minutes)
  claim if result {
    @arrivals == old @arrivals + [Arrival { stage: step.to(), cost, last_step: step, previous }]
      and every stage: StageId {
        @cheapest_at(stage)
          == if stage == step.to() { old @arrivals.size } else { (old self).cheapest_at(stage) }
      }
  } else {
    identical(self, old self)
  }

  stage = step.to()
  if @cheapest[Int(stage)] is some(at) and @arrivals[at].cost <= cost { return false }

  @cheapest[Int(stage)] = @arrivals.size
  @arrivals.push(Arrival { stage, cost, last_step: step, previous })
  true
}

// Takes every matatu from the stages where the last round found a cheaper arrival.
fn Search.start_round(edit self, network: Network, preferred: [Size]) {
  proved require @is_sound(network) and @has_tried_earlier_legs(network)
  claim @is_sound(network) and @rode_on_from(network, old self)
  claim @round_start == old @arrivals.size
    and @extends(Search { ..old self, round_start: @round_start })
  claim every rounds: Int {
    if (old self).takes_at_most(rounds) { @takes_at_most(rounds + 1) }
  }

  waiting = @cheapest.map(at => if (try at) >= @round_start { at } else { none })
  @round_start = @arrivals.size
  spec start = self
  for route in 0..network.routes.size {
    invariant @is_sound(network) and @extends(start) and @has_one_step_in_round()

    @ride_along(network, route, preferred.has(route), waiting)
  }
}

// Boards the route at each stage that has a `waiting` arrival, and records each cheaper one.
fn Search.ride_along(
  edit self,
  network: Network,
  route: Size,
  is_preferred: Bool,
  waiting: [Size?],
) {
  proved require @is_sound(network) and @are_waiting(waiting) and @has_one_step_in_round()
  claim @is_sound(network) and @extends(old self) and @has_one_step_in_round()
  claim every leg: Leg {
    if is_on_a_route(network.routes, leg) and leg.route == route { @has_tried_leg(leg, waiting) }
  }

  stages = network.routes[route].stages
  var boards_at: Size = 0, previous: Size = 0, aboard: Cost? = none
  for at, stage in stages {
    invariant if aboard is some(cost) {
      boards_at < at
        and waiting.get(Int(stages[boards_at])) == some(some(previous))
        and cost.legs == @arrivals[previous].cost.legs + 1
        and cost.minutes == @arrivals[previous].cost.minutes
    }

    invariant every i in 0..at {
      if (old self).minutes_waited(waiting, stages[i]) is some(minutes) {
        aboard is some(cost)
          and cost.minutes <= minutes
          and every j in i + 1..at { @reaches(stages[j], minutes) }
      }
    }

    if edit aboard is some(cost) {
      cost.stops += 1
      leg = Leg { route, from: stages[boards_at], to: stage, boards_at, alights_at: at }
      _ = @offer(network, previous, :leg(leg), cost)
    }

    if waiting[Int(stage)] is some(arrival) {
      var boarded = copy @arrivals[arrival].cost
      boarded.legs += 1
      if not is_preferred { boarded.unpreferred_legs += 1 }
      if is_cheaper(boarded, aboard) { (boards_at, previous, aboard) = (at, arrival, copy boarded) }
    }
  }
}

fn is_cheaper(cost: Cost, best: Cost?) -> Bool {
  if best is some(known) { cost < known } else { true }
}

// Goes on from this round's arrivals, by as many of the steps in a row as the limit allows. This is
// Dijkstra's method. Its ties go by stage, and not by the order of arrival, so that two readings of
// one trip can't get different rides that read the same.
fn Search.spread(edit self, network: Network, steps_by_stage: [List<Step>]) {
  proved require @is_sound(network) and are_by_stage(network, steps_by_stage)
  proved require every stage: StageId {
    if @cheapest_at(stage) is some(at) and at < @round_start { @has_left(stage, steps_by_stage) }
  }

  claim @is_sound(network) and @extends(old self)
  claim every step: Step {
    if has_step(steps_by_stage, step) { @has_tried(step) }
  }

  claim every rounds: Int {
    if are_all_walks(steps_by_stage) and (old self).takes_at_most(rounds) { @takes_at_most(rounds) }
  }

  var queue = Heap<(Cost, StageId)>()
  for at in @round_start..@arrivals.size {
    invariant every stage: StageId {
      if @cheapest_at(stage) is some(done) and done < at {
        @has_left(stage, steps_by_stage) or @is_queued(stage, queue.items())
      }
    }

    Arrival { stage, cost, .. } = @arrivals[at]
    if @cheapest[Int(stage)] == at and not steps_by_stage[Int(stage)].is_empty() {
      queue.push((cost, stage), (a, b) => a < b)
    }
  }

  while queue.pop((a, b) => a < b) is some((cost, stage)) {
    invariant every one: StageId {
      @has_left(one, steps_by_stage) or @is_queued(one, queue.items())
    }

    at = @cheapest[Int(stage)] else panic("only a stage that was reached is queued")
    if @arrivals[at].cost != cost { continue }

    for done, step in steps_by_stage[Int(stage)] {
      invariant @is_sound(network) and @extends(old self)
      invariant at < @arrivals.size and @arrivals[at].stage == stage and @arrivals[at].cost == cost
      invariant every one: StageId {
        @has_left(one, steps_by_stage) or @is_queued(one, queue.items()) or @cheapest_at(one) == at
      }

      invariant every one in steps_by_stage[Int(stage)][..done] { @is_beaten(one, cost.minutes) }

      next = cost.after(step)
      if @limit is some(most) and next.minutes > most { continue }
      if @offer(network, at, step, next) { queue.push((next, step.to()), (a, b) => a < b) }
    }
  }
}

fn Cost.after(self, step: Step) -> Cost {
  match step {
    :leg(_) => Cost { ..self, legs: @legs + 1 }
    :walk(walk) => Cost { ..self, minutes: @minutes + walk.minutes, walks: @walks + 1 }
  }
}

fn Search.trace_back(self, network: Network, last: Size) -> Ride {
  proved require @is_sound(network) and last < @arrivals.size
  claim can_be_ridden(network, result, @arrivals[0].stage, @arrivals[last].stage)
  claim minutes_walked(result) == @arrivals[last].cost.minutes
  claim matatus_taken(result) == @arrivals[last].cost.legs

  var steps = List<Step>(), at = last
  while @arrivals[at].last_step is some(step) {
    invariant at < @arrivals.size
      and leads(network, steps, @arrivals[at].stage, @arrivals[last].stage)
    invariant minutes_walked(steps) + @arrivals[at].cost.minutes == @arrivals[last].cost.minutes

    steps.insert(0, step)
    at = @arrivals[at].previous
  }

  steps
}
