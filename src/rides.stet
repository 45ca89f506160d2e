// Finds the ride between two stages that has the fewest changes.
import ./network { Network, Route, StageId }

part proofs/rides

// One matatu's part of a ride. `route` is a position in the network's routes, and `boards_at` and
// `alights_at` are the positions of `from` and `to` in that route, which may pass a stage twice.
pub data Leg { route: Size, from: StageId, to: StageId, boards_at: Size, alights_at: Size }

pub type Ride = List<Leg> where not it.is_empty()

pub fn origin_of(ride: Ride) -> StageId { ride[0].from }
pub fn destination_of(ride: Ride) -> StageId { ride[ride.size - 1].to }

// The leg visits its two stages in that order on a listed route.
pub spec fn is_listed(routes: [Route], leg: Leg) -> Bool {
  leg.route < routes.size
    and leg.boards_at < leg.alights_at < routes[leg.route].stages.size
    and routes[leg.route].stages[leg.boards_at] == leg.from
    and routes[leg.route].stages[leg.alights_at] == leg.to
}

// A passenger who takes these legs in turn gets from `origin` to `destination` without walking.
pub spec fn can_be_ridden(
  routes: [Route],
  legs: [Leg],
  origin: StageId,
  destination: StageId,
) -> Bool {
  legs.size > 0
    and legs[0].from == origin
    and legs[legs.size - 1].to == destination
    and (every leg in legs { is_listed(routes, leg) })
    and (every i in 1..legs.size { legs[i - 1].to == legs[i].from })
}

// No ride between the two stages has fewer legs than this.
pub spec fn takes_at_least(
  routes: [Route],
  origin: StageId,
  destination: StageId,
  leg_count: Int,
) -> Bool {
  every legs: List<Leg> {
    if can_be_ridden(routes, legs, origin, destination) { legs.size >= leg_count }
  }
}

pub spec fn are_joined(routes: [Route], origin: StageId, destination: StageId) -> Bool {
  any legs: List<Leg> { can_be_ridden(routes, legs, origin, destination) }
}

// Rides are compared by these fields, in this order.
data Cost { legs: Int, unpreferred_legs: Int = 0, stops: Int }

Cost is Ordered

// The cheapest known way to a stage. The origin's has no leg.
data Arrival { cost: Cost, last_leg: Leg? }

// Returns the ride with the fewest changes. Ties go to the one with the most legs on `preferred`
// routes, and then to the fewest stops. Returns none if no routes join the two stages, or if
// they're the same stage.
pub fn find(
  network: Network,
  origin: StageId,
  destination: StageId,
  preferred: [Size] = [],
) -> Ride? {
  claim if result is some(ride) { can_be_ridden(network.routes, ride, origin, destination) }
  claim if result is some(ride) {
    takes_at_least(network.routes, origin, destination, ride.size)
  }

  claim (result is not none)
    == (origin != destination and are_joined(network.routes, origin, destination))

  if origin == destination { return none }

  var arrivals = List<Arrival?>.filled(network.stages.size, none), legs_taken = 0
  arrivals[Int(origin)] = Arrival { cost: Cost { legs: 0, stops: 0 }, last_leg: none }

  // Each round reaches the stages that take one more leg.
  while arrivals[Int(destination)] is none {
    invariant are_sound(network.routes, arrivals) and legs_to(arrivals, origin) == 0

    // Only the stages that the last round reached have legs left to try.
    invariant take_at_most(arrivals, legs_taken)
      and are_explored(network.routes, arrivals, legs_taken)

    if not arrivals.any(arrival => arrival?.cost.legs == legs_taken) {
      proof nothing_else_is_joined(network.routes, arrivals, origin, destination, legs_taken)
      return none
    }

    for route in 0..network.routes.size {
      invariant are_explored(network.routes, arrivals, legs_taken)
      invariant every leg: Leg {
        if is_listed(network.routes, leg) and leg.route < route {
          is_tried(arrivals, leg, legs_taken)
        }
      }

      ride_along(network.routes, route, preferred.has(route), legs_taken, edit arrivals)
    }

    legs_taken += 1
  }

  proof no_ride_is_shorter(network.routes, arrivals, origin, destination, legs_taken)
  trace_back(network.routes, arrivals, origin, destination)
}

// Boards the route at the stages that take `legs_taken` legs, and records each cheaper arrival.
fn ride_along(
  routes: [Route],
  route: Size,
  is_preferred: Bool,
  legs_taken: Int,
  edit arrivals: [Arrival?],
) {
  proved require are_sound(routes, arrivals) and take_at_most(arrivals, legs_taken + 1)
  claim are_sound(routes, arrivals) and extends(arrivals, old arrivals, legs_taken + 1)
  claim every leg: Leg {
    if is_listed(routes, leg) and leg.route == route { is_tried(arrivals, leg, legs_taken) }
  }

  stages = routes[route].stages
  var boards_at: Size = 0, aboard: Cost? = none
  for at, stage in stages {
    invariant are_sound(routes, arrivals) and extends(arrivals, old arrivals, legs_taken + 1)
    invariant if aboard is some(cost) {
      boards_at < at
        and legs_to(arrivals, stages[boards_at]) == legs_taken
        and cost.legs == legs_taken + 1
    }

    invariant every i in 0..at {
      if legs_to(old arrivals, stages[i]) == legs_taken {
        aboard is not none and every j in i + 1..at { legs_to(arrivals, stages[j]) is not none }
      }
    }

    if edit aboard is some(cost) {
      cost.stops += 1
      if is_cheaper(cost, arrivals[Int(stage)]?.cost) {
        leg = Leg { route, from: stages[boards_at], to: stage, boards_at, alights_at: at }
        arrivals[Int(stage)] = Arrival { cost, last_leg: leg }
      }
    }

    if arrivals[Int(stage)] is some(waiting) and waiting.cost.legs == legs_taken {
      unpreferred_legs = waiting.cost.unpreferred_legs + if is_preferred { 0 } else { 1 }
      boarded = Cost { ..waiting.cost, legs: legs_taken + 1, unpreferred_legs }
      if is_cheaper(boarded, aboard) { (boards_at, aboard) = (at, copy boarded) }
    }
  }
}

fn is_cheaper(cost: Cost, best: Cost?) -> Bool {
  if best is some(known) { cost < known } else { true }
}

fn trace_back(
  routes: [Route],
  arrivals: [Arrival?],
  origin: StageId,
  destination: StageId,
) -> Ride {
  proved require are_sound(routes, arrivals) and origin != destination
  proved require legs_to(arrivals, origin) == 0 and legs_to(arrivals, destination) is not none
  claim can_be_ridden(routes, result, origin, destination)
  claim legs_to(arrivals, destination) == result.size

  var legs = List<Leg>(), stage = destination
  while stage != origin {
    invariant if legs.is_empty() {
      stage == destination
    } else {
      can_be_ridden(routes, legs, stage, destination)
    }

    invariant legs_to(arrivals, stage) is some(left)
      and legs_to(arrivals, destination) is some(all)
      and all == left + legs.size

    leg = arrivals[Int(stage)]?.last_leg else panic("every leg starts at a stage that was reached")
    legs.insert(0, leg)
    stage = leg.from
  }

  legs
}
