// Decides whether a request's best readings settle on one ride.
import ./network { Network, StageId }
import ./readings { Reading }
import ./rides { Ride, destination_of, matatus_of, minutes_of, origin_of }

pub type Decision =
  | ride(Ride)
  | question(choices: List<Ride>)
  | no_ride(List<MissedTrip>)
  | not_understood

// A trip that has no ride within the limit. `least_walking` is none unless it has one beyond it.
pub data MissedTrip { origin: StageId, destination: StageId, least_walking: Int? }

// The rides that the passenger is told of.
pub spec fn offers(decision: Decision, ride: Ride) -> Bool {
  match decision {
    :ride(only) => only == ride
    :question(choices) => choices.has(ride)
    :no_ride(_) | :not_understood => false
  }
}

// Returns each reading's ride. Those with the same origin and routes share a search, since the
// namesakes at both ends of a trip can make hundreds of readings.
pub fn rides_for(network: Network, readings: [Reading], limit: Int) -> List<Ride?> {
  require limit >= 0
  claim result.size == readings.size
  claim every at, reading in readings {
    (result[at] is not none) == has_ride(network, reading, limit)
      and if result[at] is some(ride) { serves(network, reading, limit, ride) }
  }

  destinations = destinations_of(readings)
  var searches = Map<(StageId, List<Size>), Map<StageId, Ride>>(), found = List<Ride?>()
  for at, reading in readings {
    invariant every (origin, _), by_stage in searches {
      every stage in destinations {
        rides.is_right_ride(network, origin, stage, limit, by_stage.get(stage))
      }
    }

    invariant found.size == at and every i, done in readings[..at] {
      rides.is_right_ride(network, done.origin.stage, done.destination.stage, limit, found[i])
    }

    start = (reading.origin.stage, reading.routes)
    if not searches.has(start) {
      searches[start] = rides.find(network, start.0, destinations, limit, reading.routes)
    }

    found.push(searches[start].get(reading.destination.stage))
  }

  found
}

fn destinations_of(readings: [Reading]) -> List<StageId> {
  claim every reading in readings { result.has(reading.destination.stage) }

  Set.of(readings.map(reading => reading.destination.stage)).keys()
}

// `best` has the readings that tie for first place, and `limit` is the most minutes that a ride's
// walks may add up to.
pub fn decide(network: Network, best: [Reading], limit: Int) -> Decision {
  require limit >= 0

  // No best reading's ride is left out, so if two of them differ, the result has to be a question.
  claim every found in rides_for(network, best, limit) {
    if found is some(ride) { offers(result, ride) }
  }

  // Nobody is told that there's no ride when there is one.
  claim if result is :no_ride(trips) {
    trips.size == best.size and every at, reading in best {
      not has_ride(network, reading, limit) and explains(network, trips[at], reading)
    }
  }

  // Nothing else is offered, not even when the best readings have no ride and a worse one has. And
  // nobody changes more often than they have to.
  claim if result is :ride(ride) { serves_one_of(network, best, limit, ride) }
  claim if result is :question(choices) {
    every ride in choices { serves_one_of(network, best, limit, ride) }
  }

  // Nobody is asked a question that has just one answer, or that has the same ride twice.
  claim if result is :question(choices) { choices.size >= 2 and choices.all_distinct(ride => ride) }
  claim (result is :not_understood) == best.is_empty()

  if best.is_empty() { return :not_understood }

  choices = distinct_rides(network, best, limit)
  match choices {
    [] => :no_ride(missed_trips(network, best))
    [only] => :ride(only)
    else => :question(choices)
  }
}

pub spec fn has_ride(network: Network, reading: Reading, limit: Int) -> Bool {
  (origin, destination) = (reading.origin.stage, reading.destination.stage)
  origin != destination and rides.are_joined_within(network, origin, destination, limit)
}

// The ride joins the reading's two ends, within the limit, with the fewest matatus that it allows.
pub spec fn serves(network: Network, reading: Reading, limit: Int, ride: Ride) -> Bool {
  rides.is_best(network, ride, reading.origin.stage, reading.destination.stage, limit)
}

// The trip is the reading's, and has the least walking that any of its rides takes.
pub spec fn explains(network: Network, trip: MissedTrip, reading: Reading) -> Bool {
  MissedTrip { origin, destination, least_walking } = trip
  origin == reading.origin.stage
    and destination == reading.destination.stage
    and rides.is_least_walking(network, origin, destination, least_walking)
}

pub spec fn serves_one_of(network: Network, readings: [Reading], limit: Int, ride: Ride) -> Bool {
  any reading in readings { serves(network, reading, limit, ride) }
}

// Those with fewer matatus come first, and then those with less walking. Ties are in the order of
// the network's stages.
fn distinct_rides(network: Network, readings: [Reading], limit: Int) -> List<Ride> {
  claim every found in rides_for(network, readings, limit) {
    if found is some(ride) { result.has(ride) }
  }

  claim every ride in result { serves_one_of(network, readings, limit, ride) }
  claim result.all_distinct(ride => ride)
  claim if result.is_empty() {
    every reading in readings { not has_ride(network, reading, limit) }
  }

  distinct = Set.of(rides_for(network, readings, limit).filter_map(ride => ride))
  distinct.keys().sorted_by(ride => {
    (matatus_of(ride), minutes_of(ride), origin_of(ride), destination_of(ride))
  })
}

fn missed_trips(network: Network, readings: [Reading]) -> List<MissedTrip> {
  proved require every reading in readings { not has_ride(network, reading, limit: 0) }
  claim result.size == readings.size
  claim every at, reading in readings { explains(network, result[at], reading) }

  destinations = destinations_of(readings)
  var searches = Map<StageId, Map<StageId, Int>>(), trips = List<MissedTrip>()
  for at, reading in readings {
    invariant every start, by_stage in searches {
      every stage in destinations {
        rides.is_least_walking(network, start, stage, by_stage.get(stage))
      }
    }

    invariant trips.size == at
      and every i, done in readings[..at] { explains(network, trips[i], done) }

    (origin, destination) = (reading.origin.stage, reading.destination.stage)

    // With no walks, a trip that has no ride within the limit has none beyond it.
    if not network.walks.is_empty() and not searches.has(origin) {
      searches[origin] = rides.least_walking(network, origin, destinations)
    }

    trips.push(MissedTrip {
      origin,
      destination,
      least_walking: searches.get(origin)?.get(destination),
    })
  }

  trips
}
