// Why the search misses no ride, and finds none with more legs than it needs.
part of rides

// Returns none if the stage hasn't been reached.
spec fn legs_to(arrivals: [Arrival?], stage: StageId) -> Int? {
  if Int(stage) < arrivals.size and arrivals[Int(stage)] is some(known) {
    known.cost.legs
  } else {
    none
  }
}

// Each arrival's last leg is listed, and starts at a stage that takes one leg less.
spec fn are_sound(routes: [Route], arrivals: [Arrival?]) -> Bool {
  every stage, arrival in arrivals {
    if arrival is some(known) and known.last_leg is some(leg) {
      is_listed(routes, leg)
        and Int(leg.to) == stage
        and legs_to(arrivals, leg.from) is some(before)
        and known.cost.legs == before + 1
    }
  }
}

spec fn take_at_most(arrivals: [Arrival?], leg_count: Int) -> Bool {
  every stage: StageId {
    if legs_to(arrivals, stage) is some(legs) { legs <= leg_count }
  }
}

// The stages that were reached take as many legs as they did, and any new ones take `leg_count`.
spec fn extends(arrivals: [Arrival?], earlier: [Arrival?], leg_count: Int) -> Bool {
  every stage: StageId {
    legs_to(arrivals, stage) == legs_to(earlier, stage)
      or (legs_to(earlier, stage) is none and legs_to(arrivals, stage) == leg_count)
  }
}

// If the leg starts at a stage that takes `legs_taken` legs, its end has been reached too.
spec fn is_tried(arrivals: [Arrival?], leg: Leg, legs_taken: Int) -> Bool {
  legs_to(arrivals, leg.from) != legs_taken or legs_to(arrivals, leg.to) is not none
}

// Every leg has been tried from the stages that take fewer than `rounds` legs.
spec fn are_explored(routes: [Route], arrivals: [Arrival?], rounds: Int) -> Bool {
  every leg: Leg {
    if is_listed(routes, leg) and legs_to(arrivals, leg.from) is some(before) and before < rounds {
      legs_to(arrivals, leg.to) is some(after) and after <= before + 1
    }
  }
}

// The search keeps up with any ride, for as many legs as it has had rounds.
proof fn keeps_up(
  routes: [Route],
  arrivals: [Arrival?],
  legs: [Leg],
  origin: StageId,
  destination: StageId,
  at: Int,
  rounds: Int,
) {
  require legs_to(arrivals, origin) == 0 and are_explored(routes, arrivals, rounds)
  require can_be_ridden(routes, legs, origin, destination) and 0 <= at < legs.size and at < rounds
  claim legs_to(arrivals, legs[at].to) is some(count) and count <= at + 1
  decreases at

  if at > 0 {
    keeps_up(routes, arrivals, legs, origin, destination, at - 1, rounds)
  }
}

proof fn no_ride_is_shorter(
  routes: [Route],
  arrivals: [Arrival?],
  origin: StageId,
  destination: StageId,
  rounds: Int,
) {
  require legs_to(arrivals, origin) == 0 and are_explored(routes, arrivals, rounds)
  require take_at_most(arrivals, rounds)
  claim if legs_to(arrivals, destination) is some(count) {
    takes_at_least(routes, origin, destination, count)
  }

  prove every legs: List<Leg> {
    if can_be_ridden(routes, legs, origin, destination) and legs.size <= rounds {
      legs_to(arrivals, destination) is some(count) and count <= legs.size
    }
  } by {
    keeps_up(routes, arrivals, legs, origin, destination, legs.size - 1, rounds)
  }
}

// Once a round has reached no stage, more rounds would change nothing.
proof fn nothing_else_is_joined(
  routes: [Route],
  arrivals: [Arrival?],
  origin: StageId,
  destination: StageId,
  rounds: Int,
) {
  require legs_to(arrivals, origin) == 0 and are_explored(routes, arrivals, rounds)
  require take_at_most(arrivals, rounds - 1) and legs_to(arrivals, destination) is none
  claim not are_joined(routes, origin, destination)

  prove every legs: List<Leg> {
    if can_be_ridden(routes, legs, origin, destination) {
      legs_to(arrivals, destination) is not none
    }
  } by {
    keeps_up(routes, arrivals, legs, origin, destination, legs.size - 1, legs.size)
  }
}
