// Why the search misses no ride, and finds none with more matatus or walking than it needs.
part of rides

// This is like `can_be_ridden`, but no steps lead from a stage to itself.
spec fn leads(network: Network, steps: [Step], origin: StageId, destination: StageId) -> Bool {
  if steps.size == 0 {
    origin == destination
  } else {
    can_be_ridden(network, steps, origin, destination)
  }
}

// No ride between the two stages that's within the limit has fewer matatus than this.
spec fn takes_at_least(
  network: Network,
  origin: StageId,
  destination: StageId,
  limit: Int,
  matatus: Int,
) -> Bool {
  every steps: List<Step> {
    if can_be_ridden(network, steps, origin, destination) and minutes_walked(steps) <= limit {
      matatus_taken(steps) >= matatus
    }
  }
}

// Item n has only listed steps that start at stage n.
spec fn are_by_stage(network: Network, steps_by_stage: [List<Step>]) -> Bool {
  every stage, steps in steps_by_stage {
    every step in steps { is_listed(network, step) and Int(step.from()) == stage }
  }
}

spec fn are_all_walks(steps_by_stage: [List<Step>]) -> Bool {
  every steps in steps_by_stage {
    every step in steps { step is :walk(_) }
  }
}

spec fn has_step(steps_by_stage: [List<Step>], step: Step) -> Bool {
  Int(step.from()) < steps_by_stage.size and steps_by_stage[Int(step.from())].has(step)
}

spec fn has_every_walk(network: Network, steps_by_stage: [List<Step>]) -> Bool {
  every step: Step {
    if step is :walk(_) and is_listed(network, step) { has_step(steps_by_stage, step) }
  }
}

spec fn is_one_stop(network: Network, leg: Leg) -> Bool {
  is_on_a_route(network.routes, leg) and leg.alights_at == leg.boards_at + 1
}

spec fn Search.cheapest_at(self, stage: StageId) -> Size? {
  if Int(stage) < @cheapest.size { @cheapest[Int(stage)] } else { none }
}

// Returns none if the stage hasn't been reached.
spec fn Search.minutes_to(self, stage: StageId) -> Int? {
  if @cheapest_at(stage) is some(at) and at < @arrivals.size {
    @arrivals[at].cost.minutes
  } else {
    none
  }
}

spec fn Search.reaches(self, stage: StageId, minutes: Int) -> Bool {
  @minutes_to(stage) is some(known) and known <= minutes
}

spec fn Search.allows(self, minutes: Int) -> Bool { not (@limit is some(most) and minutes > most) }

spec fn Search.starts_at(self, origin: StageId) -> Bool {
  @arrivals.size > 0 and @arrivals[0].stage == origin and @reaches(origin, 0)
}

spec fn Search.takes_at_most(self, matatus: Int) -> Bool {
  every arrival in @arrivals { arrival.cost.legs <= matatus }
}

// The step is listed, starts at that arrival, and adds its own minutes or matatu within the limit.
spec fn Search.may_follow(self, network: Network, previous: Size, step: Step, cost: Cost) -> Bool {
  previous < @arrivals.size
    and is_listed(network, step)
    and step.from() == @arrivals[previous].stage
    and cost.minutes == @arrivals[previous].cost.minutes + minutes_on_foot(step)
    and cost.legs == @arrivals[previous].cost.legs + (if step is :leg(_) { 1 } else { 0 })
    and @allows(cost.minutes)
}

// Each arrival is at the origin or follows an earlier one, and `cheapest` has the right stages.
spec fn Search.is_sound(self, network: Network) -> Bool {
  @round_start <= @arrivals.size
    and (every stage, cheapest in @cheapest {
      if cheapest is some(at) { at < @arrivals.size and Int(@arrivals[at].stage) == stage }
    })
    and every at, arrival in @arrivals {
      match arrival.last_step {
        none => at == 0 and arrival.cost.minutes == 0 and arrival.cost.legs == 0 and @allows(0)
        some(step) => {
          arrival.previous < at
            and step.to() == arrival.stage
            and @may_follow(network, arrival.previous, step, arrival.cost)
        }
      }
    }
}

// It has only gained arrivals, and a stage's cheapest has only changed for one that walks no more.
spec fn Search.extends(self, earlier: Search) -> Bool {
  @limit == earlier.limit
    and @round_start == earlier.round_start
    and @arrivals.size >= earlier.arrivals.size
    and (every at, arrival in earlier.arrivals { @arrivals[at] == arrival })
    and (every stage: StageId {
      @cheapest_at(stage) == earlier.cheapest_at(stage)
        or (@cheapest_at(stage) is some(at) and at >= earlier.arrivals.size)
    })
    and every stage: StageId {
      if earlier.minutes_to(stage) is some(minutes) { @reaches(stage, minutes) }
    }
}

// Taking the step after this many minutes would pass the limit, or save no walking.
spec fn Search.is_beaten(self, step: Step, minutes: Int) -> Bool {
  total = minutes + minutes_on_foot(step)
  not @allows(total) or @reaches(step.to(), total)
}

spec fn Search.has_tried(self, step: Step) -> Bool {
  if @minutes_to(step.from()) is some(minutes) { @is_beaten(step, minutes) } else { true }
}

spec fn Search.has_left(self, stage: StageId, steps_by_stage: [List<Step>]) -> Bool {
  Int(stage) >= steps_by_stage.size or every step in steps_by_stage[Int(stage)] { @has_tried(step) }
}

spec fn Search.is_queued(self, stage: StageId, queue: [(Cost, StageId)]) -> Bool {
  @cheapest_at(stage) is some(at) and at < @arrivals.size and queue.has((@arrivals[at].cost, stage))
}

spec fn Search.has_tried_walks(self, network: Network) -> Bool {
  every step: Step {
    if step is :walk(_) and is_listed(network, step) { @has_tried(step) }
  }
}

// Only the stages that the latest round arrived at have legs left to try.
spec fn Search.has_tried_earlier_legs(self, network: Network) -> Bool {
  every leg: Leg {
    if is_on_a_route(network.routes, leg)
        and @cheapest_at(leg.from) is some(at)
        and at < @round_start {
      @has_tried(:leg(leg))
    }
  }
}

spec fn Search.are_waiting(self, waiting: [Size?]) -> Bool {
  every stage, arrival in waiting {
    if arrival is some(at) {
      at < @round_start <= @arrivals.size and Int(@arrivals[at].stage) == stage
    }
  }
}

spec fn Search.minutes_waited(self, waiting: [Size?], stage: StageId) -> Int? {
  if Int(stage) < waiting.size and waiting[Int(stage)] is some(at) and at < @arrivals.size {
    @arrivals[at].cost.minutes
  } else {
    none
  }
}

spec fn Search.has_tried_leg(self, leg: Leg, waiting: [Size?]) -> Bool {
  if @minutes_waited(waiting, leg.from) is some(minutes) { @reaches(leg.to, minutes) } else { true }
}

spec fn Search.has_one_step_in_round(self) -> Bool {
  every at in @round_start..@arrivals.size { @arrivals[at].previous < @round_start }
}

// Every leg has been tried from every stage that the earlier search had reached.
spec fn Search.rode_on_from(self, network: Network, earlier: Search) -> Bool {
  every leg: Leg {
    if is_on_a_route(network.routes, leg) and earlier.minutes_to(leg.from) is some(minutes) {
      @reaches(leg.to, minutes)
    }
  }
}

// It gets as far as any ride within the limit that has up to that many matatus, and walks no more.
spec fn Search.keeps_up(self, network: Network, origin: StageId, matatus: Int) -> Bool {
  every stage: StageId {
    every steps: List<Step> { @keeps_up_with(network, origin, matatus, steps, stage) }
  }
}

spec fn Search.keeps_up_with(
  self,
  network: Network,
  origin: StageId,
  matatus: Int,
  steps: [Step],
  stage: StageId,
) -> Bool {
  not leads(network, steps, origin, stage)
    or not @allows(minutes_walked(steps))
    or matatus_taken(steps) > matatus
    or @reaches(stage, minutes_walked(steps))
}

proof fn last_step_comes_off(network: Network, steps: [Step], origin: StageId, stage: StageId) {
  require can_be_ridden(network, steps, origin, stage)

  spec (rest, last) = (steps[..steps.size - 1], steps[steps.size - 1])
  claim leads(network, rest, origin, last.from())
    and is_listed(network, last)
    and last.to() == stage
  claim minutes_walked(steps) == minutes_walked(rest) + minutes_on_foot(last)
  claim matatus_taken(steps) == matatus_taken(rest) + (if last is :leg(_) { 1 } else { 0 })
}

spec fn is_round(
  network: Network,
  before: Search,
  after: Search,
  origin: StageId,
  rounds: Int,
) -> Bool {
  after.starts_at(origin)
    and after.has_tried_walks(network)
    and after.limit == before.limit
    and (rounds == 0
      or (before.keeps_up(network, origin, rounds - 1) and after.rode_on_from(network, before)))
}

proof fn round_keeps_up(
  network: Network,
  before: Search,
  after: Search,
  origin: StageId,
  rounds: Int,
) {
  require is_round(network, before, after, origin, rounds)
  claim after.keeps_up(network, origin, rounds)

  prove every stage: StageId {
    every steps: List<Step> { after.keeps_up_with(network, origin, rounds, steps, stage) }
  } by {
    round_keeps_up_with(network, before, after, origin, rounds, steps, stage)
  }
}

proof fn round_keeps_up_with(
  network: Network,
  before: Search,
  after: Search,
  origin: StageId,
  rounds: Int,
  steps: [Step],
  stage: StageId,
) {
  require is_round(network, before, after, origin, rounds)
  claim after.keeps_up_with(network, origin, rounds, steps, stage)
  decreases steps.size

  if steps.last() is some(last) and leads(network, steps, origin, stage) {
    last_step_comes_off(network, steps, origin, stage)
    round_keeps_up_with(
      network,
      before,
      after,
      origin,
      rounds,
      steps[..steps.size - 1],
      last.from(),
    )
  }
}

spec fn Search.is_finished(self, network: Network) -> Bool {
  every step: Step {
    if is_listed(network, step) { @has_tried(step) }
  }
}

// Once no step is left to try, no ride within the limit gets further or walks less.
proof fn nothing_is_missed(network: Network, search: Search, origin: StageId) {
  require search.starts_at(origin) and search.is_finished(network)
  claim every stage: StageId {
    every steps: List<Step> {
      if can_be_ridden(network, steps, origin, stage) and search.allows(minutes_walked(steps)) {
        search.reaches(stage, minutes_walked(steps))
      }
    }
  } by {
    ride_is_not_missed(network, search, origin, steps, stage)
  }
}

proof fn ride_is_not_missed(
  network: Network,
  search: Search,
  origin: StageId,
  steps: [Step],
  stage: StageId,
) {
  require search.starts_at(origin) and search.is_finished(network)
  require leads(network, steps, origin, stage) and search.allows(minutes_walked(steps))
  claim search.reaches(stage, minutes_walked(steps))
  decreases steps.size

  if steps.last() is some(last) {
    ride_is_not_missed(network, search, origin, steps[..steps.size - 1], last.from())
  }
}

spec fn Search.has_tried_stops(self, network: Network) -> Bool {
  @limit is none and every leg: Leg {
    if is_one_stop(network, leg) { @has_tried(:leg(leg)) }
  }
}

proof fn stops_make_legs(network: Network, search: Search) {
  require search.has_tried_stops(network)
  claim every leg: Leg {
    if is_on_a_route(network.routes, leg) { search.has_tried(:leg(leg)) }
  } by {
    stops_make_a_leg(network, search, leg)
  }
}

proof fn stops_make_a_leg(network: Network, search: Search, leg: Leg) {
  require search.has_tried_stops(network) and is_on_a_route(network.routes, leg)
  claim search.has_tried(:leg(leg))
  decreases leg.alights_at

  at = leg.alights_at - 1
  if at > leg.boards_at {
    stage = network.routes[leg.route].stages[at]
    stops_make_a_leg(network, search, Leg { ..leg, to: stage, alights_at: at })
    prove search.has_tried(:leg(Leg { ..leg, from: stage, boards_at: at }))
  }
}

spec fn Search.steps_to(self, at: Int) -> [Step] {
  claim result.size <= max(at, 0)
  decreases at

  if 0 <= at < @arrivals.size
      and @arrivals[at].last_step is some(step)
      and @arrivals[at].previous < at {
    @steps_to(@arrivals[at].previous) + [step]
  } else {
    []
  }
}

proof fn arrival_is_a_ride(network: Network, search: Search, at: Size) {
  require search.is_sound(network) and at < search.arrivals.size
  claim leads(network, search.steps_to(at), search.arrivals[0].stage, search.arrivals[at].stage)
  claim minutes_walked(search.steps_to(at)) == search.arrivals[at].cost.minutes
  decreases at

  if search.arrivals[at].last_step is not none {
    arrival_is_a_ride(network, search, search.arrivals[at].previous)
  }
}
