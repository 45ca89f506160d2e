import random
import ./helpers { Effort, Footpath, id_of, least_costs, network_of, random_walks, sample }
import ./network { Stage }

fn find_one(
  network: Network,
  origin: Str,
  destination: Str,
  limit: Int,
  preferred: [Size] = [],
) -> Ride? {
  to = id_of(network, destination)
  find(network, id_of(network, origin), [to], limit, preferred).get(to)
}

fn all_stages(network: Network) -> List<StageId> {
  network.stages.map(stage => id_of(network, stage.code))
}

fn ride_on(network: Network, origin: Str, destination: Str, limit: Int = 20) -> Text {
  ride = find_one(network, origin, destination, limit) else return "none"
  steps = ride.map(step => {
    way = if step is :leg(leg) { network.routes[leg.route].name } else { "walk" }
    "{way} to {network.stages[step.to()].code}"
  })

  steps.join(", ")
}

fn plain_network(stage_count: Int, routes: [List<Int>], walks: [Footpath] = []) -> Network {
  stages = List.filled_by(stage_count, n => Stage { code: "{n}", name: "{n}", neighborhood: none })
  network_of(stages, routes, walks)
}

test "rides on the sample network" {
  expect ride_on(sample(), "kencom", "yaya") == "46 to yaya"
  expect ride_on(sample(), "karen", "rongai") == "111 to railways, 125 to rongai"
  expect ride_on(sample(), "githurai", "gpo") == "45 to odeon, 48 to yaya, 46 to gpo"
  expect ride_on(sample(), "yaya", "yaya") == "none"
}

test "a route isn't ridden backward" {
  expect ride_on(plain_network(2, [[0, 1]]), "1", "0") == "none"
}

test "a long direct ride beats a short one with a change" {
  expect ride_on(plain_network(6, [[0, 1], [1, 5], [0, 2, 3, 4, 5]]), "0", "5") == "2 to 5"
}

test "a matatu replaces a walk if that leaves enough of the limit for a later one" {
  walks = [Footpath { from: 1, to: 0, minutes: 10 }, Footpath { from: 2, to: 3, minutes: 15 }]
  network = plain_network(4, [[0, 1], [1, 2]], walks)
  expect ride_on(network, "0", "3", limit: 25) == "walk to 1, 1 to 2, walk to 3"
  expect ride_on(network, "0", "3", limit: each(24, 15)) == "0 to 1, 1 to 2, walk to 3"
  expect ride_on(network, "0", "3", limit: 14) == "none"
}

fn effort_of(ride: Ride, preferred: [Size]) -> Effort {
  var effort = Effort {}
  for step in ride {
    match step {
      :leg(leg) => {
        effort.legs += 1
        effort.stops += leg.alights_at - leg.boards_at
        if not preferred.has(leg.route) { effort.unpreferred += 1 }
      }
      :walk(walk) => {
        effort.walks += 1
        effort.minutes += walk.minutes
      }
    }
  }

  effort
}

test "every ride is as cheap as a slow search's, and none is missed" (seed: u32) {
  var rng = random.new(seed)
  stage_count = 2 + rng.below(10)
  routes =
    List.filled_by(rng.below(9), _ => List.filled_by(2 + rng.below(5), _ => rng.below(stage_count)))
  preferred = List<Size>.filled_by(rng.below(4), _ => rng.below(9))

  // The walks are short, so that different rides often take as many minutes.
  some_walks = random_walks(edit rng, stage_count, rng.below(16), longest: 4)
  for (walks, limit) in [(some_walks[..0], 20), (some_walks[..], rng.below(12))] {
    network = plain_network(stage_count, routes, walks)
    for origin in 0..stage_count {
      least = least_costs(routes, walks, preferred, origin, limit)
      shared = find(network, id_of(network, "{origin}"), all_stages(network), limit, preferred)
      for destination in 0..stage_count {
        ride = find_one(network, "{origin}", "{destination}", limit, preferred)
        expect ride == shared.get(id_of(network, "{destination}"))
        if destination == origin { continue }
        expect ride.map(steps => effort_of(steps, preferred)) == least.get(destination)
      }
    }
  }
}

test "the least walking is the lowest limit that a slow search finds a ride within" (seed: u32) {
  var rng = random.new(seed)
  stage_count = 2 + rng.below(7)
  routes =
    List.filled_by(rng.below(5), _ => List.filled_by(2 + rng.below(3), _ => rng.below(stage_count)))
  walks = random_walks(edit rng, stage_count, rng.below(10), longest: 4)
  network = plain_network(stage_count, routes, walks)
  origin = rng.below(stage_count)
  by_limit = List.filled_by(
    walks.sum(walk => walk.minutes) + 1,
    limit => least_costs(routes, walks, [], origin, limit),
  )

  found = least_walking(network, id_of(network, "{origin}"), all_stages(network))
  for destination in 0..stage_count {
    expect found.get(id_of(network, "{destination}"))
      == by_limit.find_where(least => destination != origin and least.has(destination))
  }
}

// What a choice says of a ride, when every route has a name of its own.
fn ways_of(ride: Ride) -> List<Text> {
  ride.map(step => match step {
    :leg(leg) => "{leg.route}"
    :walk(walk) => "{walk.minutes} min"
  })
}

test "mentioning other routes never gives a different ride that would read the same" (seed: u32) {
  var rng = random.new(seed)
  stage_count = 6 + rng.below(20)
  routes = List.filled_by(4, _ => List.filled_by(2 + rng.below(3), _ => rng.below(stage_count)))
  walks = random_walks(edit rng, stage_count, 2 * stage_count, longest: 1 + rng.below(2))
  network = plain_network(stage_count, routes, walks)
  for _ in 0..40 {
    (from, to) = ("{rng.below(stage_count)}", "{rng.below(stage_count)}")
    limit = rng.below(5)
    plain = find_one(network, from, to, limit) else continue
    hinted = find_one(network, from, to, limit, [rng.below(4)]) else panic("a hint stops no ride")
    expect hinted == plain or ways_of(hinted) != ways_of(plain)
  }
}
