import random
import ./helpers { id_of, least_costs, network_of, sample }
import ./network { Stage }

fn ride_between(origin: Str, destination: Str) -> Text {
  network = sample()
  ride = find(network, id_of(network, origin), id_of(network, destination)) else return "none"
  ride.map(leg => "{network.routes[leg.route].name} to {network.stages[leg.to].code}").join(", ")
}

fn plain_network(stage_count: Int, routes: [List<Int>]) -> Network {
  stages = List.filled_by(stage_count, n => Stage { code: "{n}", name: "{n}", neighborhood: none })
  network_of(stages, routes)
}

test "rides on the sample network" {
  expect ride_between("kencom", "yaya") == "46 to yaya"
  expect ride_between("karen", "rongai") == "111 to railways, 125 to rongai"
  expect ride_between("githurai", "gpo") == "45 to odeon, 48 to yaya, 46 to gpo"
  expect ride_between("yaya", "yaya") == "none"
}

test "a route isn't ridden backward" {
  network = plain_network(2, [[0, 1]])
  expect find(network, id_of(network, "1"), id_of(network, "0")) is none
}

test "a long direct ride beats a short one with a change" {
  network = plain_network(6, [[0, 1], [1, 5], [0, 2, 3, 4, 5]])
  ride = find(network, id_of(network, "0"), id_of(network, "5")) else panic("there's a ride")
  expect ride.map(leg => leg.route) == [2]
}

test "every ride is as cheap as a slow search's, and none is missed" (seed: u32) {
  var rng = random.new(seed)
  stage_count = 2 + rng.below(10)
  routes =
    List.filled_by(rng.below(9), _ => List.filled_by(2 + rng.below(5), _ => rng.below(stage_count)))
  network = plain_network(stage_count, routes)
  preferred = List<Size>.filled_by(rng.below(4), _ => rng.below(9))
  for origin in 0..stage_count {
    least = least_costs(stage_count, routes, preferred, origin)
    for destination in 0..stage_count {
      if destination == origin { continue }
      ride = find(network, id_of(network, "{origin}"), id_of(network, "{destination}"), preferred)
      cost = ride.map(
        legs => (
          Int(legs.size),
          Int(legs.count(leg => not preferred.has(leg.route))),
          legs.sum(leg => leg.alights_at - leg.boards_at),
        )
      )
      expect cost == least.get(destination)
    }
  }
}
