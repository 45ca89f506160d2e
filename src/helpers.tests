import ./network { Network, Route, Stage, StageId }
import ./network_files
import ./readings { Reading }

pub const stages_csv: Str = embed "../sample/stages.csv"
pub const routes_csv: Str = embed "../sample/routes.csv"
pub const nicknames_csv: Str = embed "../sample/nicknames.csv"

pub fn sample() -> Network { network_files.parse(stages_csv, routes_csv, nicknames_csv) }

pub fn id_of(network: Network, code: Str) -> StageId {
  at = network.stages.find_where(stage => stage.code == code) else panic("no such stage")
  StageId.at(network.stages, at)
}

// Makes a network from positions in `stages`. Each route is named by its own position.
pub fn network_of(stages: [Stage], routes: [List<Int>]) -> Network {
  var network = Network { stages: copy stages, routes: [] }
  for number, positions in routes {
    ids = positions.map(at => StageId.at(network.stages, at))
    network.routes.push(Route { name: "{number}", stages: ids })
  }

  network
}

pub fn stages_named(names: [Str]) -> Network {
  network_of(names.map(name => Stage { code: name, name, neighborhood: none }), [])
}

// Lists the distinct trips among the readings, by their stages' codes.
pub fn trips_of(readings: [Reading], network: Network) -> Text {
  trips = readings.map(reading => {
    "{network.stages[reading.origin.stage].code} > {network.stages[reading.destination.stage].code}"
  })

  Set.of(trips).keys().sorted().join(", ")
}

// The textbook table for the optimal string alignment distance.
pub fn plain_count(a: [Char], b: [Char]) -> Int {
  var cost = List.filled_by(a.size + 1, i => List.filled_by(b.size + 1, j => i + j))
  for i in 1..=a.size {
    for j in 1..=b.size {
      change = if a[i - 1] == b[j - 1] { 0 } else { 1 }
      cost[i][j] = min(min(cost[i - 1][j], cost[i][j - 1]) + 1, cost[i - 1][j - 1] + change)
      if i > 1 and j > 1 and a[i - 1] == b[j - 2] and a[i - 2] == b[j - 1] {
        cost[i][j] = min(cost[i][j], cost[i - 2][j - 2] + 1)
      }
    }
  }

  cost[a.size][b.size]
}

// Returns the least legs, unpreferred legs and stops from the origin to each stage, by trying every
// possible leg until nothing improves.
pub fn least_costs(
  stage_count: Int,
  routes: [List<Int>],
  preferred: [Size],
  origin: Int,
) -> Map<Int, (Int, Int, Int)> {
  var least = Map.of_pairs([(origin, (0, 0, 0))])
  for _ in 0..stage_count {
    for number, route in routes {
      for i in 0..route.size {
        for j in i + 1..route.size {
          (legs, unpreferred, stops) = least.get(route[i]) else continue
          cost = (legs + 1, unpreferred + if preferred.has(number) { 0 } else { 1 }, stops + j - i)
          least[route[j]] = min(cost, least.get(route[j]) else cost)
        }
      }
    }
  }

  least
}
