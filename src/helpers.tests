import ./network { Network, Route, Stage, StageId }
import ./network_files
import ./readings { Reading }

pub const stages_csv: Str = embed "../sample/stages.csv"
pub const routes_csv: Str = embed "../sample/routes.csv"
pub const nicknames_csv: Str = embed "../sample/nicknames.csv"

pub fn sample() -> Network { network_files.parse(stages_csv, routes_csv, nicknames_csv) }

pub fn id_of(network: Network, code: Str) -> StageId {
  at = network.stages.find_where(stage => stage.code == code) else panic("no such stage")
  StageId.at(network.stages, at)
}

// Makes a network from positions in `stages`. Each route is named by its own position.
pub fn network_of(stages: [Stage], routes: [List<Int>]) -> Network {
  var network = Network { stages: copy stages, routes: [] }
  for number, positions in routes {
    ids = positions.map(at => StageId.at(network.stages, at))
    network.routes.push(Route { name: "{number}", stages: ids })
  }

  network
}

pub fn stages_named(names: [Str]) -> Network {
  network_of(names.map(name => Stage { code: name, name, neighborhood: none }), [])
}

// Lists the distinct trips among the readings, by their stages' codes.
pub fn trips_of(readings: [Reading], network: Network) -> Text {
  trips = readings.map(reading => {
    "{network.stages[reading.origin.stage].code} > {network.stages[reading.destination.stage].code}"
  })

  Set.of(trips).keys().sorted().join(", ")
}
