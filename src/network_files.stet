// Reads a Network from the text of its three CSV files.
import csv
import ./cleaner
import ./network { Network, Route, Stage, StageId }

pub data BadFile { file: Text, reason: Text }

data StageRow { id: Text, name: Text, neighborhood: Text? }
data RouteRow { route: Text, stages: Text }
data NicknameRow { nickname: Text, stage: Text }

StageRow is csv.Csv
RouteRow is csv.Csv
NicknameRow is csv.Csv

type BadRow { reason: Text }

pub fn parse(stages_csv: Str, routes_csv: Str, nicknames_csv: Str) -> Network {
  var network = Network { stages: [], routes: [] }, ids = Map<Text, StageId>()
  each_row<StageRow>("stages.csv", stages_csv, row => {
    if row.id.words().count() != 1 { fail BadRow { reason: "an id has to be one word" } }
    if ids.has(row.id) {
      fail BadRow { reason: "two stages have the id \"{row.id}\"" }
    }

    check_typeable(row.name)
    if row.neighborhood is some(neighborhood) { check_typeable(neighborhood) }

    network.stages.push(Stage { code: row.id, name: row.name, neighborhood: row.neighborhood })
    ids[row.id] = StageId.at(network.stages, network.stages.size - 1)
  })

  each_row<RouteRow>("routes.csv", routes_csv, row => {
    check_typeable(row.route)
    stages = row.stages.words().map(code => stage_with_code(ids, code))
    if stages.size < 2 { fail BadRow { reason: "a route needs at least two stages" } }
    network.routes.push(Route { name: row.route, stages })
  })

  each_row<NicknameRow>("nicknames.csv", nicknames_csv, row => {
    check_typeable(row.nickname)
    network.stages[stage_with_code(ids, row.stage)].nicknames.push(row.nickname)
  })

  network
}

fn stage_with_code(ids: Map<Text, StageId>, code: Str) -> StageId {
  ids.get(code) else fail BadRow { reason: "no stage has the id \"{code}\"" }
}

fn check_typeable(name: Str) {
  if cleaner.clean(name).is_empty() {
    fail BadRow { reason: "the name \"{name}\" has no letter or digit" }
  }
}

fn each_row<Row: csv.Csv + Owned>(file: Str, text: Str, add: fn(Row) fails BadRow) {
  options = csv.RecordOptions { trim_cells: true }
  {
    // A Reader alone wouldn't notice that an empty file has none of the columns.
    _ = csv.decode<Row>(text, ',', options)

    var reader = csv.named_reader(text, ',')
    while reader.next() {
      if reader.row.all(cell => cell.is_blank()) { continue }
      add(reader.decode<Row>(options)) catch BadRow(bad) {
        fail BadFile { file, reason: "line {reader.line}: {bad.reason}" }
      }
    }
  } catch e {
    fail match e {
      BadFile(bad) => bad
      csv.ParseError(error) => BadFile { file, reason: "{error}" }
      csv.RecordError(error) => BadFile { file, reason: "{error}" }
    }
  }
}
