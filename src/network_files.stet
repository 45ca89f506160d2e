// Reads a Network from the text of its CSV files.
import csv
import printf
import ./cleaner
import ./network { Network, Route, Stage, StageId, Walk, WalkMinutes, have_plain_codes }

pub data BadFile { file: Text, reason: Text }

data StageRow { id: Text, name: Text, neighborhood: Text? }
data RouteRow { route: Text, stages: Text }
data NicknameRow { nickname: Text, stage: Text }
data WalkRow { from: Text, to: Text, minutes: Text }

StageRow is csv.Csv
RouteRow is csv.Csv
NicknameRow is csv.Csv
WalkRow is csv.Csv

// The cells that a passenger has to be able to type.
trait Named { names(self) -> List<Text> }

StageRow is Named {
  fn names(self) -> List<Text> {
    if @neighborhood is some(name) { [@name, name] } else { [@name] }
  }
}

RouteRow is Named {
  fn names(self) -> List<Text> { [@route] }
}

NicknameRow is Named {
  fn names(self) -> List<Text> { [@nickname] }
}

WalkRow is Named {
  fn names(self) -> List<Text> { [] }
}

type BadRow { reason: Text }

pub fn parse(
  stages_csv: Str,
  routes_csv: Str,
  nicknames_csv: Str,
  walks_csv: Str? = none,
) -> Network {
  claim if succeeds { have_plain_codes(result.stages) }

  var network = Network { stages: [], routes: [] }, ids = Map<Text, StageId>()
  each_row<StageRow>("stages.csv", stages_csv, row => {
    invariant have_plain_codes(network.stages)
    invariant every stage in network.stages { ids.has(stage.code) }

    if row.id.has(' ') or row.id.words().count() != 1 {
      fail BadRow { reason: "an id has to be one word" }
    }

    // Ids are what tells two choices apart when nothing else does, so they have to print as they
    // are.
    if printf.replace_control_chars(row.id) != row.id {
      fail BadRow { reason: "an id can't have a control character" }
    }

    if ids.has(row.id) {
      fail BadRow { reason: "two stages have the id \"{row.id}\"" }
    }

    network.stages.push(Stage { code: row.id, name: row.name, neighborhood: row.neighborhood })
    ids[row.id] = StageId.at(network.stages, network.stages.size - 1)
  })

  each_row<RouteRow>("routes.csv", routes_csv, row => {
    stages = row.stages.words().map(code => stage_with_code(ids, code))
    if stages.size < 2 { fail BadRow { reason: "a route needs at least two stages" } }
    network.routes.push(Route { name: row.route, stages })
  })

  each_row<NicknameRow>("nicknames.csv", nicknames_csv, row => {
    invariant have_plain_codes(network.stages)

    network.stages[stage_with_code(ids, row.stage)].nicknames.push(row.nickname)
  })

  if walks_csv is some(text) { network.walks = parse_walks(text, ids) }

  network
}

fn parse_walks(text: Str, ids: Map<Text, StageId>) -> List<Walk> {
  var walks = List<Walk>(), pairs = Set<(StageId, StageId)>()
  each_row<WalkRow>("walks.csv", text, row => {
    (from, to) = (stage_with_code(ids, row.from), stage_with_code(ids, row.to))
    minutes = walk_minutes(row.minutes)
      else fail BadRow { reason: "the minutes have to be a whole number from 1 to 60" }

    if from == to { fail BadRow { reason: "a walk needs two different stages" } }
    if pairs.has((from, to)) or pairs.has((to, from)) {
      fail BadRow { reason: "the walk between \"{row.from}\" and \"{row.to}\" is listed twice" }
    }

    pairs.add((from, to))
    walks.push(Walk { from, to, minutes })
  })

  walks
}

fn walk_minutes(digits: Str) -> WalkMinutes? { WalkMinutes.of(try digits.parse_digits(10)) }

fn stage_with_code(ids: Map<Text, StageId>, code: Str) -> StageId {
  ids.get(code) else fail BadRow { reason: "no stage has the id \"{code}\"" }
}

fn each_row<Row: csv.Csv + Named + Owned>(file: Str, text: Str, add: fn(Row) fails BadRow) {
  options = csv.RecordOptions { trim_cells: true }
  {
    clean = cleaner.clean_all(csv.decode<Row>(text, ',', options).flat_map(row => row.names()))

    // The rows are read again by a Reader, which knows their line numbers.
    var reader = csv.named_reader(text, ',')
    while reader.next() {
      if reader.row.all(cell => cell.is_blank()) { continue }
      row = reader.decode<Row>(options)
      if row.names().first_where(name => clean[name].is_empty()) is some(name) {
        fail BadFile {
          file,
          reason: "line {reader.line}: the name \"{name}\" has no letter or digit",
        }
      }

      add(row) catch BadRow(bad) {
        fail BadFile { file, reason: "line {reader.line}: {bad.reason}" }
      }
    }
  } catch e {
    fail match e {
      BadFile(bad) => bad
      csv.ParseError(error) => BadFile { file, reason: "{error}" }
      csv.RecordError(error) => BadFile { file, reason: "{error}" }
    }
  }
}
