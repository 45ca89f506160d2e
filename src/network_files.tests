const stages = "id,name,neighborhood\nk,Kencom,CBD\ny, Yaya ,\n"
const routes = "route,stages\n46,k y\n46,y  k\n"
const nicknames = "nickname,stage\nTown,k\nTao,k\n"

fn problem(stages_csv: Str, routes_csv: Str, nicknames_csv: Str) -> Text {
  _ = parse(stages_csv, routes_csv, nicknames_csv) catch e { return "{e.file}: {e.reason}" }
  "none"
}

test "stages, routes and nicknames are read" {
  parsed = parse(stages, routes, nicknames)
  expect parsed.stages == [
    Stage { code: "k", name: "Kencom", neighborhood: "CBD", nicknames: ["Town", "Tao"] },
    Stage { code: "y", name: "Yaya", neighborhood: none },
  ]

  expect parsed.routes.map(route => route.name) == ["46", "46"]
  expect parsed.routes.map(route => route.stages.map(id => Int(id))) == [[0, 1], [1, 0]]
}

test "a spreadsheet's blank rows and extra columns are ignored" {
  expect parse(stages + ",,\n", routes, "\u{feff}note,nickname,stage\r\n,Town,k\r\nold,Tao,k\r\n")
    == parse(stages, routes, nicknames)
}

test "a bad stage is reported with its line" {
  (row, reason) = each(
    ("k,Kencom,", `two stages have the id "k"`),
    ("a b,Adams,", "an id has to be one word"),
    (",Adams,", "an id has to be one word"),
    ("a\u{1},Adams,", "an id can't have a control character"),
    ("a,?,", `the name "?" has no letter or digit`),
    ("a,Adams,-", `the name "-" has no letter or digit`),
  )

  expect problem(stages + row, routes, nicknames) == "stages.csv: line 4: {reason}"
}

test "a bad route is reported with its line" {
  (row, reason) = each(
    ("2,k x", `no stage has the id "x"`),
    ("2,k", "a route needs at least two stages"),
    (",k y", `the name "" has no letter or digit`),
  )

  expect problem(stages, routes + row, nicknames) == "routes.csv: line 4: {reason}"
}

test "a bad nickname is reported with its line" {
  (row, reason) =
    each(("Westi,w", `no stage has the id "w"`), ("!,k", `the name "!" has no letter or digit`))

  expect problem(stages, routes, nicknames + row) == "nicknames.csv: line 4: {reason}"
}

test "a file that isn't CSV with the right columns is refused" {
  text = each("", "route,stops\n", "route,stages\n46,\"k y\n", "route,stages\n46,k,y\n")
  expect problem(stages, text, nicknames).starts_with("routes.csv: ")
}
