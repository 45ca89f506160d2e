const stages = "id,name,neighborhood\nk,Kencom,CBD\ny, Yaya ,\n"
const routes = "route,stages\n46,k y\n46,y  k\n"
const nicknames = "nickname,stage\nTown,k\nTao,k\n"
const walks = "from,to,minutes\nk,y,60\n"

fn problem(stages_csv: Str, routes_csv: Str, nicknames_csv: Str, walks_csv: Str? = none) -> Text {
  _ = parse(stages_csv, routes_csv, nicknames_csv, walks_csv) catch e {
    return "{e.file}: {e.reason}"
  }

  "none"
}

test "stages, routes and nicknames are read" {
  parsed = parse(stages, routes, nicknames)
  expect parsed.stages == [
    Stage { code: "k", name: "Kencom", neighborhood: "CBD", nicknames: ["Town", "Tao"] },
    Stage { code: "y", name: "Yaya", neighborhood: none },
  ]

  expect parsed.routes.map(route => route.name) == ["46", "46"]
  expect parsed.routes.map(route => route.stages.map(id => Int(id))) == [[0, 1], [1, 0]]
}

test "a spreadsheet's blank rows and extra columns are ignored" {
  expect parse(stages + ",,\n", routes, "\u{feff}note,nickname,stage\r\n,Town,k\r\nold,Tao,k\r\n")
    == parse(stages, routes, nicknames)
}

test "a bad stage is reported with its line" {
  (row, reason) = each(
    ("k,Kencom,", `two stages have the id "k"`),
    ("a b,Adams,", "an id has to be one word"),
    (",Adams,", "an id has to be one word"),
    ("a\u{1},Adams,", "an id can't have a control character"),
    ("a,?,", `the name "?" has no letter or digit`),
    ("a,Adams,-", `the name "-" has no letter or digit`),
  )

  expect problem(stages + row, routes, nicknames) == "stages.csv: line 4: {reason}"
}

test "a bad route is reported with its line" {
  (row, reason) = each(
    ("2,k x", `no stage has the id "x"`),
    ("2,k", "a route needs at least two stages"),
    (",k y", `the name "" has no letter or digit`),
  )

  expect problem(stages, routes + row, nicknames) == "routes.csv: line 4: {reason}"
}

test "a bad nickname is reported with its line" {
  (row, reason) =
    each(("Westi,w", `no stage has the id "w"`), ("!,k", `the name "!" has no letter or digit`))

  expect problem(stages, routes, nicknames + row) == "nicknames.csv: line 4: {reason}"
}

test "a file that isn't CSV with the right columns is refused" {
  text = each("", "route,stops\n", "route,stages\n46,\"k y\n", "route,stages\n46,k,y\n")
  expect problem(stages, text, nicknames).starts_with("routes.csv: ")
}

test "walks are read, if there are any" {
  parsed = parse(stages + "g,GPO,CBD\n", routes, nicknames, walks + ",,\n g , k , 1 \n")
  expect parsed.walks.map(walk => (Int(walk.from), Int(walk.to), Int(walk.minutes)))
    == [(0, 1, 60), (2, 0, 1)]
  expect parse(stages, routes, nicknames).walks.is_empty()
  expect parse(stages, routes, nicknames, "from,to,minutes\n").walks.is_empty()
}

test "a bad walk is reported with its line" {
  (row, reason) = each(
    ("x,k,5", `no stage has the id "x"`),
    ("k,,5", `no stage has the id ""`),
    ("k,k,5", "a walk needs two different stages"),
    ("k,y,60", `the walk between "k" and "y" is listed twice`),
    ("y,k,5", `the walk between "y" and "k" is listed twice`),
  )

  expect problem(stages, routes, nicknames, walks + row) == "walks.csv: line 3: {reason}"
}

test "a walk takes a whole number of minutes from 1 to 60" {
  minutes = each("0", "61", "-5", "+5", "2.5", "5 min", "", "99999999999999999999")
  expect problem(stages, routes, nicknames, "from,to,minutes\nk,y,{minutes}\n")
    == "walks.csv: line 2: the minutes have to be a whole number from 1 to 60"
}

test "a list of walks needs the right columns too" {
  text = each("", "from,to\nk,y\n", "from,to,minutes\nk,y\n")
  expect problem(stages, routes, nicknames, text).starts_with("walks.csv: ")
}
