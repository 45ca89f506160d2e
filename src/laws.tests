// Checks what must never change a passenger's trip, on random networks and requests. These need no
// model, so they can't share a mistake in the finer rules.
import printf
import random { Rng }
import ./desk { Desk }
import ./helpers { best_trips, network_of, not_two_stages, pick, stages_named }
import ./network { Network, Route, Stage }
import ./network_files
import ./vocabulary { Vocabulary }

fn random_routes(edit rng: Rng, stage_count: Int) -> List<List<Int>> {
  List.filled_by(4, _ => List.filled_by(3, _ => rng.below(stage_count)))
}

// Names

type Role = name | nickname | neighborhood

// Kenyatta Market and `piece` of its name are stages, and `other` is a place's name too.
fn with_other_place(piece: Str, other: Str, role: Role, routes: [List<Int>]) -> Network {
  var stages = [
    ("kenyatta market", "ngumo"),
    (piece, "upper hill"),
    ("karen", "karen"),
    ("zimmerman", "karen"),
  ].map(((name, neighborhood)) => Stage { code: name, name, neighborhood })

  match role {
    :name => stages[3].name = other
    :nickname => stages[3].nicknames.push(other)
    :neighborhood => stages[1].neighborhood = copy other
  }

  network_of(stages, routes)
}

test "a place that's only spelled like part of an exact name changes no trip" (seed: u32) {
  var rng = random.new(seed)
  (role, routes) = (Role.all[rng.below(3)], random_routes(edit rng, 4))
  piece = pick(edit rng, ["kenyatta", "market"])
  lookalike = if piece == "kenyatta" {
    pick(edit rng, ["markit", "markit stage", "markets ngumo"])
  } else {
    pick(edit rng, ["kenyata", "the kenyata", "ngumo kenyattas"])
  }

  with_it = with_other_place(piece, lookalike, role, routes)
  without = with_other_place(piece, "pangani", role, routes)
  (known_with, known_without) = (Vocabulary.of(with_it), Vocabulary.of(without))
  for _ in 0..20 {
    beside = pick(edit rng, ["", "stage", "the", "ngumo", "ngumu"])
    here = pick(edit rng, ["kenyatta market {beside}", "{beside} kenyatta market"])
    there = pick(edit rng, ["karen", "karren"])
    trip = pick(edit rng, [here, "{here} {there}", "{there} {here}", "{here} to {there}"])
    request = pick(edit rng, [trip, "{trip} on {rng.below(4)}"])
    expect (request, best_trips(request, with_it, known_with))
      == (request, best_trips(request, without, known_without))
  }
}

// A whole name, a piece of it that's another stage, and a neighborhood that could take the rest.
const names_with_pieces: List<(Text, Text, Text)> = [
  ("kwa chief", "chief", "ruai"),
  ("chief stage", "chief", "ruai"),
  ("the kwa chief", "kwa chief", "ruai"),
  ("kenyatta market", "kenyatta", "market"),
  ("kenyatta market", "market", "kenyatta"),
  ("kenyatta market", "kenyatta", "market stage"),
  ("kenyatta market", "market", "the kenyatta"),
  ("gate to heaven", "gate", "ruai"),
]

test "no hint swaps a name that's typed exactly and whole for a piece of it" (seed: u32) {
  var rng = random.new(seed)
  (whole, piece, area) = names_with_pieces[rng.below(names_with_pieces.size)]
  var stages = [
    Stage { code: "whole", name: whole, neighborhood: "kayole" },
    Stage { code: "piece", name: piece, neighborhood: area },
    Stage { code: "heaven", name: "heaven", neighborhood: "zimmerman" },
    Stage { code: "zimmerman", name: "zimmerman", neighborhood: "cbd" },
  ]

  if rng.below(2) == 0 { (stages[0].name, stages[0].nicknames) = ("pangani", [whole]) }

  network = network_of(stages, random_routes(edit rng, stages.size))
  vocabulary = Vocabulary.of(network)
  for _ in 0..20 {
    here = pick(edit rng, [whole, "the {whole} stage", "{whole} in {area}", "{whole} kayole"])
    there = pick(edit rng, ["zimmerman", "zimerman"])
    trip = pick(edit rng, ["{here} to {there}", "{here} {there}", "{there} from {here}"])
    request = pick(edit rng, [trip, "{trip} on {rng.below(4)}"])

    // Rule 1 comes first. Two exact stages beat a misspelled one, even if they split a name.
    has_two_exact_stages =
      trip.ends_with("heaven zimerman") or trip.ends_with("heaven stage zimerman")
    expected = if has_two_exact_stages { "piece > heaven" } else { "whole > zimmerman" }
    expect "{request}: {best_trips(request, network, vocabulary)}" == "{request}: {expected}"
  }
}

// Each of these is the name of a stage, and may be the name of a neighborhood.
const places: List<Text> = ["umoja", "kayole", "pipeline"]

// The stage has a second name with no number, and which of the two is typed mustn't matter,
// whatever else the request says.
test "a name with a number gets the reply that any other name of its stage does" (seed: u32) {
  var rng = random.new(seed)
  numbered =
    pick(edit rng, ["umoja 1", "umoja 2", "kwa umoja 2", "umoja stage 2", "umoja 2b", "2 umoja"])

  var stages = (places + places + [numbered]).map(name => {
    Stage { code: name, name, neighborhood: pick(edit rng, places) }
  })

  stages[6].nicknames = ["zimmerman"]
  if rng.below(2) == 0 {
    (stages[6].name, stages[6].nicknames) = ("zimmerman", [numbered])
  }

  routes = List.filled_by(5, _ => List.filled_by(2 + rng.below(3), _ => rng.below(stages.size)))
  var network = network_of(stages, routes)
  network.routes[4].name = "2b"

  var desk = Desk(network)
  areas = [""] + network.stages.filter_map(stage => stage.neighborhood)
  for _ in 0..20 {
    area = pick(edit rng, areas)
    here = pick(edit rng, ["NAME", "NAME {area}", "NAME in {area}", "{area} NAME"])
    there = "{pick(edit rng, places + ["kayoli"])} {pick(edit rng, areas)}"
    trip = pick(edit rng, [
      "{here} to {there}",
      "{there} to {here}",
      "{here} {there}",
      "to {here} from {there}",
    ])

    route = network.routes[rng.below(5)].name
    request = pick(edit rng, [trip, "{trip} on {route}", "{route} pls {trip} by {rng.below(4)}"])
    (typed, other) = if rng.below(2) == 0 {
      (numbered, "zimmerman")
    } else {
      (numbered.replace("umoja", "umoha"), "zimerman")
    }

    expect desk.reply(request.replace("NAME", typed)) == desk.reply(request.replace("NAME", other))
  }
}

const overlapping_names: List<Text> = [
  "ruai", "bypass", "kamakis", "ruai bypass", "bypass kamakis", "ruai 2", "ruai to kamakis",
]

test "a stage with its own neighborhood is refused, unless a to divides them" (seed: u32) {
  var rng = random.new(seed)
  stages = overlapping_names.map(name => {
    Stage { code: name, name, neighborhood: pick(edit rng, ["ruai", "bypass", "kamakis"]) }
  })

  var network = network_of(stages, random_routes(edit rng, stages.size))
  for edit stage in network.stages { stage.nicknames = [pick(edit rng, ["total", "shell"])] }

  var desk = Desk(network)
  for _ in 0..20 {
    // This closes the last round's question, which a stage with its neighborhood could answer.
    expect desk.reply("ruai 2 hadi ruai 2").lines[0].starts_with("You're already at")

    stage = network.stages[rng.below(stages.size)]
    (name, home) = (pick(edit rng, [stage.name] + stage.nicknames), stage.neighborhood else "")
    label = pick(edit rng, ["{name} ({home})", "{name} in {home}", "{home} {name}"])
    request = pick(edit rng, [label, "to {label} pls", "3 from {label}", "{label} on 1"])
    expect (request, desk.reply(request).lines[0]) == (request, not_two_stages)

    link = pick(edit rng, ["hadi", "from", "pls 2", "on 2"])
    trip =
      pick(edit rng, ["{stage.nicknames[0]} {link} {home}", "{home} {link} {stage.nicknames[0]}"])
    expect (trip, desk.reply(trip).lines[0].starts_with("Please name")) == (trip, false)
  }
}

// Routes

const route_names: List<Text> = [
  "2", "2", "2a", "33", "33", "33 pipeline", "33 karen", "33 to karen", "33 ngara",
]

// Each of these says which way it goes.
const ways_to_ask: List<Text> = [
  "pipeline to karen",
  "from pipeline karen",
  "karen from pipeline",
  "to karen from pipeline",
  "how to get from pipeline to karen",
  "naenda karen niko pipeline",
]

test "a route never changes a trip between stages with no namesake, wherever it's said" (
  seed: u32,
) {
  var rng = random.new(seed)
  stages = stages_named(["pipeline", "karen", "ngara", "odeon"]).stages
  var network = network_of(stages, random_routes(edit rng, stages.size))
  for edit route in network.routes { route.name = pick(edit rng, route_names) }

  vocabulary = Vocabulary.of(network)
  for _ in 0..20 {
    var words = pick(edit rng, ways_to_ask).words().map(word => copy word)
    route = network.routes[rng.below(network.routes.size)].name
    words.insert(
      rng.below(words.size + 1),
      pick(edit rng, [route, "route {route}", "the {route} stage"]),
    )
    request = words.join(" ")
    expect "{request}: {best_trips(request, network, vocabulary)}" == "{request}: pipeline > karen"
  }
}

test "a route that nobody mentions changes no trip, even if it's named for a stage" (seed: u32) {
  var rng = random.new(seed)
  stages = stages_named(["umoja", "umoja 1", "pipeline", "pipeline estate"]).stages
  without = network_of(stages, random_routes(edit rng, stages.size))
  var with_it = copy without
  with_it.routes.push(Route { name: "1 pipeline", stages: without.routes[0].stages })

  (known_with, known_without) = (Vocabulary.of(with_it), Vocabulary.of(without))
  for _ in 0..20 {
    here = pick(edit rng, ["umoja 1", "umoha 1", "umoja on 1"])
    there = pick(edit rng, ["pipeline", "pipeline estate", "pipeline estat"])
    request = pick(edit rng, ["{here} {there}", "{here} {there} on {rng.below(4)}"])
    expect (request, best_trips(request, with_it, known_with))
      == (request, best_trips(request, without, known_without))
  }
}

// Some of these can also be read as another of them with filler or a route, or as a route alone.
const homes: List<Text> = ["ruaka", "umoja", "umoja 2", "njenga", "kwa njenga", "pipeline"]

test "no route swaps a stage that's named with its own neighborhood for a namesake" (seed: u32) {
  var rng = random.new(seed)
  totals = homes.map(home => Stage { code: "total in {home}", name: "total", neighborhood: home })
  gpo = Stage { code: "gpo", name: "gpo", neighborhood: pick(edit rng, homes) }
  var network = network_of(totals + [gpo], random_routes(edit rng, homes.size + 1))
  network.routes[3].name = "pipeline"

  vocabulary = Vocabulary.of(network)
  for _ in 0..20 {
    home = pick(edit rng, homes)
    here = pick(edit rng, ["total ({home})", "totl in {home}", "{home} total"])
    link = pick(edit rng, ["to", "to", "2", ""])
    (trip, meant) = if rng.below(2) == 0 {
      ("{here} {link} gpo", "total in {home} > gpo")
    } else {
      ("gpo {link} {here}", "gpo > total in {home}")
    }

    // This is never Pipeline, since "total by pipeline" names a Total with its neighborhood too.
    route = rng.below(3)
    request = pick(edit rng, ["{trip} by {route}", "{trip} by {route} then {rng.below(3)}"])
    found = best_trips(request, network, vocabulary)
    if link == "to" and home != "pipeline" {
      expect "{request}: {found}" == "{request}: {meant}"
    } else if "{best_trips(trip, network, vocabulary)},".contains("{meant},") {
      // The name may be the GPO's neighborhood, or a route's. That can take a question to settle.
      expect "{request}: {found},".contains(" {meant},")
    }
  }
}

// Linking words

// What a passenger types for a stage, the stage's name, and a neighborhood that it could pass for.
const lookalikes: List<(Text, Text, Text)> = [
  ("karen", "karen", "karen"),
  ("karren", "karen", "karen"),
  ("karin", "karen", "karan"),
  ("kwa njenga", "kwa njenga", "njenga"),
  ("kwa njega", "kwa njenga", "njenga"),
  ("umoja 2", "umoja 2", "umoja"),
  ("mountain", "mountain", "mountain view"),
  ("the zimmer", "zimmer", "thezimmer"),
]

test "a stage that's named before via or then is never lost to a later one" (seed: u32) {
  var rng = random.new(seed)
  (typed, name, area) = lookalikes[rng.below(lookalikes.size)]
  var stages = ["kencom", "named", "adams"].map(code => {
    Stage { code, name: code, neighborhood: pick(edit rng, [area, "cbd"]) }
  })

  stages.push(Stage { code: "odeon", name: "odeon", neighborhood: area })
  if rng.below(2) == 0 { stages[1].name = name } else { stages[1].nicknames = [name] }

  var network = network_of(stages, random_routes(edit rng, stages.size))
  network.routes[3].name = "3 via bypass"

  var desk = Desk(network)
  for _ in 0..20 {
    via = pick(edit rng, ["via", "then", "and then the", "on 1 via", "via 0", "3 via bypass"])
    both = "{typed} {via} {pick(edit rng, ["adams", "adamss", "adams stage"])}"
    request = pick(edit rng, ["kencom to {both}", "kencom from {both}", "{both} to kencom"])
    expect (request, desk.reply(request).lines) == (request, [not_two_stages])
  }
}

const from_words: List<Text> = ["from", "FRM", "kutoka", "toka", "natoka", "Niko"]

const to_words: List<Text> = [
  "to", "Till", "until", "towards", "HADI", "mpaka", "kwenda", "kuenda", "naenda",
]

const arrows_and_marks: List<Text> = [
  " ", ":", "-", ".", "🚐", ">", "<", "->", "<=", "<->", "→", "←", "➡️", "⬅️",
]

fn labeled(edit rng: Rng, labels: [Text], stage: Str) -> Text {
  between = List.filled_by(1 + rng.below(3), _ => pick(edit rng, arrows_and_marks)).join("")
  "{pick(edit rng, labels)}{between}{stage}"
}

test "a trip with both ends labeled goes that way, whatever marks follow the labels" (seed: u32) {
  var rng = random.new(seed)
  var desk = Desk(network_of(stages_named(["kencom", "karen"]).stages, [[0, 1, 0]]))
  for _ in 0..20 {
    (from, to) = (labeled(edit rng, from_words, "kencom"), labeled(edit rng, to_words, "karen"))
    request = pick(edit rng, ["{from}, {to}", "{to}, {from}", "karen {from}", "kencom {to}"])
    expect "{request}: {desk.reply(request).lines[0]}" == "{request}: kencom to karen, direct"
  }
}

// Questions and answers

test "no two choices look the same once they're made safe to print" (seed: u32) {
  var rng = random.new(seed)
  marks: List<Text> = ["", "-", "\u{1}", "\u{2}", "\u{200e}", "\u{fffd}"]
  for _ in 0..10 {
    ids = ["a", pick(edit rng, ["a", "b"])].map(id => id + pick(edit rng, marks))
    rows = ids.map(id => "{id},T{pick(edit rng, marks)}Mall,\n").join("")
    network = network_files.parse(
      stages_csv: "id,name,neighborhood\ng,GPO,\n{rows}",
      routes_csv: "route,stages\n5,{ids[0]} {ids[1]} g\n",
      nicknames_csv: "nickname,stage\nTuskys,{ids[0]}\nTuskys,{ids[1]}\n",
    ) catch _ {
      expect ids[0] == ids[1] or ids.any(id => printf.replace_control_chars(id) != id)
      continue
    }

    var desk = Desk(network)
    shown = desk.reply("tuskys gpo").lines.map(line => printf.replace_control_chars(line))
    expect shown.size == 3 and shown[1].trim_prefix("  1.") != shown[2].trim_prefix("  2.")
  }
}

// This is all the filler, but for the words that say that a number is a route.
const polite_words = """
  a am an and at can do get go going hello hey hi how i im in is me near need no number please pls
  plz ride stage stop take thanks want way what which asante gani kwa na namba nataka ni niaje pale
  sasa tafadhali ya via then
  """

test "a choice's number gives that choice, however politely it's typed" (seed: u32) {
  var rng = random.new(seed)
  filler = polite_words.words().map(word => copy word)

  // The last two are only spelled like "take 2" and "ya ya".
  names = ["shell", "shell", "shell", "total", "total", "gpo", "lake 2", "yaya"]
  stages = List.filled_by(names.size, at => {
    Stage { code: "s{at}", name: names[at], neighborhood: none }
  })

  var desk = Desk(network_of(stages, random_routes(edit rng, stages.size) + [[0, 1, 2, 3, 4, 5]]))
  question = desk.reply(pick(edit rng, ["shell to gpo", "shell to total", "gpo from total"])).lines
  expect question[0].starts_with("Which")

  for number in 1..question.size {
    bare = desk.reply("{number}")
    for _ in 0..10 {
      var words = List.filled_by(1 + rng.below(3), _ => pick(edit rng, filler))
      words.insert(rng.below(words.size + 1), "{number}")
      message = pick(edit rng, [words.join(" "), "take {number}", "ya ya {number} ya ya"])
      expect (message, desk.reply(message)) == (message, bare)
    }
  }
}

// Each of these is a stage too, or two stages.
const homes_like_stages: List<Text> = ["karen", "ngara", "kahawa sukari", "sukari kahawa"]

// Doubles a letter of the text, which is one typo.
fn with_a_typo(edit rng: Rng, text: Str) -> Text {
  at = rng.below(text.size)
  text[..=at] + text[at..]
}

test "a choice's own words give that choice, even if they could be a trip" (seed: u32) {
  var rng = random.new(seed)
  totals = homes_like_stages.map(home => Stage {
    code: "at-{home.replace(" ", "-")}",
    name: "total",
    neighborhood: home,
  })

  stages = totals + stages_named(["gpo", "karen", "ngara", "kahawa", "sukari"]).stages
  var desk = Desk(network_of(stages, random_routes(edit rng, stages.size) + [[0, 1, 2, 3, 4]]))
  question = desk.reply("total to gpo").lines
  expect question.size == 1 + totals.size

  for line in question[1..] {
    bare = desk.reply(line.cut('.').0)
    home = line.cut('(').1?.cut(')').0 else panic("a choice shows its neighborhood")
    for _ in 0..5 {
      name = pick(edit rng, ["total", with_a_typo(edit rng, "total"), ""])
      area = pick(edit rng, [home, with_a_typo(edit rng, home)])
      answer = pick(edit rng, ["{name} {area}", "{area} {name}", "{name} in {area} pls"])
      expect (answer, desk.reply(answer)) == (answer, bare)
    }
  }
}
