import ./helpers { network_of, readings_for, sample, stages_named, trips_of }
import ./network { Network }

fn trips(request: Str, network: Network) -> Text {
  trips_of(readings_for(request, Vocabulary.of(network)), network)
}

// Direction

test "the origin is found however the request is put" {
  request = each(
    "kencom to karen",
    "Kencom Karen",
    "kencom -> karen",
    "from kencom, karen",
    "karen from kencom",
    "to karen from kencom pls",
    "Hi, how to get from Kencom stage to Karen?",
    "I want to go to karen from kencom",
    "kutoka kencom hadi karen",
    "naenda karen, niko kencom",
  )

  expect trips(request, sample()) == "kencom > karen"
}

test "a lone to at the start is read both ways" {
  expect trips("i want to go kencom karen", sample()) == "karen > kencom, kencom > karen"
}

// Where the halves divide

test "the origin can end wherever both halves are names" {
  network = stages_named(["Ruai", "Ruai Bypass", "Bypass Kamakis", "Kamakis"])
  expect trips("ruai bypass kamakis", network) == "Ruai > Bypass Kamakis, Ruai Bypass > Kamakis"
  expect trips("ruai bypass to kamakis", network) == "Ruai Bypass > Kamakis"
}

test "a name may have a linking word in it" {
  network = stages_named(["Gate to Heaven", "Kwa Njenga"])
  expect trips("gate to heaven to kwa njenga", network) == "Gate to Heaven > Kwa Njenga"
}

test "no word is skipped" {
  expect trips("kenyatta markt to gpo", sample()) == "kenyatta-market > gpo"
  expect trips("ngong road to gpo", sample()) == ""
}

test "the longest name can be typed with two stray spaces" {
  expect trips("ka wang ware to gpo", stages_named(["Kawangware", "GPO"])) == "Kawangware > GPO"
  expect trips("gpo to dago retti cor ner", stages_named(["Dagoretti Corner", "GPO"]))
    == "GPO > Dagoretti Corner"
}

// Two stages, or one

test "a request needs one origin and one destination" {
  request = each("", "to", "to kencom", "gpo to kencom to bomas", "from gpo from kencom")
  expect trips(request, sample()) == ""
}

test "a stage that's named like filler or a route still makes a trip" {
  var network = network_of(stages_named(["Karen", "Sasa", "46"]).stages, [[0, 1, 2]])
  network.routes[0].name = "46"
  expect trips("karen sasa", network) == "Karen > Sasa"
  expect trips("46 karen", network) == "46 > Karen"
}

test "a name by itself isn't divided into a trip" {
  network = stages_named(["Kenyatta Market", "Kenyatta", each("Market", "Markit")])
  expect trips(each("kenyatta market", "to kenyatta market pls"), network) == ""
  expect trips("kenyatta to market", network).starts_with("Kenyatta > Mark")
}

test "a name by itself isn't divided at a to of its own" {
  network = stages_named(["Gate", "Heaven", "Gate to Heaven"])
  expect trips("gate to heaven", network) == ""
  expect trips("heaven from gate", network) == "Gate > Heaven"
}

// Pruning

test "an exact stage isn't lost by way of a reading that has a misspelled neighborhood" {
  [exact] = readings_for("gpo kencom", Vocabulary.of(sample())) else panic("it has one reading")
  split = Reading { ..exact, splits: 2 }
  go_between = Reading { ..exact, splits: 1, neighborhood_typos: 1 }
  misspelled = Reading { ..exact, origin: End { ..exact.origin, typos: 1 }, exact_neighborhoods: 1 }
  expect with_whole_names([split, go_between]) == [go_between]
  expect with_whole_names([go_between, misspelled]) == [misspelled]
  expect with_whole_names([split, go_between, misspelled]) == [misspelled, split]
}
