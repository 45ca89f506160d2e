import ./cleaner { Cleaner }
import ./helpers { network_of, sample, stages_named, trips_of }
import ./network { Network, Stage }
import ./readings
import ./vocabulary { Vocabulary }

fn best_trips(request: Str, network: Network) -> Text {
  trips_of(best(readings.all(Vocabulary.of(network), Cleaner.words(request))), network)
}

test "an exact split beats a misspelled one" {
  network = stages_named(["Ruai", "Ruai Bypas", "Bypass Kamakis", "Kamakis"])
  expect best_trips("ruai bypass kamakis", network) == "Ruai > Bypass Kamakis"
}

test "two exact splits tie" {
  network = stages_named(["Ruai", "Ruai Bypass", "Bypass Kamakis", "Kamakis"])
  expect best_trips("ruai bypass kamakis", network)
    == "Ruai > Bypass Kamakis, Ruai Bypass > Kamakis"
}

test "fewer typos win, and as many tie" {
  network = stages_named(["Kariobangi", "Kariobanga", "GPO"])
  expect best_trips("karibangi to gpo", network) == "Kariobangi > GPO"
  expect best_trips("kariobangu to gpo", network) == "Kariobanga > GPO, Kariobangi > GPO"
}

test "a whole name beats a shorter one with filler" {
  network = stages_named(["Chief", "Kwa Chief", "GPO"])
  expect best_trips("gpo to kwa chief", network) == "GPO > Kwa Chief"
  expect best_trips("gpo to chief", network) == "GPO > Chief"
}

test "a neighborhood picks among namesakes" {
  request = each(
    "total westlands to gpo",
    "Total in Westlands, GPO",
    "westlands total gpo",
    "totl westlnds to gpo",
    "to gpo cbd from total (westlands)",
  )

  expect best_trips(request, sample()) == "total-westlands > gpo"
}

test "a neighborhood belongs to its own half of the request" {
  expect best_trips("total hurlingham to total westlands", sample())
    == "total-hurlingham > total-westlands"
  expect best_trips("kangemi westlands to total", sample()).contains("> total-hurlingham")
}

test "a neighborhood that has none of the namesakes settles nothing" {
  expect best_trips("total kasarani to gpo", sample())
    == "total-hurlingham > gpo, total-westlands > gpo"
}

test "a neighborhood outweighs a typo, but never an exact name" {
  stages = [
    Stage { code: "south", name: "Kariobangi", neighborhood: "Embakasi" },
    Stage { code: "north", name: "Kariobanga", neighborhood: "Kasarani" },
    Stage { code: "gpo", name: "GPO", neighborhood: none },
  ]

  network = network_of(stages, [])
  expect best_trips("karibangi kasarani to gpo", network) == "north > gpo"
  expect best_trips("kariobangi kasarani to gpo", network) == "south > gpo"
}

test "a route picks among namesakes, wherever it's mentioned" {
  request = each("46 total to gpo", "total on the 46 to gpo", "total to gpo, route no.46")
  expect best_trips(request, sample()) == "total-hurlingham > gpo"
  expect best_trips("tao to knh 7c", sample()) == "kencom > knh"
}

test "routes that serve both namesakes, or neither, settle nothing" {
  request = each("total to gpo on 23 then 46", "total to gpo on 125")
  expect best_trips(request, sample()) == "total-hurlingham > gpo, total-westlands > gpo"
}

test "a 2 that may mean to doesn't pick the namesake on route 2" {
  network = network_of(stages_named(["Shell", "SHELL", "GPO"]).stages, [[2, 0], [0, 2], [1, 2]])
  expect best_trips("shell 2 gpo", network) == "SHELL > GPO, Shell > GPO"
  expect best_trips("shell to gpo 2", network) == "SHELL > GPO"
}

test "a number that completes a name is part of it" {
  expect best_trips("gpo to kawangware 46", sample()) == "gpo > kawangware-46"
  expect best_trips("gpo to kawangware on 46", sample()) == "gpo > kawangware"
}

test "a route's letter isn't filler" {
  var network = network_of(stages_named(["Shell", "SHELL", "GPO"]).stages, [[0, 2], [1]])
  (network.routes[0].name, network.routes[1].name) = ("17", "17A")
  expect best_trips("17a shell to gpo", network) == "SHELL > GPO"
  expect best_trips("17 shell to gpo", network) == "Shell > GPO"
}
