import ./helpers { best_trips, id_of, network_of, sample, stages_named }
import ./network { Network, Stage }

// Route 0 serves GPO and the first stage, and route 2 serves GPO and all but the second.
fn estate(stages: [(Str, Str)]) -> Network {
  all = stages.map(((name, neighborhood)) => Stage { code: name, name, neighborhood })
    + [Stage { code: "GPO", name: "GPO", neighborhood: none }]
  positions = List.filled_by(all.size, at => at)
  network_of(all, [[0, stages.size], [], positions.filter(at => at != 1)])
}

// Spelling

test "an exact division beats a misspelled one" {
  network = stages_named(["Ruai", "Ruai Bypas", "Bypass Kamakis", "Kamakis"])
  expect best_trips("ruai bypass kamakis", network) == "Ruai > Bypass Kamakis"
}

test "two exact divisions tie" {
  network = stages_named(["Ruai", "Ruai Bypass", "Bypass Kamakis", "Kamakis"])
  expect best_trips("ruai bypass kamakis", network)
    == "Ruai > Bypass Kamakis, Ruai Bypass > Kamakis"
}

test "fewer typos win, and as many tie" {
  network = stages_named(["Kariobangi", "Kariobanga", "GPO"])
  expect best_trips("karibangi to gpo", network) == "Kariobangi > GPO"
  expect best_trips("kariobangu to gpo", network) == "Kariobanga > GPO, Kariobangi > GPO"
}

test "fewer typos beat fewer phrases" {
  network = stages_named(["Kariobangi", "Kwa Kariobanga", "GPO"])
  expect best_trips("gpo to kwa karibangi", network) == "GPO > Kariobangi"
}

test "two divisions with one typo each tie, though one cuts an exact name" {
  network = estate([
    ("Ruai", "Kamakis"),
    ("Ruai Bypass", "Kamakis"),
    ("Bypass Kamakis", "Kamakis"),
    ("Kamakis", "Kamakis"),
  ])
  expect best_trips("ruai bypass kamakiss", network)
    == "Ruai > Bypass Kamakis, Ruai Bypass > Kamakis"
}

// Pipeline to Tena, in a misspelled Kayole Umoja, splits the numbered name less. But that reading
// is itself left out, for one that starts at a misspelled Kayole.
test "a reading with no typo is never lost to one with a misspelled stage" {
  network = estate([
    ("Umoja", "Pipeline Kayoli"),
    ("Tena", "Kayole Umoja"),
    ("Umoja Tena 2", "Pipeline"),
    ("Pipeline", "Pipeline"),
    ("Kayole", "Pipeline"),
  ])

  expect best_trips("pipeline kayoli umoja tena 2", network) == "Umoja > Tena"
}

test "a misspelled stage beside an exact one isn't taken for its neighborhood and route" {
  network = estate([("Total", "Umoja"), ("Umoha 2", "Umoja")])
  expect best_trips("gpo umoja 2", network) == "GPO > Umoha 2"
}

// Whole names

test "a whole name beats a shorter one with filler" {
  network = stages_named(["Chief", "Kwa Chief", "GPO"])
  expect best_trips("gpo to kwa chief", network) == "GPO > Kwa Chief"
  expect best_trips("gpo to chief", network) == "GPO > Chief"
}

test "whole names that overlap tie, however many there are" {
  network = stages_named(["Ruai", "Ruai By", "Ruai By Pass", "By Pass Gate", "Pass Gate", "Gate"])
  expect best_trips("ruai by pass gate", network)
    == "Ruai > By Pass Gate, Ruai By > Pass Gate, Ruai By Pass > Gate"
}

test "a piece that two overlapping names share replaces neither" {
  network = estate([("Chief", "Ruai"), ("Kwa Chief", "Kayole"), ("Chief Stage", "Kayole")])
  expect best_trips("gpo to kwa chief stage on 0", network) == "GPO > Chief Stage, GPO > Kwa Chief"
}

test "a whole name is split if there's no other way to read the request" {
  network = estate([("Total", "Ruai"), ("Ruai Stage", "Ruai")])
  expect best_trips("total ruai stage to gpo", network) == "Total > GPO"
}

test "a hint may still shorten a misspelled name" {
  network = estate([("Chief", "Ruai"), ("Kwa Chief", "Kayole")])
  expect best_trips("gpo to kwa chiff", network) == "GPO > Kwa Chief"
  expect best_trips("gpo to kwa chiff on 0", network) == "GPO > Chief"
}

test "a name with no number stays whole even if a route's name begins with its last word" {
  var network = estate([("Chief", "Ruai"), ("Kwa Chief", "Kayole")])
  network.routes[1].name = "Chief Stage"
  expect best_trips("gpo to kwa chief stage on 0", network) == "GPO > Kwa Chief"
}

// Numbers in names

test "a number that completes a name is part of it" {
  expect best_trips("gpo to kawangware 46", sample()) == "gpo > kawangware-46"
  expect best_trips("gpo to kawangware on 46", sample()) == "gpo > kawangware"
}

test "a neighborhood doesn't take a name's number away" {
  network = estate([("Umoja", "Umoja"), ("Umoja 2", "Kayole"), ("Kayole", "Umoja")])
  request = each("umoja 2 umoja", "umoja umoja 2", "umoja 2 kayole", "umoha 2 kayole")
  expect best_trips("gpo to {request}", network) == "GPO > Umoja 2"
}

test "a misspelled name keeps its number if that takes no more typos" {
  network = estate([("Kariobangi", "Ruaraka"), ("Kariobanga 2", "Ruaraka")])
  expect best_trips("gpo to kariobangu 2 on 0", network) == "GPO > Kariobanga 2"
  expect best_trips("gpo to karibanga 2 on 0", network) == "GPO > Kariobanga 2"
  expect best_trips("gpo to karibangi 2 on 0", network) == "GPO > Kariobangi"
}

test "an exact name doesn't vanish into a misspelled one with a number" {
  network = estate([("Total", "Westlands"), ("Total Westlands 2", "Westlands")])
  expect best_trips("gpo to total westlands 2 on 0", network) == "GPO > Total Westlands 2"
  expect best_trips("gpo to total westlnds 2 on 0", network) == "GPO > Total"
}

test "a number is still a route or to where no stage with it can be meant" {
  network = estate([("Total", "Umoja"), ("Umoja 2", "Umoja"), ("Ongata Umoja", "Umoja")])
  expect best_trips(each("total umoja 2 gpo", "total umoha 2 to gpo"), network) == "Total > GPO"
  expect best_trips("ongata umoja 2 gpo", network) == "Ongata Umoja > GPO"
  expect best_trips("total umoja 2 umoja 2 on 0", network) == "Total > Umoja 2"
}

test "a nickname that's only a number doesn't hide the route" {
  network = estate([("Kayole", "Kayole"), ("2", "Kayole")])
  expect best_trips("gpo to kayole on 2 then 0", network) == "GPO > Kayole"
}

test "a route with a letter isn't a name's number" {
  var network = estate([("Umoja", "Kayole"), ("Umoja 2", "Kayole")])
  letter = each("a", "b")
  network.routes[0].name = "2{letter}"
  expect best_trips("gpo to umoja 2{letter} on 2", network) == "GPO > Umoja"
}

test "a name keeps its number even if the other end's can't" {
  network =
    estate([("Kayole", "Kayole"), ("Kayole 2", "Kayole"), ("Total", "Umoja"), ("Umoja 2", "Umoja")])
  expect best_trips("total umoja 2 to kayole 2 on 0", network) == "Total > Kayole 2"
}

// Neighborhoods

test "a neighborhood picks among namesakes" {
  request = each(
    "total westlands to gpo",
    "Total in Westlands, GPO",
    "westlands total gpo",
    "totl westlnds to gpo",
    "to gpo cbd from total (westlands)",
  )

  expect best_trips(request, sample()) == "total-westlands > gpo"
}

test "a neighborhood belongs to its own half of the request" {
  expect best_trips("total hurlingham to total westlands", sample())
    == "total-hurlingham > total-westlands"
  expect best_trips("kangemi westlands to total", sample()).contains("> total-hurlingham")
}

test "a neighborhood that has none of the namesakes settles nothing" {
  expect best_trips("total kasarani to gpo", sample())
    == "total-hurlingham > gpo, total-westlands > gpo"
}

test "a neighborhood outweighs a typo, but never an exact name" {
  stages = [
    Stage { code: "south", name: "Kariobangi", neighborhood: "Embakasi" },
    Stage { code: "north", name: "Kariobanga", neighborhood: "Kasarani" },
    Stage { code: "gpo", name: "GPO", neighborhood: none },
  ]

  network = network_of(stages, [])
  expect best_trips("karibangi kasarani to gpo", network) == "north > gpo"
  expect best_trips("kariobangi kasarani to gpo", network) == "south > gpo"
}

test "a neighborhood with fewer typos wins" {
  stages = [
    Stage { code: "south", name: "Total", neighborhood: "Kariobangi" },
    Stage { code: "north", name: "Total", neighborhood: "Kariobanga" },
    Stage { code: "gpo", name: "GPO", neighborhood: none },
  ]

  network = network_of(stages, [])
  expect best_trips("total karibangi to gpo", network) == "south > gpo"
  expect best_trips("gpo to total karibanga", network) == "gpo > north"
  expect best_trips("total kariobangu to gpo", network) == "north > gpo, south > gpo"
}

// Routes

test "a route picks among namesakes, wherever it's mentioned" {
  request = each("46 total to gpo", "total on the 46 to gpo", "total to gpo, route no.46")
  expect best_trips(request, sample()) == "total-hurlingham > gpo"
  expect best_trips("tao to knh 7c", sample()) == "kencom > knh"
}

test "routes that serve both namesakes, or neither, settle nothing" {
  request = each("total to gpo on 23 then 46", "total to gpo on 125")
  expect best_trips(request, sample()) == "total-hurlingham > gpo, total-westlands > gpo"
}

test "a 2 that may mean to doesn't pick the namesake on route 2" {
  network = network_of(stages_named(["Shell", "SHELL", "GPO"]).stages, [[2, 0], [0, 2], [1, 2]])
  expect best_trips("shell 2 gpo", network) == "SHELL > GPO, Shell > GPO"
  expect best_trips("shell to gpo 2", network) == "SHELL > GPO"
}

test "a route's letter isn't filler" {
  var network = network_of(stages_named(["Shell", "SHELL", "GPO"]).stages, [[0, 2], [1]])
  (network.routes[0].name, network.routes[1].name) = ("17", "17A")
  expect best_trips("17a shell to gpo", network) == "SHELL > GPO"
  expect best_trips("17 shell to gpo", network) == "Shell > GPO"
}

test "a route's letter isn't a typo in the neighborhood after it" {
  var network = estate([("Shell", "Westlands"), ("SHELL", "Westlands")])
  (network.routes[0].name, network.routes[1].name) = ("17", "17A")
  network.routes[1].stages = [id_of(network, "SHELL")]
  expect best_trips("17a westlands shell to gpo", network) == "SHELL > GPO"
}

// Routes against neighborhoods

test "a route doesn't swap a stage by reading its neighborhood's number as another route" {
  stages = [("Total", "Umoja"), ("TOTAL", "Umoja 2")]
  expect best_trips("total (umoja 2) to gpo by 0", estate(stages)) == "TOTAL > GPO"
}

test "a route doesn't settle whose neighborhood is between two stages that are both in it" {
  expect best_trips("total (westlands) museum hill by 46", sample())
    == "total-hurlingham > museum, total-westlands > museum"
  expect best_trips("total (westlands) museum hill by 23", sample()) == "total-westlands > museum"
}

test "a route chooses between neighborhoods that are misspelled as badly" {
  network = estate([("Total", "Kariobangi"), ("TOTAL", "Kariobanga")])
  expect best_trips("total kariobangu to gpo by 0", network) == "Total > GPO"
  expect best_trips("total karibanga to gpo by 0", network) == "TOTAL > GPO"
}

test "a 2 that could be a route doesn't give a neighborhood to the stage beyond it" {
  expect best_trips("total hurlingham 2 total", sample())
    == best_trips("total hurlingham to total", sample())
  expect best_trips("total 2 westlands museum hill", sample())
    == "total-hurlingham > museum, total-westlands > museum"
}
