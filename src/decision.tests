import ./helpers { network_of, readings_for, sample, stages_named }
import ./ranking
import ./vocabulary { Vocabulary }

fn outcome(request: Str, network: Network) -> Text {
  vocabulary = Vocabulary.of(network)
  match decide(network, ranking.best(vocabulary, readings_for(request, vocabulary)), limit: 20) {
    :ride(ride) => trip(network, ride)
    :question(choices) => choices.map(ride => trip(network, ride)).join(" or ")
    :no_ride(_) => "no ride"
    :not_understood => "not understood"
  }
}

fn trip(network: Network, ride: Ride) -> Text {
  "{network.stages[rides.origin_of(ride)].code} > {network.stages[rides.destination_of(ride)].code}"
}

test "a clear request gets a ride" {
  expect outcome("posta to ungwaro", sample()) == "gpo > kawangware"
  expect outcome("two rivers to gpo", sample()) == "not understood"
}

test "a shared name gets a question, even if one ride is direct" {
  expect outcome("total to kangemi", sample())
    == "total-westlands > kangemi or total-hurlingham > kangemi"
}

test "a namesake that no ride reaches is ruled out" {
  stages = stages_named(["Total", "TOTAL", "GPO"]).stages
  network = network_of(stages, [[0, 2, 1]])
  expect outcome("total to gpo", network) == "Total > GPO"
  expect outcome("gpo to total", network) == "GPO > TOTAL"
  expect outcome("total to total", network) == "Total > TOTAL"
}

test "an exact name with no ride isn't swapped for a near one that has a ride" {
  stages = stages_named(["Ruai", "Ruai Bypas", "Bypass Kamakis", "Kamakis"]).stages
  network = network_of(stages, [[1, 3]])
  expect outcome("ruai bypass kamakis", network) == "no ride"
  expect outcome("ruai bypass to kamakis", network) == "Ruai Bypas > Kamakis"
}

test "two readings with the same ride need no question" {
  network = network_of(stages_named(["Kariobangi", "GPO"]).stages, [[0, 1]])
  var nicknamed = network
  nicknamed.stages[0].nicknames = ["Kariobanga", "KARIOBANGI"]
  expect outcome("kariobangu to gpo", nicknamed) == "Kariobangi > GPO"
}
