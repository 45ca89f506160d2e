import ./cleaner { Cleaner }
import ./helpers { stages_named, trips_of }
import ./network { Network }
import ./readings
import ./vocabulary { Vocabulary }

fn best_trips(request: Str, network: Network) -> Text {
  trips_of(best(readings.all(Vocabulary.of(network), Cleaner.words(request))), network)
}

test "an exact split beats a misspelled one" {
  network = stages_named(["Ruai", "Ruai Bypas", "Bypass Kamakis", "Kamakis"])
  expect best_trips("ruai bypass kamakis", network) == "Ruai > Bypass Kamakis"
}

test "two exact splits tie" {
  network = stages_named(["Ruai", "Ruai Bypass", "Bypass Kamakis", "Kamakis"])
  expect best_trips("ruai bypass kamakis", network)
    == "Ruai > Bypass Kamakis, Ruai Bypass > Kamakis"
}

test "fewer typos win, and as many tie" {
  network = stages_named(["Kariobangi", "Kariobanga", "GPO"])
  expect best_trips("karibangi to gpo", network) == "Kariobangi > GPO"
  expect best_trips("kariobangu to gpo", network) == "Kariobanga > GPO, Kariobangi > GPO"
}

test "a whole name beats a shorter one with filler" {
  network = stages_named(["Chief", "Kwa Chief", "GPO"])
  expect best_trips("gpo to kwa chief", network) == "GPO > Kwa Chief"
  expect best_trips("gpo to chief", network) == "GPO > Chief"
}
