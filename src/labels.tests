// One stage with its neighborhood, such as "Total (Westlands)", isn't a trip.
import ./helpers { network_of, not_two_stages, refused, replies, sample }
import ./network { Network, Stage }
import ./network_files
import ./networks { eastern, western }

// Both pieces of Kenyatta Market are stages, and Stage 2 is named like filler and a route.
fn markets() -> Network {
  network_files.parse(
    stages_csv: """
      id,name,neighborhood
      km,Kenyatta Market,Ngumo
      k,Kenyatta,Upper Hill
      m,Market,Ngara
      s2,Stage 2,Pipeline
      """,
    routes_csv: "route,stages\n2,s2 k m km\n",
    nicknames_csv: "nickname,stage\n",
  )
}

test "one stage with its neighborhood isn't a trip" {
  (network, request) = each(
    (markets(), "kenyatta market ngumo"),
    (markets(), "to ngumo kenyatta market on 2"),
    (western(), "Total (Westlands)"),
    (western(), "westlands total on 23"),
  )

  expect replies(network, [request]) == refused(not_two_stages)
}

test "it's a trip with a to between them, with another place, or in another neighborhood" {
  expect replies(markets(), ["kenyatta to market"]) == """
    Kenyatta (Upper Hill) to Market (Ngara), direct
      Take the 2 towards Kenyatta Market: Kenyatta (Upper Hill) to Market (Ngara), 1 stop
    """

  expect replies(markets(), ["stage 2 to kenyatta market ngumo"]) == """
    Stage 2 (Pipeline) to Kenyatta Market (Ngumo), direct
      Take the 2 towards Kenyatta Market: Stage 2 (Pipeline) to Kenyatta Market (Ngumo), 3 stops
    """

  expect replies(western(), ["westlands 2 total on 23"]) == """
    Westlands to Total (Westlands), direct
      Take the 23 towards Kangemi: Westlands to Total (Westlands), 1 stop
    """

  expect replies(western(), ["kangemi westlands"]) == """
    Kangemi to Westlands, direct
      Take the 23 towards Kencom: Kangemi to Westlands, 2 stops
    """
}

test "a stage with its neighborhood isn't mistaken for a neighborhood alone" {
  stages = [("Ngong Road", "Kilimani"), ("Milele", "Ngong")].map(((name, neighborhood)) => Stage {
    code: name,
    name,
    neighborhood,
  })

  expect replies(network_of(stages, []), ["Ngong Road (Kilimani)"]) == refused(not_two_stages)
}

test "a word of a longer exact name isn't filler beside a stage and its neighborhood" {
  expect replies(eastern(), ["kwa chief ruai"])
    == refused("No listed routes go from Kwa Chief (Kayole) to Ruai.")
}

test "a misspelled stage that looks like filler still makes a trip of a stage and its neighborhood" {
  expect replies(sample(), ["ya ya to gpo cbd"]) == replies(sample(), ["yaya to gpo"])
  expect replies(sample(), ["total a westlands"]) == refused(not_two_stages)
}
