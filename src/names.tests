// A name that's typed whole stays whole, whatever else the request says.
import ./helpers { not_two_stages, refused, replies, sample_with }
import ./network { Network }
import ./network_files
import ./networks { eastern }

// Kawangware 46 is one stop past Kawangware, and only the 46 goes there.
fn dagoretti(nickname_of_46: Str = "Ungwaro 46") -> Network {
  network_files.parse(
    stages_csv: """
      id,name,neighborhood
      kencom,Kencom,CBD
      kaw,Kawangware,Dagoretti
      kaw46,Kawangware 46,Dagoretti
      corner,Dagoretti Corner,Dagoretti
      karen,Karen,Karen
      total-h,Total,Hurlingham
      total-k,Total,Karen
      """,
    routes_csv: """
      route,stages
      46,kencom total-h kaw kaw46
      46,kaw46 kaw total-h kencom
      2,kencom corner kaw
      2,kaw corner kencom
      111,corner total-k karen
      111,karen total-k corner
      """,
    nicknames_csv: "nickname,stage\nUngwaro,kaw\n{nickname_of_46},kaw46\n",
  )
}

test "a name keeps its number when a route is mentioned" {
  request = each(
    "karen to kawangware 46 by 111",
    "111 from karen to kawangwre 46",
    "karen to ungwaro46 by 111",
  )

  expect replies(dagoretti(), [request]) == """
    Karen to Kawangware 46 (Dagoretti), 2 changes
      Take the 111 towards Dagoretti Corner: Karen to Dagoretti Corner (Dagoretti), 2 stops
      Take the 2 towards Kawangware: Dagoretti Corner (Dagoretti) to Kawangware (Dagoretti), 1 stop
      Take the 46 towards Kawangware 46: Kawangware (Dagoretti) to Kawangware 46 (Dagoretti), 1 stop
    """
}

test "an origin keeps its number too" {
  expect replies(dagoretti(), ["kawangware 46 to karen on 111"]) == """
    Kawangware 46 (Dagoretti) to Karen, 2 changes
      Take the 46 towards Kencom: Kawangware 46 (Dagoretti) to Kawangware (Dagoretti), 1 stop
      Take the 2 towards Kencom: Kawangware (Dagoretti) to Dagoretti Corner (Dagoretti), 1 stop
      Take the 111 towards Karen: Dagoretti Corner (Dagoretti) to Karen, 2 stops
    """
}

test "a route that misses a numbered stage doesn't stop the ride" {
  expect replies(dagoretti(), ["kencom to kawangware 46 on 2"]) == """
    Kencom (CBD) to Kawangware 46 (Dagoretti), direct
      Take the 46 towards Kawangware 46: Kencom (CBD) to Kawangware 46 (Dagoretti), 3 stops
    """
}

test "a name's number doesn't help to choose among namesakes" {
  expect replies(dagoretti(), ["total to kawangware 46 on 111"]) == """
    Total (Karen) to Kawangware 46 (Dagoretti), 2 changes
      Take the 111 towards Dagoretti Corner: Total (Karen) to Dagoretti Corner (Dagoretti), 1 stop
      Take the 2 towards Kawangware: Dagoretti Corner (Dagoretti) to Kawangware (Dagoretti), 1 stop
      Take the 46 towards Kawangware 46: Kawangware (Dagoretti) to Kawangware 46 (Dagoretti), 1 stop
    """
}

test "a name's 2 isn't the word to" {
  network = network_files.parse(
    stages_csv: "id,name,neighborhood\nu,Umoja,Embakasi\nu2,Umoja 2,Kayole\nk,Kencom,CBD\n",
    routes_csv: "route,stages\n35,u k\n60,u2 u\n",
    nicknames_csv: "nickname,stage\n",
  )

  expect replies(network, [each("umoja 2 to kencom on 35", "umoja 2 kencom on 35")]) == """
    Umoja 2 (Kayole) to Kencom (CBD), 1 change
      Take the 60 towards Umoja: Umoja 2 (Kayole) to Umoja (Embakasi), 1 stop
      Take the 35 towards Kencom: Umoja (Embakasi) to Kencom (CBD), 1 stop
    """
}

const karen_to_kawangware = """
  Karen to Kawangware (Dagoretti), 1 change
    Take the 111 towards Dagoretti Corner: Karen to Dagoretti Corner (Dagoretti), 2 stops
    Take the 2 towards Kawangware: Dagoretti Corner (Dagoretti) to Kawangware (Dagoretti), 1 stop
  """

test "a number that completes no name is a route" {
  expect replies(dagoretti(), ["karen to kawangware on 46 by 111"]) == karen_to_kawangware
  expect replies(dagoretti(), ["kencom to total 46"]) == """
    Kencom (CBD) to Total (Hurlingham), direct
      Take the 46 towards Kawangware 46: Kencom (CBD) to Total (Hurlingham), 1 stop
    """
}

test "an exact name beats a misspelled one that has the number" {
  expect replies(dagoretti("Ungwaru 46"), ["karen to ungwaro 46 by 111"]) == karen_to_kawangware
}

// The 5 misses Kenyatta Market, and serves the places that look like pieces of its name.
fn ngumo(neighborhood_of_kenyatta: Str = "Upper Hill") -> Network {
  network_files.parse(
    stages_csv: """
      id,name,neighborhood
      km,Kenyatta Market,Ngumo
      k,Kenyatta,{neighborhood_of_kenyatta}
      m,Markit,Karen
      ms,Markit Stage,Karen
      karen,Karen,Karen
      """,
    routes_csv: "route,stages\n5,k m ms karen\n6,km k\n",
    nicknames_csv: "nickname,stage\n",
  )
}

test "one exact name isn't divided for a misspelled stage, whatever is said beside it" {
  request = each("Kenyatta Market (Ngumo)", "kenyatta market ngumu", "kenyatta market stage")
  expect replies(ngumo(), [request]) == refused(not_two_stages)
}

test "a route doesn't swap an exact name for a misspelled stage or neighborhood" {
  (network, request) = each(
    (ngumo(), "kenyatta market karren on 5"),
    (ngumo("Markit"), "kenyatta market to karen on 5"),
  )

  expect replies(network, [request]).starts_with("Kenyatta Market (Ngumo) to Karen, 1 change")
}

test "a hint doesn't shorten a name, or lengthen it" {
  expect replies(eastern(), [each("gpo to kwa chief on 5", "gpo to kwa chief in ruai")]) == """
    GPO (CBD) to Kwa Chief (Kayole), direct
      Take the 6 towards Kwa Chief: GPO (CBD) to Kwa Chief (Kayole), 1 stop
    """

  expect replies(eastern(), ["gpo to chief on 6"]) == """
    GPO (CBD) to Chief (Ruai), direct
      Take the 5 towards Chief: GPO (CBD) to Chief (Ruai), 1 stop
    """
}

test "whole names that overlap get a question" {
  expect replies(eastern(), ["ruai bypass kamakis"]) == """
    Which trip did you mean?
      1. Ruai to Bypass Kamakis (Ruiru), by 7
      2. Ruai Bypass (Ruai) to Kamakis (Ruiru), by 7
    """
}

// The sample has the nickname Westi, which is one typo from "west".
fn kahawa_west() -> Network {
  sample_with(
    stages: "kahawa,Kahawa,Kahawa\ntotal-kw,Total,Kahawa West\n",
    routes: "44,odeon kahawa total-kw\n44,total-kw kahawa odeon\n",
  )
}

test "a piece of a neighborhood's exact name isn't a misspelled stage" {
  expect replies(kahawa_west(), [each("odeon to kahawa west", "kahawa west to odeon")]) == """
    REFUSED
    "kahawa west" is a neighborhood. Please ask again with a stage, such as:
      Total (Kahawa West)
    """

  expect replies(kahawa_west(), ["total to odeon", "Kahawa West", "2"]) == """
    Which stage did you mean to start from?
      1. Total (Westlands), by 23
      2. Total (Kahawa West), by 44
      3. Total (Hurlingham), by 46 then 5 min walk
    Total (Kahawa West) to Odeon (CBD), direct
      Take the 44 towards Odeon: Total (Kahawa West) to Odeon (CBD), 2 stops
    Total (Kahawa West) to Odeon (CBD), direct
      Take the 44 towards Odeon: Total (Kahawa West) to Odeon (CBD), 2 stops
    """
}

test "a word beside a neighborhood's exact name doesn't make a misspelled stage of its end" {
  expect replies(kahawa_west(), ["odeon to kahawa west i am near"])
    == replies(kahawa_west(), ["odeon to kahawa west"])
}

test "a misspelled stage may have a neighborhood's whole name, or a word that's apart from it" {
  expect replies(kahawa_west(), ["kahawa to west", "ongta rongai to railways"]) == """
    Kahawa to Westlands, 1 change
      Take the 44 towards Odeon: Kahawa to Odeon (CBD), 1 stop
      Take the 23 towards Kangemi: Odeon (CBD) to Westlands, 2 stops
    Ongata Rongai (Rongai) to Railways (CBD), direct
      Take the 125 towards Railways: Ongata Rongai (Rongai) to Railways (CBD), 5 stops
    """
}
