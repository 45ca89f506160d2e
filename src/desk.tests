import ./helpers {
  fits_several_of, network_of, no_question, not_two_stages, refused, replies, sample, sample_with,
  stages_named, still_asking,
}
import ./network { Stage }
import ./network_files

test "a ride says what to take, where to board and where to alight" {
  expect replies(sample(), ["Kencom 👉 posta"]) == """
    Kencom (CBD) to GPO (CBD), direct
      Take the 46 towards Kawangware 46: Kencom (CBD) to GPO (CBD), 1 stop
    """

  expect replies(sample(), ["karren hadi ronga"]) == """
    Karen to Ongata Rongai (Rongai), 1 change
      Take the 111 towards Railways: Karen to Railways (CBD), 5 stops
      Take the 125 towards Ongata Rongai: Railways (CBD) to Ongata Rongai (Rongai), 5 stops
    """
}

test "a neighborhood that only repeats its stage's name is left out" {
  expect replies(sample(), ["githu to ngara"]).starts_with("Gĩthũrai to Ngara, direct")
}

test "a route that's mentioned is taken, unless it adds a change" {
  expect replies(sample(), ["kencom to ungwaro"]).contains("Take the 46 ")
  expect replies(sample(), ["kencom to ungwaro by 2"]).contains("Take the 2 ")
  expect replies(sample(), ["ungwaro to kencom by 2"]).contains("Take the 2 ")
  expect replies(sample(), ["kencom to ungwaro by 7c"]) == replies(sample(), ["kencom to ungwaro"])
}

test "a question is about the end that's in doubt" {
  expect replies(sample(), ["total to kangemi"]) == """
    Which stage did you mean to start from?
      1. Total (Westlands), by 23
      2. Total (Hurlingham), by 46 then 48 then 23
    """

  expect replies(sample(), ["ngong to kenyatta"]) == """
    Which stage did you mean to go to?
      1. Kenyatta Hospital (Upper Hill), by 111
      2. Kenyatta Market (Ngumo), by 111 then 7C
    """
}

test "one question covers both ends" {
  expect replies(sample(), ["total to total"]) == """
    Which trip did you mean?
      1. Total (Hurlingham) to Total (Westlands), by 46 then 48 then 23
      2. Total (Westlands) to Total (Hurlingham), by 23 then 48 then 46
    """
}

test "a 2 between the stages may be the word to, or the route" {
  expect replies(sample(), ["odeon 2 ngara"]) == replies(sample(), ["odeon to ngara"])
  expect replies(sample(), ["kencom 2 ungwaro"]) == """
    Which trip did you mean?
      1. Kencom (CBD) to Kawangware (Dagoretti), by 46
      2. Kencom (CBD) to Kawangware (Dagoretti), by 2
    """
}

test "namesakes in one neighborhood are told apart by their ids" {
  stages = [
    Stage { code: "upper", name: "Shell", neighborhood: "Ruaka" },
    Stage { code: "lower", name: "SHELL", neighborhood: "Ruaka" },
    Stage { code: "gpo", name: "GPO", neighborhood: none },
  ]

  expect replies(network_of(stages, [[0, 1, 2]]), ["shell gpo"]) == """
    Which stage did you mean to start from?
      1. Shell (Ruaka) [upper], by 0
      2. SHELL (Ruaka) [lower], by 0
    """
}

test "a refusal says what's wrong" {
  (message, expected) = each(
    ("gpo to karen", "No listed routes go from GPO to Karen."),
    ("gpo to gpo", "You're already at GPO."),
    ("to karen", not_two_stages),
    ("Two Rivers to Ruaka", `I don't know "two rivers" or "ruaka".`),
  )

  expect replies(stages_named(["GPO", "Karen"]), [message]) == refused(expected)
}

test "a neighborhood alone gets a list of its stages" {
  expect replies(sample(), ["kilimanii to gpo"]) == """
    REFUSED
    "kilimani" is a neighborhood. Please ask again with a stage, such as:
      Yaya Centre (Kilimani)
      Adams Arcade (Kilimani)
    """

  expect replies(sample(), ["yaya kilimani"]) == refused(not_two_stages)
}

test "a number settles the question, and can be corrected" {
  expect replies(sample(), ["1"], after: ["total to kangemi"])
    == replies(sample(), ["total westlands to kangemi"])
  expect replies(sample(), ["2."], after: ["total to kangemi", "1", "9"])
    == replies(sample(), ["total hurlingham to kangemi"])
}

test "a number that isn't a choice is refused" {
  number = each("0", "3", "99999999999999999999")
  expect replies(sample(), [number], after: ["total to kangemi"])
    == refused("Please answer with a number from 1 to 2.")
}

test "a later request that's understood closes the question, however it ends" {
  later = each("gpo to yaya", "gpo to gpo")
  expect replies(sample(), ["1"], after: ["total to kangemi", later]) == replies(sample(), ["1"])
  expect replies(sample(), ["1"]) == refused(no_question)
}

test "a request with an unknown stage doesn't close it, and the reminder counts every choice" {
  expect replies(sample(), ["?"], after: ["tao to ngara", "gpo to mombasa"])
    == still_asking(not_two_stages, 3)
  expect replies(sample(), ["1"], after: ["total to kangemi", "gpo to mombasa"])
    == replies(sample(), ["1"], after: ["total to kangemi"])
}

test "any text gets a reply" (message: Text) {
  expect not replies(sample(), [message]).trim_prefix("REFUSED").is_empty()
}

// Kawangware 46 is one stop past Kawangware, and only the 46 goes there.
fn dagoretti(nickname_of_46: Str = "Ungwaro 46") -> Network {
  network_files.parse(
    stages_csv: """
      id,name,neighborhood
      kencom,Kencom,CBD
      kaw,Kawangware,Dagoretti
      kaw46,Kawangware 46,Dagoretti
      corner,Dagoretti Corner,Dagoretti
      karen,Karen,Karen
      total-h,Total,Hurlingham
      total-k,Total,Karen
      """,
    routes_csv: """
      route,stages
      46,kencom total-h kaw kaw46
      46,kaw46 kaw total-h kencom
      2,kencom corner kaw
      2,kaw corner kencom
      111,corner total-k karen
      111,karen total-k corner
      """,
    nicknames_csv: "nickname,stage\nUngwaro,kaw\n{nickname_of_46},kaw46\n",
  )
}

test "a name keeps its number when a route is mentioned" {
  request = each(
    "karen to kawangware 46 by 111",
    "111 from karen to kawangwre 46",
    "karen to ungwaro46 by 111",
  )

  expect replies(dagoretti(), [request]) == """
    Karen to Kawangware 46 (Dagoretti), 2 changes
      Take the 111 towards Dagoretti Corner: Karen to Dagoretti Corner (Dagoretti), 2 stops
      Take the 2 towards Kawangware: Dagoretti Corner (Dagoretti) to Kawangware (Dagoretti), 1 stop
      Take the 46 towards Kawangware 46: Kawangware (Dagoretti) to Kawangware 46 (Dagoretti), 1 stop
    """
}

test "an origin keeps its number too" {
  expect replies(dagoretti(), ["kawangware 46 to karen on 111"]) == """
    Kawangware 46 (Dagoretti) to Karen, 2 changes
      Take the 46 towards Kencom: Kawangware 46 (Dagoretti) to Kawangware (Dagoretti), 1 stop
      Take the 2 towards Kencom: Kawangware (Dagoretti) to Dagoretti Corner (Dagoretti), 1 stop
      Take the 111 towards Karen: Dagoretti Corner (Dagoretti) to Karen, 2 stops
    """
}

test "a route that misses a numbered stage doesn't stop the ride" {
  expect replies(dagoretti(), ["kencom to kawangware 46 on 2"]) == """
    Kencom (CBD) to Kawangware 46 (Dagoretti), direct
      Take the 46 towards Kawangware 46: Kencom (CBD) to Kawangware 46 (Dagoretti), 3 stops
    """
}

test "a name's number doesn't help to choose among namesakes" {
  expect replies(dagoretti(), ["total to kawangware 46 on 111"]) == """
    Total (Karen) to Kawangware 46 (Dagoretti), 2 changes
      Take the 111 towards Dagoretti Corner: Total (Karen) to Dagoretti Corner (Dagoretti), 1 stop
      Take the 2 towards Kawangware: Dagoretti Corner (Dagoretti) to Kawangware (Dagoretti), 1 stop
      Take the 46 towards Kawangware 46: Kawangware (Dagoretti) to Kawangware 46 (Dagoretti), 1 stop
    """
}

test "a name's 2 isn't the word to" {
  network = network_files.parse(
    stages_csv: "id,name,neighborhood\nu,Umoja,Embakasi\nu2,Umoja 2,Kayole\nk,Kencom,CBD\n",
    routes_csv: "route,stages\n35,u k\n60,u2 u\n",
    nicknames_csv: "nickname,stage\n",
  )

  expect replies(network, [each("umoja 2 to kencom on 35", "umoja 2 kencom on 35")]) == """
    Umoja 2 (Kayole) to Kencom (CBD), 1 change
      Take the 60 towards Umoja: Umoja 2 (Kayole) to Umoja (Embakasi), 1 stop
      Take the 35 towards Kencom: Umoja (Embakasi) to Kencom (CBD), 1 stop
    """
}

const karen_to_kawangware = """
  Karen to Kawangware (Dagoretti), 1 change
    Take the 111 towards Dagoretti Corner: Karen to Dagoretti Corner (Dagoretti), 2 stops
    Take the 2 towards Kawangware: Dagoretti Corner (Dagoretti) to Kawangware (Dagoretti), 1 stop
  """

test "a number that completes no name is a route" {
  expect replies(dagoretti(), ["karen to kawangware on 46 by 111"]) == karen_to_kawangware
  expect replies(dagoretti(), ["kencom to total 46"]) == """
    Kencom (CBD) to Total (Hurlingham), direct
      Take the 46 towards Kawangware 46: Kencom (CBD) to Total (Hurlingham), 1 stop
    """
}

test "an exact name beats a misspelled one that has the number" {
  expect replies(dagoretti("Ungwaru 46"), ["karen to ungwaro 46 by 111"]) == karen_to_kawangware
}

test "trips that would read the same are told apart by their stages' ids" {
  stages = [("g", "Gate"), ("gh", "Gate to Heaven"), ("hk", "Heaven to Karen"), ("k", "Karen")]
  network = network_of(stages.map(((code, name)) => Stage { code, name, neighborhood: none }), [
    [0, 1, 2, 3],
  ])

  expect replies(network, ["gate to heaven to karen"]) == """
    Which trip did you mean?
      1. Gate to Heaven to Karen, by 0 [g to hk]
      2. Gate to Heaven to Karen, by 0 [gh to k]
    """
}

test "a name that looks like another stage's label is told apart too" {
  stages = [("a", "Shell"), ("b", "Shell"), ("c", "Shell [a]"), ("gpo", "GPO")]
  network = network_of(
    stages.map(((code, name)) => Stage { code, name, neighborhood: none, nicknames: ["Petrol"] }),
    [[0, 2, 3]],
  )

  expect replies(network, ["petrol to gpo"]) == """
    Which stage did you mean to start from?
      1. Shell [a], by 0 [a to gpo]
      2. Shell [a], by 0 [c to gpo]
    """
}

test "three namesakes each get an id, and each trip with no ride is reported once" {
  shells = ["a", "b", "c"].map(code => Stage { code, name: "Shell", neighborhood: none })
  stages = shells + stages_named(["GPO"]).stages

  // Route 2 serves every stage, so "2" gives each trip two readings that tie.
  network = network_of(stages, [[3, 0], [3, 1], [3, 0, 1, 2]])
  reasons = ["a", "b", "c"].map(code => "No listed routes go from Shell [{code}] to GPO.")
  expect replies(network, ["shell 2 gpo"]) == refused(reasons.join(" "))
}

// The 5 misses Kenyatta Market, and serves the places that look like pieces of its name.
fn ngumo(neighborhood_of_kenyatta: Str = "Upper Hill") -> Network {
  network_files.parse(
    stages_csv: """
      id,name,neighborhood
      km,Kenyatta Market,Ngumo
      k,Kenyatta,{neighborhood_of_kenyatta}
      m,Markit,Karen
      ms,Markit Stage,Karen
      karen,Karen,Karen
      """,
    routes_csv: "route,stages\n5,k m ms karen\n6,km k\n",
    nicknames_csv: "nickname,stage\n",
  )
}

test "one exact name isn't split for a misspelled stage, whatever is said beside it" {
  request = each("Kenyatta Market (Ngumo)", "kenyatta market ngumu", "kenyatta market stage")
  expect replies(ngumo(), [request]) == refused(not_two_stages)
}

test "a route doesn't swap an exact name for a misspelled stage or neighborhood" {
  (network, request) = each(
    (ngumo(), "kenyatta market karren on 5"),
    (ngumo("Markit"), "kenyatta market to karen on 5"),
  )

  expect replies(network, [request]).starts_with("Kenyatta Market (Ngumo) to Karen, 1 change")
}

test "a 2 after from doesn't turn the trip around" {
  request =
    each("to karen from route 2 kencom", "karen from the 2 stage kencom", "from 2 kencom karen")
  expect replies(sample(), [request]).starts_with("Kencom (CBD) to Karen, ")
}

test "a route that's named for a stage doesn't hide the stage" {
  network = network_files.parse(
    stages_csv: "id,name,neighborhood\np,Pipeline,\nk,Kencom,\n",
    routes_csv: "route,stages\n33,p k\n33 Pipeline,k p\n",
    nicknames_csv: "nickname,stage\n",
  )

  expect replies(network, ["take the 33, Pipeline to Kencom"])
    == "Pipeline to Kencom, direct\n  Take the 33 towards Kencom: Pipeline to Kencom, 1 stop"
}

// Karen, Ngong, Westlands and Kangemi are each both a stage and a neighborhood.
fn western() -> Network {
  network_files.parse(
    stages_csv: """
      id,name,neighborhood
      kencom,Kencom,CBD
      adams,Adams Arcade,Kilimani
      karen,Karen,Karen
      ngong,Ngong,Ngong
      westlands,Westlands,Westlands
      total-w,Total,Westlands
      total-h,Total,Hurlingham
      kangemi,Kangemi,Kangemi
      """,
    routes_csv: """
      route,stages
      111,kencom adams karen ngong
      111,ngong karen adams kencom
      23,kencom westlands total-w kangemi
      23,kangemi total-w westlands kencom
      46,kencom total-h
      46,total-h kencom
      """,
    nicknames_csv: "nickname,stage\nAdams,adams\n",
  )
}

const kencom_to_karen = """
  Kencom (CBD) to Karen, direct
    Take the 111 towards Ngong: Kencom (CBD) to Karen, 2 stops
  """

const karen_to_kencom = """
  Karen to Kencom (CBD), direct
    Take the 111 towards Kencom: Karen to Kencom (CBD), 2 stops
  """

test "a stage after via or then doesn't replace the one before it" {
  request = each(
    "kencom to karen via adams",
    "kencom to karren via adams",
    "ngong to karen then kencom",
    "kencom to westlands via total",
  )

  expect replies(western(), [request]) == refused(not_two_stages)
}

test "otherwise via and then are filler" {
  request = each("kencom to karen via ngong", "kencom via 111 to karen", "kencom then karen")
  expect replies(western(), [request]) == kencom_to_karen
  expect replies(western(), ["karen to cbd via kencom"]) == karen_to_kencom
  expect replies(western(), ["kencom to kangemi via westlands"]) == """
    Kencom (CBD) to Kangemi, direct
      Take the 23 towards Kangemi: Kencom (CBD) to Kangemi, 3 stops
    """

  expect replies(western(), ["kencom to total via westlands"]) == """
    Kencom (CBD) to Total (Westlands), direct
      Take the 23 towards Kangemi: Kencom (CBD) to Total (Westlands), 2 stops
    """
}

test "a neighborhood before via is still one if it only has a stage's name in it" {
  stages = [("GPO", "CBD"), ("Njenga", "CBD"), ("Total", "Kwa Njenga"), ("Total", "Ruaka")].map(
    ((name, neighborhood)) => Stage { code: name + neighborhood[..1], name, neighborhood }
  )
  expect replies(network_of(stages, [[0, 1, 2, 3]]), ["gpo to kwa njenga then total"])
    .starts_with("GPO (CBD) to Total (Kwa Njenga), ")
  expect replies(sample(), ["karen to nairobbi west via t mall"]).starts_with("Karen to T-Mall ")
}

test "a neighborhood alone is still pointed out in a request with via" {
  expect replies(sample(), ["lavington to karen via adams"])
    .starts_with(refused(`"lavington" is a neighborhood.`))
}

// Only the 5 goes to Chief, and only the 6 to Kwa Chief.
fn eastern() -> Network {
  network_files.parse(
    stages_csv: """
      id,name,neighborhood
      gpo,GPO,CBD
      kwa,Kwa Chief,Kayole
      chief,Chief,Ruai
      ruai,Ruai,Ruai
      rb,Ruai Bypass,Ruai
      bk,Bypass Kamakis,Ruiru
      kam,Kamakis,Ruiru
      """,
    routes_csv: "route,stages\n5,gpo chief\n6,gpo kwa\n7,ruai rb bk kam\n",
    nicknames_csv: "nickname,stage\n",
  )
}

test "a hint doesn't shorten a name, or lengthen it" {
  expect replies(eastern(), [each("gpo to kwa chief on 5", "gpo to kwa chief in ruai")]) == """
    GPO (CBD) to Kwa Chief (Kayole), direct
      Take the 6 towards Kwa Chief: GPO (CBD) to Kwa Chief (Kayole), 1 stop
    """

  expect replies(eastern(), ["gpo to chief on 6"]) == """
    GPO (CBD) to Chief (Ruai), direct
      Take the 5 towards Chief: GPO (CBD) to Chief (Ruai), 1 stop
    """
}

test "whole names that overlap get a question" {
  expect replies(eastern(), ["ruai bypass kamakis"]) == """
    Which trip did you mean?
      1. Ruai to Bypass Kamakis (Ruiru), by 7
      2. Ruai Bypass (Ruai) to Kamakis (Ruiru), by 7
    """
}

// Both pieces of Kenyatta Market are stages, and Stage 2 is named like filler and a route.
fn markets() -> Network {
  network_files.parse(
    stages_csv: """
      id,name,neighborhood
      km,Kenyatta Market,Ngumo
      k,Kenyatta,Upper Hill
      m,Market,Ngara
      s2,Stage 2,Pipeline
      """,
    routes_csv: "route,stages\n2,s2 k m km\n",
    nicknames_csv: "nickname,stage\n",
  )
}

test "one stage with its neighborhood isn't a trip" {
  (network, request) = each(
    (markets(), "kenyatta market ngumo"),
    (markets(), "to ngumo kenyatta market on 2"),
    (western(), "Total (Westlands)"),
    (western(), "westlands total on 23"),
  )

  expect replies(network, [request]) == refused(not_two_stages)
}

test "it's a trip with a to between them, with another place, or in another neighborhood" {
  expect replies(markets(), ["kenyatta to market"]) == """
    Kenyatta (Upper Hill) to Market (Ngara), direct
      Take the 2 towards Kenyatta Market: Kenyatta (Upper Hill) to Market (Ngara), 1 stop
    """

  expect replies(markets(), ["stage 2 to kenyatta market ngumo"]) == """
    Stage 2 (Pipeline) to Kenyatta Market (Ngumo), direct
      Take the 2 towards Kenyatta Market: Stage 2 (Pipeline) to Kenyatta Market (Ngumo), 3 stops
    """

  expect replies(western(), ["westlands 2 total on 23"]) == """
    Westlands to Total (Westlands), direct
      Take the 23 towards Kangemi: Westlands to Total (Westlands), 1 stop
    """

  expect replies(western(), ["kangemi westlands"]) == """
    Kangemi to Westlands, direct
      Take the 23 towards Kencom: Kangemi to Westlands, 2 stops
    """
}

test "a stage with its neighborhood isn't mistaken for a neighborhood alone" {
  stages = [("Ngong Road", "Kilimani"), ("Milele", "Ngong")].map(((name, neighborhood)) => Stage {
    code: name,
    name,
    neighborhood,
  })

  expect replies(network_of(stages, []), ["Ngong Road (Kilimani)"]) == refused(not_two_stages)
}

test "a word of a longer exact name isn't filler beside a stage and its neighborhood" {
  expect replies(eastern(), ["kwa chief ruai"])
    == refused("No listed routes go from Kwa Chief (Kayole) to Ruai.")
}

test "a misspelled stage that looks like filler still makes a trip of a stage and its neighborhood" {
  expect replies(sample(), ["ya ya to gpo cbd"]) == replies(sample(), ["yaya to gpo"])
  expect replies(sample(), ["total a westlands"]) == refused(not_two_stages)
}

test "a stage before then isn't the neighborhood of a lone stage" {
  expect replies(western(), ["westlands then total on 23"])
    == replies(western(), ["westlands to total on 23"])
}

test "a message that isn't understood leaves the question open, and says so" {
  (message, reason) = each(
    ("the 2", not_two_stages),
    ("second", `I don't know "second".`),
    ("karen pls", not_two_stages),
    ("from total pls", not_two_stages),
    ("Kencom (CBD)", not_two_stages),
    (
      "from hurlingham",
      "\"hurlingham\" is a neighborhood. Please ask again with a stage, such as:\n  Total (Hurlingham)",
    ),
  )

  var desk = Desk(western())
  _ = desk.reply("total to kangemi")
  reply = desk.reply(message)
  expect reply.is_refusal
  expect reply.lines.join("\n") == "{reason}\n  Or answer with a number from 1 to 2."
  expect desk.reply("2").lines.join("\n") == """
    Total (Hurlingham) to Kangemi, 1 change
      Take the 46 towards Kencom: Total (Hurlingham) to Kencom (CBD), 1 stop
      Take the 23 towards Kangemi: Kencom (CBD) to Kangemi, 3 stops
    """

  expect desk.reply("karen to karen") == refusal(["You're already at Karen."])
  expect desk.reply(message).lines.join("\n") == reason
  expect desk.reply("2") == refusal([no_question])
}

test "an answer in words leaves it open too, and is only an answer until it's closed" {
  asked = ["total to kangemi"]
  answers = ["total pls", "hurlingham", "Total (Westlands)", "2"]
  expect replies(western(), answers, after: asked)
    == "{fits_several_of(2)}\n{replies(western(), ["2", "1", "2"], after: asked)}"

  closed = asked[..] + answers + ["karen to karen"]
  expect replies(western(), [each("total pls", "Total (Westlands)"), "hurlingham"], after: closed)
    .starts_with("{refused(not_two_stages)}\n{refused(`"hurlingham" is a neighborhood.`)}")
}

test "an arrow to the left means from, and one that points both ways doesn't" {
  expect replies(western(), [each("karen <- kencom", "karen ← kencom", "karen⬅️kencom")])
    == kencom_to_karen
  expect replies(western(), [each("karen <-> kencom", "karen ↔ kencom")]) == karen_to_kencom
}

test "a route doesn't hide a neighborhood or a misspelled stage in its name" {
  network = network_files.parse(
    stages_csv: """
      id,name,neighborhood
      k,Kencom,CBD
      tp,Total,Pipeline
      te,Total,Embakasi
      fe,Fedha,Embakasi
      """,
    routes_csv: "route,stages\n33,tp fe k\n33 Pipeline,te fe\n33 Fedah,te fe\n",
    nicknames_csv: "nickname,stage\n",
  )

  expect replies(network, ["33 pipeline total to kencom"]) == """
    Total (Pipeline) to Kencom (CBD), direct
      Take the 33 towards Kencom: Total (Pipeline) to Kencom (CBD), 2 stops
    """

  expect replies(network, ["33 fedah to kencom"]) == """
    Fedha (Embakasi) to Kencom (CBD), direct
      Take the 33 towards Kencom: Fedha (Embakasi) to Kencom (CBD), 1 stop
    """
}

// The sample has the nickname Westi, which is one typo from "west".
fn kahawa_west() -> Network {
  sample_with(
    stages: "kahawa,Kahawa,Kahawa\ntotal-kw,Total,Kahawa West\n",
    routes: "44,odeon kahawa total-kw\n44,total-kw kahawa odeon\n",
  )
}

test "a piece of a neighborhood's exact name isn't a misspelled stage" {
  expect replies(kahawa_west(), [each("odeon to kahawa west", "kahawa west to odeon")]) == """
    REFUSED
    "kahawa west" is a neighborhood. Please ask again with a stage, such as:
      Total (Kahawa West)
    """

  expect replies(kahawa_west(), ["total to odeon", "Kahawa West", "2"]) == """
    Which stage did you mean to start from?
      1. Total (Westlands), by 23
      2. Total (Kahawa West), by 44
      3. Total (Hurlingham), by 46 then 5 min walk
    Total (Kahawa West) to Odeon (CBD), direct
      Take the 44 towards Odeon: Total (Kahawa West) to Odeon (CBD), 2 stops
    Total (Kahawa West) to Odeon (CBD), direct
      Take the 44 towards Odeon: Total (Kahawa West) to Odeon (CBD), 2 stops
    """
}

test "a word beside a neighborhood's exact name doesn't make a misspelled stage of its end" {
  expect replies(kahawa_west(), ["odeon to kahawa west i am near"])
    == replies(kahawa_west(), ["odeon to kahawa west"])
}

test "a misspelled stage may have a neighborhood's whole name, or a word that's apart from it" {
  expect replies(kahawa_west(), ["kahawa to west", "ongta rongai to railways"]) == """
    Kahawa to Westlands, 1 change
      Take the 44 towards Odeon: Kahawa to Odeon (CBD), 1 stop
      Take the 23 towards Kangemi: Odeon (CBD) to Westlands, 2 stops
    Ongata Rongai (Rongai) to Railways (CBD), direct
      Take the 125 towards Railways: Ongata Rongai (Rongai) to Railways (CBD), 5 stops
    """
}

test "a route doesn't swap a stage that's named with its neighborhood for a namesake" {
  network = sample_with(stages: "total-kas,Total,Kasarani\n", walks: "total-kas,roysambu,25\n")
  requests = ["Total (Kasarani) to Kangemi by 23", "Kangemi to Total (Kasarani) by 23 then 45"]
  expect replies(network, requests) == """
    REFUSED
    Total (Kasarani) to Kangemi needs 25 min of walking. To allow that, ask with "walk 25 min".
    REFUSED
    Kangemi to Total (Kasarani) needs 25 min of walking. To allow that, ask with "walk 25 min".
    """

  requests_in_full = ["total hurlingham to kangemi by 23", "kenyatta ngumo to karen by 111"]
  expect replies(sample_with(), requests_in_full) == """
    Total (Hurlingham) to Kangemi, 1 change, 5 min walk
      Take the 46 towards Kencom: Total (Hurlingham) to Kencom (CBD), 2 stops
      Walk from Kencom (CBD) to Odeon (CBD), 5 min
      Take the 23 towards Kangemi: Odeon (CBD) to Kangemi, 4 stops
    Kenyatta Market (Ngumo) to Karen, 1 change
      Take the 7C towards Kencom: Kenyatta Market (Ngumo) to Kenyatta Hospital (Upper Hill), 1 stop
      Take the 111 towards Ngong: Kenyatta Hospital (Upper Hill) to Karen, 3 stops
    """
}

test "a route still chooses among namesakes that fit the neighborhoods equally well" {
  expect replies(sample_with(), ["town cbd to karen by 111", "total to kangemi by 23"]) == """
    Railways (CBD) to Karen, direct
      Take the 111 towards Ngong: Railways (CBD) to Karen, 5 stops
    Total (Westlands) to Kangemi, direct
      Take the 23 towards Kangemi: Total (Westlands) to Kangemi, 1 stop
    """
}

test "an arrow straight after a word for from or to is only punctuation" {
  request = each(
    "To -> Karen, From -> Kencom",
    "karen from > kencom",
    "naenda ➡️ karen, niko ➡️ kencom",
    "to <- karen, from <- kencom",
    "From -> Kencom, To -> Karen",
    "niko kwa stage kencom naenda karen",
  )

  expect replies(sample_with(), [request]) == """
    Kencom (CBD) to Karen, direct, 8 min walk
      Walk from Kencom (CBD) to Railways (CBD), 8 min
      Take the 111 towards Ngong: Railways (CBD) to Karen, 5 stops
    """
}

test "an arrow after a 2 is still a word" {
  network = network_of(stages_named(["Umoja 2", "Kencom"]).stages, [[0, 1, 0]])
  expect replies(network, ["to umoja 2 -> kencom"]).starts_with("Umoja 2 to Kencom, ")
  expect replies(network, ["umoja 2 <- kencom"]).starts_with("Kencom to Umoja 2, ")
}
