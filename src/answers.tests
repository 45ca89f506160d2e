// Answers to a question, in words or by a number with filler around it.
import ./helpers {
  fits_several_of, id_of, no_question, not_two_stages, refused, replies, sample, sample_with,
  still_asking,
}
import ./network { Network }
import ./network_files

// Total, Kenyatta and Town each name several stages.
fn namesakes() -> Network {
  network_files.parse(
    stages_csv: """
      id,name,neighborhood
      kencom,Kencom,CBD
      railways,Railways,CBD
      odeon,Odeon,CBD
      knh,Kenyatta Hospital,Upper Hill
      market,Kenyatta Market,Ngumo
      rongai,Rongai,Rongai
      westlands,Westlands,Westlands
      total-w,Total,Westlands
      total-h,Total,Hurlingham
      kangemi,Kangemi,Kangemi
      """,
    routes_csv: """
      route,stages
      23,odeon westlands total-w kangemi
      23,kangemi total-w westlands odeon
      46,kencom total-h
      46,total-h kencom
      7C,kencom knh market
      7C,market knh kencom
      125,railways rongai
      125,rongai railways
      """,
    nicknames_csv: """
      nickname,stage
      Town,kencom
      Town,railways
      Town,odeon
      Kenyatta,knh
      Kenyatta,market
      KNH,knh
      """,
    walks_csv: "from,to,minutes\nkencom,railways,8\nkencom,odeon,5\nrailways,odeon,12\n",
  )
}

fn lines(texts: [Str]) -> Text { texts.join("\n") }

const which_total = """
  Which stage did you mean to start from?
    1. Total (Westlands), by 23
    2. Total (Hurlingham), by 46 then 5 min walk then 23
  """

const from_westlands = """
  Total (Westlands) to Kangemi, direct
    Take the 23 towards Kangemi: Total (Westlands) to Kangemi, 1 stop
  """

const from_hurlingham = """
  Total (Hurlingham) to Kangemi, 1 change, 5 min walk
    Take the 46 towards Kencom: Total (Hurlingham) to Kencom (CBD), 1 stop
    Walk from Kencom (CBD) to Odeon (CBD), 5 min
    Take the 23 towards Kangemi: Odeon (CBD) to Kangemi, 3 stops
  """

const from_the_hospital = """
  Kenyatta Hospital (Upper Hill) to Kencom (CBD), direct
    Take the 7C towards Kencom: Kenyatta Hospital (Upper Hill) to Kencom (CBD), 1 stop
  """

const from_the_market = """
  Kenyatta Market (Ngumo) to Kencom (CBD), direct
    Take the 7C towards Kencom: Kenyatta Market (Ngumo) to Kencom (CBD), 2 stops
  """

const only_a_neighborhood = """
  REFUSED
  "hurlingham" is a neighborhood. Please ask again with a stage, such as:
    Total (Hurlingham)
  """

test "a neighborhood answers a question, with or without its stage" {
  answers = ["hurlingham", "in westlands pls", "Total (Hurlingham)", "hurlingam", "1"]
  expect replies(namesakes(), ["total to kangemi"] + answers) == lines([
    which_total,
    from_hurlingham,
    from_westlands,
    from_hurlingham,
    from_hurlingham,
    from_westlands,
  ])
}

test "a stage and its neighborhood may come in either order, and be misspelled" {
  answer = each("hurlingham total", "the total in hurlingham pls", "totl hurlingam")
  expect replies(namesakes(), [answer], after: ["total to kangemi"]) == from_hurlingham
}

test "a route fits each choice that takes it" {
  answers = ["46", "route 46 please", "via 46", "23", "125", "route 7C", "2"]
  expect replies(namesakes(), answers, after: ["total to kangemi"]) == lines([
    from_hurlingham,
    from_hurlingham,
    from_hurlingham,
    fits_several_of(2),
    "REFUSED\nPlease answer with a number from 1 to 2.",
    still_asking(not_two_stages, 2),
    from_hurlingham,
  ])
}

test "only the end that's in doubt can be named" {
  answers = ["railways", "kencm", "cbd", "town", "rongai", "Odeon, CBD"]
  expect replies(namesakes(), ["rongai to town"] + answers) == """
    Which stage did you mean to go to?
      1. Railways (CBD), by 125
      2. Kencom (CBD), by 125 then 8 min walk
      3. Odeon (CBD), by 125 then 12 min walk
    Rongai to Railways (CBD), direct
      Take the 125 towards Railways: Rongai to Railways (CBD), 1 stop
    Rongai to Kencom (CBD), direct, 8 min walk
      Take the 125 towards Railways: Rongai to Railways (CBD), 1 stop
      Walk from Railways (CBD) to Kencom (CBD), 8 min
    {fits_several_of(3)}
    {fits_several_of(3)}
    {still_asking(not_two_stages, 3)}
    Rongai to Odeon (CBD), direct, 12 min walk
      Take the 125 towards Railways: Rongai to Railways (CBD), 1 stop
      Walk from Railways (CBD) to Odeon (CBD), 12 min
    """
}

test "a nickname answers a question, and so does a name of several words" {
  answers = ["KNH", "kenyatta market", "upper hill", "ni ngumo"]
  expect replies(namesakes(), answers, after: ["kenyatta to kencom"])
    == lines([from_the_hospital, from_the_market, from_the_hospital, from_the_market])
}

test "a question about the whole trip shows both ends, and no stage on the way" {
  expect replies(namesakes(), ["hurlingham", "knh", "kencom", "23"], after: ["kenyatta to total"])
    == lines([
      fits_several_of(4),
      fits_several_of(4),
      still_asking(not_two_stages, 4),
      fits_several_of(4),
    ])
}

test "a message that's no answer gets its usual reply, and so does an answer with no question" {
  messages = [
    "hurlingham", "46", "total to kangemi", "from hurlingham", "kangemi", "knh kencom",
    "hurlingham", "46",
  ]

  expect replies(namesakes(), messages) == lines([
    only_a_neighborhood,
    refused(no_question),
    which_total,
    only_a_neighborhood,
    "  Or answer with a number from 1 to 2.",
    still_asking(not_two_stages, 2),
    from_the_hospital,
    only_a_neighborhood,
    refused(no_question),
  ])
}

test "a message that names two things, or none, isn't an answer" {
  message = each("total 46", "46 then 23", "total ngumo", "to total", "pls", "?")
  expect replies(namesakes(), [message], after: ["total to kangemi"])
    .ends_with("Or answer with a number from 1 to 2.")
}

test "a trip with a word for to, from or via is a new request, even if it could be an answer" {
  message = each("westlands then total", "totl via westlands", "totl hadi westlands")
  expect replies(namesakes(), [message], after: ["total to kangemi"])
    == replies(namesakes(), [message])
}

test "a trip that fits no choice as an answer is a new request" {
  expect replies(namesakes(), ["totl westlands"], after: ["kenyatta to kencom"])
    == replies(namesakes(), ["totl westlands"])
}

test "a misspelled answer isn't taken for a new trip" {
  answers = ["totl westlands", "total westlnds", "number 2 please", "1", "totl to westlands"]
  expect replies(sample_with(), answers, after: ["total to kangemi"]) == """
    {from_westlands}
    {from_westlands}
    Total (Hurlingham) to Kangemi, 1 change, 5 min walk
      Take the 46 towards Kencom: Total (Hurlingham) to Kencom (CBD), 2 stops
      Walk from Kencom (CBD) to Odeon (CBD), 5 min
      Take the 23 towards Kangemi: Odeon (CBD) to Kangemi, 4 stops
    {from_westlands}
    Which stage did you mean to start from?
      1. Total (Westlands), by 23
      2. Total (Hurlingham), by 46 then 48
    """
}

// Both words of the neighborhood Kahawa Sukari are stages.
fn kahawa_sukari() -> Network {
  sample_with(
    stages: "kahawa,Kahawa,Kahawa\nsukari,Sukari,Kahawa Sukari\ntotal-ks,Total,Kahawa Sukari\n",
    routes: "44,odeon kahawa sukari total-ks\n44,total-ks sukari kahawa odeon\n",
  )
}

test "a neighborhood that could be a trip is an answer while its question is open" {
  trip = """
    Kahawa to Sukari (Kahawa Sukari), direct
      Take the 44 towards Total: Kahawa to Sukari (Kahawa Sukari), 1 stop
    """

  messages = ["Kahawa Sukari", "total to odeon", "Kahawa Sukari", "kahawa to sukari"]
  expect replies(kahawa_sukari(), messages) == """
    {trip}
    Which stage did you mean to start from?
      1. Total (Westlands), by 23
      2. Total (Kahawa Sukari), by 44
      3. Total (Hurlingham), by 46 then 5 min walk
    Total (Kahawa Sukari) to Odeon (CBD), direct
      Take the 44 towards Odeon: Total (Kahawa Sukari) to Odeon (CBD), 3 stops
    {trip}
    """
}

test "a message that takes more typos as an answer than as a trip is the trip" {
  var network = kahawa_sukari()
  network.stages[id_of(network, "sukari")].nicknames = ["Sukar"]
  expect replies(network, ["kahawa sukar"], after: ["total to odeon"])
    == replies(network, ["kahawa sukar"])
  expect replies(network, ["kahawa sukri"], after: ["total to odeon"])
    == replies(network, ["2"], after: ["total to odeon"])
}

test "an answer that could be a trip is refused if it fits several choices, or walks too far" {
  expect replies(kahawa_sukari(), ["kahawa sukari"], after: ["total to town"]) == fits_several_of(9)
  expect replies(kahawa_sukari(), ["kahawa sukari no walking"], after: ["total to kencom"])
    == still_asking(not_two_stages, 3)
}

// This could also be the stage Sukari, in a misspelled Kahawa.
test "a misspelled answer that may not pick its choice isn't a trip either" {
  expect replies(kahawa_sukari(), ["kahwa sukari", "2"], after: ["total to odeon"]) == lines([
    still_asking(not_two_stages, 3),
    replies(kahawa_sukari(), ["2"], after: ["total to odeon"]),
  ])
}

test "a misspelled answer picks its choice if it has no other stage's exact name" {
  expect replies(kahawa_sukari(), ["kahwa sukari", "kahawa sukri"], after: ["total to odeon"])
    == """
      {still_asking(not_two_stages, 3)}
      Total (Kahawa Sukari) to Odeon (CBD), direct
        Take the 44 towards Odeon: Total (Kahawa Sukari) to Odeon (CBD), 3 stops
      """
}

// Choice 1 is by the 2, and choice 2 is by the 1.
fn crossed_numbers() -> Network {
  network_files.parse(
    stages_csv: "id,name,neighborhood\na,Shell,Ruaka\nb,Shell,Ruiru\nc,Shell,Juja\ng,GPO,\n",
    routes_csv: "route,stages\n2,a g\n1,b g\n4,c g\n",
    nicknames_csv: "nickname,stage\n",
  )
}

test "a choice's bare number is never taken for a route" {
  (answer, neighborhood) =
    each(("1", "Ruaka"), ("2", "Ruiru"), ("4", "Juja"), ("route 1", "Ruiru"), ("no 2", "Ruiru"))
  expect replies(crossed_numbers(), [answer], after: ["shell to gpo"])
    .starts_with("Shell ({neighborhood}) to")
}

test "a number is a route beside a word for one, or if no choice has it" {
  word = each("route", "by", "on", "the", "bus", "mat", "matatu", "gari")
  expect replies(crossed_numbers(), ["{word} 2", "2 {word} pls", "no 4"], after: ["shell to gpo"])
    == replies(crossed_numbers(), ["1", "1", "3"], after: ["shell to gpo"])
}

test "a route's letter isn't filler around a choice's number" {
  var network = crossed_numbers()
  network.routes[2].name = "2A"
  expect replies(network, ["2A pls", "2 pls"], after: ["shell to gpo"])
    == replies(network, ["3", "2"], after: ["shell to gpo"])

  // This may be route 2 as well.
  network.routes[2].name = "A2"
  expect replies(network, ["A2"], after: ["shell to gpo"]) == fits_several_of(3)
}

test "one question tells a 2 from route 2 and route 2A" {
  var network = crossed_numbers()
  network.routes[2].name = "2A"
  expect replies(network, ["2A pls", "take 2", "gari 2", "4"], after: ["shell to gpo"]) == """
    Shell (Juja) to GPO, direct
      Take the 2A towards GPO: Shell (Juja) to GPO, 1 stop
    Shell (Ruiru) to GPO, direct
      Take the 1 towards GPO: Shell (Ruiru) to GPO, 1 stop
    Shell (Ruaka) to GPO, direct
      Take the 2 towards GPO: Shell (Ruaka) to GPO, 1 stop
    REFUSED
    Please answer with a number from 1 to 3.
    """
}

test "a choice's number with filler around it is that choice, and not the route" {
  by_the_2 = """
    Kenyatta Hospital (Upper Hill) to Valley Arcade (Lavington), 1 change
      Take the 2 towards Kawangware: Kenyatta Hospital (Upper Hill) to Kawangware (Dagoretti), 3 stops
      Take the 46 towards Kencom: Kawangware (Dagoretti) to Valley Arcade (Lavington), 1 stop
    """

  second = """
    Kenyatta Market (Ngumo) to Valley Arcade (Lavington), 1 change
      Take the 7C towards Kencom: Kenyatta Market (Ngumo) to Kencom (CBD), 3 stops
      Take the 46 towards Kawangware 46: Kencom (CBD) to Valley Arcade (Lavington), 4 stops
    """

  answers = ["number 2", "no 2", "namba 2", "2 pls", "i want 1", "route 2", "take the 2"]
  expect replies(sample_with(), answers, after: ["kenyatta to valley arcade"])
    == lines([second, second, second, second, by_the_2, by_the_2, by_the_2])
}

test "a route chooses between two rides for the same trip" {
  expect replies(sample(), ["46", "route 2", "kencom"], after: ["kencom 2 ungwaro"])
    == lines([replies(sample(), ["1", "2"], after: ["kencom 2 ungwaro"]), fits_several_of(2)])
}

// Each stage is a row of stages.csv. The two whose ids are in `offered` are called Depot too, so
// they're the choices for "depot to gpo". The 5 serves the first, and the 46 the second.
fn depots(stages: [Str], offered: [Str]) -> Network {
  network_files.parse(
    stages_csv: lines(["id,name,neighborhood", "gpo,GPO,"] + stages),
    routes_csv: "route,stages\n5,{offered[0]} gpo\n46,{offered[1]} gpo\n",
    nicknames_csv: "nickname,stage\nDepot,{offered[0]}\nDepot,{offered[1]}\n",
  )
}

// Returns the stage that the answer picks, or else the refusal.
fn picked(stages: [Str], offered: [Str], answer: Str) -> Text {
  reply = replies(depots(stages, offered), [answer], after: ["depot to gpo"])
  reply.cut_text(" to GPO").0
}

test "only the meanings with the fewest typos count, even if they fit no choice" {
  stages = ["a,Kangemi,", "b,Kangema,", "c,Kangemis Gate,Kangemiss", "d,Ruai,"]
  expect picked(stages, ["a", "b"], "kangema") == "Kangema"
  expect picked(stages, ["a", "b"], "kangemo") == fits_several_of(2)
  expect picked(stages, ["a", "c"], "kangemo") == "Kangemi"
  expect picked(stages, ["c", "d"], "kangemo") == still_asking(not_two_stages, 2)
  expect picked(stages, ["b", "d"], "kangemi") == still_asking(not_two_stages, 2)
}

test "an answer with several meanings fits a choice if any of them does" {
  stages = ["k,Karen,Langata", "h,Hardy,Karen", "s,Stage 46,", "r,Ruai,"]
  expect picked(stages, ["k", "h"], "karen") == fits_several_of(2)
  expect picked(stages, ["h", "r"], "karen") == "Hardy (Karen)"
  expect picked(stages, ["s", "r"], "stage 46") == fits_several_of(2)
  expect picked(stages, ["r", "s"], "stage 46") == "Stage 46"
}

test "a choice's number that spells a place's name with its filler is that place" {
  stages = [each("s,Stage 2,", "s,Shell,Stage 2"), "r,Ruai,"]
  expect picked(stages, ["s", "r"], "stage 2 pls") == picked(stages, ["s", "r"], "1")
  expect picked(stages, ["s", "r"], "stop 2 pls") == "Ruai"
}

test "a misspelled meaning doesn't pick a choice if the answer has another stage's exact name" {
  stages = ["o,Ungwaro,", "u,Ungwaru 46,", "r,Ruai,"]
  expect picked(stages, ["o", "u"], "ungwaro 46") == still_asking(not_two_stages, 2)
  expect picked(stages, ["r", "u"], "ungwaro 46") == still_asking(not_two_stages, 2)
  expect picked(stages, ["o", "u"], "ungwaru 46") == "Ungwaru 46"
  expect replies(namesakes(), ["kenyatta markt"], after: ["kenyatta to kencom"]) == from_the_market
}

test "a neighborhood doesn't swap an exact name for a piece of it" {
  stages = ["k,Kwa Chief,Kayole", "c,Chief,Ruai", "s,Shell,Juja"]
  expect picked(stages, each(["k", "c"], ["s", "c"]), "kwa chief ruai")
    == still_asking(not_two_stages, 2)
  expect picked(stages, ["k", "c"], "kwa chief kayole") == "Kwa Chief (Kayole)"
  expect picked(stages, ["k", "c"], "chief ruai") == "Chief (Ruai)"
  expect picked(stages, ["k", "c"], "kwa chief") == fits_several_of(2)
}

test "a neighborhood doesn't swap an exact name that ends in filler" {
  stages = ["s,Chief Stage,Ruaka", "c,Chief,Ruai"]
  expect picked(stages, ["s", "c"], "chief stage ruai") == still_asking(not_two_stages, 2)
  expect picked(stages, ["s", "c"], "chief stage") == fits_several_of(2)
  expect picked(stages, ["s", "c"], "chief stage ruaka") == "Chief Stage (Ruaka)"
  expect picked(stages, ["s", "c"], "chief ruai") == "Chief (Ruai)"
}

test "an exact trip isn't given up for an answer that only has a piece of its stage's name" {
  stages = ["k,Kwa Chief,Kayole", "c,Chief,Ruai", "r,Ruai,Ruai"]
  expect picked(stages, ["k", "c"], "kwa chief ruai")
    == refused("No listed routes go from Kwa Chief (Kayole) to Ruai.")
}

test "a longer name doesn't count if it would leave a word of the neighborhood over" {
  stages = ["r,Ruai,Bypass Estate", "b,Ruai Bypass,Kamulu"]
  expect picked(stages, ["r", "b"], "Ruai (Bypass Estate)") == "Ruai (Bypass Estate)"
}

test "a choice's own words never pick another stage that has them for its name" {
  stages = ["t,Total,Ruaka", "r,Total Ruaka,Ndenderu"]
  expect picked(stages, ["t", "r"], "Total (Ruaka)") == fits_several_of(2)
}

test "a limit in an answer is filler, unless the ride would walk for longer" {
  answers = ["westlands no walking", "walk 5 min 46", "total no walking", "46 walk 4 min", "2"]
  expect replies(namesakes(), answers, after: ["total to kangemi"]) == lines([
    from_westlands,
    from_hurlingham,
    fits_several_of(2),
    still_asking(not_two_stages, 2),
    from_hurlingham,
  ])
}

test "a choice's number doesn't overrun a limit that's typed with it" {
  answers = ["1 no walking", "2 walk 5 min", "2 no walking"]
  expect replies(sample_with(), answers, after: ["total to kangemi"]) == lines([
    replies(sample_with(), ["1", "2"], after: ["total to kangemi"]),
    still_asking(not_two_stages, 2),
  ])
}

test "a number that's refused for its limit can be typed again with another" {
  answers = ["2 no walking", "1 no walking", "2 walk 5 min"]
  expect replies(namesakes(), answers, after: ["total to kangemi"])
    == lines([still_asking(not_two_stages, 2), from_westlands, from_hurlingham])
}

// The Shell in Ruaka is two matatus from the GPO, or a long walk and one.
fn long_walks() -> Network {
  network_files.parse(
    stages_csv: "id,name,neighborhood\na,Shell,Ruaka\nb,Shell,Juja\no,Odeon,\ng,GPO,\n",
    routes_csv: "route,stages\n11,a o\n12,o g\n13,b g\n",
    nicknames_csv: "nickname,stage\n",
    walks_csv: "from,to,minutes\na,o,25\n",
  )
}

test "an answer doesn't give a ride that has more matatus than its own limit needs" {
  expect replies(long_walks(), ["11 walk 24 min", "11 walk 25 min"], after: ["shell to gpo"])
    == lines([
      replies(long_walks(), ["2"], after: ["shell to gpo"]),
      still_asking(not_two_stages, 2),
    ])
}

test "an answer with no limit keeps its request's" {
  expect replies(long_walks(), ["ruaka"], after: ["shell to gpo walk 30 min"])
    .starts_with("Shell (Ruaka) to GPO, direct, 25 min walk")
}
