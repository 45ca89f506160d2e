import ./helpers { network_of, sample, stages_named }
import ./network { Stage }

fn reply_on(network: Network, message: Str) -> Text {
  last_reply(network, [message]).lines.join("\n")
}

fn last_reply(network: Network, messages: [Str]) -> Reply {
  var desk = Desk(network), reply = Reply { lines: [] }
  for message in messages { reply = desk.reply(message) }
  reply
}

test "a ride says what to take, where to board and where to alight" {
  expect reply_on(sample(), "Kencom 👉 posta") == """
    Kencom (CBD) to GPO (CBD), direct
      Take the 46 towards Kawangware 46: Kencom (CBD) to GPO (CBD), 1 stop
    """

  expect reply_on(sample(), "karren hadi ronga") == """
    Karen to Ongata Rongai (Rongai), 1 change
      Take the 111 towards Railways: Karen to Railways (CBD), 5 stops
      Take the 125 towards Ongata Rongai: Railways (CBD) to Ongata Rongai (Rongai), 5 stops
    """
}

test "a neighborhood that only repeats its stage's name is left out" {
  expect reply_on(sample(), "githu to ngara").starts_with("Gĩthũrai to Ngara, direct")
}

test "a route that's mentioned is taken, unless it adds a change" {
  expect reply_on(sample(), "kencom to ungwaro").contains("Take the 46 ")
  expect reply_on(sample(), "kencom to ungwaro by 2").contains("Take the 2 ")
  expect reply_on(sample(), "kencom to ungwaro by 7c") == reply_on(sample(), "kencom to ungwaro")
}

test "a question is about the end that's in doubt" {
  expect reply_on(sample(), "total to kangemi") == """
    Which stage did you mean to start from?
      1. Total (Westlands), by 23
      2. Total (Hurlingham), by 46 then 48 then 23
    """

  expect reply_on(sample(), "ngong to kenyatta") == """
    Which stage did you mean to go to?
      1. Kenyatta Hospital (Upper Hill), by 111
      2. Kenyatta Market (Ngumo), by 111 then 7C
    """
}

test "one question covers both ends" {
  expect reply_on(sample(), "total to total") == """
    Which trip did you mean?
      1. Total (Hurlingham) to Total (Westlands), by 46 then 48 then 23
      2. Total (Westlands) to Total (Hurlingham), by 23 then 48 then 46
    """
}

test "a 2 between the stages may be the word to, or the route" {
  expect reply_on(sample(), "odeon 2 ngara") == reply_on(sample(), "odeon to ngara")
  expect reply_on(sample(), "kencom 2 ungwaro") == """
    Which trip did you mean?
      1. Kencom (CBD) to Kawangware (Dagoretti), by 46
      2. Kencom (CBD) to Kawangware (Dagoretti), by 2
    """
}

test "namesakes in one neighborhood are told apart by their ids" {
  stages = [
    Stage { code: "upper", name: "Shell", neighborhood: "Ruaka" },
    Stage { code: "lower", name: "SHELL", neighborhood: "Ruaka" },
    Stage { code: "gpo", name: "GPO", neighborhood: none },
  ]

  expect reply_on(network_of(stages, [[0, 1, 2]]), "shell gpo") == """
    Which stage did you mean to start from?
      1. Shell (Ruaka) [upper], by 0
      2. SHELL (Ruaka) [lower], by 0
    """
}

test "a refusal says what's wrong" {
  (message, expected) = each(
    ("gpo to karen", "No listed routes go from GPO to Karen."),
    ("gpo to gpo", "You're already at GPO."),
    ("to karen", "Please name two stages: from where, and to where?"),
    ("Two Rivers to Ruaka", `I don't know "two rivers" or "ruaka".`),
  )

  expect last_reply(stages_named(["GPO", "Karen"]), [message])
    == Reply { lines: [expected], is_refusal: true }
}

test "a neighborhood alone gets a list of its stages" {
  expect reply_on(sample(), "kilimanii to gpo") == """
    "kilimani" is a neighborhood. Please ask again with a stage, such as:
      Yaya Centre (Kilimani)
      Adams Arcade (Kilimani)
    """

  expect reply_on(sample(), "yaya kilimani").starts_with("Please name two stages")
}

test "a number settles the question, and can be corrected" {
  expect last_reply(sample(), ["total to kangemi", "1"])
    == last_reply(sample(), ["total westlands to kangemi"])
  expect last_reply(sample(), ["total to kangemi", "1", "9", "2."])
    == last_reply(sample(), ["total hurlingham to kangemi"])
}

test "a number that isn't a choice is refused" {
  number = each("0", "3", "99999999999999999999")
  expect last_reply(sample(), ["total to kangemi", number])
    == refusal(["Please answer with a number from 1 to 2."])
}

test "a later request closes the question, however it ends" {
  later = each("gpo to yaya", "gpo to gpo", "gpo to mombasa")
  expect last_reply(sample(), ["total to kangemi", later, "1"]) == last_reply(sample(), ["1"])
  expect last_reply(sample(), ["1"]).lines[0].starts_with("There's no question to answer.")
}

test "any text gets a reply" (message: Text) {
  expect not last_reply(sample(), [message]).lines.is_empty()
}
