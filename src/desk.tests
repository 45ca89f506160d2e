// What opens a question, what leaves it open and what closes it.
import ./helpers {
  fits_several_of, no_question, not_two_stages, refused, replies, sample, still_asking,
}
import ./networks { western }

test "a number settles the question, and can be corrected" {
  expect replies(sample(), ["1"], after: ["total to kangemi"])
    == replies(sample(), ["total westlands to kangemi"])
  expect replies(sample(), ["2."], after: ["total to kangemi", "1", "9"])
    == replies(sample(), ["total hurlingham to kangemi"])
}

test "a number that isn't a choice is refused" {
  number = each("0", "3", "99999999999999999999")
  expect replies(sample(), [number], after: ["total to kangemi"])
    == refused("Please answer with a number from 1 to 2.")
}

test "a later request that's understood closes the question, however it ends" {
  later = each("gpo to yaya", "gpo to gpo")
  expect replies(sample(), ["1"], after: ["total to kangemi", later]) == replies(sample(), ["1"])
  expect replies(sample(), ["1"]) == refused(no_question)
}

test "a request with an unknown stage doesn't close it, and the reminder counts every choice" {
  expect replies(sample(), ["?"], after: ["tao to ngara", "gpo to mombasa"])
    == still_asking(not_two_stages, 3)
  expect replies(sample(), ["1"], after: ["total to kangemi", "gpo to mombasa"])
    == replies(sample(), ["1"], after: ["total to kangemi"])
}

test "a message that isn't understood leaves the question open, and says so" {
  (message, reason) = each(
    ("the 2", not_two_stages),
    ("second", `I don't know "second".`),
    ("karen pls", not_two_stages),
    ("from total pls", not_two_stages),
    ("Kencom (CBD)", not_two_stages),
    (
      "from hurlingham",
      "\"hurlingham\" is a neighborhood. Please ask again with a stage, such as:\n  Total (Hurlingham)",
    ),
  )

  var desk = Desk(western())
  _ = desk.reply("total to kangemi")
  reply = desk.reply(message)
  expect reply.is_refusal
  expect reply.lines.join("\n") == "{reason}\n  Or answer with a number from 1 to 2."
  expect desk.reply("2").lines.join("\n") == """
    Total (Hurlingham) to Kangemi, 1 change
      Take the 46 towards Kencom: Total (Hurlingham) to Kencom (CBD), 1 stop
      Take the 23 towards Kangemi: Kencom (CBD) to Kangemi, 3 stops
    """

  expect desk.reply("karen to karen") == refusal(["You're already at Karen."])
  expect desk.reply(message).lines.join("\n") == reason
  expect desk.reply("2") == refusal([no_question])
}

test "an answer in words leaves it open too, and is only an answer until it's closed" {
  asked = ["total to kangemi"]
  answers = ["total pls", "hurlingham", "Total (Westlands)", "2"]
  expect replies(western(), answers, after: asked)
    == "{fits_several_of(2)}\n{replies(western(), ["2", "1", "2"], after: asked)}"

  closed = asked[..] + answers + ["karen to karen"]
  expect replies(western(), [each("total pls", "Total (Westlands)"), "hurlingham"], after: closed)
    .starts_with("{refused(not_two_stages)}\n{refused(`"hurlingham" is a neighborhood.`)}")
}

test "any text gets a reply" (message: Text) {
  expect not replies(sample(), [message]).trim_prefix("REFUSED").is_empty()
}
