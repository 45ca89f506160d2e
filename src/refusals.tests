// What a request is told if it gets no ride and no question.
import ./helpers { network_of, not_two_stages, refused, replies, sample, stages_named }
import ./network { Stage }

test "a refusal says what's wrong" {
  (message, expected) = each(
    ("gpo to karen", "No listed routes go from GPO to Karen."),
    ("gpo to gpo", "You're already at GPO."),
    ("to karen", not_two_stages),
    ("Two Rivers to Ruaka", `I don't know "two rivers" or "ruaka".`),
  )

  expect replies(stages_named(["GPO", "Karen"]), [message]) == refused(expected)
}

test "a neighborhood alone gets a list of its stages" {
  expect replies(sample(), ["kilimanii to gpo"]) == """
    REFUSED
    "kilimani" is a neighborhood. Please ask again with a stage, such as:
      Yaya Centre (Kilimani)
      Adams Arcade (Kilimani)
    """

  expect replies(sample(), ["yaya kilimani"]) == refused(not_two_stages)
}

test "three namesakes each get an id, and each trip with no ride is reported once" {
  shells = ["a", "b", "c"].map(code => Stage { code, name: "Shell", neighborhood: none })
  stages = shells + stages_named(["GPO"]).stages

  // Route 2 serves every stage, so "2" gives each trip two readings that tie.
  network = network_of(stages, [[3, 0], [3, 1], [3, 0, 1, 2]])
  reasons = ["a", "b", "c"].map(code => "No listed routes go from Shell [{code}] to GPO.")
  expect replies(network, ["shell 2 gpo"]) == refused(reasons.join(" "))
}
