// Which way a trip goes, if it has a "2" for "to" or an arrow.
import ./helpers { network_of, replies, sample, sample_with, stages_named }
import ./networks { karen_to_kencom, kencom_to_karen, western }

test "a 2 between the stages may be the word to, or the route" {
  expect replies(sample(), ["odeon 2 ngara"]) == replies(sample(), ["odeon to ngara"])
  expect replies(sample(), ["kencom 2 ungwaro"]) == """
    Which trip did you mean?
      1. Kencom (CBD) to Kawangware (Dagoretti), by 46
      2. Kencom (CBD) to Kawangware (Dagoretti), by 2
    """
}

test "a 2 after from doesn't turn the trip around" {
  request =
    each("to karen from route 2 kencom", "karen from the 2 stage kencom", "from 2 kencom karen")
  expect replies(sample(), [request]).starts_with("Kencom (CBD) to Karen, ")
}

test "an arrow to the left means from, and one that points both ways doesn't" {
  expect replies(western(), [each("karen <- kencom", "karen ← kencom", "karen⬅️kencom")])
    == kencom_to_karen
  expect replies(western(), [each("karen <-> kencom", "karen ↔ kencom")]) == karen_to_kencom
}

test "an arrow straight after a word for from or to is only punctuation" {
  request = each(
    "To -> Karen, From -> Kencom",
    "karen from > kencom",
    "naenda ➡️ karen, niko ➡️ kencom",
    "to <- karen, from <- kencom",
    "From -> Kencom, To -> Karen",
    "niko kwa stage kencom naenda karen",
  )

  expect replies(sample_with(), [request]) == """
    Kencom (CBD) to Karen, direct, 8 min walk
      Walk from Kencom (CBD) to Railways (CBD), 8 min
      Take the 111 towards Ngong: Railways (CBD) to Karen, 5 stops
    """
}

test "a stage that's named like a word for to loses the arrow after it" {
  network = network_of(stages_named(["Mpaka", "Kencom"]).stages, [[0, 1, 0]])
  expect replies(network, ["Mpaka <- Kencom"]).starts_with("Mpaka to Kencom, ")
}

test "an arrow after a 2 is still a word" {
  network = network_of(stages_named(["Umoja 2", "Kencom"]).stages, [[0, 1, 0]])
  expect replies(network, ["to umoja 2 -> kencom"]).starts_with("Umoja 2 to Kencom, ")
  expect replies(network, ["umoja 2 <- kencom"]).starts_with("Kencom to Umoja 2, ")
}
