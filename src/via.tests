// What "via" and "then" do in a request.
import ./helpers { network_of, not_two_stages, refused, replies, sample }
import ./network { Stage }
import ./networks { karen_to_kencom, kencom_to_karen, western }

test "a stage after via or then doesn't replace the one before it" {
  request = each(
    "kencom to karen via adams",
    "kencom to karren via adams",
    "ngong to karen then kencom",
    "kencom to westlands via total",
  )

  expect replies(western(), [request]) == refused(not_two_stages)
}

test "otherwise via and then are filler" {
  request = each("kencom to karen via ngong", "kencom via 111 to karen", "kencom then karen")
  expect replies(western(), [request]) == kencom_to_karen
  expect replies(western(), ["karen to cbd via kencom"]) == karen_to_kencom
  expect replies(western(), ["kencom to kangemi via westlands"]) == """
    Kencom (CBD) to Kangemi, direct
      Take the 23 towards Kangemi: Kencom (CBD) to Kangemi, 3 stops
    """

  expect replies(western(), ["kencom to total via westlands"]) == """
    Kencom (CBD) to Total (Westlands), direct
      Take the 23 towards Kangemi: Kencom (CBD) to Total (Westlands), 2 stops
    """
}

test "a neighborhood before via is still one if it only has a stage's name in it" {
  stages = [("GPO", "CBD"), ("Njenga", "CBD"), ("Total", "Kwa Njenga"), ("Total", "Ruaka")].map(
    ((name, neighborhood)) => Stage { code: name + neighborhood[..1], name, neighborhood }
  )
  expect replies(network_of(stages, [[0, 1, 2, 3]]), ["gpo to kwa njenga then total"])
    .starts_with("GPO (CBD) to Total (Kwa Njenga), ")
  expect replies(sample(), ["karen to nairobbi west via t mall"]).starts_with("Karen to T-Mall ")
}

test "a stage before then isn't the neighborhood of a lone stage" {
  expect replies(western(), ["westlands then total on 23"])
    == replies(western(), ["westlands to total on 23"])
}

test "a neighborhood alone is still pointed out in a request with via" {
  expect replies(sample(), ["lavington to karen via adams"])
    .starts_with(refused(`"lavington" is a neighborhood.`))
}
