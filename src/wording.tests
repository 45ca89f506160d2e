// What rides and questions say.
import ./helpers { network_of, replies, sample }

test "a ride says what to take, where to board and where to alight" {
  expect replies(sample(), ["Kencom 👉 posta"]) == """
    Kencom (CBD) to GPO (CBD), direct
      Take the 46 towards Kawangware 46: Kencom (CBD) to GPO (CBD), 1 stop
    """

  expect replies(sample(), ["karren hadi ronga"]) == """
    Karen to Ongata Rongai (Rongai), 1 change
      Take the 111 towards Railways: Karen to Railways (CBD), 5 stops
      Take the 125 towards Ongata Rongai: Railways (CBD) to Ongata Rongai (Rongai), 5 stops
    """
}

test "a neighborhood that only repeats its stage's name is left out" {
  expect replies(sample(), ["githu to ngara"]).starts_with("Gĩthũrai to Ngara, direct")
}

test "a question is about the end that's in doubt" {
  expect replies(sample(), ["total to kangemi"]) == """
    Which stage did you mean to start from?
      1. Total (Westlands), by 23
      2. Total (Hurlingham), by 46 then 48 then 23
    """

  expect replies(sample(), ["ngong to kenyatta"]) == """
    Which stage did you mean to go to?
      1. Kenyatta Hospital (Upper Hill), by 111
      2. Kenyatta Market (Ngumo), by 111 then 7C
    """
}

test "one question covers both ends" {
  expect replies(sample(), ["total to total"]) == """
    Which trip did you mean?
      1. Total (Hurlingham) to Total (Westlands), by 46 then 48 then 23
      2. Total (Westlands) to Total (Hurlingham), by 23 then 48 then 46
    """
}

test "namesakes in one neighborhood are told apart by their ids" {
  stages = [
    Stage { code: "upper", name: "Shell", neighborhood: "Ruaka" },
    Stage { code: "lower", name: "SHELL", neighborhood: "Ruaka" },
    Stage { code: "gpo", name: "GPO", neighborhood: none },
  ]

  expect replies(network_of(stages, [[0, 1, 2]]), ["shell gpo"]) == """
    Which stage did you mean to start from?
      1. Shell (Ruaka) [upper], by 0
      2. SHELL (Ruaka) [lower], by 0
    """
}

test "trips that would read the same are told apart by their stages' ids" {
  stages = [("g", "Gate"), ("gh", "Gate to Heaven"), ("hk", "Heaven to Karen"), ("k", "Karen")]
  network = network_of(stages.map(((code, name)) => Stage { code, name, neighborhood: none }), [
    [0, 1, 2, 3],
  ])

  expect replies(network, ["gate to heaven to karen"]) == """
    Which trip did you mean?
      1. Gate to Heaven to Karen, by 0 [g to hk]
      2. Gate to Heaven to Karen, by 0 [gh to k]
    """
}

test "a name that looks like another stage's label is told apart too" {
  stages = [("a", "Shell"), ("b", "Shell"), ("c", "Shell [a]"), ("gpo", "GPO")]
  network = network_of(
    stages.map(((code, name)) => Stage { code, name, neighborhood: none, nicknames: ["Petrol"] }),
    [[0, 2, 3]],
  )

  expect replies(network, ["petrol to gpo"]) == """
    Which stage did you mean to start from?
      1. Shell [a], by 0 [a to gpo]
      2. Shell [a], by 0 [c to gpo]
    """
}
