import ./helpers { sample, stages_named }

// Returns the code of each stage that the phrase matches, with its number of typos.
fn stages_for(phrase: Str, network: Network) -> Text {
  Vocabulary.of(network)
    .look_up(phrase)
    .filter_map(found => {
      :stage(id) = found.meaning else return none
      "{network.stages[id].code}:{found.typos}"
    })
    .join(" ")
}

test "a name or a nickname finds every stage that has it" {
  expect stages_for("githurai", sample()) == "githurai:0"
  expect stages_for("ungwaro", sample()) == "kawangware:0"
  expect stages_for("total", sample()) == "total-hurlingham:0 total-westlands:0"
  expect stages_for("tao", sample()) == "kencom:0 railways:0 odeon:0"
}

test "a longer name is forgiven more typos" {
  (phrase, expected) = each(
    ("gpu", ""),
    ("twn", "kencom:1 railways:1 odeon:1"),
    ("kenocm", "kencom:1"),
    ("kancon", ""),
    ("bangami", ""),
    ("raylwayz", "railways:2"),
    ("raylwyz", ""),
    ("tmall", "t-mall:1"),
  )

  expect stages_for(phrase, sample()) == expected
}

test "an exact name isn't also a misspelling" {
  network = stages_named(["Karen", "Karan", "Prom"])
  expect stages_for("karen", network) == "Karen:0"
  expect stages_for("karin", network) == "Karen:1 Karan:1"
  expect stages_for("from", network) == ""
}

test "a different number isn't a typo" {
  network = stages_named(["Umoja 1", "Kawangware"])
  expect stages_for("umoha 1", network) == "Umoja 1:1"
  expect stages_for("umoja 2", network) == ""
  expect stages_for("kawangware 2", network) == ""
}

test "a space inside a number is one typo" {
  expect stages_for("kawangware 4 6", sample()) == "kawangware-46:1"
}

test "a route's name is forgiven no typo" {
  var network = sample()
  network.routes[0].name = "Super Metro"
  vocabulary = Vocabulary.of(network)
  expect vocabulary.look_up("super metro") == [Match { meaning: :route("super metro"), typos: 0 }]
  expect vocabulary.look_up("super metr") == []
}

test "each word for from or to means that and nothing else" {
  (words, direction) = each(
    ("from frm kutoka toka natoka niko", Direction.from),
    ("to till until towards hadi mpaka kwenda kuenda naenda", Direction.to),
  )

  vocabulary = Vocabulary.of(stages_named([]))
  for word in words.words() {
    expect vocabulary.look_up(word) == [Match { meaning: :direction(direction), typos: 0 }]
  }
}

test "a 2 may stand for to" {
  expect Vocabulary.of(stages_named([])).look_up("2") == [Match { meaning: :short_to, typos: 0 }]
}
