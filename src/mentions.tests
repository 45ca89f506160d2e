import ./cleaner { clean_words }
import ./helpers { network_of, stages_named }

test "a longer route hides a shorter one only if no place begins in the rest of its name" {
  (rest, is_hidden) = each(
    ("fedha", false),
    ("fedah", false),
    ("pipeline", false),
    ("pipelin", false),
    ("via pipeline", false),
    ("express", true),
    ("via express", true),
  )

  var network = network_of(stages_named(["Fedha"]).stages, [[0], [0]])
  network.stages[0].neighborhood = "Pipeline"
  network.routes[1].name = "0 {rest}"
  known = find(Vocabulary.of(network), clean_words("0 {rest}"))
  expect known.any(one => one.found.meaning == :route("0")) == not is_hidden
}
