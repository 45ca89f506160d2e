import ./cleaner { clean_words }
import ./helpers { stages_named }
import ./vocabulary { Match, Vocabulary }

fn limit_of(message: Str) -> Int { parse(clean_words(message)).limit }

test limit_of {
  "kencom to karen"                     => 20
  "walk 0 min"                          => 0
  "Walk 8min"                           => 8
  "kencom walk 007 mins karen"          => 7
  "walk 45 minutes"                     => 45
  "walk 99999999999999999999 min"       => Int.max_value()
  "No walking!"                         => 0
  "bila kutembea"                       => 0
  "walk 30 min walk 25 min walk 40 min" => 25
  "no no walking walk 30 min"           => 0
  "walk walk 30 min min"                => 30
}

test "a limit has to be spelled exactly" {
  words = clean_words(
    each(
      "no walkin",
      "nowalking",
      "bila kutembeya",
      "walk 5 minute",
      "walk five min",
      "walk 2.5 min",
      "walk for 5 min",
      "walk 5",
      "5 min walk",
    )
  )

  expect parse(words) == Request { words, limit: 20 }
}

test "each limit leaves one mark in its place" {
  expect parse(clean_words("no 46 no walking kencom walk 2 min 2 karen")).words
    == ["no", "46", limit_mark, "kencom", limit_mark, "2", "karen"]
}

test "the mark is filler that can't be typed, and no name can take it in" {
  known = Vocabulary.of(stages_named(["Kawangware", "Kawangware A"]))
  expect known.look_up(limit_mark) == [Match { meaning: :filler, typos: 0 }]
  expect known.look_up("kawangware {limit_mark}").is_empty()
  expect clean_words(limit_mark).is_empty()
}
