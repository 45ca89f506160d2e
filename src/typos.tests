import ./helpers { plain_count }

test "each kind of typo counts once" {
  typed = each("kencomm", "kncom", "kancom", "kenocm", "kenжom")
  expect count(typed.char_list(), "kencom".char_list(), 2) == 1
}

test "it agrees with the textbook on every pair of short words" {
  var words: List<Text> = [""]
  for _ in 0..4 {
    words = [""] + words.flat_map(word => ["{word}a", "{word}b", "{word}c"])
  }

  for a in words {
    for b in words {
      expected = plain_count(a.char_list(), b.char_list())
      for limit in 0..=2 {
        expect count(a.char_list(), b.char_list(), limit)
          == if expected <= limit { expected } else { none }
      }
    }
  }
}
