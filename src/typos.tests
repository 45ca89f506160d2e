test "each kind of typo counts once" {
  typed = each("kencomm", "kncom", "kancom", "kenocm", "kenжom")
  expect count(typed.char_list(), "kencom".char_list(), 2) == 1
}

// The textbook table for the optimal string alignment distance.
fn plain_count(a: [Char], b: [Char]) -> Int {
  var cost = List.filled_by(a.size + 1, i => List.filled_by(b.size + 1, j => i + j))
  for i in 1..=a.size {
    for j in 1..=b.size {
      change = if a[i - 1] == b[j - 1] { 0 } else { 1 }
      cost[i][j] = min(min(cost[i - 1][j], cost[i][j - 1]) + 1, cost[i - 1][j - 1] + change)
      if i > 1 and j > 1 and a[i - 1] == b[j - 2] and a[i - 2] == b[j - 1] {
        cost[i][j] = min(cost[i][j], cost[i - 2][j - 2] + 1)
      }
    }
  }

  cost[a.size][b.size]
}

test "it agrees with the textbook on every pair of short words" {
  var words: List<Text> = [""]
  for _ in 0..4 {
    words = [""] + words.flat_map(word => ["{word}a", "{word}b", "{word}c"])
  }

  for a in words {
    for b in words {
      expected = plain_count(a.char_list(), b.char_list())
      for limit in 0..=2 {
        expect count(a.char_list(), b.char_list(), limit)
          == if expected <= limit { expected } else { none }
      }
    }
  }
}
