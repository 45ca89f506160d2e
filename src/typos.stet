// Counts typos. One typo adds, drops or changes a letter, or swaps two that are side by side.

// Returns the fewest typos that turn `name` into `typed`, or none if that's more than `limit`. The
// work grows exponentially with the limit, so it has to be small.
pub fn count(typed: [Char], name: [Char], limit: Int) -> Int? {
  // Only the name itself has no typo.
  claim if limit >= 0 { (result == 0) == (typed == name) }
  claim if result is some(typos) {
    0 <= typos <= limit and spaces(typed) <= spaces(name) + typos
  }

  for typos in 0..=limit {
    if is_within(typed, name, typos) { return typos }
  }

  none
}

pub spec fn spaces(letters: [Char]) -> Int { letters.count_of(' ') }

fn is_within(typed: [Char], name: [Char], limit: Int) -> Bool {
  claim if limit == 0 { result == (typed == name) }
  claim if result { spaces(typed) <= spaces(name) + limit }

  if (typed.size - name.size).abs() > limit { return false }

  var same: Size = 0
  while same < typed.size and same < name.size and typed[same] == name[same] {
    invariant same <= typed.size and same <= name.size and typed[..same] == name[..same]

    same += 1
  }

  (a, b) = (typed[same..], name[same..])
  if a.is_empty() or b.is_empty() { return true }
  if limit == 0 { return false }

  is_swap = a.size >= 2 and b.size >= 2 and a[0] == b[1] and a[1] == b[0]
  is_within(a[1..], b, limit - 1)
    or is_within(a, b[1..], limit - 1)
    or is_within(a[1..], b[1..], limit - 1)
    or (is_swap and is_within(a[2..], b[2..], limit - 1))
}
