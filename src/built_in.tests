import ./cleaner { clean_words }

test "the built-in words are clean, or no request could match them" {
  for word, role in roles {
    if role != :limit { expect clean_words(word) == [word] }
  }
}

test "no word has two roles" {
  expect roles.size == Role.all.sum(role => role.words.words().count())
}
