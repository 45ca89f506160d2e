// What makes a message an answer, in the terms that the claims use. None of it is run.
part of subjects

// The phrases name one thing, and all the message's other words are filler.
spec fn is_naming(vocabulary: Vocabulary, known: [Mention], size: Int, naming: Naming) -> Bool {
  (is_one_name(known, naming) or is_stage_with_home(vocabulary, known, naming))
    and every at in 0..size { naming.has(at) or is_filler(known, at) }
}

spec fn is_filler(known: [Mention], at: Int) -> Bool {
  any word in known { word.has(at) and word.found.meaning is :via | :filler }
}

spec fn is_one_name(known: [Mention], naming: Naming) -> Bool {
  naming.home is none
    and known.has(naming.name)
    and naming.name.found.meaning is :stage(_) | :neighborhood(_) | :route(_)
}

// Either phrase may be misspelled, and either may come first.
spec fn is_stage_with_home(vocabulary: Vocabulary, known: [Mention], naming: Naming) -> Bool {
  name = naming.name
  area = naming.home else return false
  known.has(name)
    and known.has(area)
    and name.found.meaning is :stage(stage)
    and area.found.meaning is :neighborhood(home)
    and vocabulary.is_in(stage, home)
    and (name.end <= area.start
      or (area.end <= name.start and not is_via_between(known, area, name)))
}

spec fn first_of(naming: Naming) -> Mention {
  if naming.home is some(home) and home.start < naming.name.start { home } else { naming.name }
}

// No other way for the message to name one thing takes fewer typos.
spec fn is_closest(vocabulary: Vocabulary, known: [Mention], size: Int, naming: Naming) -> Bool {
  is_naming(vocabulary, known, size, naming) and every other: Naming {
    if is_naming(vocabulary, known, size, other) { typos_in(naming) <= typos_in(other) }
  }
}

spec fn typos_in(naming: Naming) -> Int {
  naming.name.found.typos + if naming.home is some(home) { home.found.typos } else { 0 }
}
