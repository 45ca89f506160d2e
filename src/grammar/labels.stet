// What makes a request one label, in the terms that the claims use. None of it is run.
part of labels

// The request is one stage's exact name and its own exact neighborhood, in either order. No word
// for "to" or "from" divides them, and the other words name no place.
pub spec fn is_stage_and_home(vocabulary: Vocabulary, known: [Mention], size: Int) -> Bool {
  any first in known {
    any second in known {
      is_label(vocabulary, known, first, second) and are_alone(known, size, first, second)
    }
  }
}

spec fn is_label(
  vocabulary: Vocabulary,
  known: [Mention],
  first: Mention,
  second: Mention,
) -> Bool {
  is_home_of(vocabulary, second, first)
    or (is_home_of(vocabulary, first, second) and not is_via_between(known, first, second))
}

spec fn is_home_of(vocabulary: Vocabulary, area: Mention, name: Mention) -> Bool {
  area.found is Match { meaning: :neighborhood(home), typos: 0 }
    and name.found is Match { meaning: :stage(stage), typos: 0 }
    and vocabulary.is_in(stage, home)
}

pub spec fn is_via_between(known: [Mention], area: Mention, name: Mention) -> Bool {
  area.via_after(known) is some(via) and via < name.start
}

spec fn are_alone(known: [Mention], size: Int, first: Mention, second: Mention) -> Bool {
  first.end <= second.start
    and (every at in 0..size {
      first.has(at)
        or second.has(at)
        or (is_in_no_place(known, at) and not is_in_exact_place(known, at))
    })
    and (every other in known {
      if other.found.meaning is :stage(_) | :neighborhood(_) {
        first.overlaps(other) or second.overlaps(other)
      }
    })
    and every link in known {
      if link.found.meaning is :direction(_) | :short_to {
        not (first.end <= link.start < second.start)
      }
    }
}

pub spec fn is_in_no_place(known: [Mention], at: Int) -> Bool {
  any mention in known {
    mention.start <= at < mention.end
      and mention.found.meaning is :route(_) | :direction(_) | :short_to | :via | :filler
  }
}

spec fn is_in_exact_place(known: [Mention], at: Int) -> Bool {
  any mention in known {
    mention.start <= at < mention.end
      and mention.found is Match { meaning: :stage(_) | :neighborhood(_), typos: 0 }
  }
}
