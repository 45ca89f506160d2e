// A label is a stage's name with its own neighborhood, such as "Total (Westlands)".
import ./mentions { Mention, are_in_order, words_of }
import ./vocabulary { Match, Vocabulary }

part grammar/labels

// True if the request only gives one stage and its neighborhood, as "Total (Westlands)" does. That
// could be a trip to Westlands too, but such a trip has to have its "to".
pub fn is_one_label(vocabulary: Vocabulary, known: [Mention], size: Size) -> Bool {
  proved require are_in_order(known, size)
  claim result == is_stage_and_home(vocabulary, known, size)

  places = known.filter(one => one.is_place() and one.found.typos == 0)
  spare = words_of(known.filter(one => not one.is_place())).difference(words_of(places))
  prove every at: Int {
    spare.has(at) == (is_in_no_place(known, at) and not is_in_exact_place(known, at))
  }

  // Only the first place can begin the label, since no other word may name one.
  firsts = places.filter(first => first.start == places[0].start)
  prove every first in places {
    every second in places {
      if are_alone(known, size, first, second) { firsts.has(first) }
    }
  } by {
    prove places[0].start <= first.start and is_in_exact_place(known, places[0].start)
  }

  prove every first in known {
    every second in known {
      if is_label(vocabulary, known, first, second) { places.has(first) and places.has(second) }
    }
  }

  for done, first in firsts {
    invariant every one in firsts[..done] {
      every second in places {
        not (is_label(vocabulary, known, one, second) and are_alone(known, size, one, second))
      }
    }

    for at, second in places {
      invariant every one in places[..at] {
        not (is_label(vocabulary, known, first, one) and are_alone(known, size, first, one))
      }

      if stand_alone(first, second, known, spare, size)
          and make_a_label(vocabulary, known, first, second) {
        return true
      }
    }
  }

  false
}

// `spare` has the words that may name no place, and are in no exact one.
fn stand_alone(
  first: Mention,
  second: Mention,
  known: [Mention],
  spare: Set<Int>,
  size: Size,
) -> Bool {
  proved require first.start < first.end <= size and second.start < second.end <= size
  proved require every at: Int {
    spare.has(at) == (is_in_no_place(known, at) and not is_in_exact_place(known, at))
  }

  claim result == are_alone(known, size, first, second)

  first.end <= second.start
    and are_all_spare(spare, second.end, size)
    and are_all_spare(spare, first.end, second.start)
    and are_all_spare(spare, 0, first.start)
    and not known.any(link => {
      link.found.meaning is :direction(_) | :short_to and first.end <= link.start < second.start
    })
    // "Ya ya" is filler, but it's also a misspelled Yaya.
    and not known.any(
      other => other.is_place() and not first.overlaps(other) and not second.overlaps(other)
    )
}

fn are_all_spare(spare: Set<Int>, start: Size, end: Size) -> Bool {
  claim result == every at in start..end { spare.has(at) }

  for at in start..end {
    if not spare.has(at) { return false }
  }

  true
}

// True if one phrase is a stage and the other is its own neighborhood. Either may be misspelled.
pub fn make_a_label(
  vocabulary: Vocabulary,
  known: [Mention],
  first: Mention,
  second: Mention,
) -> Bool {
  claim if first.found.typos == 0 and second.found.typos == 0 {
    result == is_label(vocabulary, known, first, second)
  }

  match (first.found.meaning, second.found.meaning) {
    (:stage(stage), :neighborhood(name)) => vocabulary.is_in(stage, name)
    (:neighborhood(name), :stage(stage)) => {
      vocabulary.is_in(stage, name)
        and not (first.via_after(known) is some(via) and via < second.start)
    }
    else => false
  }
}
