# Notes

## Rules that must always hold
1. A name or nickname that I typed exactly is never passed over for a misspelled match.
2. If my request can equally well mean different rides, I'm asked, and each of them is a choice.
3. One answer settles the question: each choice is one whole ride, no two read the same, and I get
   the one whose number I type, however politely I type it.
4. Every matatu that I'm told to take is on a listed route, and reaches my boarding stage before the
   one where I alight.
5. My ride starts at my origin and ends at my destination, and each part of it starts where the last
   one ended.
6. No ride within my limit on walking has fewer matatus than mine, and I'm never told that there's
   no ride when there is.
7. If I type a stage's name or nickname exactly and whole, no route or neighborhood swaps it for a
   stage that's named by a piece of it.
8. A stage that I name before "via" or "then" is never taken for a later stage's neighborhood.
9. A message that isn't understood never changes which ride a number gives me.
10. I only take listed walks, and never walk longer in all than my limit.
11. An answer in words only gives me a choice of the open question that fits what I typed, and never
    picks one of several that fit.
12. A neighborhood's name that I type exactly is never broken up to make a misspelled stage.
13. If I name a stage with its own neighborhood, no route that I mention swaps it for a namesake
    elsewhere.

Where they clash, rule 1 outranks rule 7, and rules 6 and 10 outrank rule 3.

## Other rules

### Words
- **Spelling.** Case, accents, apostrophes and other punctuation are ignored, and a name is exact if
  it's the same after that. A missing or extra space is a typo. A stage's or neighborhood's name is
  forgiven no typo if it has up to 3 characters, one up to 7, and two beyond that. Its numbers have
  to be right, and so does a route's name.
- **Unknown words.** Every word has to be in a name, a neighborhood or a route, or be one of the
  built-in words in src/built_in.stet. Any other is reported, and never skipped.
- **Direction.** The origin comes first, unless the second stage follows a word for "from". If only
  the first follows a word for "to", both directions are readings. A "2" before a stage may be "to",
  except after a word for "from".
- **Arrows.** ">" and an arrow to the right mean "to". "<" and an arrow that points only left mean
  "from", unless there's a right one between the same two words. So "<->" is "to", and "↔" is
  punctuation. So are all the arrows straight after a word for "from" or "to", which "2" isn't.
- **Routes.** Only the longest route's name counts, so 17A isn't the 17, unless a stage or
  neighborhood begins in the rest of it. "33 Pipeline" may be that route, or the 33 and the place
  Pipeline. A misspelled place counts too, unless its first word is one character ("17A Westlands").
- **Limits on walking.** A limit may be any whole number of minutes, with "min", "mins" or
  "minutes". Of several, the lowest counts, and only for that request and its choices. It has to be
  spelled exactly, and is one word of filler that no name can take in. So "Kawangware no walking 46"
  is Kawangware on route 46, and "Safari Walk 5 min" doesn't name a stage called Safari Walk.

### Reading a request
- **One stage isn't a trip.** A request that's one exact name isn't divided into two stages, except
  at a "to" that the name lacks, as in "Kenyatta to Market". Nor is one that's a stage's exact name
  and its own exact neighborhood, in either order, unless a word for "to" or "from", or a "2", is
  between them and part of neither. This only holds if the other words name no place. Filler and
  routes do name one if they spell it, as "ya ya" does Yaya, or are part of its exact name, as in
  "Kwa Chief Ruai". A neighborhood with no stage gets a list of its stages, and no ride.
- **Exact names (rules 1 and 12).** A reading that takes a word of an exactly typed stage's name for
  a misspelled place is left out, if another has fewer such phrases and fewer typos. If that other
  is a trip, it needs as many exact stages, and no more typos in its neighborhoods. If it's the one
  stage alone, the request is refused, so "Kenyatta Market Ngumo" isn't Kenyatta to Markit. What can
  be read as one exact stage is never two misspelled ones. A stage's name that's read as an exact
  neighborhood isn't passed over: if Kayole is both, "Umoha 2 Kayole" at one end is Umoja 2 in
  Kayole. Rule 12 also covers a misspelling that takes in a word beside the neighborhood, as "west
  i" would for Westi. It doesn't cover one that has the whole name ("ongta rongai"), or exact
  stages, so "Kahawa Sukari" may be a trip from Kahawa to Sukari.
- **Whole names (rule 7).** A reading *splits* a name if it reads an exact stage's name in pieces,
  or takes a name's number for a route or for "to". A misspelled name keeps its number too, if it
  needs no more typos than the name without it. So "Kawangwre 46" is Kawangware 46, but "Kawangware
  on 46" is Kawangware, and "Total 46" is the Total on route 46. A name is only split if there's no
  other way to read the request with as many exact stages. So "Total Umoja 2 Kencom", which would
  name three stages, starts at the Total in Umoja. "Kenyatta Market Karren" is Kenyatta to Market,
  if both are stages, in a misspelled Karen. These aren't splits, and are ranked like any reading: a
  stage's name that overlaps another ("Ruai Bypass Kamakis"), a nickname that's only a number, a
  number that can only begin a longer route's name ("Kawangware 46A"), and one that ends a
  neighborhood's.
- **"Via" and "then" (rule 8)** are filler, so a request can't ask to pass through a place, or to
  avoid one. "Kencom to Karen via Adams" names three stages and is refused, but "via Ngong" is a
  ride to Karen, since Ngong is a neighborhood too. Rule 8 covers a name or nickname, exact or
  misspelled, and any piece of one, but not a name that's only a piece of an exact neighborhood's,
  as Ngong is of Ngong Road. A stage before "via" may still be an earlier stage's neighborhood, so
  "Kencom Karen via Adams", which has no "to", is from Kencom, in Karen, to Adams Arcade.
- **Ranking.** The readings that are left are ranked by the fewest misspelled stages, then the
  fewest stages outside the neighborhood given for them, then the fewest off the routes mentioned,
  then the fewest typos, then the fewest phrases. A hint that fits nothing stops no ride, and a hint
  may make both ends the same stage, which gets "You're already at". For rule 13, the neighborhoods
  that I named are those of the readings that would be best if routes didn't count. A reading that
  moves an end out of them may tie on routes with the best that doesn't, but never beats it. So
  "Total (Umoja 2) to Kencom by 35" never starts in Umoja, and "Total Westlands Museum Hill by 46"
  asks which Total, since Museum Hill is in Westlands too.

### Rides and questions
- **Rides.** A ride may have walks anywhere, several in a row, or walks alone. Only matatus count
  towards changes. Among rides with as few matatus and as little walking, the one with the most legs
  on mentioned routes wins, then the fewest stops, then the fewest walks. A tie after that isn't
  asked about. If no best reading has a ride within the limit, the request is refused, and each that
  has one beyond it is told the least walking that any of its rides takes.
- **Questions.** A question lists every choice, however many, by fewest matatus, then fewest minutes
  walked, and then in the order of stages.csv. So a direct ride comes first, but settles nothing. It
  can be answered, more than once, until the next request that's understood, even one that has no
  ride. A refusal for an unknown word, a neighborhood alone or not naming two stages leaves it open,
  and ends with a line such as "Or answer with a number from 1 to 2."
- **Telling stages apart.** Stages are printed with their neighborhoods, and with their ids if
  they'd otherwise look the same. If two choices would still read the same, each choice ends with
  its two stages' ids.

### Answers
- **By number.** A choice's bare number is that choice, even if a route or a place has that name.
  With filler around it, a misspelled place doesn't stop it, so "take 2" is never Lake 2. "Via",
  "then" and a limit are filler there, and the letter of a listed route such as 2A isn't.
- **In words.** An answer is filler and just one of these: a stage, a neighborhood, a route, or a
  stage and its own neighborhood, in either order. "From hurlingham" isn't one. A stage fits each
  choice whose line shows it, a neighborhood each whose line shows a stage in it, and a route each
  that takes it. A line shows only the end that's in doubt, or both if the question is "Which trip
  did you mean?" The meanings with the fewest typos count, even if they fit no choice, and the
  answer fits a choice if any of them does. So "kwa chief" fits both Kwa Chief and Chief, and picks
  either if it's the only one offered. One that fits none gets the reply of any other message.
- **That could be a trip,** as "totl westlands" could. It's an answer only if it fits a choice,
  needs no more typos than any of its trips, and has no word for "to", "from" or "via". An arrow or
  "then" is such a word, even inside a name, and a "2" isn't. If that answer is refused, it doesn't
  fall back on the trip. But the exact trip "kwa chief ruai" is never an answer for Chief (Ruai).
- **That would break rule 1, 6, 7 or 10.** Such an answer is refused like a message that isn't
  understood. A misspelled meaning picks no choice if the message can be read as a different stage's
  exact name, so "kahwa sukari", which could be the stage Sukari, doesn't pick Total (Kahawa
  Sukari). Nor does a piece of an exact name with its neighborhood, as in "kwa chief ruai" for Chief
  (Ruai). Either still counts towards fitting several. A limit in an answer changes no choice. But
  the answer is refused if its ride walks for longer, as with "2 no walking" if choice 2 walks, or
  if another ride within that limit has fewer matatus.

### Input
- A blank message gets no reply, and bytes of standard input that aren't UTF-8 are punctuation.
- walks.csv is bad if it has an unknown id, minutes that aren't just digits, a walk from a stage to
  itself, or a pair that's listed again in the other order. It needs its header even with no walks.
