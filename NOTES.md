# Notes

## Open questions about the spec
- Should "2 no walking" give choice 2 if that choice walks? Rule 3 says so, and rule 10 says not.
  It's refused, and the question stays open.
- Should "kahwa sukari" answer for Total (Kahawa Sukari)? If Kahawa is a neighborhood too, it could
  be the exact stage Sukari, so rule 1 keeps it from picking a choice. It's refused, and the
  question stays open.
- Should "Mpaka <- Kencom" keep its arrow if Mpaka is a stage? "Mpaka" is also a word for "to", so
  the arrow is punctuation, and the trip is read from Mpaka.

## Rules that must always hold
1. A name or nickname that I typed exactly is never passed over for a misspelled match.
2. If my request can equally well mean different rides, I'm asked, and each of them is a choice.
3. One answer settles the question: each choice is one whole ride, no two read the same, and I get
   the one whose number I type, however politely I type it.
4. Every matatu that I'm told to take is on a listed route, and reaches my boarding stage before the
   one where I alight.
5. My ride starts at my origin and ends at my destination, and each part of it starts where the last
   one ended.
6. No ride within my limit on walking has fewer matatus than mine, and I'm never told that there's
   no ride when there is.
7. If I type a stage's name or nickname exactly and whole, no route or neighborhood swaps it for a
   stage that's named by a piece of it.
8. A stage that I name before "via" or "then" is never taken for a later stage's neighborhood.
9. A message that isn't understood never changes which ride a number gives me.
10. I only take listed walks, and never walk longer in all than my limit.
11. An answer in words only gives me a choice of the open question, and one that fits what I typed.
12. A name or route that fits several choices never picks one for me.
13. A neighborhood's name that I type exactly is never broken up to make a misspelled stage.
14. If I name a stage with its own neighborhood, no route that I mention swaps it for a namesake
    elsewhere.

## Other rules
- ">" and an arrow to the right mean "to". "<" and an arrow that points only left mean "from",
  unless there's a right one between the same two words. So "<->" is "to", and "↔" is punctuation.
- Arrows straight after a word for "from" or "to" are only punctuation, however many there are. "2"
  isn't such a word.
- Case, accents, apostrophes and other punctuation are ignored. A name is exact if it's the same
  after that. A missing or extra space is a typo.
- A stage's or neighborhood's name is forgiven no typo if it has up to 3 characters, one up to 7,
  and two beyond that. Its numbers have to be right, and so does a route's name.
- A reading that takes a word of an exactly typed stage's name for a misspelled stage or
  neighborhood is left out, if the request can be read with fewer such phrases and fewer typos. That
  other reading may be the one stage alone, and the request is then refused: "Kenyatta Market Ngumo"
  isn't Kenyatta to Markit. If it's a trip, it needs as many exact stages, and no more typos in its
  neighborhoods. A request that can be read as one exact stage is never two misspelled ones.
- Rule 13 covers a misspelling that takes in a word beside the name too, as "west i" would for
  Westi. It doesn't cover one that has the whole name, so "ongta rongai" is Ongata Rongai. Nor does
  it cover exact stages, so "Kahawa Sukari" may be a trip from Kahawa to Sukari.
- A whole name is only parted if there's no other way to read the request with as many exact stages,
  so rule 1 outranks rule 7. With a stage called Umoja 2, "Total Umoja 2 Kencom" would name three
  stages, so it's from the Total in Umoja to Kencom. With stages called Kenyatta Market, Kenyatta
  and Market, "Kenyatta Market Karren" is Kenyatta to Market, in a misspelled Karen.
- A name isn't parted by another stage's name that overlaps it, so "Ruai Bypass Kamakis" may end in
  Kamakis or in Bypass Kamakis. Those readings are ranked like any others.
- A number that's typed with a stage's name or nickname that has it is part of the name, and isn't a
  route or "to". That holds for a misspelled name too, if it needs no more typos than the name
  without the number. So "Kawangwre 46" is Kawangware 46, but "Kawangware on 46" is Kawangware, and
  "Total 46" is the Total on route 46.
- That rule doesn't cover a nickname that's only a number, a number that can only begin a longer
  route's name, as in "Kawangware 46A", or one that ends a neighborhood's. Those are ranked like any
  other reading.
- A stage's name that's read as an exact neighborhood isn't passed over. If Kayole is both, "Umoha 2
  Kayole" at one end of a trip is Umoja 2 in Kayole, and not Kayole in a misspelled Umoja.
- The readings that are left are ranked by the fewest misspelled stages, then the fewest stages that
  are outside the neighborhood given for them, then the fewest that are off the routes mentioned,
  then the fewest typos, then the fewest phrases.
- For rule 14, the neighborhoods that I named are those of the readings that would be best if routes
  didn't count. A reading that moves an end out of them may tie on routes with the best that
  doesn't, but never beats it. So "Total (Umoja 2) to Kencom by 35" never starts in Umoja. "Total
  Westlands Museum Hill by 46" asks which Total, since Museum Hill is in Westlands too.
- Among equally good readings, the network only rules out those that have no ride within the limit.
  A direct ride doesn't beat one with a change: it's listed first in the question.
- A hint may make both ends the same stage. "Total to Total on 46" gets "You're already at Total
  (Hurlingham)", since only that one is on the 46.
- A neighborhood or route that fits no candidate doesn't stop a ride. Stages are printed with their
  neighborhoods, and with their ids if they'd otherwise look the same.
- Every word has to be a name, a neighborhood, a route, or one of the English, Swahili and Sheng
  linking and filler words in src/vocabulary.stet. Any other is reported, and never skipped.
- The origin comes first, unless the second stage follows a word for "from". If only the first
  follows a word for "to", both directions are readings.
- A "2" before a stage is read both as "to" and as route 2, if there is one. After a word for
  "from" it's never "to", so it can't turn the trip around.
- Only the longest route's name counts, so 17A isn't the 17, unless a stage or neighborhood begins
  in the rest of it. "33 Pipeline" may be that route, or the 33 and the place Pipeline. A misspelled
  place counts too, unless its first word is one character, as in "17A Westlands".
- Rule 8 covers a name or nickname, exact or misspelled, and any piece of one. It doesn't cover a
  name that's only a piece of an exact neighborhood's, as Ngong is of Ngong Road. Otherwise "via"
  and "then" are filler. A request can't ask to pass through a place, or to avoid one.
- A stage before "via" may be an earlier stage's neighborhood. So "Kencom Karen via Adams", which
  has no "to", is from Kencom, in Karen, to Adams Arcade.
- A request that's one exact name isn't split into two stages, even at a "to" that's part of the
  name. A "to" that the name lacks does divide it, as in "Kenyatta to Market". A stage that's named
  like filler or a route still counts as a second stage.
- A request that can be read as one stage's exact name or nickname and its own exact neighborhood,
  in either order, is refused if its other words name no place. Filler and routes do name one if
  they spell it, as "ya ya" does Yaya, or are part of its exact name, as in "Kwa Chief Ruai". It's
  still a trip if a word for "to" or "from", or a "2", is between the two and part of neither.
- A neighborhood with no stage gets a list of its stages, and no ride.
- A ride's walks may add up to 20 minutes. "walk N min" (or "mins", or "minutes") sets that limit to
  any whole number N, and "no walking" and "bila kutembea" set it to 0. Of several, the lowest
  counts. It holds only for its own request and that request's choices.
- A limit has to be spelled exactly. It's read as one word of filler that no name can take in, so
  "Kawangware no walking 46" is Kawangware on route 46, and "Safari Walk 5 min" doesn't name a stage
  called Safari Walk. Outside a limit, its words mean what they otherwise would.
- A ride may have walks anywhere, several in a row, or walks alone. Among the rides within the
  limit, the one with the fewest matatus wins, then the fewest minutes walked, then the most legs on
  mentioned routes, then the fewest stops, then the fewest walks. A tie after that isn't asked
  about, since the trip is the same. Only matatus count towards changes.
- If no best reading has a ride within the limit, each that has one beyond it is told the least
  walking that any of its rides takes. That's a refusal.
- A question lists every choice, however many, by fewest matatus, then fewest minutes walked, and
  then in the order of stages.csv. It can be answered, more than once, until the next request that's
  understood, even one that has no ride.
- A bare number from 1 to the number of choices is that choice, even if a route or a place has that
  name. With filler around it, only a place's exact name stops it being the choice, so "take 2" is
  never a misspelled Lake 2. "via", "then" and a limit are filler there, and the letter of a listed
  route such as 2A isn't.
- Any other message is an answer in words, if it's filler and just one of these: a stage, a
  neighborhood, a stage with its own neighborhood, or a route. The stage and its neighborhood may
  come in either order, and have filler between them.
- One that could be a trip is only an answer if it fits a choice, needs no more typos than any of
  its trips, and has no word for "to", "from" or "via". An arrow or "then" is such a word, even
  inside a name, and a "2" isn't. If that answer is refused, it doesn't fall back on the trip. But
  by rule 7, the exact trip "kwa chief ruai" is never an answer for the Chief in Ruai.
- An answer's stage fits each choice whose line shows it, its neighborhood each whose line shows a
  stage that's in it, and its route each that takes it. A line only shows the end that's in doubt,
  or both ends if the question is "Which trip did you mean?"
- Of an answer's meanings, those with the fewest typos count, even if they fit no choice. They fit a
  choice if any of them does, so "kwa chief" fits both Kwa Chief and Chief, and "stage 2" fits both
  Stage 2 and route 2. An answer that fits no choice gets the reply that any other message would.
- Rules 1 and 7 hold for answers. A misspelled meaning picks no choice if the message can be read as
  a different stage's exact name. Nor does a piece of an exact name with its neighborhood, as in
  "kwa chief ruai" for the Chief in Ruai. Either still counts towards fitting several.
- Rules 6 and 10 hold for answers too, in words or by number. A limit in one is filler, and changes
  no choice. But if the ride that's chosen walks longer than that limit, or a ride within it has
  fewer matatus, the answer is refused like a message that isn't understood.
- If two of a question's choices would read the same, each choice ends with its two stages' ids.
- walks.csv is bad if it has an unknown id, minutes that aren't just the digits of a number from 1
  to 60, a walk from a stage to itself, or a pair that's listed twice in either order. If it's
  there, it needs its header, even with no walks.
- Blank messages get no reply, and bytes of standard input that aren't UTF-8 count as punctuation.
