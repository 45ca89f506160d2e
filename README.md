# Which Stage Did You Mean

Reads a Nairobi matatu passenger's typed request, with its nicknames and misspellings. It prints the
ride with the fewest matatus, or one question if the request could mean different rides.

## Running it
Build it with `stet build`, which needs Python 3.11 or later and a C compiler. That writes tmp/main,
and the folder tmp/main.foreign that has to stay beside it. The network in sample/ is only an
illustration, so don't travel by it.

    $ tmp/main sample "karren hadi ronga"
    Karen to Ongata Rongai (Rongai), 1 change
      Take the 111 towards Railways: Karen to Railways (CBD), 5 stops
      Take the 125 towards Ongata Rongai: Railways (CBD) to Ongata Rongai (Rongai), 5 stops

A ride may have listed walks, which add up to at most 20 minutes:

    $ tmp/main sample "kencom to rongai"
    Kencom (CBD) to Ongata Rongai (Rongai), direct, 8 min walk
      Walk from Kencom (CBD) to Railways (CBD), 8 min
      Take the 125 towards Ongata Rongai: Railways (CBD) to Ongata Rongai (Rongai), 5 stops

A request can set its own limit with "walk 30 min" (or "mins", or "minutes"), "no walking" or "bila
kutembea". Within the limit you get the fewest matatus, and then the least walking. If every ride
walks too far, you're told the lowest limit that would allow one.

A neighborhood or a route chooses among stages that share a name:

    $ tmp/main sample "to total in westlands from tao, route 23"
    Odeon (CBD) to Total (Westlands), direct
      Take the 23 towards Kangemi: Odeon (CBD) to Total (Westlands), 3 stops

A neighborhood outranks a route, so "total hurlingham to kangemi by 23" starts in Hurlingham, though
only the other Total is on the 23.

A number that's in a stage's name belongs to the name, so "karen to kawangware 46 by 111" goes to
Kawangware 46 and mentions only the 111. No hint shortens an exact name either: "gpo to kwa chief on
5" goes to Kwa Chief, even if the 5 only serves a stage called Chief.

An arrow means "to", or "from" if it points left. Straight after a word for "from" or "to" it's only
punctuation, so "To -> Karen, From -> Kencom" starts at Kencom.

A request can't choose a stage to pass through. "kencom to karen via adams" names three stages, so
it's refused. Ngong is a neighborhood too, so "kencom to karen via ngong" is just a ride to Karen.
A request with "via" needs its "to". Without it, "kencom karen via adams" is read as a trip from
Kencom, in Karen, to Adams Arcade.

A stage with its own neighborhood, such as "Total (Westlands)", is one stage, so it's refused too,
unless it answers a question. A real trip of that form needs its "to", as in "total to westlands".

If nothing chooses among namesakes, you're asked. The number of a choice answers the question:

    $ tmp/main sample "total to kangemi" 1
    Which stage did you mean to start from?
      1. Total (Westlands), by 23
      2. Total (Hurlingham), by 46 then 5 min walk then 23
    Total (Westlands) to Kangemi, direct
      Take the 23 towards Kangemi: Total (Westlands) to Kangemi, 1 stop

You can answer in words too, with a stage that a choice shows, its neighborhood, both of those, or a
route that the choice takes. Typos and filler are forgiven, and the question stays open:

    $ tmp/main sample "total to kangemi" 23 "in westlands pls"
    Which stage did you mean to start from?
      1. Total (Westlands), by 23
      2. Total (Hurlingham), by 46 then 5 min walk then 23
    That fits more than one choice. Please answer with a number from 1 to 2.
    Total (Westlands) to Kangemi, direct
      Take the 23 towards Kangemi: Total (Westlands) to Kangemi, 1 stop

There "hurlingham", "Total (Hurlingham)" or "46" would give choice 2. "From hurlingham" isn't an
answer. "Totl westlands" is one, though it could be a trip from Total to Westlands. Such a message
is a new request if it fits no choice, needs more typos as an answer than as a trip, or has a word
for "to", "from" or "via".

A bare "2" is always choice 2. So is a 2 with only filler around it, as in "number 2" or "2 pls",
unless the message spells a place's name, as "stage 2" may, or has one of these words: route, by,
on, the, bus, mat, matatu, gari. So "route 2" and "take the 2" mean the route.

A message that's refused for an unknown word, for a neighborhood alone or for not naming two stages
leaves the question open, and its reply ends with "Or answer with a number from 1 to 2." Any other
request closes the question.

With no messages after the folder, it replies to each line of standard input as it arrives. Only a
reply's first line isn't indented. The exit code is 0 if every message got a ride or a question, 1
if any didn't, 2 if the arguments or files are bad, and 101 if the output can't be written.

## The network's folder
It has CSV files in UTF-8, each with a header. Only walks.csv may be left out.

| File | Columns | A row is |
|-|-|-|
| stages.csv | `id,name,neighborhood` | a stage. Its id is one word with no control character, and its neighborhood may be empty |
| routes.csv | `route,stages` | one direction of a route, as stage ids with spaces between them. The way back needs its own row |
| nicknames.csv | `nickname,stage` | a nickname and a stage's id. Several stages may share a nickname |
| walks.csv | `from,to,minutes` | a walk between two stage ids, which goes both ways and takes from 1 to 60 whole minutes. A pair may be listed only once |

## What's proved
A *reading* is one way to understand a request as a trip from one stage to another. Readings are
ranked, and the *best* ones are those that tie for first place. A stage is *exact* if its name or a
nickname was typed with no typo.

The proofs start from the cleaned words. They don't rule out a panic, or a search that never ends.
A limit on walking counts as one word of filler, so what's said of names is about the other words.
These are only tested: which misspellings, neighborhoods and routes are noticed in a message, which
stages are in a neighborhood, and which routes have a given name.

**Exact names**
- A stage is known by its name and its nicknames, and by nothing else.
- A name or nickname that's spelled exactly is always noticed, however long it is. It counts 0
  typos, which no misspelling does, and that same phrase is never taken for a misspelling too.
- A phrase that has part of a neighborhood's exactly typed name, and not all of it, is never taken
  for a misspelled stage, in a trip or in an answer. So the end of "kahawa west" isn't Westi.
- Every way to put the noticed phrases together as a trip is found, in each direction that its words
  allow. src/grammar.stet says what a trip is. Each end of a reading is a stage that was noticed.
- If one of those trips has no misspelled neighborhood, the best readings have at least as many
  exact stages as it has, whatever neighborhood or route is mentioned. And the request is
  understood, unless that trip has a misspelled stage and the request could be one exact stage with
  its neighborhood.
- In ranking, a reading with more exact stages always beats one with fewer. Among those with as
  many, the best have the fewest stages outside their given neighborhoods, whatever routes are
  mentioned. Counting those stages is only tested.
- A request that's just an exact stage and its own exact neighborhood is never a trip, if it has no
  "to" or "from" between them and no other place. Unless it answers a question, it's refused for not
  naming two stages. Whether a "via" between the two makes it a trip is only tested.

The two rules on finding trips don't cover that last kind of request. Nor do they cover one that
could be a single exact stage with only routes, linking words and filler around it. Whether that's
read as two stages is only tested.

These proofs count exact stages, and don't say which they are. So it's only tested that a word of a
stage's exact name isn't taken for a misspelling, as the end of Kenyatta Market might be for Markit.

**Whole names**

A reading *splits* a name if it reads an exact stage's name in pieces, or separates any stage's name
from its number. One step drops such readings before ranking, so that no route or neighborhood can
favor them. The step itself is proved. It's only tested that each split is noticed, and that every
request goes through the step.
- It drops a reading that splits a name, if another with as many exact stages splits none, or has
  fewer splits and is kept.
- It only drops a reading for one that has fewer splits and as many exact stages. If the dropped one
  has a misspelled neighborhood, an extra exact neighborhood may stand in for an exact stage.
  Counting exact neighborhoods is only tested.

**Rides**
- Every leg of a chosen ride visits its two stages in that order on a listed route, and every walk
  is a listed one, in either direction and with its listed minutes. Each part starts where the last
  one ended, from the origin to the destination of one of the best readings of the request.
- Its walks add up to no more than the limit. That's the lowest one in the request, or 20 minutes if
  it has none.
- No ride between those two stages that's within the limit has fewer matatus, or has as many and
  less walking.
- Each best reading gets its ride, if there's one within the limit and its two stages aren't the
  same. So you're only told that there's no ride when no best reading has one within the limit.
- If none has, the walking that each is said to need is the least that any of its rides takes. A
  trip is only said to have no routes if it has no ride at any limit. Putting those two into words
  is only tested.

**Questions**
- If the best readings give different rides, you're asked, and each of those rides is a choice. A
  question has at least two choices, and no ride twice.
- Choice n is printed with the number n, and answering n gives that ride.
- So does a message that's taken for n with filler around it, unless it has a limit on walking that
  the ride doesn't suit. Such a message has no word but n and filler. It's only tested that each
  such message is noticed, and that a place's name or a word like "route" stops it.
- Any other number, any message that isn't understood as a trip, and any that's taken for an answer
  though it could be one, is either an answer in words or refused. Those and a choice's number leave
  the choices just as they were. Any other request closes the question, or replaces it with its own.
- Two choices with a different origin or destination never have the same text. That's before control
  characters are replaced for printing.

**Answers in words**

These cover a message that isn't a choice's number or a new request.
- A message that can be read as a trip is an answer just if one of its meanings fits a choice with
  no more typos than any of its trips, and it has no word for "to", "from" or "via". A meaning
  doesn't count if it has no typo and shortens an exact name, but noticing that is only tested.
- An answer is filler and one thing: a stage, a neighborhood, a stage with its own neighborhood, or
  a route. Of all the ways to read it like that, its meanings are just those with the fewest typos.
- It only gives a choice of the open question, in the same words as that choice's number would. One
  of its meanings fits that choice, and none fits any other.
- If it fits several choices, it's refused with the line that says so.
- If it's one name with no typo and fits just one choice, you get that ride. So "kwa chief" can pick
  Chief, even if there's a Kwa Chief that isn't a choice. A misspelled answer, or a stage with its
  neighborhood, gets its ride too unless it would pass over an exact stage, but that's only tested.
- If the answer has a limit on walking, it's refused when the ride walks for longer, or another ride
  within the limit has fewer matatus. Noticing that an answer has a limit is only tested.

## What's only tested
Two plain models are compared with the printed replies on random networks. One tries every division
of a request, with overlapping names of several words, typos, stray spaces, "via" and a "2" for
"to". The other draws namesakes and numbered names. Both draw walks and limits, and check each
number of each question. The first also draws answers in words. They and the examples cover:
- Which misspellings are noticed, and how many typos each counts beyond 0. Counting is also compared
  with the textbook's method on all short words.
- That nothing but a trip is read as one, which routes a request mentions, and how neighborhoods,
  routes, typos and phrases rank readings that have as many exact stages.
- That a limit is read as filler wherever it stands, and that its words mean nothing else.
- Choosing among rides with as few matatus and minutes, by mentioned routes, stops and then walks.
- That the words of a ride, a choice or a trip that's too far give the right stages, routes, minutes
  and changes, and that two choices for the same trip name different routes or walks.
- The order of a question's choices.
- That the stages that an answer can name are those that a choice's line shows, and that a message
  that fits no choice gets its usual refusal.

These are tested in other ways:
- A choice's number gives that choice however politely it's typed, and its stage and neighborhood
  aren't taken for a new trip.
- A stage that's named before "via" or "then" isn't taken for a later stage's neighborhood.
- No route or neighborhood swaps a name that's typed exactly and whole for a piece of it, unless
  keeping it whole takes a misspelled stage.
- No route swaps a stage that's named with its own neighborhood for a namesake elsewhere.
- Adding a place that's only spelled like part of an exactly typed stage's name changes no trip.
- If a request says which way it goes and its stages have no namesakes, a route doesn't change its
  trip, wherever it's mentioned. Nor does a route that's named for a stage or a neighborhood hide
  that place, even if it's misspelled.
- Two choices still differ after their control characters are replaced.
- A name with a number gets the same reply as another name of its stage, among random routes and
  neighborhoods.
- Reading the files, setting the desk up with their network, wording refusals, and the command's
  input, output and exit codes.
- Which arrows are words, and that no mark after a word for "from" or "to" turns a trip around.
- Cleaning text, which Python's unicodedata does in a sandbox (src/cleaner.py). Each word that it
  returns is checked at run time to be neither empty nor several words.
- Size. On 5,000 stages, it starts in about half a second and takes about 6 ms for a request. With
  10,000 walks that's about 7 ms, and 0.1 s if thirty stages share the name at each end. A ride of
  thousands of matatus with a limit of thousands of minutes can take seconds and over 1 GB.

NOTES.md has the finer rules.
