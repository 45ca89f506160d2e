# Which Stage Did You Mean

Reads a Nairobi matatu passenger's typed request, with its nicknames and misspellings. It prints the
ride with the fewest changes, or one question if the request could mean different rides.

## Running it
Build it with `stet build`, which needs Python 3.11 or later and a C compiler. That writes tmp/main,
and the folder tmp/main.foreign that has to stay beside it. The network in sample/ is only an
illustration, so don't travel by it.

    $ tmp/main sample "karren hadi ronga"
    Karen to Ongata Rongai (Rongai), 1 change
      Take the 111 towards Railways: Karen to Railways (CBD), 5 stops
      Take the 125 towards Ongata Rongai: Railways (CBD) to Ongata Rongai (Rongai), 5 stops

A neighborhood or a route chooses among stages that share a name:

    $ tmp/main sample "to total in westlands from tao, route 23"
    Odeon (CBD) to Total (Westlands), direct
      Take the 23 towards Kangemi: Odeon (CBD) to Total (Westlands), 3 stops

A number that's in a stage's name belongs to the name, so "karen to kawangware 46 by 111" goes to
Kawangware 46 and mentions only the 111.

If nothing chooses among namesakes, you're asked. A message that's only a number answers the
question:

    $ tmp/main sample "total to kangemi" 1
    Which stage did you mean to start from?
      1. Total (Westlands), by 23
      2. Total (Hurlingham), by 46 then 48 then 23
    Total (Westlands) to Kangemi, direct
      Take the 23 towards Kangemi: Total (Westlands) to Kangemi, 1 stop

With no messages after the folder, it replies to each line of standard input as it arrives. Only a
reply's first line isn't indented. The exit code is 0 if every message got a ride or a question, 1
if any didn't, and 2 if the arguments or files are bad.

## The network's folder
It has three CSV files in UTF-8, each with a header.

| File | Columns | A row is |
|-|-|-|
| stages.csv | `id,name,neighborhood` | a stage. Its id is one word, and its neighborhood may be empty |
| routes.csv | `route,stages` | one direction of a route, as stage ids with spaces between them. The way back needs its own row |
| nicknames.csv | `nickname,stage` | a nickname and a stage's id. Several stages may share a nickname |

## What's proved
- Every leg of a chosen ride visits its two stages in that order on a listed route. The legs join
  up, from the origin to the destination of one of the best readings of the request.
- A reading that parts a name from its number is left out before ranking, if another has every name
  whole and as many exactly typed stages. So no route or neighborhood can favor it. That step only
  leaves a reading out for one with fewer parted pieces, which also has as many exactly typed stages
  unless the first has a misspelled neighborhood. Noticing that a name was parted is only tested.
- Of the readings that are left, one with more exactly typed stages always beats one with fewer,
  whatever neighborhood or route is mentioned. A phrase that's in the vocabulary is never taken for
  a misspelling.
- Every ride that was found for a best reading is offered. So if two differ, the result is a
  question that has them both. A question always has at least two different rides.

## What's only tested
- That a ride is found whenever there is one, and has the fewest changes. This is compared with a
  slow search on random networks.
- Reading the files, building the vocabulary, counting typos, finding a request's readings, scoring
  neighborhoods and routes, wording the replies and taking an answer. The printed replies are
  compared with a plain model on random networks. A name with a number is also compared with another
  name of the same stage, among random routes and neighborhoods.
- Cleaning text, which Python's unicodedata does in a sandbox (src/cleaner.py). Each word that it
  returns is checked at run time to be neither empty nor several words.
- Size. On 5,000 stages, it starts in about half a second and takes about 6 ms for a request.

NOTES.md has the finer rules.
