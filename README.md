# Which Stage Did You Mean

This command finds a ride on Nairobi's minibuses, which are called matatus. Their stops are called
stages. A stage often has several names, and different stages can share one. You type a short
request, with any nicknames and misspellings, and it prints the ride with the fewest matatus. If the
request could mean different rides, it asks you one question instead.

## Finding a ride
Run `stet build`, which needs Python 3.11 or later and a C compiler. It writes tmp/main, and the
folder tmp/main.foreign that has to stay beside it. Then give the command a network's folder and a
request. The network in sample/ is only an illustration, so don't travel by it.

    $ tmp/main sample "kencom to rongai"
    Kencom (CBD) to Ongata Rongai (Rongai), direct, 8 min walk
      Walk from Kencom (CBD) to Railways (CBD), 8 min
      Take the 125 towards Ongata Rongai: Railways (CBD) to Ongata Rongai (Rongai), 5 stops

A request names two stages. It can have typos, nicknames and Swahili or Sheng words, as "karren hadi
ronga" does. If stages share a name, you can add a neighborhood or a route, as in "total westlands
to kangemi" or "total to kangemi by 23". A neighborhood counts for more than a route.

A ride's walks add up to at most 20 minutes, unless you set your own limit with "walk 30 min", "no
walking" or "bila kutembea". Within it, you get the fewest matatus, and then the least walking.

## Answering a question
Your next message can answer a question with the number of a choice:

    $ tmp/main sample "total to kangemi" 1
    Which stage did you mean to start from?
      1. Total (Westlands), by 23
      2. Total (Hurlingham), by 46 then 5 min walk then 23
    Total (Westlands) to Kangemi, direct
      Take the 23 towards Kangemi: Total (Westlands) to Kangemi, 1 stop

You can also name a choice's stage, neighborhood or route, so "hurlingham" or "46" gives choice 2.
So do "number 2" and "2 pls". But a number isn't taken for a choice if the message spells a place's
name, as "stage 2" may. And it's a route if the message has one of these words: route, by, on, the,
bus, mat, matatu, gari.

With no messages after the folder, the command replies to each line of standard input as it arrives.
Only a reply's first line isn't indented. The exit code is 0 if every message got a ride or a
question, 1 if any didn't, 2 if the arguments or files are bad, and 101 if output can't be written.

## The network's folder
It has CSV files in UTF-8, each with a header. Only walks.csv may be left out.

| File | Columns | A row is |
|-|-|-|
| stages.csv | `id,name,neighborhood` | a stage. Its id is one word with no control character, and its neighborhood may be empty |
| routes.csv | `route,stages` | one direction of a route, as stage ids with spaces between them. The way back needs its own row |
| nicknames.csv | `nickname,stage` | a nickname and a stage's id. Several stages may share a nickname |
| walks.csv | `from,to,minutes` | a walk between two stage ids, which goes both ways and takes from 1 to 60 whole minutes. A pair may be listed only once |

## Limits
- A place can be dropped as a neighborhood that fits nothing, so "kencom to karen posta" walks to
  the GPO.
- "At" doesn't mark the origin, so "i want karen, i am at kencom" rides from Karen.
- If stages share a name, one that has no ride within the limit on walking is left out without a
  word.
- A place that isn't listed can be taken for a typo of one that is, as South C is for South B.
- A "2" for "to" also counts as route 2, which can settle a doubt. "kenyatta 2 rongai by 125" starts
  at the hospital without asking which Kenyatta.
- An answer that's refused for its limit on walking isn't told that reason.
- A stage that's named like a word for "to" or "from" loses the arrow after it, so "Mpaka <- Kencom"
  rides backwards.
- A circular route has the same sign both ways.
- A walks.csv that's a broken link counts as missing.
- A request can be very slow if a hundred stages share each of several overlapping names.
- A ride of thousands of matatus, with a limit of thousands of minutes, can take seconds and over 1
  GB. An ordinary request takes about 7 ms on 5,000 stages, after half a second to start.

## What's proved
The program finds the ways to read a request, sets some aside, and ranks the rest. These things are
proved for every network and message. The proofs start from the message's cleaned words, and they
don't rule out a crash or a search that never ends.
- A stage's name or nickname that you spell exactly is always noticed, with no typo counted, unless
  a limit on walking takes some of its words.
- In the ranking, a reading with more exactly spelled stages always beats one with fewer.
- A ride goes from the origin to the destination of one of the best readings, and each part starts
  where the last one ended. Every matatu visits its two stages in that order on a listed route, and
  every walk is a listed one.
- A request's ride stays within its limit on walking. No other ride between those stages within that
  limit has fewer matatus, or has as many and less walking.
- You're only told that there's no ride if none of the best readings has one within the limit.
- If the best readings give different rides, you're asked, and each of those rides is a choice.
  Typing just the number that's printed beside a choice gives that ride.
- An answer in words only gives a choice that it fits, and never one of several that it fits.
- A message that isn't understood never changes which ride a number gives.

`stet prove --list-claims` lists these claims and the finer ones behind them.

## What's only tested
The rest is tested with examples, with random requests, and against slow, plain models of the rules.
These are the main jobs that are only tested:
- Cleaning the text, which Python's unicodedata does in a sandbox.
- Reading the files, and working out which stages are in a neighborhood and which routes have a
  given name.
- Noticing misspellings, neighborhoods, routes, a politely typed number and a limit in an answer.
- Which readings are set aside, such as those that split a stage's name, and how neighborhoods,
  routes and typos rank the rest. Only parts of that are proved.
- Choosing among rides with as few matatus and as little walking, and the order of the choices.
- The wording of rides, choices and refusals, and the command's input, output and exit codes.

NOTES.md has the finer rules, and AGENTS.md says where things are in the code.
