# Reviews

The three bugs below have been fixed. So have points 1 and 2 of the first review, and point 4 of the
second. The other points stand.

## 2027-01-07, at 4d362d2
One bug was found.

### What was tried
- 36,000 requests and 18,000 answers in words, on 120 random networks of overlapping Nairobi names.
  Each was built from a known trip or choice.
- 8,500 misspelled requests and answers on the sample, and every run of up to three filler words.
- Files with a BOM, CRLF, padding, a wrong or missing header, a row cut short, repeated rows, bad
  UTF-8 or a broken link. Input with odd Unicode, huge numbers, 20,000 words, 40,000 lines, long
  pauses, and the program's own output.
- test/large.py, and a ride of 2,999 matatus, which took about a second.

Nothing panicked or hung.

### Bug: a neighborhood's exact name loses to a misspelled stage
Copy sample/ to net/, and add these rows. The sample already has the nickname Westi for Westlands.

    stages.csv    kahawa,Kahawa,Kahawa
                  total-kw,Total,Kahawa West
    routes.csv    44,odeon kahawa total-kw
                  44,total-kw kahawa odeon

**As an answer.** It should give choice 2, since it's that choice's neighborhood, spelled just as
the question shows it. The question should stay open. Instead it gives a ride between two stages
that are in no choice, and the question is lost:

    $ tmp/main net "total to odeon" "Kahawa West" 2
    Which stage did you mean to start from?
      1. Total (Westlands), by 23
      2. Total (Kahawa West), by 44
      3. Total (Hurlingham), by 46 then 5 min walk
    Kahawa to Westlands, 1 change
      Take the 44 towards Odeon: Kahawa to Odeon (CBD), 1 stop
      Take the 23 towards Kangemi: Odeon (CBD) to Westlands, 2 stops
    There's no question to answer. Please name two stages: from where, and to where?

**In a request.** It should say that "kahawa west" is a neighborhood, and list its stages, as
NOTES.md says. Instead it sends the passenger to Westlands, with no warning and exit code 0:

    $ tmp/main net "odeon to kahawa west"
    Odeon (CBD) to Westlands, direct
      Take the 23 towards Kangemi: Odeon (CBD) to Westlands, 2 stops

Both are ruled out by SPEC.md's "An exact name or nickname always outranks a misspelled match", and
by rule 1 in NOTES.md. "Kahawa West" is an exact name, and "west" is only a misspelled Westi.
Without that nickname, both replies are right.

### For the owner to decide
These follow the written rules, or nearly so, but could hurt a passenger. The worst come first. They
use the sample, except where they add a stage.

1. **An answer that can be read as a trip replaces the question.** After "total to kangemi", "totl
   westlands" gets a question with the same heading and the same first choice. Its "1" then rides to
   Westlands, and not to Kangemi. Dozens of other typos in "Total Westlands" do the same, though the
   ticket forgives typos. An exact answer can be a trip too: with stages Kahawa and Sukari, the
   answer "Kahawa Sukari" for Total (Kahawa Sukari) rides from Kahawa to Sukari.
2. **"Number 2" can give choice 1.** After "kenyatta to valley arcade", "number 2", "no 2" and "2
   pls" all give choice 1, which takes route 2. The question had asked for a number.
3. **A place that I typed exactly can be dropped, as a neighborhood that fits nothing.** "kencom to
   karen posta" is a walk to the GPO, "kencom to karen west" rides to Westlands, and "karen to ngong
   town" only offers stages in the CBD. "kencom karen via adams" ends at Adams Arcade. No reply says
   that Karen or Ngong was ignored.
4. **A "2" for "to" can settle a doubt by itself.** "kenyatta to rongai by 125" asks which Kenyatta.
   "kenyatta 2 rongai by 125" starts at the hospital without asking, since that's on route 2.
5. **"I am at" doesn't mark the origin.** "i want karen, i am at kencom" rides from Karen to Kencom.
6. **An answer can pick something that it doesn't quite name.** After "total to kangemi", "46A"
   picks the 46, though there's no 46A, and "no westlands" picks Westlands. With stages Kwa Chief
   and Chief, "kwa chief" picks Chief if only that one is a choice.
7. **A listed stage can answer an older question.** After "total to kangemi", "karen to hurlingham"
   lists Total (Hurlingham). Typing that gives the ride from there to Kangemi.
8. **Some refusals don't say why.** After "total to kangemi", "hurlingham no walking" is told that
   Hurlingham is a neighborhood, and not that its ride walks. "kilimani to yaya" is asked for two
   stages, and doesn't get the list of Kilimani's.
9. **A broken link for walks.csv counts as no walks,** with no warning. "kencom to karen" then takes
   two matatus, and not one.

## 2027-01-07, at 0f3ef3e
Two more bugs were found. No code has changed since the review above, so its bug is still open.

### What was tried
This review looked at hints that disagree, words for direction, rides and the running process.
- 40,000 requests on 400 random networks with namesakes, loops, branches and one-way routes. Each of
  the 20,257 rides that they got between the stages that were asked for was compared with a separate
  search, down to the ties on routes, stops and walks. None differed, and no two choices read the
  same.
- Each of 144,761 Unicode characters between two stages, and about 140 requests and answers by hand.
- Files with extra, repeated or misspelled columns, stray quotes, bare CRs, UTF-16 and line breaks
  in names. Input that's closed or comes a byte at a time, a full output, and four signals.
- 400,000 messages in one run, which stayed at 14 MB, and up to 300 namesakes among 5,000 stages.

Nothing panicked.

### Bug 1: naming a route of my ride swaps my stage for its namesake
Copy sample/ to net/, and add these rows:

    stages.csv    total-kas,Total,Kasarani
    walks.csv     total-kas,roysambu,25

The ride from that Total to Kangemi is a 25 min walk, the 45 and then the 23. Without a route, the
reply is right:

    $ tmp/main net "Total (Kasarani) to Kangemi"
    Total (Kasarani) to Kangemi needs 25 min of walking. To allow that, ask with "walk 25 min".

Adding "by 23" should give the same reply, or at least a question. The stage is typed exactly as the
program prints it, and the 23 is part of its ride. Instead the passenger gets another stage's ride,
with no warning and exit code 0:

    $ tmp/main net "Total (Kasarani) to Kangemi by 23"
    Total (Westlands) to Kangemi, direct
      Take the 23 towards Kangemi: Total (Westlands) to Kangemi, 1 stop
    $ tmp/main net "Kangemi to Total (Kasarani) by 23 then 45"
    Kangemi to Total (Westlands), direct
      Take the 23 towards Odeon: Kangemi to Total (Westlands), 1 stop

It happens with a walk of 10 minutes and "no walking" too. In 761 of the random requests, which
named any route, a trip with no ride within its limit got a namesake's ride. The finer rules on
ranking in NOTES.md allow that. But its rule 5 says that my ride starts at my origin and ends at my
destination, and README.md says that I'm told if every ride walks too far.

### Bug 2: an arrow after "from" turns the trip around
This should be the ride from Kencom to Karen, as "To: Karen, From: Kencom" is. The passenger has
labeled both ends, and NOTES.md makes the second stage the origin if it follows a word for "from".
Instead the ride goes the opposite way, with no question and exit code 0:

    $ tmp/main sample "To -> Karen, From -> Kencom"
    Karen to Kencom (CBD), direct, 8 min walk
      Take the 111 towards Railways: Karen to Railways (CBD), 5 stops
      Walk from Railways (CBD) to Kencom (CBD), 8 min

"karen from > kencom" and "naenda ➡️ karen, niko ➡️ kencom" do the same. "From -> Kencom, To ->
Karen" is right.

### For the owner to decide
These follow the written rules, and aren't in the list above. The worst come first. They use the
sample, except where they add to it.

1. **A namesake that's beyond my limit is dropped without a word.** Add a Bomas in Kasarani, 25 min
   from Roysambu. "bomas to kencom" then rides from the one in Lang'ata, and doesn't ask. In bug 1's
   network, "total to kangemi" leaves out Total (Kasarani), and answering "kasarani" doesn't tell
   me why.
2. **A request that starts with its destination can ride backwards, without asking.** "going to
   karen, i want to take 111 at railways" rides from Karen to Railways. "going to karen, take route
   2 at kencom" starts at Karen too, though with "route 46" it asks. "karen 👈 kencom" and "karen ◀
   kencom" also start at Karen, and "to mall at kencom" at T-Mall.
3. **A real place that isn't listed is taken for a typo of its neighbor.** If only South B and
   Kariobangi North are stages, "railways to south c" and "odeon to kariobangi south" ride to those.
   No reply says that a name was corrected.
4. **A route can put in doubt a stage that I named in full.** "total hurlingham to kangemi by 23"
   asks which Total, and lists Total (Westlands) first. This is bug 1 when both stages have a ride.
5. **A hint that's true of every choice can still pick one.** Both Totals reach Kangemi by the 23,
   and the answer "23" is refused for that. But "total to kangemi by 23" starts in Westlands without
   asking. After "kangemi to total", "via westlands" picks Total (Westlands), though both rides pass
   through Westlands. "total to total westlands by 23" is told that it's already there.
6. **A circular route has the same sign both ways.** Add a route 9 as "kencom gpo community yaya
   kencom", and its reverse. From Community, the rides to Yaya and to the GPO (by 9) go opposite
   ways, and both say "Take the 9 towards Kencom".
7. **Two exceptions in NOTES.md send me to a piece of a name that I typed whole.** With stages
   Safari Walk and Safari, "kencom to safari walk 5 min" goes to Safari. With stages Kenyatta and
   Market, "Kenyatta Market Karren" goes from one to the other, and not to Karen.
8. **Overlapping names are slow if very many stages share them.** With 100 stages each called Total,
   Total Petrol and Stage, three called Petro and a neighborhood Petrol, "to total petrol stage 2
   total petrl stage" was stopped after 40 s. With 30 of each, it takes 0.6 s.
