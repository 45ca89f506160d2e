# Reviews

## 2027-01-07, at 4d362d2
One bug was found.

### What was tried
- 36,000 requests and 18,000 answers in words, on 120 random networks of overlapping Nairobi names.
  Each was built from a known trip or choice.
- 8,500 misspelled requests and answers on the sample, and every run of up to three filler words.
- Files with a BOM, CRLF, padding, a wrong or missing header, a row cut short, repeated rows, bad
  UTF-8 or a broken link. Input with odd Unicode, huge numbers, 20,000 words, 40,000 lines, long
  pauses, and the program's own output.
- test/large.py, and a ride of 2,999 matatus, which took about a second.

Nothing panicked or hung.

### Bug: a neighborhood's exact name loses to a misspelled stage
Copy sample/ to net/, and add these rows. The sample already has the nickname Westi for Westlands.

    stages.csv    kahawa,Kahawa,Kahawa
                  total-kw,Total,Kahawa West
    routes.csv    44,odeon kahawa total-kw
                  44,total-kw kahawa odeon

**As an answer.** It should give choice 2, since it's that choice's neighborhood, spelled just as
the question shows it. The question should stay open. Instead it gives a ride between two stages
that are in no choice, and the question is lost:

    $ tmp/main net "total to odeon" "Kahawa West" 2
    Which stage did you mean to start from?
      1. Total (Westlands), by 23
      2. Total (Kahawa West), by 44
      3. Total (Hurlingham), by 46 then 5 min walk
    Kahawa to Westlands, 1 change
      Take the 44 towards Odeon: Kahawa to Odeon (CBD), 1 stop
      Take the 23 towards Kangemi: Odeon (CBD) to Westlands, 2 stops
    There's no question to answer. Please name two stages: from where, and to where?

**In a request.** It should say that "kahawa west" is a neighborhood, and list its stages, as
NOTES.md says. Instead it sends the passenger to Westlands, with no warning and exit code 0:

    $ tmp/main net "odeon to kahawa west"
    Odeon (CBD) to Westlands, direct
      Take the 23 towards Kangemi: Odeon (CBD) to Westlands, 2 stops

Both are ruled out by SPEC.md's "An exact name or nickname always outranks a misspelled match", and
by rule 1 in NOTES.md. "Kahawa West" is an exact name, and "west" is only a misspelled Westi.
Without that nickname, both replies are right.

### For the owner to decide
These follow the written rules, or nearly so, but could hurt a passenger. The worst come first. They
use the sample, except where they add a stage.

1. **An answer that can be read as a trip replaces the question.** After "total to kangemi", "totl
   westlands" gets a question with the same heading and the same first choice. Its "1" then rides to
   Westlands, and not to Kangemi. Dozens of other typos in "Total Westlands" do the same, though the
   ticket forgives typos. An exact answer can be a trip too: with stages Kahawa and Sukari, the
   answer "Kahawa Sukari" for Total (Kahawa Sukari) rides from Kahawa to Sukari.
2. **"Number 2" can give choice 1.** After "kenyatta to valley arcade", "number 2", "no 2" and "2
   pls" all give choice 1, which takes route 2. The question had asked for a number.
3. **A place that I typed exactly can be dropped, as a neighborhood that fits nothing.** "kencom to
   karen posta" is a walk to the GPO, "kencom to karen west" rides to Westlands, and "karen to ngong
   town" only offers stages in the CBD. "kencom karen via adams" ends at Adams Arcade. No reply says
   that Karen or Ngong was ignored.
4. **A "2" for "to" can settle a doubt by itself.** "kenyatta to rongai by 125" asks which Kenyatta.
   "kenyatta 2 rongai by 125" starts at the hospital without asking, since that's on route 2.
5. **"I am at" doesn't mark the origin.** "i want karen, i am at kencom" rides from Karen to Kencom.
6. **An answer can pick something that it doesn't quite name.** After "total to kangemi", "46A"
   picks the 46, though there's no 46A, and "no westlands" picks Westlands. With stages Kwa Chief
   and Chief, "kwa chief" picks Chief if only that one is a choice.
7. **A listed stage can answer an older question.** After "total to kangemi", "karen to hurlingham"
   lists Total (Hurlingham). Typing that gives the ride from there to Kangemi.
8. **Some refusals don't say why.** After "total to kangemi", "hurlingham no walking" is told that
   Hurlingham is a neighborhood, and not that its ride walks. "kilimani to yaya" is asked for two
   stages, and doesn't get the list of Kilimani's.
9. **A broken link for walks.csv counts as no walks,** with no warning. "kencom to karen" then takes
   two matatus, and not one.
