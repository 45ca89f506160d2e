#!/usr/bin/env python3
"""Runs the built program, $PROGRAM, on a network that's larger than Nairobi's."""
import os
import random
import subprocess
import time

STAGES, ROUTES, STAGES_PER_ROUTE, REQUESTS, WALKS = 5000, 300, 40, 300, 10_000
rng = random.Random(1)


def made_up_word():
    return "".join(rng.choice("bdgkmnrstw") + rng.choice("aeiou") for _ in range(4))


def write(name, header, rows):
    with open(f"net/{name}.csv", "w") as file:
        file.writelines(",".join(map(str, row)) + "\n" for row in [header, *rows])


def replies(label, messages):
    start = time.monotonic()
    run = subprocess.run([os.environ["PROGRAM"], "net"], input="\n".join(messages), capture_output=True, text=True)
    print(f"{label}: {time.monotonic() - start:.1f} s")
    assert run.returncode in (0, 1) and not run.stderr, run.stderr
    return run.stdout.splitlines()


def headings(lines):
    return [line for line in lines if not line.startswith(" ")]


# The first thirty stages are all called Total, and the last is named for another, with a number.
names = ["Total"] * 30 + [f"{made_up_word()} {made_up_word()}" for _ in range(STAGES - 30)]
names[-1] = f"{names[30]} 7"
areas = [made_up_word() for _ in range(100)]
labels = [f"{name} ({areas[n % 100]})" for n, name in enumerate(names)]

# Overlapping runs of stages join them all, and the other routes cut across those.
routes = [range(n, min(n + STAGES_PER_ROUTE, STAGES)) for n in range(0, STAGES - 1, STAGES_PER_ROUTE - 1)]
routes += [rng.sample(range(STAGES), STAGES_PER_ROUTE) for _ in range(ROUTES - len(routes))]

os.mkdir("net")
write("stages", ["id", "name", "neighborhood"], [(n, name, areas[n % 100]) for n, name in enumerate(names)])
write("nicknames", ["nickname", "stage"], [(made_up_word() + "h", n) for n in range(STAGES)])
write("routes", ["route", "stages"], [
    (number, " ".join(map(str, way))) for number, route in enumerate(routes) for way in (route, route[::-1])
])

trips = [rng.sample(range(30, STAGES), 2) for _ in range(REQUESTS)]
found = headings(replies("misspelled requests", [f"hi, from {names[a][:-1]} to x{names[b]} pls" for a, b in trips]))
assert [line.split(",")[0] for line in found] == [f"{labels[a]} to {labels[b]}" for a, b in trips]

question = replies("thirty namesakes at each end", ["total to total"])
assert question[0] == "Which trip did you mean?" and len(question) == 1 + 30 * 29

# The 0 serves the stage without the number, and not this one.
numbered = f"{names[100]} to {names[-1]}" + " by 0" * 3000
assert replies("a numbered name in 6,000 words", [numbered])[0].startswith(f"{labels[100]} to {labels[-1]},")
assert replies("a numbered name 2,000 times", [f"{names[-1]} " * 2000])[0].startswith("Please name two stages")

rambling = f"{names[100]} to {names[200]}" + " please take me on route 7" * 1000
assert replies("a request of 6,000 words", [rambling])[0].startswith(f"{labels[100]} to {labels[200]},")

stopovers = f"{names[100]} to {names[200]}" + f" via {areas[0]} total" * 1000
assert replies("a thousand stages to pass through", [stopovers])[0].startswith("Please name two stages")
assert replies("one stage in 3,000 words", [labels[0] + " on route 7" * 1000])[0].startswith("Please name two stages")

# Each Total is in a different neighborhood, and they're all on route 0.
several = "That fits more than one choice. Please answer with a number from 1 to 30."
answers = [labels[0], areas[0], f"pls {labels[0]}" + " please" * 6000, "total", f"{labels[0]} " * 2000]
found = headings(replies("answers of up to 6,000 words", [f"total to {names[100]}", "total " + areas[29], *answers]))
assert [line.split(",")[0] for line in found[1:5]] == [f"{labels[n]} to {labels[100]}" for n in (29, 0, 0, 0)]
assert found[5] == several and found[6].startswith("Please name two stages")

found = headings(replies("300 answers to 870 choices", ["total to total"] + ["totl", areas[0], "route 0"] * 100))
assert found[1:] == [several.replace("30", "870")] * 300

polite = ["number 870", "870" + " please" * 6000]
found = headings(replies("a choice's number in 6,000 words", ["total to total", "870", *polite]))
assert found[1].startswith("Total (") and found[2:] == [found[1]] * 2

# Route 1 serves neither Total.
named = f"{labels[0]} to {labels[29]}" + " by 1" * 3000
assert replies("neighborhoods and 3,000 routes", [named])[0].startswith(f"{labels[0]} to {labels[29]},")

arrows = f"to {'-> ' * 3000}{names[200]} from {'-> ' * 3000}{names[100]}"
assert replies("6,000 arrows", [arrows])[0].startswith(f"{labels[100]} to {labels[200]},")

# The walks are short and go anywhere, so that most stages are within the limit of most others. One
# more stage can only be reached by a long walk, and another not at all.
pairs = set()
while len(pairs) < WALKS - 1:
    pairs.add(tuple(sorted(rng.sample(range(STAGES), 2))))

write("walks", ["from", "to", "minutes"], [(a, b, rng.randint(1, 10)) for a, b in sorted(pairs)] + [(30, "far", 60)])
with open("net/stages.csv", "a") as file:
    file.write("far,Arboretum,\nalone,Ruai,\n")

for limit, phrase in (20, ""), (0, "no walking"), (3, "walk 3 min"), (10**20, f"walk {10**20} min"):
    found = headings(replies(f"walks of up to {limit} min", [f"{names[a]} to {names[b]} {phrase}" for a, b in trips]))
    assert [line.split(",")[0] for line in found] == [f"{labels[a]} to {labels[b]}" for a, b in trips]
    assert all(int(line.split()[-3]) <= limit for line in found if line.endswith(" min walk"))

assert len(replies("thirty namesakes at each end, with walks", ["total to total"])) == 1 + 30 * 29
assert replies("thirty trips that are too far", ["total to arboretum"])[0].count("needs 60 min of walking") == 30
assert replies("thirty trips with no ride", ["total to ruai walk 99999 min"])[0].count("No listed routes") == 30

limits = f"{names[30]} to arboretum" + "".join(f" walk {n} min" for n in range(2059, 59, -1))
assert replies("2,000 limits", [limits])[0] == f"{labels[30]} to Arboretum, 60 min walk"
