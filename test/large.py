#!/usr/bin/env python3
"""Runs the built program, $PROGRAM, on a network that's larger than Nairobi's."""
import os
import random
import subprocess
import time

STAGES, ROUTES, STAGES_PER_ROUTE, REQUESTS = 5000, 300, 40, 300
rng = random.Random(1)


def made_up_word():
    return "".join(rng.choice("bdgkmnrstw") + rng.choice("aeiou") for _ in range(4))


def write(name, header, rows):
    with open(f"net/{name}.csv", "w") as file:
        file.writelines(",".join(map(str, row)) + "\n" for row in [header, *rows])


def replies(label, messages):
    start = time.monotonic()
    run = subprocess.run([os.environ["PROGRAM"], "net"], input="\n".join(messages), capture_output=True, text=True)
    print(f"{label}: {time.monotonic() - start:.1f} s")
    assert run.returncode in (0, 1) and not run.stderr, run.stderr
    return run.stdout.splitlines()


def headings(lines):
    return [line for line in lines if not line.startswith(" ")]


# The first thirty stages are all called Total, and the last is named for another, with a number.
names = ["Total"] * 30 + [f"{made_up_word()} {made_up_word()}" for _ in range(STAGES - 30)]
names[-1] = f"{names[30]} 7"
areas = [made_up_word() for _ in range(100)]
labels = [f"{name} ({areas[n % 100]})" for n, name in enumerate(names)]

# Overlapping runs of stages join them all, and the other routes cut across those.
routes = [range(n, min(n + STAGES_PER_ROUTE, STAGES)) for n in range(0, STAGES - 1, STAGES_PER_ROUTE - 1)]
routes += [rng.sample(range(STAGES), STAGES_PER_ROUTE) for _ in range(ROUTES - len(routes))]

os.mkdir("net")
write("stages", ["id", "name", "neighborhood"], [(n, name, areas[n % 100]) for n, name in enumerate(names)])
write("nicknames", ["nickname", "stage"], [(made_up_word() + "h", n) for n in range(STAGES)])
write("routes", ["route", "stages"], [
    (number, " ".join(map(str, way))) for number, route in enumerate(routes) for way in (route, route[::-1])
])

trips = [rng.sample(range(30, STAGES), 2) for _ in range(REQUESTS)]
found = headings(replies("misspelled requests", [f"hi, from {names[a][:-1]} to x{names[b]} pls" for a, b in trips]))
assert [line.split(",")[0] for line in found] == [f"{labels[a]} to {labels[b]}" for a, b in trips]

question = replies("thirty namesakes at each end", ["total to total"])
assert question[0] == "Which trip did you mean?" and len(question) == 1 + 30 * 29

# The 0 serves the stage without the number, and not this one.
numbered = f"{names[100]} to {names[-1]}" + " by 0" * 3000
assert replies("a numbered name in 6,000 words", [numbered])[0].startswith(f"{labels[100]} to {labels[-1]},")
assert replies("a numbered name 2,000 times", [f"{names[-1]} " * 2000])[0].startswith("Please name two stages")

rambling = f"{names[100]} to {names[200]}" + " please take me on route 7" * 1000
assert replies("a request of 6,000 words", [rambling])[0].startswith(f"{labels[100]} to {labels[200]},")

stopovers = f"{names[100]} to {names[200]}" + f" via {areas[0]} total" * 1000
assert replies("a thousand stages to pass through", [stopovers])[0].startswith("Please name two stages")
assert replies("one stage in 3,000 words", [labels[0] + " on route 7" * 1000])[0].startswith("Please name two stages")
