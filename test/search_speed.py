#!/usr/bin/env python3
# Draws designs with rare faults, some of which no inspection covers, and times search against
# compare. It has to show compare's own rows, in a third of the time. Where every peak is tied, no
# schedule can be passed over, and it may take a little longer than compare.
import json
import os
import random
import resource
import subprocess


def timed(study, command):
    """Returns the cells of each row, and the processor time, which other scripts hardly affect."""
    with open("study.json", "w") as file:
        json.dump(study, file)
    words = [os.environ["PROGRAM"], command, "study.json"]
    before = resource.getrusage(resource.RUSAGE_CHILDREN).ru_utime
    done = subprocess.run(words, capture_output=True, text=True)
    seconds = resource.getrusage(resource.RUSAGE_CHILDREN).ru_utime - before
    rows = [line.split() for line in done.stdout.splitlines() if line.endswith(("passes", "fails"))]
    assert done.returncode == all(row[-1] == "fails" for row in rows), (study, done.stderr)
    return rows, seconds


def peak(row):
    return float(row[-4])


def some_study(rng, exponent):
    names = ["main", "backup", "sensor", "valve"][: rng.randint(3, 4)]
    parts = {name: {"failure_chance": f"{rng.randint(1, 9)}e-{exponent}"} for name in names}
    parts["main"]["noticed"] = len(names) == 4 and rng.random() < 0.7
    return {
        "flights": 1200 // exponent,
        "limit": 0,
        "parts": parts,
        "losses": [["main", name] for name in names[1:]],
        "inspections": {
            name: {"minutes": rng.randint(1, 30), "detects": {name: rng.randint(5, 10) / 10}}
            for name in ("backup", "sensor")
        },
        "schedules": [{name: [{"from": 1, "to": 20}] for name in ("backup", "sensor")}],
    }


def check(study, rng, share_of_time):
    """Tries a limit that all fail early, one that all fail late, and one that some meet."""
    compared, compare_time = timed(study, "compare")
    peaks = sorted(map(peak, compared))
    for limit in peaks[0] / 10, peaks[0] * 0.99, rng.choice(peaks[:40]):
        study["limit"] = f"{limit:.18f}"
        found, search_time = timed(study, "search")
        assert found and all(row[:-1] == compared[int(row[0]) - 1][:-1] for row in found), study

        # One timing can be a third too long on a busy machine, so a slow one is tried twice more.
        for _ in range(2):
            if search_time > compare_time * share_of_time:
                search_time = timed(study, "search")[1]
        assert search_time <= compare_time * share_of_time, (search_time, compare_time, study)


for seed, exponent in enumerate([3, 4, 5, 6, 8, 16]):
    rng = random.Random(seed)
    check(some_study(rng, exponent), rng, 1 / 3)

rng = random.Random(0)
tied = some_study(rng, 6)
for inspection in tied["inspections"].values():
    inspection["detects"] = {}
check(tied, rng, 1.5)
