#!/usr/bin/env python3
# Checks the example's whole run against a calculation in 80-digit decimals. The model in src/ only
# reaches twelve flights, and here the program's numbers grow to some 14,000 digits.
import json
import os
import re
import subprocess
from decimal import ROUND_CEILING, Context, Decimal, getcontext
from itertools import product

getcontext().prec = 80
EXAMPLE = os.path.join(os.path.dirname(__file__), "..", "examples", "gearbox.json")
with open(EXAMPLE) as file:
    STUDY = json.load(file, parse_float=Decimal)


def run(command, *arguments):
    done = subprocess.run(
        [os.environ["PROGRAM"], command, EXAMPLE, *arguments], capture_output=True, text=True
    )
    assert done.stderr == "", done.stderr
    return done.stdout.splitlines()


def rows(lines):
    return [line.split() for line in lines if re.match(r" *\d+  ", line)]


def printed(chance):
    # The last of the 80 digits are noise, which mustn't be rounded up.
    chance = Context(prec=4, rounding=ROUND_CEILING).plus(Context(prec=60).plus(chance))
    return f"{chance:.3e}" if chance else "0"


def change(states, chance, changed):
    after = {}
    for state, weight in states.items():
        for target, share in (changed(state), chance), (state, 1 - chance):
            after[target] = after.get(target, 0) + weight * share
    return after


def flights(schedule):
    """Yields each flight's hidden chances at takeoff, its risk, and the losses so far."""
    states, lost = {frozenset(): Decimal(1)}, Decimal(0)
    hidden = [name for name, part in STUDY["parts"].items() if not part.get("noticed")]
    for flight in range(1, STUDY["flights"] + 1):
        flying = sum(states.values())
        at_takeoff = [sum(w for s, w in states.items() if name in s) / flying for name in hidden]
        for name, part in STUDY["parts"].items():
            states = change(states, part["failure_chance"], lambda s: s | {name})
        losing = [s for s in states if any(s >= set(loss) for loss in STUDY["losses"])]
        newly_lost = sum(states.pop(state) for state in losing)
        lost += newly_lost
        states = change(states, 1, lambda s: s.intersection(hidden))
        for inspection, interval in schedule.items():
            if flight % interval == 0:
                for name, chance in STUDY["inspections"][inspection]["detects"].items():
                    states = change(states, chance, lambda s: s - {name})
        yield *at_takeoff, newly_lost / flying, lost


schedules = [
    dict(zip(entry, intervals))
    for entry in STUDY["schedules"]
    for intervals in product(*entry.values())
]
comparison = rows(run("compare"))
assert len(comparison) == len(schedules) == 9
for number, (schedule, row) in enumerate(zip(schedules, comparison), 1):
    expected = list(flights(schedule))
    peak = max(flight[-2] for flight in expected)
    takeoffs = 1 + sum(1 - flight[-1] for flight in expected[:-1])
    assert row[1:4] == [str(schedule.get(name, "-")) for name in STUDY["inspections"]], row
    assert row[5] == printed(peak) and row[7] == printed(expected[-1][-1] / takeoffs), row
    assert row[8] == ("passes" if peak <= STUDY["limit"] else "fails"), row

    for flight, listed in zip(expected, rows(run("flights", str(number))), strict=True):
        assert listed[1:5] == [printed(chance) for chance in flight], (number, listed)

*shares, total = [Decimal(line.split()[-1]) for line in run("states", "6", "999", "--exact")[4:]]
getcontext().prec = 100_000
assert sum(shares) == total == 1
