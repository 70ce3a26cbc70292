# Runs the built program on a study, and checks it against the model. Each failure gives its seed.
import json
import math
import os
import re
import subprocess
from collections import namedtuple
from fractions import Fraction

from . import model
from .reports import comparison, exact, flight_list, search, state_list

# What was tried: `index` is the schedule given to flights and states, and `top` the search's rows.
Trial = namedtuple("Trial", "schedules outcomes index top")


def save(study):
    with open("study.json", "w") as file:
        file.write(re.sub(r'"([\d.]+)"', r"\1", json.dumps(study, default=exact)))


def check(seed, expected, command, *arguments):
    words = [os.environ["PROGRAM"], command, "study.json", *map(str, arguments)]
    done = subprocess.run(words, capture_output=True, text=True, timeout=10)
    lines = [re.sub("  +", "|", line.strip()) for line in done.stdout.splitlines()]
    assert done.stderr == "", (seed, words, done.stderr)
    for got, wanted in zip(lines, expected[1]):
        assert got == wanted, (seed, words, got, wanted)
    assert (done.returncode, lines) == expected, (seed, words, done.returncode, lines)


def check_refusal(seed, study, message):
    save({**study, "limit": 1})
    for command, *arguments in ["compare"], ["search"], ["flights", "1"], ["states", "1", "1"]:
        words = [os.environ["PROGRAM"], command, "study.json", *arguments]
        done = subprocess.run(words, capture_output=True, text=True)
        got = done.returncode, done.stdout, done.stderr
        assert got == (2, "", f"hidden-backup: {message}\n"), (seed, words, got, message)


def check_every_command(seed, rng, study, fly_once=model.fly_once):
    """Sets the study's limit within 1e-18 of a peak, and checks all that each command prints."""
    schedules = [s for entry in study["schedules"] for s in model.entry_schedules(study, entry)]
    outcomes = [model.fly(study, schedule, fly_once) for schedule in schedules]
    to_whole = rng.choice([math.floor, math.ceil])
    study["limit"] = Fraction(to_whole(rng.choice(outcomes).peak * 10**18), 10**18)
    save(study)

    check(seed, comparison(study, schedules, outcomes), "compare")
    index = rng.randrange(len(schedules))
    chosen = index + 1, schedules[index], outcomes[index]
    check(seed, flight_list(study, *chosen), "flights", index + 1)
    flight = rng.randint(1, study["flights"])
    check(seed, state_list(study, *chosen, flight, False), "states", index + 1, flight)
    check(seed, state_list(study, *chosen, flight, True), "states", index + 1, flight, "--exact")
    top = rng.randint(1, 6)
    check(seed, search(study, schedules, outcomes, top), "search", "--top", top)
    return Trial(schedules, outcomes, index, top)
