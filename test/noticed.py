#!/usr/bin/env python3
# Draws studies that have many noticed parts and few hidden ones, combined in several ways. Every
# command has to print what exact fractions give, within the 10 seconds that the runner allows.
import random
from collections import Counter
from fractions import Fraction
from functools import cache
from itertools import combinations

from support.chances import some_chance
from support.model import change, hidden_parts
from support.runner import check_every_command


def one_backup_each(rng, noticed, hidden):
    return [[name, *rng.sample(hidden, min(1, len(hidden)))] for name in noticed]


def chain(rng, noticed, hidden):
    return [[a, b, *hidden[: rng.randint(0, 2)]] for a, b in zip(noticed, noticed[1:])]


def tangle(rng, noticed, hidden):
    return [rng.sample(noticed + hidden, rng.randint(2, 5)) for _ in range(15)]


def any_few(rng, noticed, hidden):
    return [[*few, *hidden[:1]] for few in combinations(noticed, rng.randint(2, 4))]


def some_study(rng, shape, part_count, hidden_count):
    names = [f"part {n}" for n in range(part_count)]
    hidden = rng.sample(names, hidden_count)
    losses = shape(rng, [name for name in names if name not in hidden], hidden)
    return {
        "flights": 20,
        "parts": {
            name: {"failure_chance": some_chance(rng, 6) / 10, "noticed": name not in hidden}
            for name in names
        },
        "losses": [*losses, names],
        "inspections": {
            check: {
                "minutes": rng.randint(1, 9),
                "detects": {name: some_chance(rng, 2) for name in hidden + rng.sample(names, 2)},
            }
            for check in ("spin", "strip")
        },
        "schedules": [{"spin": rng.sample(range(1, 9), 2), "strip": ["never", 10]}],
    }


def flight_of(study):
    """Takes the noticed parts one at a time, since listing all their states would take too long."""

    @cache
    def survival(needed):
        """The chance that none of these sets of noticed parts wholly fails."""
        if not needed or frozenset() in needed:
            return Fraction(not needed)
        name = min(min(names) for names in needed)
        chance = study["parts"][name]["failure_chance"]
        if_failed = survival(frozenset(names - {name} for names in needed))
        if_working = survival(frozenset(names for names in needed if name not in names))
        return chance * if_failed + (1 - chance) * if_working

    hidden = hidden_parts(study)

    @cache
    def survival_in(state):
        possible = [frozenset(loss) for loss in study["losses"] if state >= set(loss) & set(hidden)]
        return survival(frozenset(loss - state for loss in possible))

    def fly_once(_, states):
        for name in hidden:
            states = change(states, study["parts"][name]["failure_chance"], lambda s: s | {name})
        return +Counter({state: weight * survival_in(state) for state, weight in states.items()})

    return fly_once


for seed in range(16):
    rng = random.Random(seed)
    shape = [one_backup_each, chain, tangle, any_few][seed % 4]
    study = some_study(rng, shape, rng.choice([14, 17, 20, 20]), hidden_count=seed // 4)
    check_every_command(seed, rng, study, flight_of(study))
