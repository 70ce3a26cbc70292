#!/usr/bin/env python3
# Checks all that the built program prints, and its exit codes, against exact fractions. The studies
# are wider and longer than those in src/model.tests, and their limits often lie within 1e-18 of a
# peak. Each is made from its seed, so a failure repeats.
import random
from collections import Counter
from fractions import Fraction

from support.chances import some_chance
from support.model import done_after, entry_schedules, passes, ranking
from support.reports import verdict
from support.runner import check_every_command, check_refusal

# How many studies of each kind have been tried.
seen = Counter()


def some_study(rng):
    """A wide study is short, so that the fractions stay quick."""
    count = rng.randint(1, 8)
    flights = rng.randint(1, [0, 200, 100, 40, 20, 12, 8, 5, 4][count])
    places = 18 if flights <= 20 else 4
    names = [f"part {n}" for n in rng.sample(range(100), count)]
    inspections = {
        f"check {n}": {
            "minutes": Fraction(rng.choice([0, 100, 100, 250, rng.randrange(10**6)]), 100),
            "detects": {
                name: 1 - some_chance(rng, places)
                for name in rng.sample(names, rng.randint(0, count))
            },
        }
        for n in rng.sample(range(100), rng.randint(0, 4))
    }

    is_doomed = rng.random() < 0.05

    def part():
        chance = Fraction(1) if is_doomed else some_chance(rng, places)
        return {"failure_chance": chance, "noticed": rng.random() < 0.2}

    def entry():
        named = [name for name in inspections if rng.random() < 0.6]
        rng.shuffle(named)
        longest = rng.choice([3, flights + 1])
        return {name: [rng.randint(1, longest) for _ in range(rng.randint(1, 2))] for name in named}

    return {
        "flights": flights,
        "parts": {name: part() for name in names},
        "losses": [
            rng.sample(names, rng.randint(min(2, count), count)) for _ in range(rng.randint(1, 4))
        ],
        "inspections": inspections,
        "schedules": [entry() for _ in range(rng.randint(1, 3))],
    }


def mend(seed, study):
    """Checks that each mistake is refused, and then mends it."""
    flights, too_long = study["flights"], []
    for index, entry in enumerate(study["schedules"]):
        for name, intervals in entry.items():
            places = [at for at, interval in enumerate(intervals) if interval >= flights]
            too_long += [f"schedules[{index}].{name}[{at}]" for at in places]

    unused = [name for name in study["parts"] if not any(name in loss for loss in study["losses"])]
    if unused:
        check_refusal(seed, study, f"parts.{unused[0]}: is in no loss combination")
        study["losses"].append(list(study["parts"]))
        seen["unused part"] += 1

    if too_long:
        run = "1 flight" if flights == 1 else f"{flights} flights"
        check_refusal(seed, study, f"{too_long[0]}: must be shorter than the run of {run}")
        for entry in study["schedules"]:
            for name in list(entry):
                entry[name] = [interval for interval in entry[name] if interval < flights]
                if not entry[name]:
                    del entry[name]
        seen["long interval"] += 1


def some_item(rng, flights):
    start = rng.randint(1, flights - 1)
    span = {"from": start, "to": min(start + rng.randint(0, 4), flights - 1)}
    return rng.choice([start, "never", span, {**span, "step": rng.randint(1, 3)}])


def add_parts_of(seed, rng, study):
    """Checks that each wrong part_of is refused, and then drops it."""
    inspections = study["inspections"]
    for inspection in inspections.values():
        if rng.random() < 0.8:
            inspection["part_of"] = rng.choice([*inspections, "overhaul"])

    for name, inspection in inspections.items():
        larger = inspection.get("part_of")
        if larger == "overhaul":
            kind, problem = "part of nothing", 'no inspection is named "overhaul"'
        elif larger == name:
            kind, problem = "part of itself", "an inspection can't be part of itself"
        elif larger and "part_of" in inspections[larger]:
            kind, problem = "part of a part", f'"{larger}" has a part_of of its own'
        else:
            continue
        check_refusal(seed, study, f"inspections.{name}.part_of: {problem}")
        del inspection["part_of"]
        seen[kind] += 1


def plain_study(seed, rng):
    study = some_study(rng)
    mend(seed, study)
    return study


def study_with_ranges(seed, rng):
    """It may be nested. Ranges stand for more schedules, so the design is smaller."""
    study = some_study(rng)
    while not (2 <= len(study["parts"]) <= 3 and 2 <= len(study["inspections"]) <= 3):
        study = some_study(rng)
    mend(seed, study)
    flights = study["flights"] = rng.randint(2, 12)
    study["nested"] = rng.random() < 0.5
    for entry in study["schedules"]:
        for name in entry:
            entry[name] = [some_item(rng, flights) for _ in range(rng.randint(1, 3))]

    for index, entry in enumerate(study["schedules"]):
        if not list(entry_schedules(study, entry)):
            check_refusal(seed, study, f"schedules[{index}]: has no schedule whose intervals nest")
            study["nested"] = False
            seen["nothing nests"] += 1
    return study


def study_with_part_of(seed, rng):
    """Its intervals are short, so that stops are often shared."""
    study = some_study(rng)
    while len(study["parts"]) > 3 or len(study["inspections"]) < 2:
        study = some_study(rng)
    mend(seed, study)
    add_parts_of(seed, rng, study)
    study["flights"] = rng.randint(7, 16)
    study["schedules"] = [
        {name: [rng.choice([1, 2, 3, 4, 6, "never"])] for name in study["inspections"]}
        for _ in range(6)
    ]
    return study


def note_verdicts(study, trial):
    seen[" and ".join(sorted({verdict(study, outcome) for outcome in trial.outcomes}))] += 1
    seen["ends early"] += len(trial.outcomes[trial.index].flights) < study["flights"]
    seen["at the limit"] += any(0 < each.peak == study["limit"] < 1 for each in trial.outcomes)


def note_search(study, trial):
    schedules, outcomes, _, top = trial
    ranked = ranking(study, schedules, outcomes)
    any_passes = any(passes(study, outcome) for outcome in outcomes)
    seen["repeats"] += any(schedule in schedules[:n] for n, schedule in enumerate(schedules))
    seen["more pass" if any_passes else "more fail"] += len(ranked) > top
    seen["tie at the cut"] += len(ranked) > top and ranked[top - 1][0] == ranked[top][0]


def note_skips(study, schedule):
    for name in schedule:
        stops = range(schedule[name], study["flights"], schedule[name])
        skips = sum(name not in done_after(study, schedule, flight) for flight in stops)
        seen["always skipped" if skips == len(stops) else "sometimes skipped"] += skips > 0


def expect_every_kind():
    """The studies have to be of every kind, or agreement would show little."""
    verdicts = "passes", "fails", "fails and passes", "ends early", "at the limit"
    mistakes = "unused part", "long interval", "nothing nests"
    searches = "repeats", "more pass", "more fail", "tie at the cut"
    wrong_parts = "part of nothing", "part of itself", "part of a part"
    skips = "always skipped", "sometimes skipped"
    for kind in verdicts + mistakes + searches + wrong_parts + skips:
        assert seen[kind] >= 5, seen


for draw, seeds in [
    (plain_study, range(250)),
    (study_with_ranges, range(250, 400)),
    (study_with_part_of, range(400, 550)),
]:
    for seed in seeds:
        rng = random.Random(seed)
        study = draw(seed, rng)
        trial = check_every_command(seed, rng, study)
        note_verdicts(study, trial)
        note_search(study, trial)
        note_skips(study, trial.schedules[trial.index])

expect_every_kind()
