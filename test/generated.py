#!/usr/bin/env python3
# Checks all that the built program prints, and its exit codes, against exact fractions. The studies
# are wider and longer than those in src/model.tests, and their limits often lie within 1e-18 of a
# peak. Each is made from its seed, so a failure repeats.
import json
import math
import os
import random
import re
import subprocess
import sys
from collections import Counter, namedtuple
from decimal import MIN_EMIN, ROUND_CEILING, Context, Decimal
from fractions import Fraction
from itertools import combinations, product

if hasattr(sys, "set_int_max_str_digits"):
    sys.set_int_max_str_digits(0)

Flight = namedtuple("Flight", "flying at_takeoff risk lost states")
Outcome = namedtuple("Outcome", "flights minutes peak worst average")

seen = Counter()


def some_chance(rng, most_places):
    if rng.random() < 0.1:
        return Fraction(rng.random() < 0.4)
    places = rng.randint(1, most_places)
    return Fraction(rng.randrange(10 ** rng.randint(1, places)), 10**places)


def some_study(rng):
    """A wide study is short, so that the fractions stay quick."""
    count = rng.randint(1, 8)
    flights = rng.randint(1, [0, 200, 100, 40, 20, 12, 8, 5, 4][count])
    places = 18 if flights <= 20 else 4
    names = [f"part {n}" for n in rng.sample(range(100), count)]
    inspections = {
        f"check {n}": {
            "minutes": Fraction(rng.choice([0, 100, 100, 250, rng.randrange(10**6)]), 100),
            "detects": {
                name: 1 - some_chance(rng, places)
                for name in rng.sample(names, rng.randint(0, count))
            },
        }
        for n in rng.sample(range(100), rng.randint(0, 4))
    }

    is_doomed = rng.random() < 0.05

    def part():
        chance = Fraction(1) if is_doomed else some_chance(rng, places)
        return {"failure_chance": chance, "noticed": rng.random() < 0.2}

    def entry():
        named = [name for name in inspections if rng.random() < 0.6]
        rng.shuffle(named)
        longest = rng.choice([3, flights + 1])
        return {name: [rng.randint(1, longest) for _ in range(rng.randint(1, 2))] for name in named}

    return {
        "flights": flights,
        "parts": {name: part() for name in names},
        "losses": [
            rng.sample(names, rng.randint(min(2, count), count)) for _ in range(rng.randint(1, 4))
        ],
        "inspections": inspections,
        "schedules": [entry() for _ in range(rng.randint(1, 3))],
    }


def change(states, chance, changed):
    after = Counter()
    for state, weight in states.items():
        after[changed(state)] += weight * chance
        after[state] += weight * (1 - chance)
    return +after


def hidden_parts(study):
    return [name for name, part in study["parts"].items() if not part["noticed"]]


def due(study, schedule, flight):
    if flight == study["flights"]:
        return []
    return [n for n in study["inspections"] if n in schedule and flight % schedule[n] == 0]


def done_after(study, schedule, flight):
    names = due(study, schedule, flight)
    return [n for n in names if study["inspections"][n].get("part_of") not in names]


def fly_once(study, states):
    """Returns the states that don't lose lubrication, once noticed failures are repaired."""
    for name, part in study["parts"].items():
        states = change(states, part["failure_chance"], lambda s: s | {name})
    for state in [s for s in states if any(s >= set(loss) for loss in study["losses"])]:
        del states[state]
    return change(states, 1, lambda s: s.intersection(hidden_parts(study)))


def fly(study, schedule, fly_once=fly_once):
    states, lost, flights, minutes = {frozenset(): Fraction(1)}, 0, [], 0
    hidden = hidden_parts(study)
    for flight in range(1, study["flights"] + 1):
        inspections = [study["inspections"][name] for name in done_after(study, schedule, flight)]
        minutes += sum(inspection["minutes"] for inspection in inspections)
        if not states:
            continue
        flying = sum(states.values())
        at_takeoff = [sum(w for s, w in states.items() if name in s) / flying for name in hidden]
        states = fly_once(study, states)
        newly_lost = flying - sum(states.values())
        lost += newly_lost
        for inspection in inspections:
            for name, chance in inspection["detects"].items():
                states = change(states, chance, lambda s: s - {name})
        flights.append(Flight(flying, at_takeoff, newly_lost / flying, lost, states))

    risks = [flight.risk for flight in flights]
    average = lost / sum(flight.flying for flight in flights)
    return Outcome(flights, minutes, max(risks), risks.index(max(risks)) + 1, average)


def rounded(chance):
    context = Context(prec=4, rounding=ROUND_CEILING, Emin=MIN_EMIN)
    shown = context.divide(chance.numerator, chance.denominator)
    return f"{shown:.3e}".replace("+", "") if chance else "0"


def exact(number):
    context = Context(prec=number.denominator.bit_length() + 20)
    return f"{context.normalize(context.divide(number.numerator, number.denominator)):f}"


def heading(study):
    limit = Decimal(exact(study["limit"]))
    shown = f"{limit:.{max(len(limit.as_tuple().digits) - 1, 3)}e}".replace("+", "") if limit else 0
    flights = "1 flight" if study["flights"] == 1 else f"{study['flights']} flights"
    return f"{flights}, with a limit of {shown} on each. Chances are rounded up."


def described(study, number, schedule):
    pieces = [
        f"{name} every " + ("flight" if schedule[name] == 1 else f"{schedule[name]} flights")
        for name in study["inspections"]
        if name in schedule
    ]
    return f"schedule {number} ({', '.join(pieces) or 'no inspections'})"


def row(*cells):
    return "|".join(str(cell) for cell in cells if cell != "")


def verdict(study, outcome):
    return "passes" if outcome.peak <= study["limit"] else "fails"


def comparison(study, schedules, outcomes):
    titles = "minutes", "peak risk", "on flight", "average risk", "verdict"
    lines, passing = [heading(study), "", row("schedule", *study["inspections"], *titles)], []
    for number, (schedule, outcome) in enumerate(zip(schedules, outcomes), 1):
        intervals = [schedule.get(name, "-") for name in study["inspections"]]
        risks = rounded(outcome.peak), outcome.worst, rounded(outcome.average)
        minutes = exact(outcome.minutes)
        lines.append(row(number, *intervals, minutes, *risks, verdict(study, outcome)))
        if outcome.peak <= study["limit"]:
            passing.append((outcome.minutes, outcome.peak, number))

    if not passing:
        return 1, [*lines, "", "No schedule is within the limit."]
    minutes, peak, number = min(passing)
    return 0, [
        *lines,
        "",
        f"Least laborious within the limit: {described(study, number, schedules[number - 1])}.",
        f"It takes {exact(minutes)} minutes, and its peak risk is {rounded(peak)}.",
    ]


def search(study, schedules, outcomes, top):
    """Picks its lines from those of the comparison."""
    code, (first, _, titles, *rest) = comparison(study, schedules, outcomes)
    distinct = [(n, o) for n, o in enumerate(outcomes) if schedules[n] not in schedules[:n]]
    passing = [(o.minutes, o.peak, n) for n, o in distinct if o.peak <= study["limit"]]
    ranked = sorted(passing or [(o.peak, o.minutes, n) for n, o in distinct])
    count = "1 schedule" if len(schedules) == 1 else f"{len(schedules):,} schedules"
    shown = "The least laborious that pass" if passing else "Those with the lowest peaks"
    seen["repeats"] += len(distinct) < len(schedules)
    seen["more pass" if passing else "more fail"] += len(ranked) > top
    seen["tie at the cut"] += len(ranked) > top and ranked[top - 1][0] == ranked[top][0]
    rows = [rest[n] for *_, n in ranked[:top]]
    searched = f"Searched {count}. {shown} are shown."
    return code, [first, searched, "", titles, *rows, *rest[len(schedules) :]]


def flight_list(study, number, schedule, outcome):
    lines = [
        heading(study),
        f"This is {described(study, number, schedule)}.",
        "Under a part is the chance that it has already failed, unnoticed, at takeoff.",
        "",
        row("flight", *hidden_parts(study), "risk", "lost so far", "then inspected"),
    ]
    for n, flight in enumerate(outcome.flights, 1):
        chances = map(rounded, [*flight.at_takeoff, flight.risk, flight.lost])
        lines.append(row(n, *chances, ", ".join(done_after(study, schedule, n))))

    lines.append("")
    if len(outcome.flights) < study["flights"]:
        lines.append(f"No aircraft is left after flight {len(outcome.flights)}.")
    return int(outcome.peak > study["limit"]), [
        *lines,
        f"The peak risk is {rounded(outcome.peak)}, on flight {outcome.worst}, "
        f"and the average is {rounded(outcome.average)}.",
        f"The schedule {verdict(study, outcome)}, and takes {exact(outcome.minutes)} minutes.",
    ]


def state_list(study, number, schedule, outcome, n, is_exact):
    flight = outcome.flights[:n][-1]
    shown = exact if is_exact else rounded
    lines = [
        f"After flight {n} of {described(study, number, schedule)}.",
        "Chances are exact." if is_exact else "Chances are rounded up. The total is exact.",
        "",
        "state|chance",
    ]
    for state in sorted(flight.states, key=lambda s: [p in s for p in reversed(study["parts"])]):
        names = ", ".join(name for name in study["parts"] if name in state)
        label = f"failed: {names}" if state else "all working"
        lines.append(row(label, shown(flight.states[state])))
    return 0, [*lines, row("lubrication lost", shown(flight.lost)), "total|1"]


def check(seed, expected, command, *arguments):
    words = [os.environ["PROGRAM"], command, "study.json", *map(str, arguments)]
    done = subprocess.run(words, capture_output=True, text=True, timeout=10)
    lines = [re.sub("  +", "|", line.strip()) for line in done.stdout.splitlines()]
    assert done.stderr == "", (seed, words, done.stderr)
    for got, wanted in zip(lines, expected[1]):
        assert got == wanted, (seed, words, got, wanted)
    assert (done.returncode, lines) == expected, (seed, words, done.returncode, lines)


def save(study):
    with open("study.json", "w") as file:
        file.write(re.sub(r'"([\d.]+)"', r"\1", json.dumps(study, default=exact)))


def check_refusal(seed, study, message):
    save({**study, "limit": 1})
    for command, *arguments in ["compare"], ["search"], ["flights", "1"], ["states", "1", "1"]:
        words = [os.environ["PROGRAM"], command, "study.json", *arguments]
        done = subprocess.run(words, capture_output=True, text=True)
        got = done.returncode, done.stdout, done.stderr
        assert got == (2, "", f"hidden-backup: {message}\n"), (seed, words, got, message)


def mend(seed, study):
    """Checks that each mistake is refused, and then mends it."""
    flights, too_long = study["flights"], []
    for index, entry in enumerate(study["schedules"]):
        for name, intervals in entry.items():
            places = [at for at, interval in enumerate(intervals) if interval >= flights]
            too_long += [f"schedules[{index}].{name}[{at}]" for at in places]

    unused = [name for name in study["parts"] if not any(name in loss for loss in study["losses"])]
    if unused:
        check_refusal(seed, study, f"parts.{unused[0]}: is in no loss combination")
        study["losses"].append(list(study["parts"]))
        seen["unused part"] += 1

    if too_long:
        run = "1 flight" if flights == 1 else f"{flights} flights"
        check_refusal(seed, study, f"{too_long[0]}: must be shorter than the run of {run}")
        for entry in study["schedules"]:
            for name in list(entry):
                entry[name] = [interval for interval in entry[name] if interval < flights]
                if not entry[name]:
                    del entry[name]
        seen["long interval"] += 1


def some_item(rng, flights):
    start = rng.randint(1, flights - 1)
    span = {"from": start, "to": min(start + rng.randint(0, 4), flights - 1)}
    return rng.choice([start, "never", span, {**span, "step": rng.randint(1, 3)}])


def choices(item):
    if isinstance(item, dict):
        return range(item["from"], item["to"] + 1, item.get("step", 1))
    return [item]


def entry_schedules(study, entry):
    lists = [[choice for item in items for choice in choices(item)] for items in entry.values()]
    for picks in product(*lists):
        schedule = {name: pick for name, pick in zip(entry, picks) if pick != "never"}
        pairs = combinations(schedule.values(), 2)
        if not study.get("nested") or all(a % b == 0 or b % a == 0 for a, b in pairs):
            yield schedule


def add_parts_of(seed, rng, study):
    """Checks that each wrong part_of is refused, and then drops it."""
    inspections = study["inspections"]
    for inspection in inspections.values():
        if rng.random() < 0.8:
            inspection["part_of"] = rng.choice([*inspections, "overhaul"])

    for name, inspection in inspections.items():
        larger = inspection.get("part_of")
        if larger == "overhaul":
            kind, problem = "part of nothing", 'no inspection is named "overhaul"'
        elif larger == name:
            kind, problem = "part of itself", "an inspection can't be part of itself"
        elif larger and "part_of" in inspections[larger]:
            kind, problem = "part of a part", f'"{larger}" has a part_of of its own'
        else:
            continue
        check_refusal(seed, study, f"inspections.{name}.part_of: {problem}")
        del inspection["part_of"]
        seen[kind] += 1


def note_skips(study, schedule):
    for name in schedule:
        stops = range(schedule[name], study["flights"], schedule[name])
        skips = sum(name not in done_after(study, schedule, flight) for flight in stops)
        seen["always skipped" if skips == len(stops) else "sometimes skipped"] += skips > 0


def check_every_command(seed, rng, study, fly_once=fly_once):
    schedules = [each for entry in study["schedules"] for each in entry_schedules(study, entry)]
    outcomes = [fly(study, schedule, fly_once) for schedule in schedules]
    to_whole = rng.choice([math.floor, math.ceil])
    study["limit"] = Fraction(to_whole(rng.choice(outcomes).peak * 10**18), 10**18)
    save(study)

    check(seed, comparison(study, schedules, outcomes), "compare")
    index = rng.randrange(len(schedules))
    chosen = index + 1, schedules[index], outcomes[index]
    check(seed, flight_list(study, *chosen), "flights", index + 1)
    flight = rng.randint(1, study["flights"])
    check(seed, state_list(study, *chosen, flight, False), "states", index + 1, flight)
    check(seed, state_list(study, *chosen, flight, True), "states", index + 1, flight, "--exact")
    top = rng.randint(1, 6)
    check(seed, search(study, schedules, outcomes, top), "search", "--top", top)

    seen[" and ".join(sorted({verdict(study, outcome) for outcome in outcomes}))] += 1
    note_skips(study, schedules[index])
    seen["ends early"] += len(outcomes[index].flights) < study["flights"]
    seen["at the limit"] += any(0 < outcome.peak == study["limit"] < 1 for outcome in outcomes)


def main():
    for seed in range(250):
        rng = random.Random(seed)
        study = some_study(rng)
        mend(seed, study)
        check_every_command(seed, rng, study)

    # Ranges stand for more schedules, so these designs are smaller.
    for seed in range(250, 400):
        rng = random.Random(seed)
        study = some_study(rng)
        while not (2 <= len(study["parts"]) <= 3 and 2 <= len(study["inspections"]) <= 3):
            study = some_study(rng)
        mend(seed, study)
        flights = study["flights"] = rng.randint(2, 12)
        study["nested"] = rng.random() < 0.5
        for entry in study["schedules"]:
            for name in entry:
                entry[name] = [some_item(rng, flights) for _ in range(rng.randint(1, 3))]

        for index, entry in enumerate(study["schedules"]):
            if not list(entry_schedules(study, entry)):
                message = f"schedules[{index}]: has no schedule whose intervals nest"
                check_refusal(seed, study, message)
                study["nested"] = False
                seen["nothing nests"] += 1
        check_every_command(seed, rng, study)

    # These have part_of, and short intervals, so that stops are often shared.
    for seed in range(400, 550):
        rng = random.Random(seed)
        study = some_study(rng)
        while len(study["parts"]) > 3 or len(study["inspections"]) < 2:
            study = some_study(rng)
        mend(seed, study)
        add_parts_of(seed, rng, study)
        study["flights"] = rng.randint(7, 16)
        study["schedules"] = [
            {name: [rng.choice([1, 2, 3, 4, 6, "never"])] for name in study["inspections"]}
            for _ in range(6)
        ]
        check_every_command(seed, rng, study)

    # The studies have to be of every kind, or agreement would show little.
    verdicts = "passes", "fails", "fails and passes", "ends early", "at the limit"
    mistakes = "unused part", "long interval", "nothing nests"
    searches = "repeats", "more pass", "more fail", "tie at the cut"
    wrong_parts = "part of nothing", "part of itself", "part of a part"
    skips = "always skipped", "sometimes skipped"
    for kind in verdicts + mistakes + searches + wrong_parts + skips:
        assert seen[kind] >= 5, seen


if __name__ == "__main__":
    main()
