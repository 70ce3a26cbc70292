# The model in README.md, in exact fractions. It shares nothing with the program. A study is its
# JSON as a dict, a schedule maps each inspection's name to its interval, and a state is the set of
# the failed parts' names.
from collections import Counter, namedtuple
from fractions import Fraction
from itertools import combinations, product

Flight = namedtuple("Flight", "flying at_takeoff risk lost states")
Outcome = namedtuple("Outcome", "flights minutes peak worst average")


def choices(item):
    if isinstance(item, dict):
        return range(item["from"], item["to"] + 1, item.get("step", 1))
    return [item]


def entry_schedules(study, entry):
    lists = [[choice for item in items for choice in choices(item)] for items in entry.values()]
    for picks in product(*lists):
        schedule = {name: pick for name, pick in zip(entry, picks) if pick != "never"}
        pairs = combinations(schedule.values(), 2)
        if not study.get("nested") or all(a % b == 0 or b % a == 0 for a, b in pairs):
            yield schedule


def change(states, chance, changed):
    after = Counter()
    for state, weight in states.items():
        after[changed(state)] += weight * chance
        after[state] += weight * (1 - chance)
    return +after


def hidden_parts(study):
    return [name for name, part in study["parts"].items() if not part["noticed"]]


def due(study, schedule, flight):
    if flight == study["flights"]:
        return []
    return [n for n in study["inspections"] if n in schedule and flight % schedule[n] == 0]


def done_after(study, schedule, flight):
    names = due(study, schedule, flight)
    return [n for n in names if study["inspections"][n].get("part_of") not in names]


def fly_once(study, states):
    """Returns the states that don't lose lubrication, once noticed failures are repaired."""
    for name, part in study["parts"].items():
        states = change(states, part["failure_chance"], lambda s: s | {name})
    for state in [s for s in states if any(s >= set(loss) for loss in study["losses"])]:
        del states[state]
    return change(states, 1, lambda s: s.intersection(hidden_parts(study)))


def fly(study, schedule, fly_once=fly_once):
    states, lost, flights, minutes = {frozenset(): Fraction(1)}, 0, [], 0
    hidden = hidden_parts(study)
    for flight in range(1, study["flights"] + 1):
        inspections = [study["inspections"][name] for name in done_after(study, schedule, flight)]
        minutes += sum(inspection["minutes"] for inspection in inspections)
        if not states:
            continue
        flying = sum(states.values())
        at_takeoff = [sum(w for s, w in states.items() if name in s) / flying for name in hidden]
        states = fly_once(study, states)
        newly_lost = flying - sum(states.values())
        lost += newly_lost
        for inspection in inspections:
            for name, chance in inspection["detects"].items():
                states = change(states, chance, lambda s: s - {name})
        flights.append(Flight(flying, at_takeoff, newly_lost / flying, lost, states))

    risks = [flight.risk for flight in flights]
    average = lost / sum(flight.flying for flight in flights)
    return Outcome(flights, minutes, max(risks), risks.index(max(risks)) + 1, average)


def passes(study, outcome):
    return outcome.peak <= study["limit"]


def ranking(study, schedules, outcomes):
    """Returns all that a search could show, best first, as keys that end with their positions."""
    distinct = [(n, o) for n, o in enumerate(outcomes) if schedules[n] not in schedules[:n]]
    passing = [(o.minutes, o.peak, n) for n, o in distinct if passes(study, o)]
    return sorted(passing or [(o.peak, o.minutes, n) for n, o in distinct])
