# What each command should print, given the model's outcomes. A report is an exit code and a list of
# lines, in which "|" stands for the padding between a table's cells.
import sys
from decimal import MIN_EMIN, ROUND_CEILING, Context, Decimal

from .model import done_after, hidden_parts, passes, ranking

if hasattr(sys, "set_int_max_str_digits"):
    sys.set_int_max_str_digits(0)


def rounded(chance):
    context = Context(prec=4, rounding=ROUND_CEILING, Emin=MIN_EMIN)
    shown = context.divide(chance.numerator, chance.denominator)
    return f"{shown:.3e}".replace("+", "") if chance else "0"


def exact(number):
    context = Context(prec=number.denominator.bit_length() + 20)
    return f"{context.normalize(context.divide(number.numerator, number.denominator)):f}"


def heading(study):
    limit = Decimal(exact(study["limit"]))
    shown = f"{limit:.{max(len(limit.as_tuple().digits) - 1, 3)}e}".replace("+", "") if limit else 0
    flights = "1 flight" if study["flights"] == 1 else f"{study['flights']} flights"
    return f"{flights}, with a limit of {shown} on each. Chances are rounded up."


def described(study, number, schedule):
    pieces = [
        f"{name} every " + ("flight" if schedule[name] == 1 else f"{schedule[name]} flights")
        for name in study["inspections"]
        if name in schedule
    ]
    return f"schedule {number} ({', '.join(pieces) or 'no inspections'})"


def row(*cells):
    return "|".join(str(cell) for cell in cells if cell != "")


def verdict(study, outcome):
    return "passes" if passes(study, outcome) else "fails"


def comparison(study, schedules, outcomes):
    titles = "minutes", "peak risk", "on flight", "average risk", "verdict"
    lines, passing = [heading(study), "", row("schedule", *study["inspections"], *titles)], []
    for number, (schedule, outcome) in enumerate(zip(schedules, outcomes), 1):
        intervals = [schedule.get(name, "-") for name in study["inspections"]]
        risks = rounded(outcome.peak), outcome.worst, rounded(outcome.average)
        minutes = exact(outcome.minutes)
        lines.append(row(number, *intervals, minutes, *risks, verdict(study, outcome)))
        if passes(study, outcome):
            passing.append((outcome.minutes, outcome.peak, number))

    if not passing:
        return 1, [*lines, "", "No schedule is within the limit."]
    minutes, peak, number = min(passing)
    return 0, [
        *lines,
        "",
        f"Least laborious within the limit: {described(study, number, schedules[number - 1])}.",
        f"It takes {exact(minutes)} minutes, and its peak risk is {rounded(peak)}.",
    ]


def search(study, schedules, outcomes, top):
    """Picks its lines from those of the comparison."""
    code, (first, _, titles, *rest) = comparison(study, schedules, outcomes)
    count = "1 schedule" if len(schedules) == 1 else f"{len(schedules):,} schedules"
    shown = "The least laborious that pass" if code == 0 else "Those with the lowest peaks"
    rows = [rest[n] for *_, n in ranking(study, schedules, outcomes)[:top]]
    searched = f"Searched {count}. {shown} are shown."
    return code, [first, searched, "", titles, *rows, *rest[len(schedules) :]]


def flight_list(study, number, schedule, outcome):
    lines = [
        heading(study),
        f"This is {described(study, number, schedule)}.",
        "Under a part is the chance that it has already failed, unnoticed, at takeoff.",
        "",
        row("flight", *hidden_parts(study), "risk", "lost so far", "then inspected"),
    ]
    for n, flight in enumerate(outcome.flights, 1):
        chances = map(rounded, [*flight.at_takeoff, flight.risk, flight.lost])
        lines.append(row(n, *chances, ", ".join(done_after(study, schedule, n))))

    lines.append("")
    if len(outcome.flights) < study["flights"]:
        lines.append(f"No aircraft is left after flight {len(outcome.flights)}.")
    return int(not passes(study, outcome)), [
        *lines,
        f"The peak risk is {rounded(outcome.peak)}, on flight {outcome.worst}, "
        f"and the average is {rounded(outcome.average)}.",
        f"The schedule {verdict(study, outcome)}, and takes {exact(outcome.minutes)} minutes.",
    ]


def state_list(study, number, schedule, outcome, n, is_exact):
    flight = outcome.flights[:n][-1]
    shown = exact if is_exact else rounded
    lines = [
        f"After flight {n} of {described(study, number, schedule)}.",
        "Chances are exact." if is_exact else "Chances are rounded up. The total is exact.",
        "",
        "state|chance",
    ]
    for state in sorted(flight.states, key=lambda s: [p in s for p in reversed(study["parts"])]):
        names = ", ".join(name for name in study["parts"] if name in state)
        label = f"failed: {names}" if state else "all working"
        lines.append(row(label, shown(flight.states[state])))
    return 0, [*lines, row("lubrication lost", shown(flight.lost)), "total|1"]
