// What each command prints.
import printf
import unicode { Align }
import ./chance { scientific_text }
import ./choice { Comparison, compare_schedules }
import ./distribution { Distribution }
import ./figures
import ./leaders { RowCount }
import ./parts { PartSet, has_part }
import ./ranking
import ./ratio { Fraction, Ratio }
import ./ratio_text { exact_text, rounded_up_text }
import ./report_rules {
  has_rows_for, has_state_rows, is_conclusion, is_flight_row, is_schedule_row, is_summary,
  lists_best, lists_flights, lists_schedules, lists_states, recommends, shows_outcome,
}
import ./rules { passes, world_after }
import ./run { Outcome, Run }
import ./search { best_schedules, indexes }
import ./study { Flights, Schedule, Study }
import ./survival { Survival }

pub data Report { text: Text, is_over_limit: Bool = false }

const none_within_limit = "No schedule is within the limit.\n"

// Has a row for each schedule, and then the recommendation.
pub fn comparison(study: Study) -> Report {
  claim result.is_over_limit == every schedule in study.schedules { not passes(study, schedule) }
  claim any unicode.format_table(rows, _) returned grid {
    lists_schedules(rows, study) and any conclusion: Text {
      result.text == "{heading(study)}\n{grid}\n{conclusion}" and is_conclusion(conclusion, study)
    }
  }

  Comparison { outcomes, chosen } = compare_schedules(study)
  var rows: List<List<Text>> = [schedule_titles(study)]
  for index, outcome in outcomes {
    invariant rows.size == index + 1 and every done in 0..index {
      is_schedule_row(rows[done + 1], done + 1, study, study.schedules[done])
    }

    rows.push(schedule_row(study, index, outcome))
  }

  conclusion = if chosen is some(index) {
    recommendation_text(study, index, outcomes[index])
  } else {
    none_within_limit
  }

  prove is_conclusion(conclusion, study)
  Report {
    text: "{heading(study)}\n{table_text(rows)}\n{conclusion}",
    is_over_limit: chosen is none,
  }
}

// Has a row for each of the best `top` schedules, and then the recommendation.
pub fn shortlist(study: Study, top: RowCount) -> Report {
  claim result.is_over_limit == every schedule in study.schedules { not passes(study, schedule) }
  claim any unicode.format_table(rows, _) returned grid {
    lists_best(rows, study, top) and any conclusion: Text {
      result.text == "{search_heading(study, result.is_over_limit)}\n{grid}\n{conclusion}"
        and is_conclusion(conclusion, study)
    }
  }

  best = best_schedules(study, top)
  var rows: List<List<Text>> = [schedule_titles(study)]
  for done, found in best {
    invariant has_rows_for(rows, indexes(best)[..done], study) and rows[0].size > 0

    rows.push(schedule_row(study, found.index, found.outcome))
  }

  proof ranking.first_is_recommended(indexes(best), study, top)
  is_over_limit = best.is_empty() or not best[0].outcome.passes
  conclusion = if is_over_limit {
    none_within_limit
  } else {
    recommendation_text(study, best[0].index, best[0].outcome)
  }

  Report {
    text: "{search_heading(study, is_over_limit)}\n{table_text(rows)}\n{conclusion}",
    is_over_limit,
  }
}

fn search_heading(study: Study, is_over_limit: Bool) -> Text {
  shown = if is_over_limit {
    "Those with the lowest peaks"
  } else {
    "The least laborious that pass"
  }

  "{heading(study)}Searched {study.schedules.size.with_noun("schedule")}. {shown} are shown.\n"
}

fn schedule_titles(study: Study) -> List<Text> {
  ["schedule"]
    + study.inspections.map(inspection => inspection.name)
    + ["minutes", "peak risk", "on flight", "average risk", "verdict"]
}

fn schedule_row(study: Study, index: Size, outcome: Outcome) -> List<Text> {
  proved require index < study.schedules.size and outcome.is_true_of(study, study.schedules[index])
  claim is_schedule_row(result, index + 1, study, study.schedules[index])

  intervals = study.schedules[index].intervals.map(each => each.map(n => "{n}") else "-")
  shown = outcome_text(outcome)
  proof text_is_true(shown, outcome, study, study.schedules[index])
  ["{index + 1}"]
    + intervals
    + [shown.minutes, shown.peak, shown.flight, shown.average, shown.verdict]
}

fn recommendation_text(study: Study, index: Size, outcome: Outcome) -> Text {
  proved require index < study.schedules.size and outcome.is_true_of(study, study.schedules[index])
  claim recommends(result, study, index)

  minutes = exact_text(outcome.minutes)
  peak = rounded_up_text(outcome.peak)
  text = "Least laborious within the limit: {schedule_text(study, index)}.\n"
    + "It takes {minutes} minutes, and its peak risk is {peak}.\n"
  prove text == report_rules.recommendation(
    index + 1,
    intervals_text(study, study.schedules[index]),
    minutes,
    peak,
  )
  text
}

// Has a row for each flight of one schedule, and then the verdict.
pub fn flight_by_flight(study: Study, index: Size) -> Report {
  require index < study.schedules.size
  claim result.is_over_limit == not passes(study, study.schedules[index])
  claim any unicode.format_table(rows, _) returned grid {
    lists_flights(rows, study, study.schedules[index]) and result.text.contains(grid)
  }

  claim any summary: Text {
    result.text.ends_with(summary) and is_summary(summary, study, study.schedules[index])
  }

  schedule = study.schedules[index]
  hidden_names = study.hidden_parts().map(part => part.name)
  var rows: List<List<Text>> = [
    ["flight"] + hidden_names + ["risk", "lost so far", "then inspected"],
  ]
  survival = Survival(study)
  var run = Run(study, survival, schedule)
  while not run.is_over() {
    invariant run.study == study and run.schedule == schedule and rows.size == run.flown + 1

    // The rows so far are right.
    invariant every flight in 1..=run.flown { is_flight_row(rows[flight], flight, study, schedule) }

    rows.push(next_flight_row(edit run))
  }

  outcome = run.outcome()
  introduction = heading(study)
    + "This is {schedule_text(study, index)}.\n"
    + "Under a part is the chance that it has already failed, unnoticed, at takeoff.\n"
  early_end = if run.flown < study.flights {
    "No aircraft is left after flight {run.flown}.\n"
  } else {
    ""
  }

  grid = table_text(rows)
  text = "{introduction}\n{grid}\n{early_end}{summary_text(study, schedule, outcome)}"
  prove lists_flights(rows, study, schedule)
  prove appears_at(text, grid, introduction.size + 1)
  Report { text, is_over_limit: not outcome.passes }
}

fn next_flight_row(edit run: Run) -> List<Text> {
  require not run.is_over()
  claim run.flown == old run.flown + 1
    and run.study == old run.study
    and run.schedule == old run.schedule
  claim is_flight_row(result, run.flown, run.study, run.schedule)

  proof report_rules.hidden_parts_come_first(run.study, run.study.parts.size)
  at_takeoff =
    List.filled_by(run.study.hidden_count, id => rounded_up_text(run.states.failed_chance(id)))
  risk = rounded_up_text(run.fly())

  // The losses are a chance, since they're part of a total with no negative term.
  prove distribution.total(run.states.weights) >= 0
  lost = rounded_up_text(run.states.lost_chance())
  ["{run.flown}"] + at_takeoff + [risk, lost, done_text(run.study, run.schedule, run.flown)]
}

fn summary_text(study: Study, schedule: Schedule, outcome: Outcome) -> Text {
  proved require outcome.is_true_of(study, schedule)
  claim is_summary(result, study, schedule)

  shown = outcome_text(outcome)
  proof text_is_true(shown, outcome, study, schedule)
  "The peak risk is {shown.peak}, on flight {shown.flight}, and the average is {shown.average}.\n"
    + "The schedule {shown.verdict}, and takes {shown.minutes} minutes.\n"
}

// Has a row for each state that's possible after a flight and the inspections that follow it.
pub fn states_after(study: Study, index: Size, flight: Flights, is_exact: Bool) -> Report {
  require index < study.schedules.size, flight <= study.flights
  claim not result.is_over_limit
  claim any unicode.format_table(rows, _) returned grid {
    lists_states(rows, world_after(study, study.schedules[index], flight), is_exact)
      and result.text.ends_with(grid)
  }

  survival = Survival(study)
  var run = Run(study, survival, study.schedules[index])
  while run.flown < flight and not run.is_over() { _ = run.fly() }
  proof rules.loss_is_final(study, study.schedules[index], run.flown, flight)
  introduction = "After flight {flight} of {schedule_text(study, index)}.\n"
    + if is_exact {
      "Chances are exact.\n"
    } else {
      "Chances are rounded up. The total is exact.\n"
    }

  Report {
    text: "{introduction}\n{unicode.format_table(state_rows(study, run.states, is_exact), [])}",
  }
}

fn state_rows(study: Study, states: Distribution, is_exact: Bool) -> List<List<Text>> {
  claim lists_states(result, states.world(), is_exact)

  var rows: List<List<Text>> = [["state", "chance"]], total = states.lost_chance()
  for state, weight in states.weights {
    invariant rows.size >= 1 and has_state_rows(rows[1..], states.world(), state, is_exact)
    invariant total.value() == Fraction {
      top: states.lost.value() + distribution.total(states.weights[..state]),
      bottom: states.whole.value(),
    }

    if weight.is_zero() { continue }
    share = Ratio { numerator: weight, denominator: copy states.whole }
    rows.push([state_text(study, state), chance_text(share, is_exact)])
    total = total.add(share)
  }

  proof no_more_state_rows(rows[1..], states, 1 << states.part_count, is_exact)
  rows.push(["lubrication lost", chance_text(states.lost_chance(), is_exact)])
  rows.push(["total", exact_text(total)])
  rows
}

// The states in which a noticed part has failed have no chance, and so no rows.
proof fn no_more_state_rows(rows: [List<Text>], states: Distribution, count: Int, is_exact: Bool) {
  require count >= states.weights.size
  claim has_state_rows(rows, states.world(), count, is_exact)
    == has_state_rows(rows, states.world(), states.weights.size, is_exact)

  if count > states.weights.size { no_more_state_rows(rows, states, count - 1, is_exact) }
}

fn chance_text(share: Ratio, is_exact: Bool) -> Text {
  proved require share.is_chance()
  claim report_rules.shows_chance(result, share.value(), is_exact)

  if is_exact { exact_text(share) } else { rounded_up_text(share) }
}

fn state_text(study: Study, state: PartSet) -> Text {
  var names = List<Text>()
  for id, part in study.parts {
    if has_part(state, id) { names.push(part.name) }
  }

  if names.is_empty() { "all working" } else { "failed: {names.join(", ")}" }
}

fn done_text(study: Study, schedule: Schedule, flight: Flights) -> Text {
  require schedule.intervals.size == study.inspections.size

  var names = List<Text>()
  for index, inspection in study.inspections {
    if study.is_done(schedule, index, flight) { names.push(inspection.name) }
  }

  names.join(", ")
}

pub data OutcomeText { minutes: Text, peak: Text, flight: Text, average: Text, verdict: Text }

fn outcome_text(outcome: Outcome) -> OutcomeText {
  claim is_text_of(result, outcome)

  OutcomeText {
    minutes: exact_text(outcome.minutes),
    peak: rounded_up_text(outcome.peak),
    flight: "{outcome.worst_flight}",
    average: rounded_up_text(outcome.average),
    verdict: if outcome.passes { "passes" } else { "fails" },
  }
}

spec fn is_text_of(shown: OutcomeText, outcome: Outcome) -> Bool {
  figures.is_exactly(shown.minutes, outcome.minutes.value())
    and figures.is_rounded_up(shown.peak, outcome.peak.value())
    and shown.flight == signed_decimal(outcome.worst_flight)
    and figures.is_rounded_up(shown.average, outcome.average.value())
    and shown.verdict == if outcome.passes { "passes" } else { "fails" }
}

proof fn text_is_true(shown: OutcomeText, outcome: Outcome, study: Study, schedule: Schedule) {
  require is_text_of(shown, outcome), outcome.is_true_of(study, schedule)
  claim shows_outcome(shown, study, schedule)

  figures.rounding_ignores_terms(
    shown.average,
    outcome.average,
    rules.average_risk(study, schedule),
  )
}

fn heading(study: Study) -> Text {
  "{study.flights.with_noun("flight", "flights")}, with a limit of {scientific_text(study.limit)} "
    + "on each. Chances are rounded up.\n"
}

// As in "schedule 2 (sensor test every 10 flights, pump run every flight)".
fn schedule_text(study: Study, index: Size) -> Text {
  require index < study.schedules.size

  "schedule {index + 1} ({intervals_text(study, study.schedules[index])})"
}

fn intervals_text(study: Study, schedule: Schedule) -> Text {
  require schedule.intervals.size == study.inspections.size

  var pieces = List<Text>()
  for position, inspection in study.inspections {
    interval = schedule.intervals[position] else continue
    period = if interval == 1 { "flight" } else { "{interval} flights" }
    pieces.push("{printf.replace_control_chars(inspection.name)} every {period}")
  }

  if pieces.is_empty() { "no inspections" } else { pieces.join(", ") }
}

// For a table with figures in all its columns but the last, which has words.
fn table_text(rows: [List<Text>]) -> Text {
  require rows.size > 0 and rows[0].size > 0

  unicode.format_table(rows, List.filled(rows[0].size - 1, Align.right))
}
