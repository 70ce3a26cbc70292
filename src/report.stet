// What each command prints.
import printf
import unicode { Align }
import ./chance { scientific_text }
import ./choice { least_laborious }
import ./run { Outcome, assess }
import ./study { Schedule, Study }

pub data Report { text: Text, is_within_limit: Bool }

// Has a row for each schedule, and then the recommendation.
pub fn comparison(study: Study) -> Report {
  outcomes = study.schedules.map(schedule => assess(study, schedule))
  var rows: List<List<Text>> = [
    ["schedule"]
      + study.inspections.map(inspection => inspection.name)
      + ["minutes", "peak risk", "on flight", "average risk", "verdict"],
  ]
  for index, outcome in outcomes {
    intervals = study.schedules[index].intervals.map(each => each.map(n => "{n}") else "-")
    rows.push(["{index + 1}"] + intervals + outcome_cells(outcome))
  }

  chosen = least_laborious(outcomes)
  conclusion = if chosen is some(index) {
    "Least laborious within the limit: {schedule_text(study, index)}.\n"
      + "It takes {outcomes[index].minutes.exact_text()} minutes, and its peak risk is "
      + "{outcomes[index].peak.rounded_up_text()}.\n"
  } else {
    "No schedule is within the limit.\n"
  }

  Report {
    text: [heading(study), table_text(rows), conclusion].join("\n"),
    is_within_limit: chosen is not none,
  }
}

fn outcome_cells(outcome: Outcome) -> List<Text> {
  [
    outcome.minutes.exact_text(),
    outcome.peak.rounded_up_text(),
    "{outcome.worst_flight}",
    outcome.average.rounded_up_text(),
    verdict(outcome),
  ]
}

fn verdict(outcome: Outcome) -> Text {
  if outcome.passes { "passes" } else { "fails" }
}

fn heading(study: Study) -> Text {
  "{study.flights.with_noun("flight", "flights")}, with a limit of {scientific_text(study.limit)} "
    + "on each. Chances are rounded up.\n"
}

// As in "schedule 2 (sensor test every 10 flights, pump run every flight)".
fn schedule_text(study: Study, index: Size) -> Text {
  var pieces = List<Text>()
  for position, inspection in study.inspections {
    interval = study.schedules[index].intervals[position] else continue
    period = if interval == 1 { "flight" } else { "{interval} flights" }
    pieces.push("{printf.replace_control_chars(inspection.name)} every {period}")
  }

  "schedule {index + 1} ({if pieces.is_empty() { "no inspections" } else { pieces.join(", ") }})"
}

fn table_text(rows: [List<Text>]) -> Text {
  unicode.format_table(rows, List.filled(rows[0].size, Align.right))
}
