// What it takes for the parts of a report to be true of a study, for claims.
import ./figures { is_exactly, is_rounded_up }
import ./parts { PartId }
import ./ranking { is_shortlist }
import ./ratio { Fraction }
import ./report { OutcomeText }
import ./rules {
  World, average_risk, is_least_laborious, is_worst_flight, labor, passes, risk_on, wins_every_tie,
  world_after,
}
import ./study { Schedule, Study }

// The text recommends a least laborious schedule that passes, or truly says that none passes.
pub spec fn is_conclusion(text: [u8], study: Study) -> Bool {
  if not study.schedules.any(schedule => passes(study, schedule)) {
    return text == "No schedule is within the limit.\n"
  }

  any index in 0..study.schedules.size {
    is_least_laborious(study, index)
      and wins_every_tie(study, index)
      and recommends(text, study, index)
  }
}

// The text names this schedule, and gives its figures. The words for its intervals are left open.
pub spec fn recommends(text: [u8], study: Study, index: Int) -> Bool {
  schedule = study.schedules.get(index) else return false
  any intervals: Text {
    any minutes: Text {
      any peak: Text {
        text == recommendation(index + 1, intervals, minutes, peak)
          and is_exactly(minutes, labor(study, schedule))
          and shows_peak(peak, study, schedule)
      }
    }
  }
}

pub spec fn recommendation(number: Int, intervals: [u8], minutes: [u8], peak: [u8]) -> [u8] {
  "Least laborious within the limit: schedule "
    + signed_decimal(number)
    + " ("
    + intervals
    + ").\nIt takes "
    + minutes
    + " minutes, and its peak risk is "
    + peak
    + ".\n"
}

spec fn shows_peak(text: [u8], study: Study, schedule: Schedule) -> Bool {
  any worst in 1..=study.flights {
    is_worst_flight(study, schedule, worst) and is_rounded_up(text, risk_on(study, schedule, worst))
  }
}

// Below the heading, there's a row for each schedule, which begins with its number.
pub spec fn lists_schedules(rows: [List<Text>], study: Study) -> Bool {
  rows.size == study.schedules.size + 1 and every index, schedule in study.schedules {
    is_schedule_row(rows[index + 1], index + 1, study, schedule)
  }
}

// Below the heading, there's a row for each of the best `top` schedules, under its own number.
pub spec fn lists_best(rows: [List<Text>], study: Study, top: Int) -> Bool {
  any shown: List<Int> {
    is_shortlist(shown, study, top) and has_rows_for(rows, shown, study)
  }
}

pub spec fn has_rows_for(rows: [List<Text>], shown: [Int], study: Study) -> Bool {
  rows.size == shown.size + 1 and every place, index in shown {
    study.schedules.get(index) is some(schedule)
      and is_schedule_row(rows[place + 1], index + 1, study, schedule)
  }
}

pub spec fn is_schedule_row(row: [Text], number: Int, study: Study, schedule: Schedule) -> Bool {
  count = schedule.intervals.size
  row.size == count + 6
    and row[0] == signed_decimal(number)
    and every index, interval in schedule.intervals {
      if interval is some(flights) { row[index + 1] == "{flights}" } else { row[index + 1] == "-" }
    }
    and row[count + 1..] is [minutes, peak, flight, average, verdict]
    and shows_outcome(OutcomeText { minutes, peak, flight, average, verdict }, study, schedule)
}

pub spec fn shows_outcome(shown: OutcomeText, study: Study, schedule: Schedule) -> Bool {
  OutcomeText { minutes, peak, flight, average, verdict } = shown
  worst = parsed_int(flight) else return false
  is_exactly(minutes, labor(study, schedule))
    and is_worst_flight(study, schedule, worst)
    and is_rounded_up(peak, risk_on(study, schedule, worst))
    and is_rounded_up(average, average_risk(study, schedule))
    and verdict == if passes(study, schedule) { "passes" } else { "fails" }
}

// Below the heading, there's a row for each flight, until no aircraft is left.
pub spec fn lists_flights(rows: [List<Text>], study: Study, schedule: Schedule) -> Bool {
  flown = rows.size - 1
  1 <= flown <= study.flights
    and (flown == study.flights or world_after(study, schedule, flown).is_all_lost())
    and every flight in 1..=flown { is_flight_row(rows[flight], flight, study, schedule) }
}

// The row's last cell, which names the inspections, is left open.
pub spec fn is_flight_row(row: [Text], flight: Int, study: Study, schedule: Schedule) -> Bool {
  hidden = hidden_parts(study)
  at_takeoff = world_after(study, schedule, flight - 1)
  row.size == hidden.size + 4
    and row[0] == signed_decimal(flight)
    and every column, id in hidden {
      PartId.of(id) is some(part) and is_rounded_up(row[column + 1], at_takeoff.failed_chance(part))
    }
    and is_rounded_up(row[hidden.size + 1], risk_on(study, schedule, flight))
    and is_rounded_up(row[hidden.size + 2], world_after(study, schedule, flight).lost_chance())
}

pub spec fn hidden_parts(study: Study) -> List<Int> {
  range_list(0, study.parts.size)
    .filter(id => study.parts.get(id) is some(part) and not part.is_noticed)
}

pub proof fn hidden_parts_come_first(study: Study, count: Int) {
  require 0 <= count <= study.parts.size
  claim range_list(0, count).filter(id => study.parts.get(id) is some(part) and not part.is_noticed)
    == range_list(0, min(count, study.hidden_count))

  if count > 0 { hidden_parts_come_first(study, count - 1) }
}

// The text gives the schedule's outcome in words.
pub spec fn is_summary(text: [u8], study: Study, schedule: Schedule) -> Bool {
  any shown: OutcomeText {
    shows_outcome(shown, study, schedule)
      and text
        == "The peak risk is "
          + shown.peak.bytes
          + ", on flight "
          + shown.flight.bytes
          + ", and the average is "
          + shown.average.bytes
          + ".\nThe schedule "
          + shown.verdict.bytes
          + ", and takes "
          + shown.minutes.bytes
          + " minutes.\n"
  }
}

// Below the heading, there's a row for each possible state, the losses, and a total of one. The
// words for a state are left open.
pub spec fn lists_states(rows: [List<Text>], world: World, is_exact: Bool) -> Bool {
  rows.size >= 3
    and has_state_rows(rows[1..rows.size - 2], world, world.weights.size, is_exact)
    and rows[rows.size - 2] is ["lubrication lost", lost]
    and shows_chance(lost, world.lost_chance(), is_exact)
    and rows[rows.size - 1] is ["total", total]
    and is_exactly(total, Fraction { top: 1, bottom: 1 })
}

// The rows are those of the first `count` states, in order, leaving out those with no chance.
pub spec fn has_state_rows(rows: [List<Text>], world: World, count: Int, is_exact: Bool) -> Bool {
  if count <= 0 { return rows.size == 0 }
  weight = world.weight(count - 1)
  if weight == 0 { return has_state_rows(rows, world, count - 1, is_exact) }
  rows.last() is some([_, cell])
    and shows_chance(cell, Fraction { top: weight, bottom: world.whole }, is_exact)
    and has_state_rows(rows[..rows.size - 1], world, count - 1, is_exact)
}

pub spec fn shows_chance(text: [u8], chance: Fraction, is_exact: Bool) -> Bool {
  if is_exact { is_exactly(text, chance) } else { is_rounded_up(text, chance) }
}
