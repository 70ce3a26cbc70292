// What it takes for the parts of a report to be true of a study, for claims.
import ./figures { is_exactly, is_rounded_up }
import ./rules { average_risk, is_least_laborious, is_worst_flight, labor, passes, risk_on }
import ./study { Schedule, Study }

// The text recommends a least laborious schedule that passes, or truly says that none passes.
pub spec fn is_conclusion(text: [u8], study: Study) -> Bool {
  if not study.schedules.any(schedule => passes(study, schedule)) {
    return text == "No schedule is within the limit.\n"
  }

  any index in 0..study.schedules.size {
    is_least_laborious(study, index) and recommends(text, study, index)
  }
}

// The text names this schedule, and gives its figures. The words for its intervals are left open.
pub spec fn recommends(text: [u8], study: Study, index: Int) -> Bool {
  schedule = study.schedules.get(index) else return false
  any intervals: Text {
    any minutes: Text {
      any peak: Text {
        text == recommendation(index + 1, intervals, minutes, peak)
          and is_exactly(minutes, labor(study, schedule))
          and shows_peak(peak, study, schedule)
      }
    }
  }
}

pub spec fn recommendation(number: Int, intervals: [u8], minutes: [u8], peak: [u8]) -> [u8] {
  "Least laborious within the limit: schedule "
    + signed_decimal(number)
    + " ("
    + intervals
    + ").\nIt takes "
    + minutes
    + " minutes, and its peak risk is "
    + peak
    + ".\n"
}

pub spec fn shows_peak(text: [u8], study: Study, schedule: Schedule) -> Bool {
  any worst in 1..=study.flights {
    is_worst_flight(study, schedule, worst) and is_rounded_up(text, risk_on(study, schedule, worst))
  }
}

// Below the heading, there's a row for each schedule, which begins with its number.
pub spec fn lists_schedules(rows: [List<Text>], study: Study) -> Bool {
  rows.size == study.schedules.size + 1 and every index, schedule in study.schedules {
    is_schedule_row(rows[index + 1], index + 1, study, schedule)
  }
}

pub spec fn is_schedule_row(row: [Text], number: Int, study: Study, schedule: Schedule) -> Bool {
  count = schedule.intervals.size
  row.size == count + 6
    and row[0] == signed_decimal(number)
    and every index, interval in schedule.intervals {
      if interval is some(flights) { row[index + 1] == "{flights}" } else { row[index + 1] == "-" }
    }
    and shows_outcome(row[count + 1..], study, schedule)
}

pub spec fn shows_outcome(cells: [Text], study: Study, schedule: Schedule) -> Bool {
  [minutes, peak, flight, average, verdict] = cells else return false
  worst = parsed_int(flight) else return false
  is_exactly(minutes, labor(study, schedule))
    and is_worst_flight(study, schedule, worst)
    and is_rounded_up(peak, risk_on(study, schedule, worst))
    and is_rounded_up(average, average_risk(study, schedule))
    and verdict == if passes(study, schedule) { "passes" } else { "fails" }
}
