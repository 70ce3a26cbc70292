// Reads the command line and the study, and prints a report.
must only panic explicitly

import cli
import io
import system
import ./leaders { RowCount }
import ./refusal { Invalid }
import ./report { Report }
import ./study { Study }
import ./study_file { read_study }

// Works out the odds, flight by flight, that a backup has silently failed before it's needed.
type Command =
  | compare(study: cli.File)  // compare the schedules, and recommend the least laborious
  | search(study: cli.File, Rows)  // recommend the same, but show only the best few
  | flights(study: cli.File, schedule: Int)  // list each flight of a schedule, by its number
  | states(study: cli.File, schedule: Int, flight: Int, Digits)  // list every state after a flight

data Rows {
  top: RowCount = 5,  // show up to N schedules
}

data Digits {
  exact: Bool,  // print every digit of each chance
}

Command is cli.Cli

table Exit    | code: u8 {
  success     | 0
  over_limit  | 1
  bad_input   | 2
  output_lost | 3
}

const most_compared_quietly = 1000

fn load(file: cli.File) -> Study {
  claim if succeeds {
    any io.read(path, _) returned source {
      path == file.path() and read_study(source) returned result
    }
  }

  read_study(io.read(file.path()))
}

fn run(command: Command) -> Report {
  // The report is the one that was asked for, of the study that was read.
  claim load.calls.size <= 1
  claim if succeeds {
    any load(file) returned study {
      match command {
        :compare(named) => file == named and report.comparison(study) returned result
        :search(named, rows) => file == named and report.shortlist(study, rows.top) returned result
        :flights(named, number) =>
          file == named and report.flight_by_flight(study, number - 1) returned result
        :states(named, number, flight, digits) => file == named
          and report.states_after(study, number - 1, flight, digits.exact) returned result
      }
    }
  }

  // Of a study that was read, only a schedule or a flight that it doesn't have is refused.
  claim load called and every load(_) returned study {
    succeeds == match command {
      :compare(_) | :search(_, _) => true
      :flights(_, number) => 1 <= number <= study.schedules.size
      :states(_, number, flight, _) =>
        1 <= number <= study.schedules.size and 1 <= flight <= study.flights
    }
  }

  // A comparison of more than 1,000 schedules is announced before it begins, and nothing else is.
  claim before report.comparison(study) {
    io.print_error.calls.size == if study.schedules.size > 1000 { 1 } else { 0 }
  }

  claim after io.print_error(_) returned _ { report.comparison called }

  match command {
    :compare(file) => {
      study = load(file)
      if study.schedules.size > most_compared_quietly {
        count = study.schedules.size.with_commas()
        io.print_error(
          "Comparing {count} schedules. The search command finds the best ones sooner."
        )
      }

      report.comparison(study)
    }
    :search(file, rows) => report.shortlist(load(file), rows.top)
    :flights(file, number) => {
      study = load(file)
      report.flight_by_flight(study, schedule_index(study, number))
    }
    :states(file, number, flight, digits) => {
      study = load(file)
      if not 1 <= flight <= study.flights {
        fail Invalid { message: "FLIGHT must be 1 to {study.flights}" }
      }

      report.states_after(study, schedule_index(study, number), flight, digits.exact)
    }
  }
}

fn schedule_index(study: Study, number: Int) -> Size {
  claim succeeds == (1 <= number <= study.schedules.size)
  claim if succeeds { result == number - 1 }

  if not 1 <= number <= study.schedules.size {
    fail Invalid { message: "SCHEDULE must be 1 to {study.schedules.size}, as compare lists them" }
  }

  number - 1
}

fn stop(exit: Exit, message: Str) -> u8 {
  io.report(exit.code, "hidden-backup: {system.unquoted_line(message)}")
}

fn main() -> u8 {
  claim run.calls.size <= 1
  claim before run(command) { cli.read<Command> returned command }

  // A command that's understood is carried out, and any other is left to the library to report.
  claim run called or (cli.read<Command> failed _ and cli.report returned result)

  // The report is printed as it is, and the exit code is its verdict, unless output was lost.
  claim every run(_) returned answer {
    if io.with_stdout failed _ {
      result == 3
    } else {
      io.printed() == answer.text and result == if answer.is_over_limit { 1 } else { 0 }
    }
  }

  // Nothing is printed for a study that's refused.
  claim if run failed _ { result == 2 and io.printed() == "" }

  command = cli.read<Command>("hidden-backup") catch e { return cli.report(e) }
  answer = run(command) catch e {
    return match e {
      Invalid(invalid) => stop(:bad_input, invalid.message)
      io.Error(reason) => stop(:bad_input, "{reason}")
    }
  }

  io.with_stdout(add => add(answer.text)) catch e {
    return stop(:output_lost, "the output is incomplete: {e}")
  }

  if answer.is_over_limit { Exit.over_limit.code } else { Exit.success.code }
}
