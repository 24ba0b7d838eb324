import cli
import io
import system
import time { Date }
import ./closed_names
import ./folder
import ./ledger { Run }
import ./payrun
import ./problem { Problem }
import ./report

// No file is ever replaced, changed or removed, so a closed run or a receipt is never rewritten.
claim never uses files except [files.read, io.make_folders, io.save_new]

// Nothing but a run or a receipt is ever written.
claim never uses files except [files.read, folder.save_run, folder.save_receipt]

// A run that has a receipt is never closed a second time.
claim before folder.save_run(place, saved) {
  last folder.check_receipts(place) returned days and not days.has(saved.period.last)
}

// Nothing is worked out from the closed runs while one that has a receipt is lost.
claim before folder.read_runs(place) { last folder.check_receipts(place) returned _ }

// A receipt is only saved once its run has been, and it holds that run's report.
claim before folder.save_receipt(place, last_day, printed) {
  any folder.save_run(to, saved) returned _ {
    to == place and saved.period.last == last_day and report.of_run(saved, :closed) returned printed
  }
}

// What's saved is a run that was prepared from the plan, the facts and the closed runs that had
// just been read from that same folder.
claim before folder.save_run(place, saved) {
  last folder.read_runs(place) returned closed
    and last folder.read_sources(place) returned sources
    and last folder.parse_facts(parsed) returned now
    and last payrun.prepare(given, earlier) returned prepared
    and identical(parsed, sources)
    and identical(given, now)
    and identical(earlier, closed)
    and identical(prepared, saved)
}

// The facts go by the list and the names that were just read.
claim before folder.parse_facts(parsed) {
  last folder.read_sources(_) returned sources and identical(parsed, sources)
}

// No run is worked out until the former names have been checked against the closed runs.
claim before payrun.prepare(_, _) { last closed_names.check_formers(_, _) returned _ }

// Works out retirement contributions, and adjusts earlier pay periods when backdated facts arrive.
// FOLDER holds the formulas in plan.txt, and the employees' facts in facts.csv.
type Command =
  | preview(folder: cli.File)                  // print the next pay run, and save nothing
  | close(folder: cli.File, last_day: Date)    // close the next pay run for good, and print it
  | show(folder: cli.File, last_day: Date)     // print a closed pay run
  | export(folder: cli.File, last_day: Date)   // print what's due in a closed pay run, as CSV
  | history(folder: cli.File, employee: Text)  // print an employee's originals and adjustments

Command is cli.Cli

// What to print, and why a closed run has no receipt, if it hasn't.
data Outcome { output: Text, receipt_error: io.Error? = none }

fn perform(command: Command) -> Outcome {
  claim if command is not :close(_, _) { folder.save_run never called }

  output = match command {
    :preview(place) => preview(place.path())
    :close(place, last_day) => return close(place.path(), last_day)
    :show(place, last_day) => report.of_run(folder.read_run(place.path(), last_day), :closed)
    :export(place, last_day) => report.as_csv(folder.read_run(place.path(), last_day))
    :history(place, employee) => history(place.path(), employee)
  }

  Outcome { output }
}

// The closed runs, or why they can't be read.
type Reading = runs(List<Run>) | damaged(Problem) | unreadable(io.Error)

fn try_reading_runs(place: Path) -> Reading {
  closed = folder.read_runs(place) catch e {
    return match e {
      Problem(problem) => :damaged(problem)
      io.Error(error) => :unreadable(error)
    }
  }

  :runs(closed)
}

// The clerk previews to check her own files, so a mistake in those is reported first, and trouble
// with the closed runs waits until the end.
fn preview(place: Path) -> Text {
  _ = folder.check_receipts(place)
  reading = try_reading_runs(place)
  sources = folder.read_sources(place)
  if reading is :runs(runs) { closed_names.check_formers(sources.names_file, runs) }
  now = folder.parse_facts(sources)
  closed = match take reading {
    :runs(runs) => runs
    :damaged(problem) => fail problem
    :unreadable(error) => fail error
  }

  report.of_run(payrun.prepare(now, closed), :preview)
}

fn history(place: Path, employee: Str) -> Text {
  _ = folder.check_receipts(place)
  closed = folder.read_runs(place)
  payrun.check_none_missing(closed)
  report.of_history(closed, employee)
}

// The clerk names the run, so that repeating the command can't close the following one.
fn close(place: Path, last_day: Date) -> Outcome {
  claim before folder.save_run(to, saved) { to == place and saved.period.last == last_day }

  // A run is only printed as closed once it's been saved, and it's the saved one that's printed.
  claim if succeeds {
    any folder.save_run(_, saved) returned _ {
      report.of_run(saved, :closed) returned result.output
    }
  }

  // It has a receipt, unless the outcome says why not.
  claim if succeeds {
    (result.receipt_error is none) == (folder.save_receipt returned _)
  }

  // Every refusal comes before the run is saved.
  claim if fails { folder.save_run never returned _ }

  // Unlike `preview`, this looks at the closed runs first. A clerk who repeats the command is then
  // told that the run is already closed, whatever has happened to her files since.
  receipts = folder.check_receipts(place)
  closed = folder.read_runs(place)
  if receipts.has(last_day) or closed.any(run => run.period.last == last_day) {
    fail folder.already_closed(last_day)
  }

  sources = folder.read_sources(place)
  closed_names.check_formers(sources.names_file, closed)
  run = payrun.prepare(folder.parse_facts(sources), closed)
  if run.period.last != last_day {
    fail Problem("the next run to close ends on {run.period.last}, not {last_day}")
  }

  // This comes first, so that a run is never closed unless it can be printed.
  output = report.of_run(run, :closed)
  folder.save_run(place, run)
  folder.save_receipt(place, last_day, output) catch e {
    return Outcome { output, receipt_error: e }
  }

  Outcome { output }
}

fn main() -> u8 {
  command = cli.read<Command>("payroll") catch e { return cli.report(e) }
  outcome = perform(command) catch e {
    return match e {
      Problem(problem) => io.report(1, "payroll: {system.unquoted_line(problem.message)}")
      io.Error(error) => io.report(2, "payroll: {error}")
    }
  }

  // This comes before the output, since a closed pipe ends the program.
  exit_code: u8 = if outcome.receipt_error is some(error) {
    io.report(3, "payroll: the run is closed, but its receipt couldn't be saved: {error}")
  } else {
    0
  }

  io.with_stdout(add => add(outcome.output)) catch e {
    return io.report(3, "payroll: the output is incomplete: {e}")
  }

  exit_code
}
