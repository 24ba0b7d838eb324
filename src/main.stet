import cli
import io
import system
import time { Date }
import ./folder
import ./payrun
import ./problem { Problem }
import ./report

// No file is ever replaced, changed or removed, so a closed run is never rewritten.
claim never uses files except [files.read, io.make_folders, io.save_new]

// Nothing but a run is ever written.
claim never uses files except [files.read, folder.save_run]

// What's saved is a run that was prepared from the plan, the facts and the closed runs that had
// just been read from that same folder.
claim before folder.save_run(place, saved) {
  last folder.read_runs(place) returned closed
    and last folder.read_inputs(place) returned now
    and last payrun.prepare(given, closed) returned saved
    and identical(given, now)
}

// Works out retirement contributions, and adjusts earlier pay periods when backdated facts arrive.
// FOLDER holds the formulas in plan.txt, and the employees' facts in facts.csv.
type Command =
  | preview(folder: cli.File)                  // print the next pay run, and save nothing
  | close(folder: cli.File, last_day: Date)    // close the next pay run for good, and print it
  | show(folder: cli.File, last_day: Date)     // print a closed pay run
  | history(folder: cli.File, employee: Text)  // print an employee's originals and adjustments

Command is cli.Cli

// Returns what to print.
fn perform(command: Command) -> Text {
  claim if command is not :close(_, _) { folder.save_run never called }

  match command {
    :preview(place) => preview(place.path())
    :close(place, last_day) => close(place.path(), last_day)
    :show(place, last_day) => report.of_run(folder.read_run(place.path(), last_day), :closed)
    :history(place, employee) => history(place.path(), employee)
  }
}

fn preview(place: Path) -> Text {
  report.of_run(payrun.prepare(folder.read_inputs(place), folder.read_runs(place)), :preview)
}

fn history(place: Path, employee: Str) -> Text {
  closed = folder.read_runs(place)
  payrun.check_none_missing(closed)
  report.of_history(closed, employee)
}

// The clerk names the run, so that repeating the command can't close the following one.
fn close(place: Path, last_day: Date) -> Text {
  claim before folder.save_run(to, saved) { to == place and saved.period.last == last_day }

  // A run is only printed as closed once it's been saved, and it's the saved one that's printed.
  claim if succeeds {
    any folder.save_run(_, saved) returned _ { report.of_run(saved, :closed) returned result }
  }

  // Every refusal comes before the run is saved.
  claim if fails { folder.save_run never returned _ }

  closed = folder.read_runs(place)
  if closed.any(run => run.period.last == last_day) { fail folder.already_closed(last_day) }

  run = payrun.prepare(folder.read_inputs(place), closed)
  if run.period.last != last_day {
    fail Problem("the next run to close ends on {run.period.last}, not {last_day}")
  }

  // This comes first, so that a run is never closed unless it can be printed.
  output = report.of_run(run, :closed)
  folder.save_run(place, run)
  output
}

fn main() -> u8 {
  command = cli.read<Command>("payroll") catch e { return cli.report(e) }
  output = perform(command) catch e {
    return match e {
      Problem(problem) => io.report(1, "payroll: {system.unquoted_line(problem.message)}")
      io.Error(error) => io.report(2, "payroll: {error}")
    }
  }

  io.with_stdout(add => add(output)) catch e {
    return io.report(3, "payroll: the output is incomplete: {e}")
  }

  0
}
