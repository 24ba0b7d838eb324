import cli
import io
import system
import ./folder
import ./payrun
import ./problem { Problem }
import ./report

// Works out retirement contributions, and adjusts earlier pay periods when backdated facts arrive.
// FOLDER holds the formulas in plan.txt, and the employees' facts in facts.csv.
type Command =
  | preview(folder: cli.File)  // print the next pay run, and save nothing

Command is cli.Cli

// Returns what to print.
fn perform(command: Command) -> Text {
  match command {
    :preview(place) => preview(place.path())
  }
}

fn preview(place: Path) -> Text {
  inputs = folder.read_inputs(place)
  report.of_run(payrun.prepare(inputs.plan, inputs.facts, []), :preview)
}

fn main() -> u8 {
  command = cli.read<Command>("payroll") catch e { return cli.report(e) }
  output = perform(command) catch e {
    return match e {
      Problem(problem) => io.report(1, "payroll: {system.unquoted_line(problem.message)}")
      io.Error(error) => io.report(2, "payroll: {error}")
    }
  }

  io.with_stdout(add => add(output)) catch e {
    return io.report(3, "payroll: the output is incomplete: {e}")
  }

  0
}
