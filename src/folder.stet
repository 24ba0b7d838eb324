// A payroll's files, which are all in one folder. Each closed run is a file of its own in closed/,
// named for its period's last day. What was printed for it is in receipts/, so that the loss of
// that file is noticed.
import io
import json
import time { Date }
import ./facts { Roster }
import ./inputs { Inputs }
import ./ledger { Run }
import ./names { NamesFile }
import ./plan { Plan }
import ./problem { Problem }

// The clerk's own files. The rows of facts.csv are parsed in a second step, so that names.csv can
// first be checked against the closed runs: a mistyped former name can make a good row look wrong.
pub data Sources { plan: Plan, facts_text: Text, roster: Roster?, names_file: NamesFile }

pub fn read_sources(folder: Path) -> Sources {
  claim if succeeds { last read_roster(folder) returned it and it == result.roster }
  claim if succeeds {
    last read_names(folder) returned it and it == result.names_file
  }

  plan_text = io.read_text("{folder}/plan.txt")
  rules = plan.parse(plan_text) catch e { fail e.at("plan.txt") }
  facts_text = io.read_text("{folder}/facts.csv")
  roster = read_roster(folder)
  Sources { plan: rules, facts_text, roster, names_file: read_names(folder) }
}

pub fn parse_facts(take sources: Sources) -> Inputs {
  // If there's a list, the employees are just those on it.
  claim if succeeds and sources.roster is some(listed) {
    (every _, employee in result.facts.employees { listed.has(employee.name) })
      and every name, _ in listed { result.facts.employee(name).first_day is not none }
  }

  // The facts go by the names that were read.
  claim if succeeds { result.facts.names == sources.names_file.names }

  known = facts.parse(
    sources.facts_text, sources.plan, sources.roster, sources.names_file.names,
  ) catch e {
    fail e.at("facts.csv")
  }

  if sources.roster is some(listed) {
    known.check_has_everyone(listed) catch e { fail e.at("employees.txt") }
  }

  Inputs { plan: sources.plan, facts: known }
}

fn roster_file(folder: Path) -> Path { "{folder}/employees.txt" }

fn read_roster(folder: Path) -> Roster? {
  // A list that can't be read isn't taken for none.
  claim if succeeds and result is none { io.exists(roster_file(folder)) returned false }

  if not io.exists(roster_file(folder)) { return none }
  text = io.read_text(roster_file(folder))
  facts.parse_roster(text) catch e { fail e.at("employees.txt") }
}

fn names_file(folder: Path) -> Path { "{folder}/names.csv" }

fn read_names(folder: Path) -> NamesFile {
  // Names that can't be read aren't taken for none.
  claim if succeeds {
    names.parse(_) returned result or io.exists(names_file(folder)) returned false
  }

  if not io.exists(names_file(folder)) { return NamesFile {} }
  text = io.read_text(names_file(folder))
  names.parse(text) catch e { fail e.at("names.csv") }
}

// Returns the closed runs, oldest first.
pub fn read_runs(folder: Path) -> List<Run> {
  // There are taken to be no runs only if the payroll is there and its closed/ isn't, and not if
  // either can't be read.
  claim if succeeds {
    io.list_names(runs_folder(folder)) returned _
      or (io.list_names(runs_folder(folder)) failed io.Error { reason: :missing, .. }
        and io.exists(folder) returned true)
  }

  // No run that's listed is passed over, and each is as it was read from its file.
  claim if succeeds {
    every io.list_names(_) returned names {
      every name in names {
        if day_in(name, ".json") is some(day) {
          any run in result { run.period.last == day }
        }
      }
    }
  }

  claim if succeeds {
    every run in result { read_run(folder, run.period.last) returned run }
  }

  names = io.list_names(runs_folder(folder)) catch io.Error { reason: :missing, .. } {
    check_exists(folder)
    return []
  }

  var runs = List<Run>()
  for done, name in names {
    invariant every seen in names[..done] {
      if day_in(seen, ".json") is some(day) {
        any run in runs { run.period.last == day }
      }
    }

    if day_in(name, ".json") is some(period_end) { runs.push(read_run(folder, period_end)) }
  }

  runs
}

fn check_exists(folder: Path) {
  if not io.exists(folder) { fail io.error(folder, :missing) }
}

fn day_in(file_name: Str, ending: Str) -> Date? { Date.parse(try file_name.strip_suffix(ending)) }

fn runs_folder(folder: Path) -> Path { "{folder}/closed" }

fn run_file(folder: Path, period_end: Date) -> Path { "{runs_folder(folder)}/{period_end}.json" }

pub fn read_run(folder: Path, period_end: Date) -> Run {
  claim if succeeds {
    result.period.last == period_end and any io.read(path, _) returned contents {
      path == run_file(folder, period_end) and json.decode_saved<Run>(contents) == result
    }
  }

  // A run is only said to be open, or damaged, in a payroll that's there.
  claim before Problem.new(_) { io.read(_, _) returned _ or io.exists(folder) returned true }

  saved = io.read(run_file(folder, period_end)) catch io.Error { reason: :missing, .. } {
    check_exists(folder)
    fail Problem("there's no closed run for a period ending {period_end}")
  }

  damaged = "closed/{period_end}.json is damaged"
  run = json.decode_saved<Run>(saved) catch e { fail Problem("{e}").at(damaged) }
  if run.period.last != period_end {
    fail Problem("it holds the run for {run.period}").at(damaged)
  }

  run
}

// The file appears whole or not at all, and only if its name is free. So if two clerks close a run
// at once, one of them is refused, and no lock is needed.
pub fn save_run(folder: Path, run: Run) {
  // Just one file is written. It's named for the run's last day, and reads back as this run.
  claim before io.save_new(path, contents, _) {
    path == run_file(folder, run.period.last) and json.decode_saved<Run>(contents) == run
  }

  claim io.save_new.calls.size <= 1
  claim if succeeds { io.save_new returned _ }

  io.make_folders(runs_folder(folder))
  contents = json.encode(run) + "\n"
  io.save_new(run_file(folder, run.period.last), contents) catch io.Error { reason: :exists, .. } {
    fail already_closed(run.period.last)
  }
}

pub fn already_closed(period_end: Date) -> Problem {
  Problem("the run ending {period_end} is already closed, and `show` prints it")
}

fn receipts_folder(folder: Path) -> Path { "{folder}/receipts" }

fn receipt_file(folder: Path, period_end: Date) -> Path {
  "{receipts_folder(folder)}/{period_end}.txt"
}

// Returns the last days of the runs that have receipts, or fails if one of those runs is lost. A
// run is saved before its receipt, so one that's being closed meanwhile can't seem to be lost.
pub fn check_receipts(folder: Path) -> List<Date> {
  // There are taken to be no receipts only if there's no such folder, and not if it can't be read.
  claim if succeeds {
    io.list_names(receipts_folder(folder)) returned _
      or io.list_names(receipts_folder(folder)) failed io.Error {
        reason: :missing | :not_folder,
        ..,
      }
  }

  // No receipt that's listed is passed over, and each one's run is there.
  claim if succeeds {
    every io.list_names(_) returned names {
      every name in names {
        if day_in(name, ".txt") is some(day) { result.has(day) }
      }
    }
  }

  claim if succeeds {
    every day in result { io.exists(run_file(folder, day)) returned true }
  }

  names = io.list_names(receipts_folder(folder)) catch io.Error {
    reason: :missing | :not_folder,
    ..,
  } {
    return []
  }

  days = names.filter_map(name => day_in(name, ".txt"))
  for day in days {
    if not io.exists(run_file(folder, day)) {
      fail Problem(
        "a closed run is missing: closed/{day}.json has a receipt, so restore it from a backup"
      )
    }
  }

  days
}

pub fn save_receipt(folder: Path, period_end: Date, printed: Str) {
  claim before io.save_new(path, contents, _) {
    path == receipt_file(folder, period_end) and contents == printed.bytes
  }

  claim if succeeds { io.save_new returned _ }

  io.make_folders(receipts_folder(folder))
  io.save_new(receipt_file(folder, period_end), printed)
}
