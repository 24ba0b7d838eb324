import time { Date }
import ./facts
import ./influence { Version }
import ./inputs { Inputs, Record }
import ./ledger { Run }
import ./names
import ./payrun
import ./plan
import ./sheet

pub fn date(text: Str) -> Date { Date.parse(text) else panic("that's a date") }

pub fn parse_inputs(plan_text: Str, rows: Str, name_rows: Str = "") -> Inputs {
  rules = plan.parse(plan_text)
  renamed = names.parse("employee,formerly\n{name_rows}").names
  known = facts.parse("employee,date,fact,value,note\n{rows}", rules, names: renamed)
  Inputs { plan: rules, facts: known }
}

pub fn empty_record() -> Record { Record { plan: "", rows_removed: [], rows_added: [] } }

// What plan.txt, facts.csv and names.csv say when a run is prepared. The last two leave out the row
// that names the columns.
pub data Files { plan: Text, rows: Text, names: Text = "" }

pub fn Files.new(take plan: Text, take rows: Text, take names: Text = "") -> Files {
  Files { plan, rows, names }
}

pub fn Files.inputs(self) -> Inputs { parse_inputs(@plan, @rows, @names) }

pub fn Files.next_run(self, closed: [Run]) -> Run { payrun.prepare(@inputs(), closed) }

// Closes a run with each of these in turn.
pub fn closed_runs(series: [Files]) -> List<Run> {
  var closed = List<Run>()
  for files in series { closed.push(files.next_run(closed)) }
  closed
}

pub fn last_run(series: [Files]) -> Run { closed_runs(series).last() else panic("there is one") }

// Passes on Ann's workings under old files and new ones, up to a month, where 1 is January.
pub fn with_versions<R: Owned>(
  was: Files,
  now: Files,
  month: Size,
  use: fn(Version, Version) -> R,
) -> R {
  before = was.inputs()
  after = now.inputs()
  old_ann = before.facts.employee("Ann")
  new_ann = after.facts.employee("Ann")
  periods = before.plan.calendar.periods(month)
  old_sheets = sheet.calculate(before.plan, old_ann, periods)
  new_sheets = sheet.calculate(after.plan, new_ann, periods)
  use(
    Version { plan: before.plan, employee: old_ann, sheets: old_sheets },
    Version { plan: after.plan, employee: new_ann, sheets: new_sheets },
  )
}
