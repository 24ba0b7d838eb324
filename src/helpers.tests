import time { Date }
import ./facts
import ./inputs { Inputs, Record }
import ./names
import ./plan

pub fn date(text: Str) -> Date { Date.parse(text) else panic("that's a date") }

pub fn parse_inputs(plan_text: Str, rows: Str, name_rows: Str = "") -> Inputs {
  rules = plan.parse(plan_text)
  renamed = names.parse("employee,formerly\n{name_rows}")
  known = facts.parse("employee,date,fact,value,note\n{rows}", rules, names: renamed)
  Inputs { plan: rules, facts: known }
}

pub fn empty_record() -> Record { Record { plan: "", rows_removed: [], rows_added: [] } }
