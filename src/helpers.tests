import time { Date }
import ./facts
import ./inputs { Inputs, Record }
import ./plan

pub fn date(text: Str) -> Date { Date.parse(text) else panic("that's a date") }

pub fn parse_inputs(plan_text: Str, rows: Str) -> Inputs {
  rules = plan.parse(plan_text)
  Inputs { plan: rules, facts: facts.parse("employee,date,fact,value,note\n{rows}", rules) }
}

pub fn empty_record() -> Record { Record { plan: "", rows_removed: [], rows_added: [] } }
