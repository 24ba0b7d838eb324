// A payroll's files, which are all in one folder.
import io
import ./facts { Facts }
import ./plan { Plan }

pub data Inputs { plan: Plan, facts: Facts }

pub fn read_inputs(folder: Path) -> Inputs {
  plan_text = io.read_text("{folder}/plan.txt")
  rules = plan.parse(plan_text) catch e { fail e.at("plan.txt") }
  facts_text = io.read_text("{folder}/facts.csv")
  Inputs { plan: rules, facts: facts.parse(facts_text, rules) catch e { fail e.at("facts.csv") } }
}
