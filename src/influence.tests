import ./helpers { parse_inputs }

const rules = """
  periods monthly from 2026-01-01
  fact salary fact share fact other event bonus
  let wage = salary / 12
  amount steady = at_start(other)
  amount gross = prorate(wage) + bonus + steady
  contribution saving = gross * at_end(share) cap 1000 per year
  contribution fee = prorate(other)
  """

// Lists the influences on February when Ann's salary is corrected.
fn traced(old_salary: Int, new_salary: Int) -> Text {
  before = parse_inputs(rules, "Ann,2026-01-01,share,10%,\nAnn,2026-01-01,salary,{old_salary},")
  after = parse_inputs(rules, "Ann,2026-01-01,share,10%,\nAnn,2026-01-01,salary,{new_salary},")
  old_ann = before.facts.employee("Ann")
  new_ann = after.facts.employee("Ann")
  periods = before.plan.calendar.periods(2)
  old_sheets = sheet.calculate(before.plan, old_ann, periods)
  new_sheets = sheet.calculate(after.plan, new_ann, periods)
  found = trace(
    Version { plan: before.plan, employee: old_ann, sheets: old_sheets },
    Version { plan: after.plan, employee: new_ann, sheets: new_sheets },
  )

  values = found.values.map((name, read) => "{name}:{read.sum(days => days.days())}").sorted()
  (values + found.totals.map(((name, scope)) => "{scope.name}({name})")).join(" ")
}

test "nothing influences a period that hasn't changed" { expect traced(12_000, 12_000) == "" }

test "formulas are followed through helpers, but not through amounts that are the same" {
  expect traced(12_000, 24_000) == "bonus:28 gross:28 salary:28 saving:28 share:1 wage:28"
}

test "a cap counts once it's reached" {
  expect traced(12_000, 72_000).ends_with("wage:28 earlier_this_year(saving)")
  expect traced(72_000, 84_000) == "saving:28 earlier_this_year(saving)"
}
