import ./helpers { Files, with_versions }

const rules = """
  periods monthly from 2026-01-01
  fact salary fact share fact other event bonus
  let wage = salary / 12
  amount steady = at_start(other)
  amount gross = prorate(wage) + bonus + steady
  contribution saving = gross * at_end(share) cap 1000 per year
  contribution fee = prorate(other)
  """

fn with_salary(salary: Int) -> Files {
  Files(rules, "Ann,2026-01-01,share,10%,\nAnn,2026-01-01,salary,{salary},")
}

// Lists the influences on February when Ann's salary is corrected.
fn traced(old_salary: Int, new_salary: Int) -> Text {
  found = with_versions(with_salary(old_salary), with_salary(new_salary), 2, trace)
  values = found.values.map((name, read) => "{name}:{read.sum(days => days.days())}").sorted()
  (values + found.totals.map(((name, scope)) => "{scope.name}({name})")).join(" ")
}

test "nothing influences a period that hasn't changed" { expect traced(12_000, 12_000) == "" }

test "formulas are followed through helpers, but not through amounts that are the same" {
  expect traced(12_000, 24_000) == "bonus:28 gross:28 salary:28 saving:28 share:1 wage:28"
}

test "a cap counts once it's reached" {
  expect traced(12_000, 72_000).ends_with("wage:28 earlier_this_year(saving)")
  expect traced(72_000, 84_000) == "saving:28 earlier_this_year(saving)"
}
