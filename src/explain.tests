import ./helpers { Files, parse_inputs, with_versions }

const rules = """
  periods monthly from 2026-01-01
  fact salary
  fact share default 10%
  event bonus
  rate limit 1000 from 2026-01-01
  amount gross = prorate(salary / 12) + bonus
  contribution saving = gross * at_end(share) cap at_end(limit) per year
  """

const hired = "Ann,2026-01-01,salary,36000,hired"

// Explains the change to a month of Ann's, where 1 is January.
fn why(month: Size, old_rows: Str, new_rows: Str, new_rules: Str = rules) -> List<Text> {
  with_versions(Files(rules, old_rows), Files(new_rules, new_rows), month, news_and_amounts)
}

test "a raise explains its own periods, and the one that its total caps" {
  raised = "{hired}\nAnn,2026-02-15,salary,42000,promoted"
  expect why(2, hired, raised) == [
    "salary is 42000, not 36000, for 2026-02-15 to 2026-02-28 (promoted)",
    "gross is 3250.00, not 3000.00",
    "saving is 325.00, not 300.00",
  ]
  expect why(4, hired, raised) == [
    "saving earlier in the year is 975.00, not 900.00, after changes from the period ending 2026-02-28",
    "saving is 25.00, not 100.00 (its cap of 1000.00 per year cuts it from 350.00)",
  ]

  // Her first row's note has nothing to do with withdrawing the raise.
  expect why(3, raised, hired)[0] == "salary is 36000, not 42000"
}

test "an event that has moved is explained at both ends" {
  before = "{hired}\nAnn,2026-01-31,bonus,50,"
  after = "{hired}\nAnn,2026-02-01,bonus,50,paid late"
  expect why(1, before, after)[0] == "bonus on 2026-01-31 is 0, not 50"
  expect why(2, before, after)[0] == "bonus on 2026-02-01 is 50, not 0 (paid late)"
}

test "only the days that a formula reads are mentioned" {
  expect why(1, hired, "{hired}\nAnn,2026-01-05,share,1%,\nAnn,2026-01-20,share,2%,")
    == ["share is 2%, not 10%, for 2026-01-31", "saving is 60.00, not 300.00"]
}

test "an employee who's entered late, or removed, is explained" {
  expect why(1, "", hired)[..2]
    == ["Ann now has facts dated in or before this period", "salary is 36000, not 0 (hired)"]
  expect why(1, hired, "")[0] == "Ann no longer has any facts dated in or before this period"
}

test "each kind of change to the plan is explained" {
  expect why(4, hired, hired, rules.replace("limit 1000", "limit 2000")) == [
    "limit is 2000, not 1000, for 2026-04-30",
    "saving is 300.00, not 100.00 (its cap no longer cuts it)",
  ]
  expect why(1, hired, hired, rules.replace("+ bonus", "+ 1"))[0]
    == "the plan says `amount gross = prorate(salary / 12) + 1`, not `amount gross = prorate(salary / 12) + bonus`"
  expect why(1, hired, hired, rules.replace("contribution saving", "contribution pension"))[0]
    == "saving is no longer in the plan"
  expect why(1, hired, hired, "{rules}\ncontribution fee = 2")
    == ["the plan now has `contribution fee = 2`"]
  expect why(4, hired, hired, rules.replace("fact salary", "year from 04-01 fact salary"))[..2] == [
    "the plan's year begins on a different day",
    "saving earlier in the year is 0.00, not 900.00",
  ]
}

test "a period's workings give its amounts and its caps" {
  known = parse_inputs(rules, hired)
  sheets = sheet.calculate(known.plan, known.facts.employee("Ann"), known.plan.calendar.periods(5))
  expect workings(known.plan, sheets[0]) == ["gross is 3000.00"]
  expect workings(known.plan, sheets[4])
    == ["gross is 3000.00", "saving is 0.00 (its cap of 1000.00 per year cuts it from 300.00)"]
}

test "a rate that now begins later is called unset" {
  later = rules
    .replace("1000 from 2026-01-01", "1000 from 2026-02-01")
    .replace("cap at_end(limit)", "cap if at_end(salary) > 0 then 100 else at_end(limit)")
  expect why(1, hired, hired, later)[0] == "limit is unset, not 1000, for 2026-01-31"
}

test "`recover` is never given as a reason" {
  limited = "{rules} recover bonus per period"
  raised = "{hired}\nAnn,2026-02-15,salary,42000,promoted"
  expect why(2, hired, raised, limited) == why(2, hired, raised)
  expect why(1, hired, hired, limited.replace("gross *", "2 * gross *"))
    == why(1, hired, hired, rules.replace("gross *", "2 * gross *"))
}
