import ./helpers { parse_inputs }

const preamble = """
  periods monthly from 2026-11-01
  fact salary
  fact share default 3%
  event bonus
  rate boost 1 from 2026-11-01  2 from 2026-12-22
  """

// Returns Ann's `x` for November to February, or else what went wrong.
fn amounts(definitions: Str, rows: [Str] = ["2020-01-01,salary,36000"]) -> Text {
  {
    rules = plan.parse("{preamble}\n{definitions}")
    lines = rows.map(row => "Ann,{row}").join("\n")
    known = facts.parse("employee,date,fact,value\n{lines}", rules)
    ann = known.employee("Ann")
    calculate(rules, ann, rules.calendar.periods(4)).map(sheet => "{sheet.amounts["x"]}").join(" ")
  } catch e {
    e.message
  }
}

fn value_of(body: Str) -> Text { amounts("contribution x = {body}").cut(' ').0 }

test "arithmetic is exact until an amount is rounded" {
  expect value_of("1 / 3 * 3 + 2 * -4 - 1") == "-8.00"
  expect value_of("1.005") == "1.01"
  expect value_of("min(3, 1, 2) + max(10, 30, 20)") == "31.00"
  expect amounts("let third = 1 / 3 contribution x = third * 3").starts_with("1.00")
  expect amounts("amount third = 1 / 3 contribution x = third * 3").starts_with("0.99")
}

test "each comparison is right below, at and above its bound" {
  (sign, expected) =
    each(("<", "100"), ("<=", "110"), ("=", "010"), ("<>", "101"), (">=", "011"), (">", "001"))
  expect [1, 2, 3].map(n => Text(value_of("if {n} {sign} 4 / 2 then 1 else 0")[..1])).join("")
    == expected
}

test "`and` binds tighter than `or`, and what doesn't matter isn't worked out" {
  expect value_of("if 1 = 1 or 1 = 2 and 1 = 2 then 1 else 2") == "1.00"
  expect value_of("if 1 = 2 and 1 / 0 = 1 then 1 / 0 else if 1 = 1 or 1 / 0 = 1 then 2 else 3")
    == "2.00"
}

test "a partial period is prorated by the day" {
  hired_and_left = ["2026-11-21,salary,36000", "2027-02-08,salary,0"]
  expect amounts("contribution x = prorate(salary / 12)", hired_and_left)
    == "1000.00 3000.00 3000.00 750.00"

  // That's 6 of November's 21 weekdays, and 5 of February's 20.
  expect amounts("contribution x = prorate_weekdays(salary / 12)", hired_and_left)
    == "857.14 3000.00 3000.00 750.00"
  expect amounts("contribution x = prorate(salary / 360) * period_days")
    == "3000.00 3100.00 3100.00 2800.00"
}

test "a rate and a fact that change on different days are multiplied day by day" {
  rows = ["2026-11-01,salary,31", "2026-12-12,salary,310"]
  expect amounts("let daily = salary * boost contribution x = prorate(daily)", rows)
    == "31.00 311.00 620.00 620.00"
}

test "a fact has its default until its first row" {
  rows = ["2026-11-01,salary,1", "2026-12-31,share,5%"]
  expect amounts("contribution x = 100 * at_start(share)", rows) == "3.00 3.00 5.00 5.00"
  expect amounts("contribution x = 100 * at_end(share)", rows) == "3.00 5.00 5.00 5.00"
}

test "events are added up over their own period" {
  rows = ["2026-11-30,bonus,1", "2026-12-01,bonus,20", "2026-12-31,bonus,300", "9999-01-01,bonus,5"]
  expect amounts("contribution x = bonus", rows) == "1.00 320.00 0.00 0.00"
}

test "hours that were worked before a raise are paid at the old wage" {
  cy = parse_inputs(
    "periods biweekly from 2026-01-05 fact wage event hours contribution x = sum_days(wage * hours)",
    "Cy,2026-01-05,wage,20,\nCy,2026-01-06,hours,40,\nCy,2026-01-12,wage,30,",
  )

  sheets = calculate(cy.plan, cy.facts.employee("Cy"), cy.plan.calendar.periods(1))
  expect sheets[0].amounts["x"] == 800
}

test "sum_days adds up every day, and rounds nothing" {
  expect amounts("contribution x = sum_days(1 / 3) * 3") == "30.00 31.00 31.00 28.00"
  expect amounts("contribution x = sum_days(boost)") == "30.00 41.00 62.00 56.00"
  expect amounts("amount y = 2 contribution x = sum_days(y + period_days + previous(y))")
    == "960.00 1085.00 1085.00 896.00"
}

test "the innermost function decides whether an event is the day's or the period's" {
  (body, expected) = each(
    ("sum_days(min(bonus, 4))", "7.00"),
    ("sum_days(limited)", "7.00"),
    ("limited + sum_days(limited) + limited", "15.00"),
    ("sum_days(limited) + limited", "11.00"),
    ("sum_days(at_start(bonus))", "240.00"),
    ("sum_days(at_end(limited))", "120.00"),
    ("sum_days(prorate(bonus))", "240.00"),
    ("sum_days(prorate_weekdays(bonus))", "240.00"),
    ("prorate(sum_days(limited))", "7.00"),
    ("sum_days(sum_days(limited))", "210.00"),
  )

  rows = ["2026-11-01,bonus,3", "2026-11-30,bonus,5", "2026-12-01,bonus,100"]
  expect amounts("let limited = min(bonus, 4) contribution x = {body}", rows).cut(' ').0 == expected
}

test "overtime is worked out for each day" {
  cy = parse_inputs(
    """
      periods weekly from 2026-01-05 fact wage event hours
      let overtime = max(0, hours - 8)
      contribution gross = sum_days(wage * (hours + overtime / 2))
      amount thirds = sum_days(1 / 3)
      amount nested = sum_days(at_end(hours))
      amount outer = prorate(sum_days(hours * at_start(wage)))
      """,
    """
      Cy,2026-01-05,wage,20,
      Cy,2026-01-08,wage,30,
      Cy,2026-01-06,hours,10,
      Cy,2026-01-07,hours,6,
      Cy,2026-01-08,hours,9,
      Cy,2026-01-12,hours,12,
      """,
  )

  sheets = calculate(cy.plan, cy.facts.employee("Cy"), cy.plan.calendar.periods(1))
  expect sheets[0].amounts.map((_, amount) => "{amount}") == ["625.00", "2.33", "175.00", "500.00"]
}

test "a plan that has a name called sum_days means what it did" {
  definition = each(
    "fact sum_days default 2",
    "rate sum_days 2 from 2026-01-01",
    "let sum_days = 2",
    "amount sum_days = 2",
    "contribution sum_days = 2 + 0 * previous(sum_days)",
  )

  expect amounts("{definition} contribution x = at_end(sum_days * (3))") == "6.00 6.00 6.00 6.00"
  expect amounts("{definition} contribution x = sum_days(sum_days)") == "60.00 62.00 62.00 56.00"
}

test "nothing is due before the period of an employee's first row" {
  expect amounts("contribution x = 25", ["2026-12-31,salary,1"]) == "0.00 25.00 25.00 25.00"
}

test "running totals cover earlier periods, and the year's starts again" {
  expect amounts("contribution x = previous(x) + 1") == "1.00 2.00 3.00 4.00"
  expect amounts("contribution x = earlier_this_year(y) amount y = 5") == "0.00 5.00 0.00 5.00"
  expect amounts("contribution x = earlier_ever(y) amount y = 5") == "0.00 5.00 10.00 15.00"
}

test "a cap covers a period, a year or a lifetime" {
  expect amounts("contribution x = 100 cap 70 per period") == "70.00 70.00 70.00 70.00"
  expect amounts("contribution x = 100 cap 130 per year") == "100.00 30.00 100.00 30.00"
  expect amounts("contribution x = 100 cap 230 per lifetime") == "100.00 100.00 30.00 0.00"
  expect amounts("contribution x = 100 cap 130 per year cap 90 per period cap 240 per lifetime")
    == "90.00 40.00 90.00 20.00"
}

test "a cap can be dated, and rounding never exceeds it" {
  expect amounts("contribution x = 100 cap 60 * at_end(boost) per year")
    == "60.00 60.00 100.00 20.00"
  expect amounts("contribution x = 100 cap 2 / 3 per year") == "0.66 0.00 0.66 0.00"
}

test "later formulas see the capped amount, and a refund makes room" {
  rows = ["2026-11-01,bonus,500", "2026-12-01,bonus,-30", "2027-01-01,bonus,500"]
  expect amounts("amount y = bonus cap 100 per lifetime contribution x = y / 2", rows)
    == "50.00 -15.00 15.00 0.00"
}

test "what can't be worked out says for whom and when" {
  expect amounts("contribution x = 1 / (period_days - 31)")
    == "x for Ann, 2026-12-01 to 2026-12-31: the formula divides by zero"
  expect amounts("rate late 1 from 2026-11-02 contribution x = prorate(late)")
    == "x for Ann, 2026-11-01 to 2026-11-30: the rate late has no value for 2026-11-01"
  expect amounts("contribution x = 1{"0".repeat(17)}").ends_with("too large to count in cents")
  expect amounts("contribution x = 9{"0".repeat(16)}").ends_with("too large to count in cents")
}

test "a long chain of helpers neither hangs nor overflows the stack" {
  expect amounts(helper_chain(100)).starts_with("1.00")
  expect amounts(helper_chain(3000)).ends_with("nested too deeply")
}

fn helper_chain(count: Int) -> Text {
  var text = "let h0 = 1\n"
  for n in 0..count { text.add("let h{n + 1} = max(h{n}, h{n})\n") }
  text + "contribution x = h{count}"
}

// Returns the limit on recovering Ann's `x` in December, or else what went wrong.
fn december_limit(definitions: Str, rows: Str = "Ann,2020-01-01,salary,36000,") -> Text {
  {
    known = parse_inputs("{preamble}\n{definitions}", rows)
    periods = known.plan.calendar.periods(2)
    limit = recovery_limit(known.plan, known.facts.employee("Ann"), periods, "x")
    if limit is some(most) { "{most}" } else { "no limit" }
  } catch e {
    e.message
  }
}

test "a limit on recovery is rounded down, and is never negative" {
  expect december_limit("contribution x = 300 recover x / 7 per period") == "42.85"
  expect december_limit("contribution x = 300 recover 0.009 per period") == "0.00"
  expect december_limit("contribution x = 300 recover -5 per period") == "0.00"
}

test "a limit on recovery sees its own period, and its contribution after the caps" {
  expect december_limit("contribution x = 300 cap 500 per year recover x per period") == "200.00"
  expect december_limit("contribution x = 3 recover earlier_ever(x) + at_end(boost) per period")
    == "5.00"
  expect december_limit(
    "contribution x = 1 recover bonus per period",
    "Ann,2026-11-30,bonus,1,\nAnn,2026-12-31,bonus,20,\nAnn,2027-01-01,bonus,300,",
  ) == "20.00"
}

test "there's no limit without a `recover`, a contribution or a row so far" {
  expect december_limit("contribution x = 1") == "no limit"
  expect december_limit("contribution y = 1 recover 5 per period") == "no limit"

  limited = "contribution x = 1 recover 5 per period"
  expect december_limit(limited, each("", "Ann,2027-01-01,salary,1,")) == "no limit"
  expect december_limit(limited, "Ann,2026-12-31,salary,1,") == "5.00"
}

test "a limit on recovery that can't be worked out says whose it is, and stops no amount" {
  broken = "contribution x = 1 recover 1 / bonus per period"
  expect december_limit(broken)
    == "the `recover` of x for Ann, 2026-12-01 to 2026-12-31: the formula divides by zero"
  expect amounts(broken) == "1.00 1.00 1.00 1.00"
}
