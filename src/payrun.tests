import ./helpers { date, parse_inputs }

const rules = """
  periods monthly from 2026-01-01
  fact salary
  contribution saving = prorate(salary / 12) * 10% cap 1000 per year
  """

const hired = "Ann,2026-01-01,salary,36000,"

fn next_run(plan_text: Str, rows: Str, closed: [Run]) -> Run {
  prepare(parse_inputs(plan_text, rows), closed)
}

fn closed_runs(count: Int) -> List<Run> {
  var closed = List<Run>()
  for _ in 0..count { closed.push(next_run(rules, hired, closed)) }
  closed
}

fn Run.summary(self) -> Text {
  @postings.map(it => "{it.account.period_end.month}:{it.amount}").sorted().join(" ")
}

test "with no news, a run pays only its own period" {
  expect closed_runs(5).map(run => run.summary())
    == ["1:300.00", "2:300.00", "3:300.00", "4:100.00", ""]
}

test "a backdated raise adjusts its own periods, and the one where the cap was reached" {
  raised = "{hired}\nAnn,2026-02-15,salary,42000,"
  var closed = closed_runs(4)
  closed.push(next_run(rules, raised, closed))
  expect closed[4].summary() == "2:25.00 3:50.00 4:-75.00"
  expect next_run(rules, raised, closed).summary() == ""
}

test "withdrawing a correction reverses its adjustments" {
  var closed = closed_runs(1)
  closed.push(next_run(rules, "Ann,2026-01-01,salary,48000,", closed))
  expect closed[1].summary() == "1:100.00 2:400.00"
  expect next_run(rules, hired, closed).summary() == "1:-100.00 2:-100.00 3:300.00"
}

test "an employee whose rows are all removed is reversed" {
  expect next_run(rules, "", closed_runs(2)).summary() == "1:-300.00 2:-300.00"
}

test "a change to the plan is a correction too" {
  expect next_run(rules.replace("10%", "11%"), hired, closed_runs(1)).summary()
    == "1:30.00 2:330.00"
}

test "the closed runs have to be the plan's periods, with none missing" {
  closed = closed_runs(3)
  expect next_run(rules.replace("monthly", "weekly"), hired, closed) fails Problem { .. }
  expect next_run(rules, hired, closed[1..]) fails Problem { .. }
  expect next_run(rules, hired, [closed[0], closed[2]]) fails Problem { .. }
}

test "a closed run that's been edited is refused, and not adjusted" {
  var closed = closed_runs(2)
  match each("amount", "period", "plan") {
    "amount" => closed[0].postings[0].amount = 200
    "period" => closed[0].postings[0].account.period_end = date("2026-03-31")
    else => closed[1].inputs.plan = ""
  }

  expect next_run(rules, "Ann,2026-01-01,salary,48000,", closed) fails Problem { .. }
}

test "a closed run can't have paid for a later period" {
  var closed = closed_runs(1)
  closed[0].postings.push(closed_runs(2)[1].postings[0])
  expect next_run(rules, hired, closed) fails Problem { .. }
}
