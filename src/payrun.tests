import ./facts
import ./helpers { Files, closed_runs, date, parse_inputs }

const rules = """
  periods monthly from 2026-01-01
  fact salary
  contribution saving = prorate(salary / 12) * 10% cap 1000 per year
  """

const hired = "Ann,2026-01-01,salary,36000,"
const no_news = Files(rules, hired)

fn Run.summary(self) -> Text {
  @postings.map(it => "{it.account.period_end.month}:{it.amount}").sorted().join(" ")
}

test "with no news, a run pays only its own period" {
  expect closed_runs([no_news; 5]).map(run => run.summary())
    == ["1:300.00", "2:300.00", "3:300.00", "4:100.00", ""]
}

test "a backdated raise adjusts its own periods, and the one where the cap was reached" {
  raised = Files(rules, "{hired}\nAnn,2026-02-15,salary,42000,")
  closed = closed_runs([no_news; 4] + [raised])
  expect closed[4].summary() == "2:25.00 3:50.00 4:-75.00"
  expect raised.next_run(closed).summary() == ""
}

test "sorting the rows, or rewording a number, a note or the plan, is no news" {
  rows = [hired, "Ann,2026-02-15,salary,42000,raise", "Ben,2026-01-20,salary,50000,"]
  closed = closed_runs([Files(rules, rows.join("\n")); 3])

  reworded = rows.reversed().join("\n").replace("000,", "_000.0,checked ")
  run = Files(rules.replace("10%", "(1 / 10)  # a tenth\n"), reworded).next_run(closed)
  expect run.summary() == "4:25.00 4:5.37"  // What their caps have left, and no adjustment.
}

test "withdrawing a correction reverses its adjustments" {
  closed = closed_runs([no_news, Files(rules, "Ann,2026-01-01,salary,48000,")])
  expect closed[1].summary() == "1:100.00 2:400.00"
  expect no_news.next_run(closed).summary() == "1:-100.00 2:-100.00 3:300.00"
}

test "an employee whose rows are all removed is reversed" {
  expect Files(rules, "").next_run(closed_runs([no_news; 2])).summary() == "1:-300.00 2:-300.00"
}

test "a look-alike name that's in a closed run can still be reversed" {
  var both = parse_inputs(rules, hired)
  both.facts.add(facts.Row { ..both.facts.rows[0], employee: "Ann\u{200b}" }, both.plan)
  expect no_news.next_run([prepare(both, [])]).summary() == "1:-300.00 2:300.00"
}

test "a cap that a closed run's comment swallowed is applied once the plan is mended" {
  swallowed = plan.parse_saved(rules.replace(" cap 1000", " # a tenth\r cap 100"))
  closed = [prepare(Inputs { ..parse_inputs(rules, hired), plan: swallowed }, [])]
  check_none_missing(closed)
  expect Files(rules.replace("1000", "100"), hired).next_run(closed).summary() == "1:-200.00"
}

test "a change to the plan is a correction too" {
  expect Files(rules.replace("10%", "11%"), hired).next_run(closed_runs([no_news])).summary()
    == "1:30.00 2:330.00"
}

test "the closed runs have to be the plan's periods, with none missing" {
  closed = closed_runs([no_news; 3])
  expect Files(rules.replace("monthly", "weekly"), hired).next_run(closed) fails Problem { .. }
  expect no_news.next_run(closed[1..]) fails Problem { .. }
  expect no_news.next_run([closed[0], closed[2]]) fails Problem { .. }
}

test "a closed run that's been edited is refused, and not adjusted" {
  var closed = closed_runs([no_news; 2])
  match each("amount", "period", "day", "deletion", "plan") {
    "amount" => closed[0].postings[0].amount = 200
    "period" => closed[0].postings[0].account.period_end = date("2026-03-31")
    "day" => closed[0].postings.push(Posting {
      account: Account { employee: "Ann", period_end: date("2026-01-30"), contribution: "saving" },
      amount: 1,
    })
    "deletion" => closed[0].postings.clear()
    else => closed[1].inputs.plan = ""
  }

  expect Files(rules, "Ann,2026-01-01,salary,48000,").next_run(closed) fails Problem { .. }
}

test "a closed run that's been edited to the corrected amount is refused too" {
  var closed = closed_runs([no_news])
  closed[0].postings[0].amount = 400
  expect Files(rules, "Ann,2026-01-01,salary,48000,").next_run(closed) fails Problem { .. }
}

test "a closed run can't have paid for a later period" {
  var closed = closed_runs([no_news])
  closed[0].postings.push(closed_runs([no_news; 2])[1].postings[0])
  expect no_news.next_run(closed) fails Problem { .. }
}

// With these, a name can change its kind, its formula or its cap between two runs, or be left out.
table Meaning  | text: Str {
  missing      | ""
  fact         | "fact @ default 2"
  event        | "event @"
  rate         | "rate @ 3 from 2026-01-01 4 from 2026-02-10"
  helper       | "let @ = salary / 7"
  amount       | "amount @ = prorate(salary) / 100"
  contribution | "contribution @ = prorate(salary) / 100"
  capped       | "contribution @ = 400 cap 500 per year"
  growing      | "contribution @ = previous(@) + earlier_ever(last) / 10 + 1"
}

fn Meaning.is_dated(self) -> Bool { self is :fact | :rate }

type Draft { a: Meaning, b: Meaning, has_late_year: Bool }

fn Draft.text(self) -> Text {
  var text = "periods monthly from 2026-01-01 {if @has_late_year { "year from 02-01" } else { "" }}"
  text.add(" fact salary {@a.text.replace("@", "a")} {@b.text.replace("@", "b")}")
  text.add(" contribution last = earlier_this_year(last) / 2")
  if @a is not :missing { text.add(" + prorate(a)") }
  if @b is not :missing { text.add(" + at_start(b)") }
  text
}

test "however the plan is rewritten, each adjustment has a cause" (before: Draft, after: Draft) {
  closed = closed_runs([Files(before.text(), hired); 3])
  run = Files(after.text(), hired).next_run(closed)
  for posting in run.postings {
    period_end = posting.account.period_end
    if period_end == run.period.last { continue }
    note = run.notes.first_where(it => it.period_end == period_end) else panic("there's no note")
    var causes: List<Text> = ["the plan", "earlier", "period before"]
    if before.a.is_dated() and after.a.is_dated() { causes.push("a is ") }
    if before.b.is_dated() and after.b.is_dated() { causes.push("b is ") }
    expect note.lines.any(line => causes.any(cause => line.contains(cause)))
    expect note.lines.any(line => line.contains(posting.account.contribution))
  }
}

const example_plan: Str = embed "../example/plan.txt"

// Changes one byte of a text, or cuts the text off there.
fn damage(text: Str, position: u16, new_byte: u8?) -> Text {
  var bytes = copy text.bytes
  at = Int(position) % bytes.size
  if new_byte is some(byte) { bytes[at] = byte } else { bytes.truncate(at) }
  bytes.utf8_lossy()
}

test "damaged input is worked out or refused, and never panics" (position: u16, new_byte: u8?) {
  rows =
    "Ann,2026-01-01,salary,180000,\nAnn,2026-01-10,share,6%,\"a, b\"\nAnn,2026-01-20,bonus,1.5,"
  closed = closed_runs([Files(example_plan, rows)])
  _ = Files(damage(example_plan, position, new_byte), rows).next_run(closed) catch Problem(_) {}
  _ = Files(example_plan, damage(rows, position, new_byte)).next_run(closed) catch Problem(_) {}
}

test "a change of name needs no adjustment, and the cap still counts what was paid" {
  rows = each(hired, hired.replace("Ann", "Ann Lee"))
  var closed = closed_runs([no_news, no_news, Files(rules, rows, "Ann Lee,Ann")])
  expect closed[2].summary() == "3:300.00" and closed[2].postings[0].account.employee == "Ann Lee"

  (name_rows, name) = each(
    ("Ann Lee,Ann", "Ann Lee"),
    ("Ann Cole,Ann\nAnn Cole,Ann Lee", "Ann Cole"),
    ("Ann,Ann Lee", "Ann"),
  )
  closed.push(Files(rules, rows, name_rows).next_run(closed))
  expect closed[3].summary() == "4:100.00" and closed[3].postings[0].account.employee == name
  expect Files(rules, rows, name_rows).next_run(closed).summary() == ""
}

test "a late fact that comes with a change of name is the only reason given" {
  run = Files(rules, "Ann Lee,2026-01-01,salary,48000,", "Ann Lee,Ann")
    .next_run(closed_runs([no_news]))
  expect run.summary() == "1:100.00 2:400.00"
  expect run.notes.map(note => (note.employee, note.lines))
    == [("Ann Lee", ["salary is 48000, not 36000", "saving is 400.00, not 300.00"])]
}

test "a name can still be changed after a run has reversed it and paid the new one" {
  rows = hired.replace("Ann", "Ann Lee")
  closed = closed_runs([no_news, no_news, Files(rules, rows)])
  expect closed[2].summary() == "1:-300.00 1:300.00 2:-300.00 2:300.00 3:300.00"
  expect Files(rules, rows, "Ann Lee,Ann").next_run(closed).summary() == "4:100.00"
}

test "a change of name doesn't hide an edit to a closed run" {
  var closed = closed_runs([no_news, Files(rules, hired, "Ann Lee,Ann")])
  match each("amount", "employee", "names") {
    "amount" => closed[0].postings[0].amount = 200
    "employee" => closed[0].postings[0].account.employee = "Ann Cole"
    else => closed[1].inputs.names = Map()
  }

  expect Files(rules, hired, "Ann,Ann Lee\nAnn,Ann Cole").next_run(closed) fails Problem { message }
    and message.starts_with("a file in closed/ has been altered")
}
