// The reasons that are given once names.csv has joined or parted names.
import time { Date }
import ./figures { figures_of }
import ./helpers { Files, closed_runs, date, last_run }
import ./ledger { Run }
import ./payrun

const rules = """
  periods monthly from 2026-01-01
  fact salary
  fact share default 3%
  event bonus
  contribution saving = (prorate(salary / 12) + bonus) * at_end(share) cap 2000 per year
  """

const flat_rules = """
  periods monthly from 2026-01-01
  fact salary
  contribution saving = prorate(salary / 12) * 10% cap 1000 per year
  """

const parted = "names.csv no longer joins two names that the last run counted as one employee"
const ann_twice = "Ann Lee was paid as more than one employee"
const ben_twice = "Ben was paid as more than one employee"

const hired = "Ann,2026-01-01,salary,36000,"

const ann_and_ben: List<Text> = [
  "Ann,2026-01-01,salary,120000,", "Ann,2026-01-01,share,10%,", "Ben,2026-01-02,salary,48000,",
]

const married = files(ann_and_ben, ["Ann Lee,Ann"])

fn files(rows: [Text], names: [Text] = []) -> Files {
  Files(rules, rows.join("\n"), names.join("\n"))
}

// Each adjustment's reasons, by its employee and the last day of its period.
fn reasons_in(run: Run) -> Map<(Text, Date), List<Text>> {
  notes = run.notes.filter(note => note.period_end != run.period.last)
  Map.of(notes, note => ((note.employee, note.period_end), note.lines))
}

// The same, without the last line, which gives the saving.
fn causes(run: Run) -> Map<(Text, Date), List<Text>> {
  var found = reasons_in(run)
  for _, edit lines in found {
    expect lines.pop() is some(last) and last.starts_with("saving is ")
  }

  found
}

// The causes of the adjustments to January, by employee.
fn for_january(run: Run) -> List<(Text, List<Text>)> {
  causes(run)
    .filter_map(((name, day), lines) => if day.month == 1 { some((name, lines)) } else { none })
}

// Closes January with the old rows and no names, and returns February's run, which joins Ann's.
fn once_joined(plan_text: Str, old_rows: Str, new_rows: Str) -> Run {
  last_run([Files(plan_text, old_rows), Files(plan_text, new_rows, "Ann Lee,Ann")])
}

type Who = ann | ben | cy
type Kind = salary | share | bonus

// Two people's rows never have the same date or value, so that any of them can be joined.
type Fact { who: Who, kind: Kind, is_february: Bool }
type Rows = Set<Fact> where it.size <= 6

fn Fact.row(self, days_later: Int = 0, raise: Int = 0) -> Text {
  month = if @is_february { 2 } else { 1 }
  size = 4 * (1 + Int(@who)) + 2 * month + raise + 10 * Int(@who)
  value = if @kind is :share { "{size}%" } else { "{size}000" }
  "{@who.name},2026-0{month}-{(1 + Int(@who) + days_later).zero_pad(2)},{@kind.name},{value},"
}

// Today's name for each former one. Nobody has rows under `dee`.
type Name = ann | ben | cy | dee
type Called = Map<Name, Name>

fn name_rows(called: Called) -> List<Text> {
  called
    .filter((_, today) => not called.has(today))
    .map((former, today) => "{today.name},{former.name}")
}

type Edit = add | correct | move | delete

fn edited(facts: Rows, target: Fact, change: Edit) -> List<Text> {
  others = facts.keys().filter(it => it != target).map(it => it.row())
  match change {
    :add => facts.keys().map(it => it.row()) + [target.row(days_later: 10, raise: 1)]
    _ if not facts.has(target) => others
    :correct => others + [target.row(raise: 1)]
    :move => others + [target.row(days_later: 10)]
    :delete => others
  }
}

// Returns the rows of names.csv that are left.
fn without(names: [Text], dropped: Set<Name>) -> List<Text> {
  names.filter(row => not dropped.any(former => row.ends_with(",{former.name}")))
}

// Anyone may have either of two rows, and be called by anyone else's name.
type Month { salaries: Map<(Who, Bool), u8>, called: Map<Who, Who> }
type Months = List<Month> where it.size <= 6

fn Month.files(self) -> Files {
  rows = @salaries.map(((who, is_late), salary) => {
    "{who.name},2026-0{if is_late { 2 } else { 1 }}-0{Int(who) + 1},salary,{Int(salary) * 400},"
  })

  // A row that repeats a former name would be refused.
  joined = @called.filter((_, today) => not @called.has(today))
  Files(
    "{flat_rules} recover 40 per period",
    rows.join("\n"),
    joined.map((former, today) => "{today.name},{former.name}").join("\n"),
  )
}

test "if rows only leave names.csv, that's the one cause of every adjustment" (
  facts: Rows,
  called: Called,
  dropped: Set<Name>,
  is_joined_at_first: Bool,
) {
  rows = facts.keys().map(it => it.row())
  joined = name_rows(called)
  first = if is_joined_at_first { files(rows, joined) } else { files(rows) }
  closed = closed_runs([first, files(rows, joined)])
  for _, lines in causes(files(rows, without(joined, dropped)).next_run(closed)) {
    expect lines == [parted]
  }
}

test "a late fact that comes with a parting is explained as if the names had always been apart" (
  facts: Rows,
  called: Called,
  dropped: Set<Name>,
  target: Fact,
  is_joined_at_first: Bool,
) {
  change = each(Edit.all)
  rows = facts.keys().map(it => it.row())
  corrected = edited(facts, target, change)
  joined = name_rows(called)
  apart = without(joined, dropped)

  // Nothing says whose a deleted row was, if every run saved it under the joined name.
  first = if is_joined_at_first and change is not :delete { joined } else { apart }
  closed = closed_runs([files(rows, first), files(rows, joined)])
  from_parting = causes(files(rows, apart).next_run(closed))
  from_facts = causes(last_run([files(rows, apart); 2] + [files(corrected, apart)]))
  for key, lines in causes(files(corrected, apart).next_run(closed)) {
    opening: List<Text> = if from_parting.has(key) { [parted] } else { [] }
    expect lines == opening + (from_facts.get(key) else [])
  }
}

test "a row that's moved to another employee gives the parting as a reason only where it matters" {
  moved = files(ann_and_ben, ["Ben,Ann"])
  expect for_january(last_run([married, moved])) == [("Ben", [parted]), ("Ann Lee", [parted])]

  // Here January was paid before she was Ann Lee, so both of Ben's names have been paid.
  run = last_run([files(ann_and_ben), married, moved])
  expect for_january(run) == [("Ben", [ben_twice])]
  expect causes(run)[("Ben", date("2026-02-28"))] == [parted, ben_twice]
}

test "parting a name that was never used isn't a reason, even for a row that's deleted" {
  closed = closed_runs([files(ann_and_ben, [each("Ann,Anne", "Ann Lee,Ann")])])
  rows = [ann_and_ben[0], ann_and_ben[2]]
  expect for_january(files(rows, ["Ann Lee,Ann"]).next_run(closed))
    == [("Ann Lee", ["share is 3%, not 10%, for 2026-01-31"])]
}

test "a row that's deleted in a parting is put down to the name that has the others" {
  expect for_january(last_run([married, files([ann_and_ben[0], ann_and_ben[2]])]))
    == [("Ann", [parted, "share is 3%, not 10%, for 2026-01-31"]), ("Ann Lee", [parted])]
}

test "old rows that make no sense once they're parted don't stop the run" {
  by_parts = "periods monthly from 2026-01-01 fact a fact b contribution saving = at_end(a / b)"
  rows = "Ann,2026-01-01,a,6,\nBen,2026-01-01,b,2,"
  closed = closed_runs([Files(by_parts, rows, "Ben,Ann")])
  run = Files(by_parts, "{rows}\nAnn,2026-01-02,b,3,").next_run(closed)
  expect for_january(run) == [("Ann", [parted]), ("Ben", [parted])]
}

test "a late fact that changes no amount isn't given as a reason beside a parting" {
  expect for_january(last_run([married, files(ann_and_ben + ["Ann Lee,2026-01-05,share,1%,"])]))
    == [("Ann", [parted]), ("Ann Lee", [parted])]
}

test "a row that's taken out of names.csv makes two employees again, and says so" {
  apart = Files(flat_rules, "{hired}\nBen,2026-01-02,salary,0,")
  closed = closed_runs([apart, Files { ..apart, names: "Ben,Ann" }, apart])
  expect ledger.paid_by(closed, Map()).filter((_, paid) => paid != 0)
    == ledger.paid_by(closed_runs([Files(flat_rules, hired); 3]), Map())
  expect reasons_in(closed[2]).any((_, lines) => lines[0] == parted)
}

test "someone who was paid as two employees is told so, along with any late fact" {
  twice = "{hired}\nAnn Lee,2026-01-01,salary,36000,"
  expect reasons_in(once_joined(flat_rules, twice, hired)).values()
    == [[ann_twice, "saving is 300.00, not 600.00"]]
  expect reasons_in(once_joined(flat_rules, twice, "Ann,2026-01-01,salary,240000,")).values() == [
    [
      ann_twice,
      "salary is 240000, not 36000",
      "saving is 1000.00, not 600.00 (its cap of 1000.00 per year cuts it from 2000.00)",
    ],
  ]
}

test "two names aren't given as a reason if joining them changes nothing" {
  with_bonus = "periods monthly from 2026-01-01 fact salary event bonus contribution saving = prorate(salary) + bonus"
  (other, paid) = each(("Ann Lee,2026-01-09,bonus,5,", 5), ("Ann Lee,2026-02-01,salary,7,", 0))
  rows = "{hired}\n{other}"
  expect reasons_in(once_joined(with_bonus, rows, rows)).values() == []
  expect reasons_in(once_joined(with_bonus, rows, rows.replace("36000", "48000"))).values()
    == [["salary is 48000, not 36000", "saving is {48000 + paid}.00, not {36000 + paid}.00"]]
}

test "old rows that make no sense as one employee's don't stop the run" {
  by_parts = "periods monthly from 2026-01-01 event a contribution saving = 6 / a"
  rows = "Ann,2026-01-01,a,2,\nAnn Lee,2026-01-02,a,-2,"
  february = "Ann,2026-02-01,a,1,"
  expect reasons_in(once_joined(by_parts, rows, "Ann,2026-01-01,a,2,\n{february}")).values()
    == [[ann_twice, "saving is 3.00, not 0.00"]]
}

test "only someone who was paid under two names is said to have been, and other rows are late" (
  facts: Rows,
  called: Called,
) {
  rows = facts.keys().map(it => it.row())
  joined = name_rows(called)
  closed = closed_runs([files(rows); 2])
  paid = Set.of(closed.flat_map(run => run.postings).map(it => it.account.employee))

  // In this payroll, the rows of the names that weren't paid arrive with names.csv.
  in_time = facts.keys().filter(it => paid.has(it.who.name)).map(it => it.row())
  if_late = causes(last_run([files(in_time); 2] + [files(rows, joined)]))
  for (name, period_end), lines in causes(files(rows, joined).next_run(closed)) {
    its_names = paid.filter(it => it == name or joined.has("{name},{it}"))
    expect lines == if_late[(name, period_end)] and not lines.is_empty() and not lines.has(parted)
    if lines.has("{name} was paid as more than one employee") { expect its_names.size > 1 }
  }
}

test "if neither name was paid, it's the rows of the one without pay that are late" {
  (earner, other) = each(("Ann", "Ann Lee"), ("Ann Lee", "Ann"))
  with_gross = """
    periods monthly from 2026-01-01 fact salary fact share
    amount gross = prorate(salary / 12) contribution saving = gross * at_end(share)
    """
  rows = "{earner},2026-01-01,salary,12000,\n{other},2026-01-01,share,8%,"
  closed = closed_runs([Files(with_gross, rows)])
  expect for_january(Files(with_gross, rows, "Ann Lee,Ann").next_run(closed))
    == [("Ann Lee", ["share is 8%, not 0, for 2026-01-31"])]
}

test "someone who was paid under two names is still told so, and a third name's row is late" {
  rows = ann_and_ben + ["Cy,2026-01-03,share,8%,"]
  expect for_january(last_run([files(rows), files(rows, ["Ben,Ann", "Ben,Cy"])]))
    == [("Ben", [ben_twice, "share is 8%, not 10%, for 2026-01-31"])]
}

test "however names are joined and parted, what was due adds up, and adjustments say why" (
  months: Months,
) {
  var closed = List<Run>()
  for month in months {
    now = month.files().inputs()
    run = payrun.prepare(now, closed)
    closed.push(run)

    var sent = Map<Text, Int>(), earned = Map<Text, Int>()
    for earlier in closed {
      for debtor, figures in figures_of(earlier) {
        sent.get_or_insert(now.facts.names.today(debtor.employee), 0) += figures.due().units
      }
    }

    for debtor, owed in run.owed_after { sent.get_or_insert(debtor.employee, 0) -= owed.units }
    for account, amount in payrun.from_the_start(now, now.plan.calendar.periods(closed.size)).due {
      earned.get_or_insert(account.employee, 0) += amount.units
    }

    expect sent.filter((_, cents) => cents != 0) == earned
    expect payrun.prepare(now, closed).adjustments() == []
    for posting in run.adjustments() {
      account = posting.account
      lines = reasons_in(run)[(account.employee, account.period_end)]
      total = ledger.paid_by(closed, now.facts.names)[account]
      expect lines.size >= 2
      expect lines[lines.size - 1].starts_with("saving is {total}, not {total - posting.amount}")
    }
  }
}
