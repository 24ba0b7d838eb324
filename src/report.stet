// Lays out a pay run, or an employee's history, for the clerk, and a pay run for the provider.
import printf
import time { Date }
import unicode
import ./figures { Figures, figures_of }
import ./ledger { Debtor, Note, Posting, Run, owed_by }
import ./money { Money }
import ./names { Names }
import ./problem { Problem }

pub type Status = preview | closed

// A table with a label and then a column for each contribution, and lines of text between its rows.
type Page { contributions: List<Text>, lines: List<Line> = [] }
type Line = row(List<Text>) | text(Text)

// A run's figures, in the order that they're given in.
type Grid { employees: List<Text>, contributions: List<Text>, figures: Map<Debtor, Figures> }

fn Grid.new(run: Run) -> Grid {
  figures = figures_of(run)
  var employees = Set.of(run.notes.map(note => note.employee)), contributions = run.contributions
  for debtor, _ in figures {
    employees.add(debtor.employee)

    // A contribution that's been taken out of the plan still needs a column when it's taken back.
    contributions.push_unique(debtor.contribution)
  }

  Grid { employees: employees.keys().sorted(), contributions, figures }
}

fn Grid.row(self, employee: Str) -> List<Figures> {
  @contributions.map(
    contribution => @figures.get(Debtor { employee, contribution }) else Figures {}
  )
}

pub fn of_run(run: Run, status: Status) -> Text {
  grid = Grid(run)
  var page = Page { contributions: grid.contributions }
  page.add_text(match status {
    :preview => "Pay run for {run.period} (preview, not closed)"
    :closed => "Pay run for {run.period} (closed)"
  })

  postings = run.postings.group_by(posting => posting.account.employee)
  notes = run.notes.group_by(note => note.employee)
  var totals = grid.contributions.map(_ => Figures {})
  for employee in grid.employees {
    figures = grid.row(employee)
    page.add_employee(
      employee,
      run.period.last,
      figures,
      postings.get(employee) else [],
      notes.get(employee) else [],
    )
    for column, its in figures { totals[column] = totals[column].plus(its) }
  }

  page.add_heading("All employees")
  page.add_amounts("This period", totals.map(it => it.this_period))
  page.add_changes("Adjustments", totals.map(it => it.adjustments))
  page.add_debts(totals)
  page.add_due(totals)
  page.text()
}

pub fn as_csv(run: Run) -> Text {
  grid = Grid(run)
  var text = "period_end,employee,contribution,this_period,adjustments,owed_before,owed_after,due\n"
  for employee in grid.employees {
    for column, it in grid.row(employee) {
      if it == Figures {} { continue }
      text.add("{run.period.last},{csv_cell(employee)},{csv_cell(grid.contributions[column])},")
      text.add("{it.this_period},{it.adjustments},{it.owed_before},{it.owed_after},{it.due()}\n")
    }
  }

  text
}

// A name has no line break. The csv library would also quote one that starts with a byte-order
// mark.
fn csv_cell(name: Str) -> Text {
  if name.has(',') or name.has('"') { "\"{name.replace("\"", "\"\"")}\"" } else { name }
}

// Lists what the closed runs have paid for an employee, by the period that it was paid for. It
// goes by the names that the last of them was closed with.
pub fn of_history(closed: [Run], any_name: Str) -> Text {
  names: Names = closed.last()?.inputs.names else Map()
  employee = names.today(any_name)
  var page = Page { contributions: [] }

  // By the period that was paid for, and then by the run that paid.
  var paid = Map<Date, Map<Date, List<Posting>>>()
  for run in closed {
    for contribution in run.contributions { page.contributions.push_unique(contribution) }
    for posting in run.postings {
      if names.today(posting.account.employee) != employee { continue }
      page.contributions.push_unique(posting.account.contribution)
      paid
        .get_or_insert(posting.account.period_end, Map())
        .get_or_insert(run.period.last, [])
        .push(posting)
    }
  }

  if paid.is_empty() {
    fail Problem("no closed run has a contribution for `{any_name}`")
  }

  page.add_text("Closed contributions for {printf.replace_control_chars(employee)}")

  var everything = List<Posting>()
  for period_end in paid.keys().sorted() {
    page.add_period_history(period_end, paid[period_end])
    everything += paid[period_end].values().flat_map(postings => postings)
  }

  page.add_heading("All periods")
  totals = page.sums(everything)
  page.add_amounts("Total", totals)

  debts = ledger.still_owed(closed)
  owed = page.contributions.map(contribution => owed_by(debts, Debtor { employee, contribution }))
  if owed.any(it => it != 0) {
    page.add_amounts("Still owed", owed)
    page.add_amounts(
      "Paid so far",
      List.filled_by(owed.size, at => money.add(totals[at], owed[at])),
    )
  }

  page.text()
}

fn Page.add_period_history(edit self, period_end: Date, by_run: Map<Date, List<Posting>>) {
  @add_heading("Period ending {period_end}")
  @add_amounts("Original", @sums(by_run.get(period_end) else []))

  later_runs = by_run.keys().filter(run_end => run_end != period_end)
  for run_end in later_runs {
    @add_changes("Adjusted in the run ending {run_end}", @sums(by_run[run_end]))
  }

  if not later_runs.is_empty() {
    @add_amounts("Total", @sums(by_run.values().flat_map(postings => postings)))
  }
}

fn Page.add_employee(
  edit self,
  employee: Str,
  current: Date,
  figures: [Figures],
  postings: [Posting],
  notes: [Note],
) {
  @add_heading(employee)
  @add_amounts("This period", figures.map(it => it.this_period))
  @add_notes(notes, current)

  by_period = postings.group_by(posting => posting.account.period_end)
  earlier = by_period.keys().filter(period_end => period_end != current).sorted()
  for period_end in earlier {
    @add_changes("Adjustment for period ending {period_end}", @sums(by_period[period_end]))
    @add_notes(notes, period_end)
  }

  @add_debts(figures)
  for column, its in figures {
    // Something is only left once all that the limit allows has been taken back.
    if its.owed_after != 0 {
      @add_note("{@contributions[column]} is recovered at up to {its.taken_back()} in this run")
    }
  }

  if not earlier.is_empty() or figures.any(it => it.has_debt()) { @add_due(figures) }
}

fn Page.add_debts(edit self, figures: [Figures]) {
  if not figures.any(it => it.has_debt()) { return }
  @add_changes("Owed from earlier runs", figures.map(it => money.subtract(0, it.owed_before)))
  @add_changes("Left for later runs", figures.map(it => it.owed_after))
}

fn Page.add_due(edit self, figures: [Figures]) {
  @add_amounts("Due in this run", figures.map(it => it.due()))
}

fn Page.add_notes(edit self, notes: [Note], period_end: Date) {
  note = notes.first_where(it => it.period_end == period_end) else return
  for line in note.lines { @add_note(line) }
}

fn Page.add_note(edit self, line: Str) { @add_text("    - {printf.replace_control_chars(line)}") }

fn Page.add_text(edit self, take text: Text) { @lines.push(:text(text)) }

fn Page.add_heading(edit self, title: Str) {
  @add_text("")
  @lines.push(:row([Text(title)] + @contributions))
}

fn Page.add_amounts(edit self, label: Str, amounts: [Money]) {
  @lines.push(:row(["  {label}"] + amounts.map(it => "{it}")))
}

fn Page.add_changes(edit self, label: Str, amounts: [Money]) {
  @lines.push(:row(["  {label}"] + amounts.map(it => if it > 0 { "+{it}" } else { "{it}" })))
}

fn Page.sums(self, postings: [Posting]) -> List<Money> {
  var sums = List.filled(@contributions.size, Money(0))
  for posting in postings {
    column = @contributions.find(posting.account.contribution) else panic("each has a column")
    sums[column] = money.add(sums[column], posting.amount)
  }

  sums
}

fn Page.text(self) -> Text {
  rows = @lines.map(line => if line is :row(cells) { cells } else { List<Text>() })
  alignments: List<unicode.Align> = [:left]
  table = unicode.format_table(rows, alignments + @contributions.map(_ => unicode.Align.right))

  var text = ""
  for at, aligned in table.lines() {
    text.add(if @lines[at] is :text(line) { line } else { aligned })
    text.add("\n")
  }

  text
}
