// What's known about each employee, as read from the clerk's spreadsheet.
import csv
import time { Date }
import unicode
import ./calendar { Period }
import ./names { Names }
import ./plan { Plan }
import ./problem { Problem }
import ./spelling
import ./spreadsheet { cell, with_plain_spacing }
import ./timeline { Entry, Figure, Timeline }

pub data Row { employee: Text, date: Date, fact: Text, value: Text, note: Text }

pub data Employee {
  name: Text,
  first_day: Date? = none,                 // The earliest date in their rows.
  timelines: Map<Text, Timeline> = Map(),  // By the name of the fact or event.
}

pub fn Employee.has_rows_by(self, day: Date) -> Bool { @first_day is some(first) and first <= day }

// Returns the row for a fact that's in force on a day.
pub fn Employee.entry_on(self, fact: Str, day: Date) -> read Entry? {
  (try @timelines.get(fact)).on(day)
}

pub fn Employee.entries_during(self, fact: Str, period: Period) -> [Entry] {
  if @timelines.get(fact) is some(timeline) { timeline.during(period) } else { [] }
}

// Returns false, and adds nothing, if there's already a row for that fact and date.
pub fn Employee.keep(edit self, fact: Str, take entry: Entry) -> Bool {
  date = entry.date
  if not @timelines.get_or_insert(fact, Timeline.new()).add(entry) { return false }
  if not @has_rows_by(date) { @first_day = date }
  true
}

// Returns one employee with the rows of all these, for facts from before names.csv joined them. If
// two have a row for the same fact and date, the first's is kept.
pub fn Employee.joined(name: Str, parts: [Employee]) -> Employee {
  var joined = Employee { name }
  for part in parts {
    for fact, timeline in part.timelines {
      for entry in timeline.entries { _ = joined.keep(fact, entry) }
    }
  }

  joined
}

// Each row and employee is kept under today's name.
pub type Facts {
  pub readonly names: Names,
  pub readonly rows: List<Row> = [],
  pub readonly employees: Map<Text, Employee> = Map(),  // By `unicode.name_key`.
}
  // No employee is there twice.
  claim every key, employee in @employees { key == unicode.name_key(employee.name) }

  // Nor is anyone there by a former name.
  claim every _, employee in @employees { @names.today(employee.name) == employee.name }

  // Everyone who has a row is there, and is on the payroll from that row's date.
  claim every row in @rows {
    @employees.get(unicode.name_key(row.employee)) is some(employee)
      and employee.name == row.employee
      and employee.has_rows_by(row.date)
  }

pub fn Facts.new(take names: Names) -> Facts { Facts { names } }

// The names in employees.txt, each with the first line that it's on.
pub type Roster = Map<Text, Int>

pub fn parse_roster(text: Str) -> Roster {
  var roster = Roster()
  for at, line in text.lines() {
    // facts.csv is refused for this too. As a space, it would join two names into one.
    if line.has('\r') {
      fail Problem("a CR isn't followed by an LF").at("line {at + 1}")
    }

    name = with_plain_spacing(line)
    if not name.is_empty() and not roster.has(name) { roster[name] = at + 1 }
  }

  roster
}

pub fn parse(text: Str, plan: Plan, roster: Roster? = none, names: Names = Map()) -> Facts {
  claim if succeeds { result.names == names }

  // Nobody who isn't listed becomes an employee.
  claim if succeeds and roster is some(listed) {
    every _, employee in result.employees { listed.has(employee.name) }
  }

  var facts = Facts.new(names), spellings = names.spellings()
  var reader = spreadsheet.reader(text, ["employee", "date", "fact", "value"])
  while spreadsheet.next_row(edit reader) {
    invariant if roster is some(listed) {
      every _, employee in facts.employees { listed.has(employee.name) }
    }

    {
      row = read_row(reader)
      name = names.today(row.employee)
      if roster is some(listed) { check_listed(name, listed) }
      facts.add(row, plan)

      // This isn't in `Facts.add`, since it mustn't apply to the rows of a closed run.
      spellings.add(row.employee, name, reader.line)
    } catch e {
      fail e.at("line {reader.line}")
    }
  }

  facts
}

fn read_row(reader: csv.Reader) -> Row {
  check_for_comma(reader)

  date = cell(reader, "date")
  Row {
    employee: cell(reader, "employee"),
    date: Date.parse(date) else fail Problem("`{date}` isn't a date such as 2026-01-31"),
    fact: cell(reader, "fact"),
    value: cell(reader, "value"),
    note: cell(reader, "note"),
  }
}

// If a hand-typed row has no comma for its last column, 60,000 has the right number of cells, and
// would be read as 60.
fn check_for_comma(reader: csv.Reader) {
  note = cell(reader, "note")
  before_point = note.cut('.').0
  if before_point.size == 3 and is_digit_group(before_point) {
    fail Problem("the value seems to have a comma in it, since the note is only three digits")
  }

  value = cell(reader, "value")
  column = reader.names.find("value") else panic("the first row has been checked")
  next = unicode.trim(reader.row.get(column + 1) else return)
  if is_digit_group(value.trim_prefix("-")) and is_digit_group(next.trim_suffix("%").cut('.').0) {
    fail Problem(
      "`{value},{next}` looks like one value with a comma in it. If it's two cells, write {value}.0"
    )
  }
}

fn is_digit_group(text: Str) -> Bool { 1 <= text.size <= 3 and text.bytes.all(b => b.is_digit()) }

// A row with no name is left for `Facts.add` to refuse.
fn check_listed(name: Str, roster: Roster) {
  if not name.is_empty() and not roster.has(name) {
    fail Problem("`{name}` isn't in employees.txt")
  }
}

// A row that would be ignored or counted twice is refused, since either would misstate someone's
// pay.
pub fn Facts.add(edit self, written: Row, plan: Plan) {
  claim if succeeds {
    @rows == old @rows + [Row { ..written, employee: @names.today(written.employee) }]
  }

  row = Row { ..written, employee: @names.today(written.employee) }
  if row.employee.is_empty() { fail Problem("the employee is missing") }
  check_fact(row, plan)
  figure = Figure.parse(row.value)
    else fail Problem("`{row.value}` isn't a number such as 1200, 0.5 or 6%")

  edit employee =
    @employees.get_or_insert(unicode.name_key(row.employee), Employee { name: row.employee })

  spelling.check_case(row.employee, employee.name)

  if not employee.keep(row.fact, Entry { date: row.date, figure, note: row.note }) {
    fail Problem(
      "{row.employee} already has a row for {row.fact} on {row.date}, so change that one"
    )
  }

  @rows.push(row)
}

fn check_fact(row: Row, plan: Plan) {
  match plan.definitions.get(row.fact)?.meaning {
    some(:fact(_)) => {}
    some(:event) => if row.date < plan.calendar.first_day {
      fail Problem(
        "this {row.fact} is before the first period, which begins on {plan.calendar.first_day}"
      )
    }
    else => fail Problem("the plan has no fact or event called `{row.fact}`")
  }
}

// Someone who isn't in the facts has no rows.
pub fn Facts.employee(self, name: Str) -> Employee {
  if @employees.get(unicode.name_key(name)) is some(known) and known.name == name { return known }
  Employee { name }
}

pub fn Facts.check_has_everyone(self, roster: Roster) {
  claim succeeds == every name, _ in roster { @employee(name).first_day is not none }

  for name, line in roster {
    if @employee(name).first_day is none {
      today = @names.today(name)
      why = if today == name { "" } else { ", since names.csv gives them to `{today}`" }
      fail Problem("`{name}` has no rows in facts.csv{why}").at("line {line}")
    }
  }
}
