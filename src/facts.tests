import ./helpers { date }

fn read(text: Str) -> Facts {
  rules = "periods monthly from 2026-01-01 fact salary event bonus contribution saving = bonus"
  parse(text, plan.parse(rules))
}

// These rows begin on line 2.
pub fn complaint(rows: Str) -> Text {
  _ = read("employee,date,fact,value\n{rows}") catch e { return e.message }
  "it was accepted"
}

test "a spreadsheet's export is read" {
  facts = read(
    "\u{feff}Date, Employee,Fact,Value,Note,Team\r\n"
      + "2026-03-01,\"Ng, Zoë\",salary, 66000 ,\"raise,\nat last\",Sales\r\n"
      + ",,,,,\r\n"
      + "2019-05-01,\"Ng,  Zoë\",salary,60000,,\r\n"
      + "2026-03-01,Ann,bonus,-5.50,,\r\n"
  )

  expect facts.employees.map((_, employee) => employee.name) == ["Ng, Zoë", "Ann"]
  expect facts.employee("Ng, Zoë").first_day == date("2019-05-01")
  expect facts.employee("ann").first_day is none
  expect facts.rows[0].value == "66000"
  expect facts.rows[0].note == "raise, at last"
}

test "a row that can't be used is refused, with its line" {
  expect complaint(",2026-01-01,salary,1") == "line 2: the employee is missing"
  expect complaint("Ann,1/2/26,salary,1") == "line 2: `1/2/26` isn't a date such as 2026-01-31"
  expect complaint("Ann,2026-01-01,wage,1") == "line 2: the plan has no fact or event called `wage`"
  expect complaint("Ann,2026-01-01,saving,1").ends_with("no fact or event called `saving`")
  expect complaint("Ann,2026-01-01,salary,") == "line 2: `` isn't a number such as 1200, 0.5 or 6%"
  expect complaint("Ann,2026-01-01,salary,60,000").starts_with("line 2: ")
  expect complaint("Ann,2025-12-31,bonus,1")
    == "line 2: this bonus is before the first period, which begins on 2026-01-01"
}

test "a row that's pasted twice, or under another spelling, is refused" {
  expect complaint("Ann,2026-01-01,bonus,1\nAnn,2026-01-01,bonus,1")
    == "line 3: Ann already has a row for bonus on 2026-01-01, so change that one"
  expect complaint("Ann,2026-01-01,bonus,1\nANN,2026-01-02,bonus,1")
    == "line 3: `ANN` is spelled `Ann` in an earlier row"
}

// Taking an empty file for "no employees" would reverse every contribution.
expect read(each("", "Ann,2026-01-01,salary,1")) fails Problem { message }
  and message == "the first row has to name the columns employee, date, fact and value"

test "the end of 60,000 isn't taken for a note" {
  value = each("60,000", "60,000.50")
  expect read("employee,date,fact,value,note\nAnn,2026-01-01,salary,{value}") fails Problem { .. }
  expect read("employee,date,fact,value,note\nAnn,2026-01-01,salary,60,401(k)").rows.size == 1
}

test "nor is it taken for a column of another name, or for a note with a space after it" {
  (column, value) = each(("notes", "204,000"), ("note", "204,000 "))
  expect read("employee,date,fact,value,{column}\nAnn,2026-01-01,salary,{value}") fails Problem {
    ..,
  }
}

// The row is typed by hand, and stops after its value. So if there are as many spare columns as the
// value has commas, it has the right number of cells.
test "a value with a comma is never read as its first part, whatever the columns" {
  spare = each("", ",note", ", Note", ",notes", ",team", ",", ",note,team", ",team,note", ",,")
  sign = each("", "-")
  value = each("1,000", "204,000", "60,000.50", "1,200,000", "1,20,000", "6,5%", "12,50", "60, 000")
  space = each("", " ", "\t")
  expect read(
    "employee,date,fact,value{spare}\nAnn,2026-01-01,salary,{space}{sign}{value}{space}"
  ) fails Problem { .. }
}

test "a value that may have a comma is refused with the way to say that it hasn't" {
  expect read("employee,date,fact,value,team\nAnn,2026-01-01,bonus,40,12") fails Problem { message }
    and message
      == "line 2: `40,12` looks like one value with a comma in it. If it's two cells, write 40.0"
}

test "a number in the next column is fine if the two can't be one value" {
  column = each("note", "team")
  (value, next) = each(("189000", "5%"), ("40.0", "12"), ("6%", "7"), ("500", "4711"), ("5", "-1"))
  expect read(
    "employee,date,fact,value,{column}\nAnn,2026-01-01,salary,{value},{next}"
  ).rows[0].value == value
  expect read("employee,date,fact,value,team\nAnn,2026-01-01,salary,60000,101").rows.size == 1
}

test "a list is spaced as the facts are, and its blank lines are counted but ignored" {
  expect parse_roster("\u{feff}Ben\r\n\r\n \t\u{a0}\n  Ng, \t Zoë\u{a0}\nBen\n  Ann ")
      .entry_list()
      .map(entry => (entry.key, entry.value))
    == [("Ben", 1), ("Ng, Zoë", 4), ("Ann", 6)]
  expect parse_roster(each("Ann\nBen\rCy\n", "Ann\nBen\r")) fails Problem { message }
    and message == "line 2: a CR isn't followed by an LF"
}

// These rows begin on line 2.
fn read_renamed(name_rows: Str, rows: Str, roster: Roster? = none) -> Facts {
  rules = plan.parse("periods monthly from 2026-01-01 fact salary contribution saving = 1")
  renamed = names.parse("employee,formerly\n{name_rows}").names
  parse("employee,date,fact,value\n{rows}", rules, roster, renamed)
}

test "rows under any of someone's names are theirs, under today's" {
  (today, former) = each(("Ann Lee", "Ann"), ("McCoy", "Mccoy"))
  rows = "{each(today, former)},2026-01-01,salary,1\n{each(today, former)},2026-02-01,salary,2"
  facts = read_renamed("{today},{former}", rows)
  expect facts.employees.map((_, employee) => employee.name) == [today]
  expect facts.employee(today).timelines["salary"].entries.size == 2
}

test "a row isn't counted twice for being under two names" {
  rows = "Ann Lee,2026-01-01,salary,1\nAnn,2026-01-01,salary,1"
  expect read_renamed("Ann Lee,Ann", rows) fails Problem { message }
    and message == "line 3: Ann Lee already has a row for salary on 2026-01-01, so change that one"
}

test "a name that only looks like one in names.csv isn't a new employee" {
  name = each("ANN", "Ann\u{200b}", "ann lee", "Ann\u{a0}Lee")
  expect read_renamed("Ann Lee,Ann", "{name},2026-01-01,salary,1") fails Problem { message }
    and message.starts_with("line 2: `{name}` looks like a name in names.csv")
}

test "a list has today's name alone, whichever the rows have" {
  rows = "{each("Ann", "Ann Lee")},2026-01-01,salary,1"
  facts = read_renamed("Ann Lee,Ann", rows, parse_roster("Ann Lee"))
  facts.check_has_everyone(parse_roster("Ann Lee"))
  expect read_renamed("Ann Lee,Ann", rows, parse_roster("Ann")) fails Problem { message }
    and message == "line 2: `Ann Lee` isn't in employees.txt"
  expect facts.check_has_everyone(parse_roster("Ann Lee\nAnn")) fails Problem { message }
    and message == "line 2: `Ann` has no rows in facts.csv, since names.csv gives them to `Ann Lee`"
}
