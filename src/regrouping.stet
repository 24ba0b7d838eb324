// Finds the rows that the last closed run had for each of today's employees, when names.csv may
// have joined or parted names since. Only explanations depend on this, and no amount does.
import time { Date }
import ./calendar { Period, in_order }
import ./closed_names
import ./facts { Employee, Facts }
import ./inputs { Inputs }
import ./ledger { Run }
import ./money { Money }
import ./names { Names }
import ./sheet { Sheet }
import ./timeline { Entry }

pub type Regrouping {
  was: read Inputs,
  paid: Set<Text>,                         // The names that any closed run has paid.
  formers: Map<Text, List<Text>>,          // By today's name.
  shares: Map<Text, Map<Text, Employee>>,  // By a parted employee's old name, and then today's.
}

pub fn Regrouping.new(was: Inputs, now: Facts, closed: [Run]) -> Regrouping {
  var shares = Map<Text, Map<Text, Employee>>()
  origins = origins_of_parted_rows(closed, was.facts.names, now.names)
  for name, formers in was.facts.names.formers() {
    heirs = Set.of(([name] + formers).map(it => Text(now.names.today(it))))
    if heirs.size > 1 {
      whole = was.facts.employee(name)
      shares[name] = share_out(whole, heirs.map(it => now.employee(it)), now.names, origins)
    }
  }

  Regrouping { was, paid: closed_names.paid_by(closed), formers: now.names.formers(), shares }
}

// What the last run's plan and facts give for one of today's employees.
pub data Past {
  employee: Employee,
  sheets: List<Sheet>?,       // Rows that were joined or parted may no longer make sense.
  apart: List<List<Sheet>>?,  // If they were paid as several employees, the sheets of each.
}

pub fn Regrouping.past_of(self, name: Str, periods: [Period]) -> Past {
  proved require in_order(periods)

  parts = @counted(@parts_of(name, periods))
  if parts is [only] {
    return Past { employee: only.employee, sheets: only.sheets, apart: none }
  }

  employee = Employee.joined(name, parts.map(it => it.employee))
  is_paid_twice = parts.count(it => it.is_paid) > 1
  apart = if is_paid_twice { some(parts.filter_map(it => it.sheets)) } else { none }
  Past { employee, sheets: @sheets_of(employee, periods), apart }
}

// What one of the last run's employees leaves to one of today's.
type Part { employee: Employee, sheets: List<Sheet>?, is_paid: Bool }

fn Part.has_amount(self, is_wanted: fn(Str) -> Bool) -> Bool {
  @sheets is some(sheets)
    and sheets.any(it => it.amounts.any((name, amount) => amount != 0 and is_wanted(name)))
}

fn Regrouping.parts_of(self, name: Str, periods: [Period]) -> List<Part> {
  proved require in_order(periods)

  var parts = List<Part>()
  own_names = [Text(name)] + (@formers.get(name) else [])
  for old_name, names in own_names.group_by(it => Text(@was.facts.names.today(it))) {
    employee = @rows_left(old_name, name)
    if employee.first_day is none { continue }
    sheets = @sheets_of(employee, periods)
    parts.push(Part { employee, sheets, is_paid: names.any(it => @paid.has(it)) })
  }

  parts
}

// Leaves out the parts that were never paid, so that their rows are explained as late ones. A part
// that earns something was paid, if only under a name that it's now parted from.
fn Regrouping.counted(self, take parts: List<Part>) -> List<Part> {
  if parts.size <= 1 { return parts }
  paid = parts.filter(it => it.is_paid or it.has_amount(name => @was.plan.is_contribution(name)))
  if not paid.is_empty() { return paid }

  // The runs still showed one who had pay, and failing that, a former name is the older.
  [parts.last_where(it => it.has_amount(_ => true)) else parts[parts.size - 1]]
}

// Returns the rows of one of the last run's employees that are now this heir's.
fn Regrouping.rows_left(self, old_name: Str, heir: Str) -> Employee {
  shares = @shares.get(old_name) else return @was.facts.employee(old_name)
  shares.get(heir) else Employee { name: heir }
}

fn Regrouping.sheets_of(self, employee: Employee, periods: [Period]) -> List<Sheet>? {
  proved require in_order(periods)

  sheet.calculate(@was.plan, employee, periods) catch _ { none }
}

// Adds up the contributions that someone gets as several employees, in one period.
pub fn Past.total_apart(self, contributions: [Text], at: Size) -> Map<Text, Money>? {
  var totals = Map<Text, Money>()
  for sheets in try @apart {
    for name in contributions {
      totals[name] = money.add(totals.get(name) else 0, sheets[at].amounts[name])
    }
  }

  totals
}

// A row's employee in the last run, and its fact, date and value.
type RowKey = (Text, Text, Date, Text)

// Returns the names that rows were saved under before they were joined to one they're parted from.
fn origins_of_parted_rows(closed: [Run], was: Names, now: Names) -> Map<RowKey, Text> {
  var origins = Map<RowKey, Text>()
  for run in closed {
    for row in run.inputs.rows_added {
      old_name = was.get(row.employee) else continue
      if now.today(old_name) != now.today(row.employee) {
        origins[(old_name, row.fact, row.date, row.value)] = row.employee
      }
    }
  }

  origins
}

// A run saves each row under its employee's name at the time, and not as it was written. So a row
// goes to the heir who has it today. One that's been deleted stays with the others that came from
// the same name.
fn share_out(
  whole: Employee,
  heirs: [Employee],
  names: Names,
  origins: Map<RowKey, Text>,
) -> Map<Text, Employee> {
  var by_origin = Map<Text, List<(Text, Entry)>>()
  for fact, timeline in whole.timelines {
    for entry in timeline.entries {
      origin = origins.get((whole.name, fact, entry.date, entry.figure.written)) else whole.name
      by_origin.get_or_insert(names.today(origin), []).push((fact, entry))
    }
  }

  var shares = Map<Text, Employee>()
  for origin, rows in by_origin {
    holders = rows.map(((fact, entry)) => holder_of(fact, entry, whole, heirs))
    found = holders.filter_map(it => it)
    usual = if found.has(origin) { origin } else { found.first() else origin }
    for at, (fact, entry) in rows {
      name = holders[at] else usual
      _ = shares.get_or_insert(name, Employee { name }).keep(fact, entry)
    }
  }

  shares
}

// Returns who has a row today, or else who has a new one that corrects its date or its value.
fn holder_of(fact: Str, entry: Entry, whole: Employee, heirs: [Employee]) -> Text? {
  if heirs.first_where(heir => has_row(heir, fact, entry)) is some(heir) { return heir.name }
  heirs.first_where(heir => {
    heir.timelines.get(fact) is some(timeline) and timeline.entries.any(it => {
      (it.date == entry.date or it.figure == entry.figure) and not has_row(whole, fact, it)
    })
  })?.name
}

fn has_row(employee: Employee, fact: Str, entry: Entry) -> Bool {
  employee.entry_on(fact, entry.date) is some(its)
    and its.date == entry.date
    and its.figure == entry.figure
}
