// Finds the rows that the last closed run had for each of today's employees, when names.csv may
// have joined or parted names since. Only explanations depend on this, and no amount does.
import ./calendar { Period, in_order }
import ./closed_names
import ./facts { Employee, Facts }
import ./inputs { Inputs }
import ./ledger { Run }
import ./money { Money }
import ./parting { DividedRows }
import ./sheet { Sheet }

pub type Regrouping {
  was: read Inputs,
  paid: Set<Text>,                 // The names that any closed run has paid.
  formers: Map<Text, List<Text>>,  // By today's name.
  parted: Map<Text, DividedRows>,  // By the name in the last run.
}

pub fn Regrouping.new(was: Inputs, now: Facts, closed: [Run]) -> Regrouping {
  Regrouping {
    was,
    paid: closed_names.paid_in(closed),
    formers: now.names.formers(),
    parted: parting.divide_rows(was.facts, now, closed),
  }
}

// What the last run's plan and facts give for one of today's employees.
pub data Past {
  employee: Employee,
  sheets: List<Sheet>?,       // Rows that were joined or parted may no longer make sense.
  apart: List<List<Sheet>>?,  // If they were paid as several employees, the sheets of each.
}

pub fn Regrouping.past_of(self, name: Str, periods: [Period]) -> Past {
  proved require in_order(periods)

  parts = @counted(@parts_of(name, periods))
  if parts is [only] {
    return Past { employee: only.employee, sheets: only.sheets, apart: none }
  }

  employee = Employee.joined(name, parts.map(it => it.employee))
  is_paid_twice = parts.count(it => it.is_paid) > 1
  apart = if is_paid_twice { some(parts.filter_map(it => it.sheets)) } else { none }
  Past { employee, sheets: @sheets_of(employee, periods), apart }
}

// What one of the last run's employees leaves to one of today's.
type Part { employee: Employee, sheets: List<Sheet>?, is_paid: Bool }

fn Part.has_amount(self, is_wanted: fn(Str) -> Bool) -> Bool {
  @sheets is some(sheets)
    and sheets.any(it => it.amounts.any((name, amount) => amount != 0 and is_wanted(name)))
}

fn Regrouping.parts_of(self, name: Str, periods: [Period]) -> List<Part> {
  proved require in_order(periods)

  var parts = List<Part>()
  own_names = [Text(name)] + (@formers.get(name) else [])
  for old_name, names in own_names.group_by(it => Text(@was.facts.names.today(it))) {
    employee = @rows_left(old_name, name)
    if employee.first_day is none { continue }
    sheets = @sheets_of(employee, periods)
    parts.push(Part { employee, sheets, is_paid: names.any(it => @paid.has(it)) })
  }

  parts
}

// Leaves out the parts that were never paid, so that their rows are explained as late ones. A part
// that earns something was paid, if only under a name that it's now parted from.
fn Regrouping.counted(self, take parts: List<Part>) -> List<Part> {
  if parts.size <= 1 { return parts }
  paid = parts.filter(it => it.is_paid or it.has_amount(name => @was.plan.is_contribution(name)))
  if not paid.is_empty() { return paid }

  // The runs still showed one who had pay, and failing that, a former name is the older.
  [parts.last_where(it => it.has_amount(_ => true)) else parts[parts.size - 1]]
}

// Returns the rows of one of the last run's employees that belong to one of today's.
fn Regrouping.rows_left(self, old_name: Str, name: Str) -> Employee {
  divided = @parted.get(old_name) else return @was.facts.employee(old_name)
  divided.get(name) else Employee { name }
}

fn Regrouping.sheets_of(self, employee: Employee, periods: [Period]) -> List<Sheet>? {
  proved require in_order(periods)

  sheet.calculate(@was.plan, employee, periods) catch _ { none }
}

// Adds up the contributions that someone gets as several employees, in one period.
pub fn Past.total_apart(self, contributions: [Text], at: Size) -> Map<Text, Money>? {
  var totals = Map<Text, Money>()
  for sheets in try @apart {
    for name in contributions {
      totals[name] = money.add(totals.get(name) else 0, sheets[at].amounts[name])
    }
  }

  totals
}
