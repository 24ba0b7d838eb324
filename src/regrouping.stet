// Finds who each of today's employees was in the last closed run, since names.csv may have joined
// or parted names. Only explanations depend on this, and no amount does.
import ./calendar { Period, in_order }
import ./closed_names
import ./facts { Employee, Facts }
import ./inputs { Inputs }
import ./ledger { Run }
import ./parting { DividedRows }
import ./plan { Plan }
import ./sheet { Sheet }

pub type Regrouping {
  was: read Inputs,
  paid: Set<Text>,                 // The names that any closed run has paid.
  formers: Map<Text, List<Text>>,  // By today's name.
  parted: Map<Text, DividedRows>,  // By the name in the last run.
}

pub fn Regrouping.new(was: Inputs, now: Facts, closed: [Run]) -> Regrouping {
  Regrouping {
    was,
    paid: closed_names.paid_in(closed),
    formers: now.names.formers(),
    parted: parting.divide_rows(was.facts, now, closed),
  }
}

// One of the last run's employees, with just those of their rows that belong to one of today's.
pub data Predecessor {
  employee: Employee,
  sheets: List<Sheet>?,  // As `old_sheets` gives them.
  has_paid_name: Bool,   // Whether a closed run paid it under one of the names of today's employee.
}

// Returns what the last run's plan gives for some old rows. That's none if joining or parting has
// left rows that make no sense, as when a formula then divides by zero.
pub fn old_sheets(plan: Plan, employee: Employee, periods: [Period]) -> List<Sheet>? {
  proved require in_order(periods)

  sheet.calculate(plan, employee, periods) catch _ { none }
}

// Someone who's new has no predecessor, and someone whose names have been joined may have several.
// Of those, any that was never paid is left out, so that its rows are explained as late ones.
pub fn Regrouping.predecessors(self, name: Str, periods: [Period]) -> List<Predecessor> {
  proved require in_order(periods)

  found = @all_predecessors(name, periods)
  if found.size <= 1 { return found }

  // One that earns something was paid, if only under a name that it's now parted from.
  paid = found.filter(it => {
    it.has_paid_name or it.has_amount(amount => @was.plan.is_contribution(amount))
  })

  if not paid.is_empty() { return paid }

  // The runs still showed one who had pay, and failing that, a former name is the older.
  [found.last_where(it => it.has_amount(_ => true)) else found[found.size - 1]]
}

fn Regrouping.all_predecessors(self, name: Str, periods: [Period]) -> List<Predecessor> {
  proved require in_order(periods)

  var found = List<Predecessor>()
  own_names = [Text(name)] + (@formers.get(name) else [])
  for old_name, names in own_names.group_by(it => Text(@was.facts.names.today(it))) {
    employee = @rows_left(old_name, name)
    if employee.first_day is none { continue }
    sheets = old_sheets(@was.plan, employee, periods)
    found.push(Predecessor { employee, sheets, has_paid_name: names.any(it => @paid.has(it)) })
  }

  found
}

// Returns the rows of one of the last run's employees that belong to one of today's.
fn Regrouping.rows_left(self, old_name: Str, name: Str) -> Employee {
  divided = @parted.get(old_name) else return @was.facts.employee(old_name)
  divided.get(name) else Employee { name }
}

fn Predecessor.has_amount(self, is_wanted: fn(Str) -> Bool) -> Bool {
  @sheets is some(sheets)
    and sheets.any(it => it.amounts.any((name, amount) => amount != 0 and is_wanted(name)))
}
