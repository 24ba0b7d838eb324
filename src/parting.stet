// When names.csv no longer joins two names, one of the last run's employees is several of today's.
// This divides that employee's old rows among them. A closed run doesn't keep the name that a row
// was written with, so it's a best guess, and only explanations depend on it.
import time { Date }
import ./facts { Employee, Facts }
import ./ledger { Run }
import ./names { Names }
import ./timeline { Entry }

// One old employee's rows, by the name of the employee whose they are today.
pub type DividedRows = Map<Text, Employee>

// Divides the rows of each employee in `was` who has been parted, and returns those by their old
// name.
pub fn divide_rows(was: Facts, now: Facts, closed: [Run]) -> Map<Text, DividedRows> {
  var divided = Map<Text, DividedRows>()
  earlier_names = names_before_joining(closed, was.names, now.names)
  for old_name, formers in was.names.formers() {
    names_today = Set.of(([old_name] + formers).map(it => Text(now.names.today(it))))
    if names_today.size > 1 {
      owners = names_today.map(it => now.employee(it))
      divided[old_name] = divide(was.employee(old_name), owners, now.names, earlier_names)
    }
  }

  divided
}

// A row's employee in the last run, and its fact, date and value.
type RowKey = (Text, Text, Date, Text)

// Returns the name that a row was saved under before it was joined to one that it's now parted
// from, for each row that has such a name.
fn names_before_joining(closed: [Run], was: Names, now: Names) -> Map<RowKey, Text> {
  var earlier_names = Map<RowKey, Text>()
  for run in closed {
    for row in run.inputs.rows_added {
      old_name = was.get(row.employee) else continue
      if now.today(old_name) != now.today(row.employee) {
        earlier_names[(old_name, row.fact, row.date, row.value)] = row.employee
      }
    }
  }

  earlier_names
}

// Each row goes to whichever of these owners has it today. One that's been deleted stays with the
// others that were saved under the same name.
fn divide(
  joined: Employee,
  owners: [Employee],
  names: Names,
  earlier_names: Map<RowKey, Text>,
) -> DividedRows {
  var by_saved_name = Map<Text, List<(Text, Entry)>>()
  for fact, timeline in joined.timelines {
    for entry in timeline.entries {
      key = (joined.name, fact, entry.date, entry.figure.written)
      saved_name = names.today(earlier_names.get(key) else joined.name)
      by_saved_name.get_or_insert(saved_name, []).push((fact, entry))
    }
  }

  var divided = DividedRows()
  for saved_name, rows in by_saved_name {
    row_owners = rows.map(((fact, entry)) => owner_of(fact, entry, joined, owners))
    found = row_owners.filter_map(it => it)
    if_deleted = if found.has(saved_name) { saved_name } else { found.first() else saved_name }
    for at, (fact, entry) in rows {
      name = row_owners[at] else if_deleted
      _ = divided.get_or_insert(name, Employee { name }).keep(fact, entry)
    }
  }

  divided
}

// Returns who has a row today, or else who has a new one that corrects its date or its value.
fn owner_of(fact: Str, entry: Entry, joined: Employee, owners: [Employee]) -> Text? {
  if owners.first_where(it => has_row(it, fact, entry)) is some(owner) { return owner.name }
  owners.first_where(owner => {
    owner.timelines.get(fact) is some(timeline) and timeline.entries.any(it => {
      (it.date == entry.date or it.figure == entry.figure) and not has_row(joined, fact, it)
    })
  })?.name
}

fn has_row(employee: Employee, fact: Str, entry: Entry) -> Bool {
  employee.entry_on(fact, entry.date) is some(its)
    and its.date == entry.date
    and its.figure == entry.figure
}
