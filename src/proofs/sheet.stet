// The steps between what one sheet does and what `calculate` claims of them all.
part of sheet

// Whether an amount's totals are those on the latest sheet, moved on by one period.
spec fn carries(before: [Sheet], name: Str, year: Int, totals: Totals) -> Bool {
  last = before.last() else return totals == Totals {}
  was = last.earlier.get(name) else return false
  this_year = if last.year == year { was.this_year.units + last.cents(name) } else { 0 }
  totals.previous.units == last.cents(name)
    and totals.this_year.units == this_year
    and totals.ever.units == was.ever.units + last.cents(name)
}

spec fn carries_totals(plan: Plan, before: [Sheet], year: Int, earlier: Map<Text, Totals>) -> Bool {
  every name, definition in plan.definitions {
    if definition.meaning is :amount(_) {
      earlier.get(name) is some(totals) and carries(before, name, year, totals)
    }
  }
}

// A new year's total starts from zero, which is its sum only because the years never go back.
proof fn totals_add_up(plan: Plan, before: [Sheet], next: Sheet) {
  require carries_totals(plan, before, next.year, next.earlier)
  require if before.last() is some(last) {
    last.has_totals_of(plan, before[..before.size - 1])
      and last.year <= next.year
      and every sheet in before { sheet.year <= last.year }
  }

  claim next.has_totals_of(plan, before)
}
