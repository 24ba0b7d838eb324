// The steps between what one sheet does and what `calculate` claims of them all.
part of sheet

// Whether an amount's totals are those on the latest sheet, moved on by one period.
spec fn carries(before: [Sheet], name: Str, year: Int, totals: Totals) -> Bool {
  last = before.last() else return totals == Totals {}
  was = last.earlier.get(name) else return false
  this_year = if last.year == year { was.this_year.units + last.cents(name) } else { 0 }
  totals.previous.units == last.cents(name)
    and totals.this_year.units == this_year
    and totals.ever.units == was.ever.units + last.cents(name)
}

spec fn carries_totals(plan: Plan, before: [Sheet], year: Int, earlier: Map<Text, Totals>) -> Bool {
  every name, definition in plan.definitions {
    if definition.meaning is :amount(_) {
      earlier.get(name) is some(totals) and carries(before, name, year, totals)
    }
  }
}

// A new year's total starts from zero, which is its sum only because the years never go back.
proof fn totals_add_up(plan: Plan, before: [Sheet], next: Sheet) {
  require carries_totals(plan, before, next.year, next.earlier)
  require if before.last() is some(last) {
    last.has_totals_of(plan, before[..before.size - 1])
      and last.year <= next.year
      and every sheet in before { sheet.year <= last.year }
  }

  claim next.has_totals_of(plan, before)
}

// Whether an amount is what its caps allow, going by the sheet's own running totals.
spec fn Sheet.is_filled(self, plan: Plan, name: Str, amount: Amount) -> Bool {
  if not @is_on_payroll { return @cents(name) == 0 }
  totals = @earlier.get(name) else Totals {}
  @obeys_caps(plan, name, amount, totals.this_year.units, totals.ever.units)
}

spec fn Sheet.is_limit_for(self, plan: Plan, name: Str, rule: Cap, limit: Limit) -> Bool {
  totals = @earlier.get(name) else Totals {}
  limit.used.units == used_in(rule.span, totals.this_year.units, totals.ever.units)
    and if plain_value(plan, @period, rule.limit, @period.last) is some(value) {
      value.rounds_down_to(limit.most)
    }
}

proof fn stays_under(plan: Plan, sheets: [Sheet], name: Text, rule: Cap, most: Money) {
  require has_fixed_cap(plan, name, rule, most)
  require every at, sheet in sheets { sheet.is_capped_after(plan, sheets[..at]) }
  claim is_under(sheets, name, rule.span, most)
  decreases sheets.size

  if sheets.last() is some(last) {
    before = sheets[..sheets.size - 1]
    stays_under(plan, before, name, rule, most)
    prove last.is_capped_after(plan, before)
    prove last.cents(name) <= 0
      or used_in(rule.span, cents_in_year(before, name, last.year), cents_ever(before, name))
          + last.cents(name)
        <= most.units
  }
}

proof fn sheets_agree(
  plan: Plan,
  employee: Employee,
  periods: [Period],
  first: [Sheet],
  second: [Sheet],
  count: Int,
) {
  require 0 <= count <= first.size <= second.size <= periods.size
  require every at, sheet in first { sheet.follows(plan, employee, first[..at], periods[at]) }
  require every at, sheet in second { sheet.follows(plan, employee, second[..at], periods[at]) }
  claim identical(first[..count], second[..count])
  decreases count

  if count > 0 {
    at = count - 1
    sheets_agree(plan, employee, periods, first, second, at)
  }
}
