// What `calculate` promises about its sheets. Only claims use any of this.
part of sheet

// For claims, which can then tell whether `calculate` returned.
pub fn calculated(plan: Plan, employee: Employee, periods: [Period]) -> List<Sheet>? {
  proved require in_order(periods)

  calculate(plan, employee, periods) catch _ { none }
}

fn following(plan: Plan, employee: Employee, before: [Sheet], period: Period) -> Sheet? {
  next_sheet(plan, employee, before, period) catch _ { none }
}

spec fn Sheet.follows(
  self,
  plan: Plan,
  employee: Employee,
  before: [Sheet],
  period: Period,
) -> Bool {
  following(plan, employee, before, period) is some(sheet) and identical(self, sheet)
}

spec fn Sheet.is_for(self, plan: Plan, employee: Employee, period: Period) -> Bool {
  @period == period
    and @year == plan.calendar.year_of(period)
    and @is_on_payroll == employee.has_rows_by(period.last)
}

pub spec fn Sheet.cents(self, name: Str) -> Int {
  if @amounts.get(name) is some(amount) { amount.units } else { 0 }
}

spec fn cents_ever(sheets: [Sheet], name: Str) -> Int { sheets.sum(sheet => sheet.cents(name)) }

spec fn cents_in_year(sheets: [Sheet], name: Str, year: Int) -> Int {
  sheets.sum(sheet => if sheet.year == year { sheet.cents(name) } else { 0 })
}

// Whether a sheet's running totals are what the amounts on the sheets before it add up to.
spec fn Sheet.has_totals_of(self, plan: Plan, before: [Sheet]) -> Bool {
  every name, definition in plan.definitions {
    if definition.meaning is :amount(_) {
      @earlier.get(name) is some(totals)
        and totals.previous.units
          == (if before.last() is some(last) { last.cents(name) } else { 0 })
        and totals.this_year.units == cents_in_year(before, name, @year)
        and totals.ever.units == cents_ever(before, name)
    }
  }
}

// Whether an amount is what its caps allow, after earlier periods that came to these totals.
spec fn Sheet.obeys_caps(
  self,
  plan: Plan,
  name: Str,
  amount: Amount,
  this_year: Int,
  ever: Int,
) -> Bool {
  uncapped = @uncapped.get(name) else return false
  if uncapped.limits.size != amount.caps.size { return false }

  cents = @cents(name)
  wanted = uncapped.wanted.units
  is_within = every k, rule in amount.caps {
    used_in(rule.span, this_year, ever) + cents <= uncapped.limits[k].units
  }

  is_full = any k, rule in amount.caps {
    used_in(rule.span, this_year, ever) + cents >= uncapped.limits[k].units
  }

  are_as_written = every k, rule in amount.caps {
    if plain_value(plan, @period, rule.limit, @period.last) is some(limit) {
      limit.rounds_down_to(uncapped.limits[k])
    }
  }

  is_rounded = if plain_value(plan, @period, amount.formula, @period.last) is some(value) {
    value.rounds_to(uncapped.wanted)
  }

  is_rounded
    and min(wanted, 0) <= cents <= wanted
    and (cents <= 0 or is_within)
    and (cents == wanted or is_full)
    and are_as_written
}

spec fn used_in(span: Span, this_year: Int, ever: Int) -> Int {
  match span {
    :period => 0
    :year => this_year
    :lifetime => ever
  }
}

// The value of a formula that's just a number, or a rate on a period's first or last day.
spec fn plain_value(plan: Plan, period: Period, body: Formula, day: Date) -> Fraction? {
  match body {
    :number(number) => number
    :name(name) => rate_on(plan, name, day)
    :sample(:at_start, inner) => plain_value(plan, period, inner, period.first)
    :sample(:at_end, inner) => plain_value(plan, period, inner, period.last)
    else => none
  }
}

spec fn rate_on(plan: Plan, name: Str, day: Date) -> Fraction? {
  some(:rate(steps)) = plan.definitions.get(name)?.meaning else return none
  steps.on(day)?.figure.value
}

// Whether each of a sheet's amounts is what its caps allow, after the sheets before it.
spec fn Sheet.is_capped_after(self, plan: Plan, before: [Sheet]) -> Bool {
  every name, definition in plan.definitions {
    if definition.meaning is :amount(amount) {
      if @is_on_payroll {
        @obeys_caps(
          plan,
          name,
          amount,
          cents_in_year(before, name, @year),
          cents_ever(before, name),
        )
      } else {
        @cents(name) == 0
      }
    }
  }
}

// However the facts go up and down, an employee's total for a period, for a year or for their
// lifetime is never over a cap that's a fixed number.
pub proof fn fixed_cap_is_never_passed(
  plan: Plan,
  employee: Employee,
  periods: [Period],
  name: Text,
  rule: Cap,
  most: Money,
) {
  require in_order(periods)
  require has_fixed_cap(plan, name, rule, most)
  claim if calculate(plan, employee, periods) returns sheets {
    is_under(sheets, name, rule.span, most)
  }

  if calculate(plan, employee, periods) returns sheets {
    stays_under(plan, sheets, name, rule, most)
  }
}

spec fn is_under(sheets: [Sheet], name: Str, span: Span, most: Money) -> Bool {
  match span {
    :period => every sheet in sheets { sheet.cents(name) <= most.units }
    :year => every year: Int { cents_in_year(sheets, name, year) <= most.units }
    :lifetime => cents_ever(sheets, name) <= most.units
  }
}

spec fn has_fixed_cap(plan: Plan, name: Str, rule: Cap, most: Money) -> Bool {
  plan.definitions.get(name)?.meaning is some(:amount(amount))
    and amount.caps.has(rule)
    and rule.limit is :number(limit)
    and limit.rounds_down_to(most)
    and most >= 0
}

// Adding periods leaves the earlier periods' sheets as they were.
pub proof fn later_periods_change_nothing(
  plan: Plan,
  employee: Employee,
  periods: [Period],
  more: [Period],
) {
  require in_order(periods), in_order(more), periods.is_prefix_of(more)
  claim if calculated(plan, employee, periods) is some(first)
      and calculated(plan, employee, more) is some(second) {
    identical(first, second[..periods.size])
  }

  if calculated(plan, employee, periods) is some(first)
      and calculated(plan, employee, more) is some(second) {
    sheets_agree(plan, employee, more, first, second, first.size)
  }
}
