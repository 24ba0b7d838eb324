// Works out a plan's amounts for one employee, period by period. Nothing here knows what was paid,
// so the answer is always what the facts would have given from the start.
part sheet_rules, proofs/sheet

import time { Date }
import ./calendar { Period, in_order }
import ./cap { Limit, Span }
import ./facts { Employee }
import ./formula { Formula, Operator, Sampling, Scope }
import ./fraction { Fraction }
import ./money { Money }
import ./plan { Amount, Cap, Plan }
import ./problem { Problem }
import ./timeline { Entry, Figure }

// One employee's workings for one period. Its maps go by the names of the plan's amounts.
pub data Sheet {
  period: Period,
  year: Int,
  is_on_payroll: Bool,
  earlier: Map<Text, Totals>,
  amounts: Map<Text, Money> = Map(),
  cuts: Map<Text, Cut> = Map(),
  uncapped: ProofOnly<SpecMap<Text, Uncapped>> = proof_only(SpecMap()),
}

// What an amount's formula came to, and what each of its caps' formulas did.
pub spec data Uncapped { wanted: Money, limits: List<Money> }

// What an amount would have been, and the cap that held it back.
pub data Cut { wanted: Money, limit: Limit }

// What an amount came to before a period.
pub data Totals { previous: Money = 0, this_year: Money = 0, ever: Money = 0 }

pub fn Totals.over(self, scope: Scope) -> Money {
  match scope {
    :previous => @previous
    :earlier_this_year => @this_year
    :earlier_ever => @ever
  }
}

// Returns the totals for the next period, after one in which the amount was `latest`.
fn Totals.advanced(self, latest: Money, is_new_year: Bool) -> Totals {
  Totals {
    previous: latest,
    this_year: if is_new_year { 0 } else { money.add(@this_year, latest) },
    ever: money.add(@ever, latest),
  }
}

// Returns a sheet for each period. The periods have to be the plan's, from its first.
pub fn calculate(plan: Plan, employee: Employee, periods: [Period]) -> List<Sheet> {
  proved require in_order(periods)
  claim if succeeds { result.size == periods.size }
  claim if succeeds {
    every at, sheet in result {
      sheet.is_for(plan, employee, periods[at])
        and sheet.has_totals_of(plan, result[..at])
        and sheet.is_capped_after(plan, result[..at])
    }
  }

  // A sheet depends on its own period and the sheets before it, and on nothing later.
  claim if succeeds {
    every at, sheet in result { sheet.follows(plan, employee, result[..at], periods[at]) }
  }

  var sheets = List<Sheet>()
  for done, period in periods {
    invariant sheets.size == done
    invariant every at, sheet in sheets { sheet.follows(plan, employee, sheets[..at], periods[at]) }

    sheet = next_sheet(plan, employee, sheets, period)

    // The year's total starts again whenever the year differs, so no year may come back.
    proof calendar.years_are_in_order(plan.calendar, periods)
    proof totals_add_up(plan, sheets, sheet)
    sheets.push(sheet)
  }

  sheets
}

fn next_sheet(plan: Plan, employee: Employee, before: [Sheet], period: Period) -> Sheet {
  claim if succeeds { result.is_for(plan, employee, period) }

  claim if succeeds { carries_totals(plan, before, result.year, result.earlier) }
  claim if succeeds {
    every name, definition in plan.definitions {
      if definition.meaning is :amount(amount) { result.is_filled(plan, name, amount) }
    }
  }

  year = plan.calendar.year_of(period)
  earlier = totals_after(plan, before, year) catch e { fail e.at("{employee.name}, {period}") }
  is_on_payroll = employee.has_rows_by(period.last)
  var work = Work { plan, employee, sheet: Sheet { period, year, is_on_payroll, earlier } }
  work.fill()
  take work.sheet
}

// Returns the running totals for the period that follows these sheets.
fn totals_after(plan: Plan, before: [Sheet], year: Int) -> Map<Text, Totals> {
  claim if succeeds { carries_totals(plan, before, year, result) }

  var totals = Map<Text, Totals>()
  for name, definition in plan.definitions {
    if definition.meaning is not :amount(_) { continue }
    totals[name] = if before.last() is some(last) {
      last.earlier[name].advanced(last.amounts[name], last.year != year)
    } else {
      Totals {}
    }
  }

  totals
}

// Returns the most of a debt that the run for the last of these periods may take back, or none if
// there's no limit.
pub fn recovery_limit(plan: Plan, employee: Employee, periods: [Period], name: Str) -> Money? {
  proved require in_order(periods) and not periods.is_empty()
  spec last = periods[periods.size - 1]
  spec written = plan.definitions.get(name)?.recovery
  claim if succeeds {
    (result is none) == (written is none or not employee.has_rows_by(last.last))
  }

  claim if succeeds and result is some(most) { most >= 0 }
  claim if succeeds and result is some(most) and written is some(body) {
    if plain_value(plan, last, body, last.last) is some(value) {
      if value.top.value() < 0 { most == 0 } else { value.rounds_down_to(most) }
    }
  }

  limit = try plan.definitions.get(name)?.recovery
  period = periods[periods.size - 1]
  if not employee.has_rows_by(period.last) { return none }

  var work = Work { plan, employee, sheet: calculate(plan, employee, periods)[periods.size - 1] }
  most = work.for_period(limit).cent_below() catch e {
    fail e.at("the `recover` of {name} for {employee.name}, {period}")
  }

  max(most, 0)
}

// Returns a fact's or a rate's value on a day. That's none before a rate's first date.
pub fn figure_on(plan: Plan, employee: Employee, name: Str, day: Date) -> read Figure? {
  match plan.definitions[name].meaning {
    :fact(default) => if employee.entry_on(name, day) is some(entry) {
      entry.figure
    } else {
      default
    }
    :rate(steps) => (try steps.on(day)).figure
    :event | :helper(_) | :amount(_) => panic("only facts and rates have figures")
  }
}

// Returns a rate's steps, or the employee's rows for a fact or an event, that are dated in a
// period.
pub fn entries_during(plan: Plan, employee: Employee, name: Str, period: Period) -> [Entry] {
  if plan.definitions[name].meaning is :rate(steps) { return steps.during(period) }
  employee.entries_during(name, period)
}

// Which of an event's rows a formula sees.
type Events = whole_period | that_day

// A sheet that's being filled in.
type Work {
  plan: read Plan,
  employee: read Employee,
  sheet: Sheet,
  helpers: Map<(Text, Date, Events), Fraction> = Map(),  // So that none is worked out twice.
}

fn Work.fill(edit self) {
  claim if succeeds {
    every name, definition in @plan.definitions {
      if definition.meaning is :amount(amount) { @sheet.is_filled(@plan, name, amount) }
    }
  }

  for name, definition in @plan.definitions {
    invariant every done, its in @plan.definitions {
      if not _rest.has(done) and its.meaning is :amount(its_amount) {
        @sheet.is_filled(@plan, done, its_amount)
      }
    }

    :amount(amount) = definition.meaning else continue
    if @sheet.is_on_payroll {
      @fill_amount(name, amount) catch e {
        fail e.at("{name} for {@employee.name}, {@sheet.period}")
      }
    } else {
      @sheet.amounts[name] = 0
    }
  }
}

fn Work.fill_amount(edit self, name: Str, amount: Amount) {
  claim if succeeds and @sheet.is_on_payroll { @sheet.is_filled(@plan, name, amount) }
  claim every other: Text {
    other == name
      or (@sheet.cents(other) == (old @sheet).cents(other)
        and @sheet.uncapped.get(other) == (old @sheet).uncapped.get(other))
  }

  wanted = @for_period(amount.formula).nearest_cent()
  var limits = List<Limit>()
  for done, rule in amount.caps {
    invariant limits.size == done
    invariant every k, limit in limits { @sheet.is_limit_for(@plan, name, amount.caps[k], limit) }

    most = @for_period(rule.limit).cent_below()
    used = if rule.span.scope() is some(scope) {
      @sheet.earlier[name].over(scope)
    } else {
      Money(0)
    }

    limits.push(Limit { span: rule.span, most, used })
  }

  capped = cap.apply(wanted, limits)
  @sheet.amounts[name] = capped.amount
  @sheet.uncapped = proof_only(
    @sheet.uncapped.with_entry(name, Uncapped { wanted, limits: limits.map(it => it.most) })
  )
  if capped.limit is some(limit) { @sheet.cuts[name] = Cut { wanted, limit } }
}

// The plan's check has made sure that the day doesn't matter.
fn Work.for_period(edit self, body: Formula) -> Fraction {
  claim if succeeds and plain_value(@plan, @sheet.period, body, @sheet.period.last) is some(value) {
    result == value
  }

  @value(body, @sheet.period.last, :whole_period) catch TooDeep(_) { fail plan.too_deep() }
}

fn Work.value(edit self, body: Formula, day: Date, events: Events) -> Fraction {
  max_depth 1300
  claim if succeeds and plain_value(@plan, @sheet.period, body, day) is some(value) {
    result == value
  }

  match body {
    :number(number) => number
    :name(name) => @look_up(name, day, events)
    :period_days => fraction.whole(@sheet.period.days())
    :operation(operator, left, right) => {
      apply(operator, @value(left, day, events), @value(right, day, events))
    }
    :choice(condition, if_true, if_false) => {
      if @value(condition, day, events).is_zero() {
        @value(if_false, day, events)
      } else {
        @value(if_true, day, events)
      }
    }
    :sample(sampling, inner) => @sample(sampling, inner)
    :total(scope, name) => fraction.of_money(@sheet.earlier[name].over(scope))
  }
}

fn Work.look_up(edit self, name: Str, day: Date, events: Events) -> Fraction {
  claim if succeeds and rate_on(@plan, name, day) is some(value) { result == value }

  match @plan.definitions[name].meaning {
    :fact(_) | :rate(_) => {
      figure = figure_on(@plan, @employee, name, day)
        else fail Problem("the rate {name} has no value for {day}")
      figure.value
    }
    :event => {
      days = if events is :that_day { calendar.single_day(day) } else { @sheet.period }
      var sum = fraction.whole(0)
      for event in @employee.entries_during(name, days) { sum = sum.plus(event.figure.value) }
      sum
    }
    :helper(body) => {
      key = (Text(name), day, events)
      if @helpers.get(key) is some(known) { return known }
      value = @value(body, day, events)
      @helpers[key] = value
      value
    }
    :amount(_) => fraction.of_money(@sheet.amounts[name])
  }
}

fn Work.sample(edit self, sampling: Sampling, body: Formula) -> Fraction {
  claim if succeeds
      and plain_value(@plan, @sheet.period, :sample(sampling, body), @sheet.period.last)
        is some(value) {
    result == value
  }

  match sampling {
    :at_start => @value(body, @sheet.period.first, :whole_period)
    :at_end => @value(body, @sheet.period.last, :whole_period)
    :prorate => @average(body, only_weekdays: false)
    :prorate_weekdays => @average(body, only_weekdays: true)
    :sum_days => @sum_days(body)
  }
}

fn Work.sum_days(edit self, body: Formula) -> Fraction {
  var sum = fraction.whole(0)
  for day in @sheet.period.first.through(@sheet.period.last) {
    sum = sum.plus(@value(body, day, :that_day))
  }

  sum
}

// Averages a formula over the period's days, taking each stretch in which nothing changes at once.
fn Work.average(edit self, body: Formula, only_weekdays: Bool) -> Fraction {
  var sum = fraction.whole(0), all_days = 0
  for stretch in @sheet.period.cut_at(@days_of_change()) {
    days = if only_weekdays { stretch.weekdays() } else { stretch.days() }
    if days == 0 { continue }
    sum = sum.plus(@value(body, stretch.first, :whole_period).times(fraction.whole(days)))
    all_days += days
  }

  sum.times(fraction.ratio(1, all_days))
}

// Lists the days in the period on which any fact or rate takes a new value.
fn Work.days_of_change(self) -> List<Date> {
  var days = List<Date>()
  for name, definition in @plan.definitions {
    if definition.meaning is not (:fact(_) | :rate(_)) { continue }
    for entry in entries_during(@plan, @employee, name, @sheet.period) { days.push(entry.date) }
  }

  days
}

fn apply(operator: Operator, left: Fraction, right: Fraction) -> Fraction {
  // The two numbers are a / d and b / d.
  spec a = left.top.value() * right.bottom.value()
  spec b = right.top.value() * left.bottom.value()
  spec d = left.bottom.value() * right.bottom.value()
  claim fails == (operator is :divide and b == 0)
  claim if succeeds {
    match operator {
      :add => result.equals(a + b, d)
      :subtract => result.equals(a - b, d)
      :multiply => result.equals(a * b, d * d)
      :divide => result.equals(a, b)
      :min => result.equals(min(a, b), d)
      :max => result.equals(max(a, b), d)
      :less => says(result, a < b)
      :at_most => says(result, a <= b)
      :equal => says(result, a == b)
      :unequal => says(result, a != b)
      :at_least => says(result, a >= b)
      :greater => says(result, a > b)
    }
  }

  match operator {
    :add => left.plus(right)
    :subtract => left.plus(right.negated())
    :multiply => left.times(right)
    :divide => left.times(right.inverse() else fail Problem("the formula divides by zero"))
    :min => if left.compare(right) <= 0 { left } else { right }
    :max => if left.compare(right) >= 0 { left } else { right }
    :less => truth(left.compare(right) < 0)
    :at_most => truth(left.compare(right) <= 0)
    :equal => truth(left.compare(right) == 0)
    :unequal => truth(left.compare(right) != 0)
    :at_least => truth(left.compare(right) >= 0)
    :greater => truth(left.compare(right) > 0)
  }
}

spec fn says(answer: Fraction, is_true: Bool) -> Bool {
  answer.equals(if is_true { 1 } else { 0 }, 1)
}

fn truth(is_true: Bool) -> Fraction {
  fraction.whole(if is_true { 1 } else { 0 })
}
