// Puts into words how a period's contributions came about, and why they've changed.
import time { Date }
import ./calendar { Period }
import ./formula { Scope }
import ./influence { Influences, Version }
import ./money { Money }
import ./plan { Plan }
import ./sheet { Cut, Sheet }
import ./timeline { Entry, Figure }

// Gives the amounts behind a period's contributions, and any cap that was reached.
pub fn workings(plan: Plan, latest: Sheet) -> List<Text> {
  var lines = List<Text>()
  for name, amount in latest.amounts {
    if latest.cuts.get(name) is some(cut) {
      lines.push("{name} is {amount}{held_by(cut)}")
    } else if amount != 0 and not plan.is_contribution(name) {
      lines.push("{name} is {amount}")
    }
  }

  lines
}

fn held_by(cut: Cut) -> Text {
  " (its cap of {cut.limit.most} per {cut.limit.span.name} cuts it from {cut.wanted})"
}

// Gives the news between two versions, and then the amounts that follow from it.
pub fn news_and_amounts(was: Version, now: Version) -> List<Text> {
  influences = influence.trace(was, now)
  causes(was, now, influences) + in_plan_order(now.plan, influences)
    .filter_map(name => amount_change(was.sheet(), now.sheet(), name))
}

// Gives each contribution that's adjusted, beside what was paid for it.
pub fn changes_from_paid(now: Version, changes: Map<Text, Money>) -> List<Text> {
  changes.map((name, change) => {
    amount = now.contribution(name)
    cap = now.sheet().cuts.get(name).map(cut => held_by(cut)) else ""
    "{name} is {amount}, not {money.subtract(amount, change)}{cap}"
  })
}

// Lists the plan's names that are among these influences.
fn in_plan_order(plan: Plan, influences: Influences) -> List<Text> {
  plan.definitions.keys().filter(name => influences.values.has(name))
}

// Gives what has changed in the plan and the facts, and then the running totals that have moved.
pub fn causes(was: Version, now: Version, influences: Influences) -> List<Text> {
  var lines = List<Text>()
  if was.sheet().is_on_payroll != now.sheet().is_on_payroll {
    verb = if now.sheet().is_on_payroll { "now has" } else { "no longer has any" }
    lines.push("{now.employee.name} {verb} facts dated in or before this period")
  }

  for name in was.plan.contributions() {
    if was.contribution(name) != 0 and not now.plan.definitions.has(name) {
      lines.push("{name} is no longer in the plan")
    }
  }

  for name in in_plan_order(now.plan, influences) {
    lines += input_changes(was, now, name, influences.values[name])
  }

  for (name, scope) in influences.totals { lines += total_changes(was, now, name, scope) }
  lines
}

fn input_changes(was: Version, now: Version, name: Str, days_read: [Period]) -> List<Text> {
  after = now.plan.definitions[name]
  before = was.plan.definitions.get(name) else return ["the plan now has `{after.source}`"]
  match (before.meaning, after.meaning) {
    (:fact(_) | :rate(_), :fact(_) | :rate(_)) => {
      period = now.sheet().period
      if days_read.has(period) { return figure_changes(was, now, name, period) }
      days_read.flat_map(day => figure_changes(was, now, name, day))
    }
    (:event, :event) => event_changes(was, now, name)
    _ if before.meaning == after.meaning => []
    else => ["the plan says `{after.source}`, not `{before.source}`"]
  }
}

fn figure_changes(was: Version, now: Version, name: Str, days: Period) -> List<Text> {
  var lines = List<Text>()
  for stretch in days.cut_at(dates_during(was, now, name, days)) {
    before = sheet.figure_on(was.plan, was.employee, name, stretch.first)
    after = sheet.figure_on(now.plan, now.employee, name, stretch.first)
    if is_same(before, after) { continue }

    change = "{name} is {after?.written else "unset"}, not {before?.written else "unset"}"
    when = if stretch == now.sheet().period { "" } else { ", for {stretch}" }
    lines.push(change + when + new_note(was, name, now.employee.entry_on(name, stretch.first)))
  }

  lines
}

fn event_changes(was: Version, now: Version, name: Str) -> List<Text> {
  var lines = List<Text>()
  for date in dates_during(was, now, name, now.sheet().period) {
    before: read Entry? = was.employee.entries_during(name, calendar.single_day(date)).first()
    after: read Entry? = now.employee.entries_during(name, calendar.single_day(date)).first()
    if is_same(figure_of(before), figure_of(after)) { continue }

    change =
      "{name} on {date} is {after?.figure.written else "0"}, not {before?.figure.written else "0"}"
    lines.push(change + new_note(was, name, after))
  }

  lines
}

fn figure_of(entry: read Entry?) -> read Figure? { (try entry).figure }

fn is_same(a: read Figure?, b: read Figure?) -> Bool {
  if a is some(x) and b is some(y) {
    x.value.compare(y.value) == 0
  } else {
    a is none and b is none
  }
}

// Lists, in order, the days on which either version has an entry for a name.
fn dates_during(was: Version, now: Version, name: Str, days: Period) -> List<Date> {
  entries = copy sheet.entries_during(was.plan, was.employee, name, days)
    + sheet.entries_during(now.plan, now.employee, name, days)
  Set.of(entries.map(entry => entry.date)).keys().sorted()
}

// Quotes the clerk's note on a row, unless that row was there all along and is only in force
// because a later one was removed.
fn new_note(was: Version, name: Str, row: read Entry?) -> Text {
  entry = row else return ""
  is_old = was.employee.entries_during(name, calendar.single_day(entry.date)).has(entry)
  if is_old or entry.note.is_empty() { "" } else { " ({entry.note})" }
}

table scope_words(scope: Scope) -> Str {
  :previous          => "in the period before"
  :earlier_this_year => "earlier in the year"
  :earlier_ever      => "in all earlier periods"
}

fn total_changes(was: Version, now: Version, name: Str, scope: Scope) -> List<Text> {
  before = (was.sheet().earlier.get(name) else return []).over(scope)
  after = now.sheet().earlier[name].over(scope)
  if before == after { return [] }

  change = "{name} {scope_words(scope)} is {after}, not {before}"
  if scope is :earlier_this_year and was.plan.calendar.year_start != now.plan.calendar.year_start {
    return ["the plan's year begins on a different day", change]
  }

  if scope is :previous { return [change] }
  for at, earlier in now.sheets {
    is_counted = scope is :earlier_ever or earlier.year == now.sheet().year
    if is_counted and earlier.amounts[name] != was.sheets[at].amounts[name] {
      return ["{change}, after changes from the period ending {earlier.period.last}"]
    }
  }

  panic("a total can't change unless one of its periods has")
}

fn amount_change(was: Sheet, now: Sheet, name: Str) -> Text? {
  before = try was.amounts.get(name)
  after = try now.amounts.get(name)
  if before == after { return none }

  change = "{name} is {after}, not {before}"
  if now.cuts.get(name) is some(cut) { return change + held_by(cut) }
  if was.cuts.has(name) { change + " (its cap no longer cuts it)" } else { change }
}
