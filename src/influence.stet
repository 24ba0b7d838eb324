// Finds what could have changed a period's contributions, so that an explanation leaves out the
// news that had nothing to do with them.
import ./calendar { Period }
import ./facts { Employee }
import ./formula { Formula, Scope }
import ./money { Money }
import ./plan { Amount, Plan }
import ./sheet { Sheet }

// One employee's workings under one version of the inputs, up to the period in question.
pub data Version { plan: read Plan, employee: read Employee, sheets: [Sheet] }
  where not sheets.is_empty()

pub fn Version.sheet(self) -> read Sheet { @sheets[@sheets.size - 1] }

// What's owed under a name, which is nothing unless it's a contribution.
pub fn Version.contribution(self, name: Str) -> Money {
  if @plan.is_contribution(name) { @sheet().amounts[name] } else { 0 }
}

pub data Influences {
  values: Map<Text, List<Period>> = Map(),  // Each name, and the days on which it's read.
  totals: Set<(Text, Scope)> = Set(),
}

// Follows the formulas back from each contribution that has changed, and stops at any amount that
// hasn't.
pub fn trace(was: Version, now: Version) -> Influences {
  period = now.sheet().period
  var found = Influences {}
  for name in was.plan.contributions() + now.plan.contributions() {
    if was.contribution(name) != now.contribution(name) { found.values[name] = [period] }
  }

  // A formula reads only what's above it, so one pass from the bottom finds everything.
  for name in now.plan.definitions.keys().reversed() {
    days_read = found.values.get(name) else continue
    match now.plan.definitions[name].meaning {
      :fact(_) | :event | :rate(_) => {}
      :helper(body) => for days in copy days_read { found.add_formula(body, days, period) }
      :amount(amount) => {
        is_same = was.sheet().amounts.get(name) == now.sheet().amounts[name]
        if not is_same {
          found.add_amount(name, amount, was.sheet(), now.sheet())
        } else if was.contribution(name) == now.contribution(name) {
          _ = found.values.swap_remove(name)
        }
      }
    }
  }

  found
}

fn Influences.add_amount(edit self, name: Str, amount: Amount, was: Sheet, now: Sheet) {
  spans = [was.cuts.get(name)?.limit.span, now.cuts.get(name)?.limit.span]

  // If it's capped both times, then only the caps decide it.
  if spans.has(none) { @add_formula(amount.formula, now.period, now.period) }

  for rule in amount.caps {
    if not spans.has(rule.span) { continue }
    @add_formula(rule.limit, now.period, now.period)
    if rule.span.scope() is some(scope) { @totals.add((Text(name), scope)) }
  }
}

fn Influences.add_formula(edit self, body: Formula, days: Period, period: Period) {
  uses = body.names_used() catch _ { panic("a plan's formulas aren't too deep") }
  for use in uses {
    match use {
      :total(scope, name) => @totals.add((name, scope))
      :value(name, sampling) => @values.get_or_insert(name, []).push_unique(match sampling {
        none => days
        some(:at_start) => calendar.single_day(period.first)
        some(:at_end) => calendar.single_day(period.last)
        some(:prorate | :prorate_weekdays | :sum_days) => period
      })
    }
  }
}
