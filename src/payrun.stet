// Prepares the next pay run. Every period is worked out again from the first, so a correction
// reaches whatever its totals influence, and only the differences from what was paid are posted.
part payrun_rules, proofs/payrun

import time { Date }
import unicode
import ./calendar { Period, in_order }
import ./explain
import ./inputs { Inputs, Record }
import ./ledger {
  Account, Balances, Debtor, Note, Posting, Run, cents_adjusted, cents_posted_under, cents_for,
  cents_in, cents_owed, cents_owed_under, cents_paid_under, cents_posted,
}
import ./names { Names }
import ./plan { Plan }
import ./problem { Problem }
import ./reasons { Comparison }
import ./recovery
import ./regrouping { Regrouping }
import ./sheet { Sheet }

// `notes` has the workings of the last period.
pub data Calculation { due: Balances = Balances(), notes: List<Note> = [] }

// Returns what the plan and the facts give for these periods, as if they'd been known all along.
pub fn from_the_start(now: Inputs, periods: [Period]) -> Calculation {
  proved require in_order(periods)

  // No employee, period or contribution is left out, and nothing else is due.
  claim if succeeds {
    every account: Account {
      cents_earned(now, periods, account) == cents_in(result.due, account)
    }
  }

  contributions = now.plan.contributions()
  var calculation = Calculation {}
  for _, employee in now.facts.employees {
    invariant every account: Account {
      if _rest.has(unicode.name_key(account.employee)) {
        cents_in(calculation.due, account) == 0
      } else {
        cents_earned(now, periods, account) == cents_in(calculation.due, account)
      }
    }

    sheets = sheet.calculate(now.plan, employee, periods)
    enter_sheets(edit calculation.due, employee.name, sheets, contributions)

    latest = sheets.last() else continue
    lines = explain.workings(now.plan, latest)
    if not lines.is_empty() {
      calculation.notes.push(Note {
        employee: employee.name,
        period_end: latest.period.last,
        lines,
      })
    }
  }

  calculation
}

// Enters an employee's contributions, which are all zero so far.
fn enter_sheets(edit due: Balances, employee: Str, sheets: [Sheet], contributions: [Text]) {
  proved require every i in 0..sheets.size, j in 0..i {
    sheets[i].period.last != sheets[j].period.last
  }

  proved require every account: Account {
    account.employee != employee or cents_in(due, account) == 0
  }

  claim has_entered(old due, due, employee, sheets, contributions)

  for workings in sheets { enter_sheet(edit due, employee, workings, contributions) }
}

fn enter_sheet(edit due: Balances, employee: Str, workings: Sheet, contributions: [Text]) {
  proved require every account: Account {
    account.employee != employee
      or account.period_end != workings.period.last
      or cents_in(due, account) == 0
  }

  claim has_entered(old due, due, employee, [workings], contributions)

  for done, contribution in contributions {
    invariant has_entered(old due, due, employee, [workings], contributions[..done])

    account = Account { employee, period_end: workings.period.last, contribution }
    amount = workings.amounts[contribution]
    if amount != 0 { due[account] = amount }
  }
}

// Returns the closed periods, and then the open one.
fn periods_so_far(plan: Plan, closed: [Run]) -> List<Period> {
  claim if succeeds { planned_periods(plan, closed.size + 1) == result }
  claim if succeeds { result.size == closed.size + 1 and in_order(result) }
  claim if succeeds {
    every i in 0..closed.size { result[i] == closed[i].period }
  }

  periods = plan.calendar.periods(closed.size + 1)
  for at, run in closed {
    if run.postings.first_where(it => it.account.period_end > run.period.last) is some(early) {
      fail altered(early.account.employee, early.account.period_end)
    }

    if run.period != periods[at] {
      fail Problem(
        "the plan has a period for {periods[at]}, but the run closed in its place is for {run.period}. "
          + "Either a closed run is missing, or the plan's periods were changed"
      )
    }
  }

  periods
}

// This goes by the plan that was saved with the last run, so it works whatever plan.txt says now.
pub fn check_none_missing(closed: [Run]) {
  latest = closed.last() else return
  saved_plan = plan.parse_saved(latest.inputs.plan) catch e { fail e.at(damaged_inputs) }
  _ = periods_so_far(saved_plan, closed)
}

const damaged_inputs = "the last closed run's plan and facts are damaged"

pub fn prepare(now: Inputs, closed: [Run]) -> Run {
  spec planned = planned_periods(now.plan, closed.size + 1)

  // The closed runs are the plan's first periods with no gap, and this run is for the next.
  claim if succeeds {
    planned is some(periods)
      and result.period == periods[closed.size]
      and every at, run in closed { run.period == periods[at] }
  }

  // What the closed runs say was paid is what their own plan and facts give, so an edit to their
  // amounts can neither cause an adjustment nor hide one.
  claim if succeeds and planned is some(periods) and not closed.is_empty() {
    if last_inputs(closed.map(run => run.inputs)) returns saved {
      saved is some(was) and every account: Account {
        cents_earned(was, periods[..closed.size], account)
          == cents_paid_under(closed, was.facts.names, account)
      }
    }
  }

  // So is what the last of them left owing.
  claim if succeeds and planned is some(periods) and closed.last() is some(run) {
    if last_inputs(closed.map(it => it.inputs)) returns saved {
      saved is some(was) and every debtor: Debtor {
        recovery.is_left_of(
          was,
          periods[..closed.size],
          debtor,
          run.debt(debtor),
          cents_owed(run.owed_after, debtor),
        )
      }
    }
  }

  // With this run, every account has been paid just what it would have been from the start.
  claim if succeeds and planned is some(periods) {
    every account: Account {
      cents_earned(now, periods, account)
        == cents_paid_under(closed, now.facts.names, account)
          + cents_posted(result.postings, account)
    }
  }

  // So an account that's been paid the right amount isn't touched, and any other has one posting.
  claim if succeeds {
    every posting in result.postings {
      posting.amount != 0 and posting.amount.units == cents_posted(result.postings, posting.account)
    }
  }

  // Nothing is posted or owed under a former name, and the names are saved with the run.
  claim if succeeds {
    has_no_former(result, now.facts.names) and identical(result.inputs.names, now.facts.names)
  }

  // Each adjustment has a note for its employee and period.
  claim if succeeds {
    every posting in result.postings {
      posting.account.period_end == result.period.last or has_note(result.notes, posting.account)
    }
  }

  // Every run begins with what the ones before it left, and this one adds nothing to a debt.
  claim if succeeds { recovery.is_carried(closed + [result]) }
  claim if succeeds {
    every debtor: Debtor {
      0 <= cents_owed(result.owed_after, debtor) <= max(result.debt(debtor), 0)
    }
  }

  // This one takes back as much of each debt as its limit allows, and the rest is owed.
  claim if succeeds and planned is some(periods) {
    every debtor: Debtor {
      recovery.is_left_of(
        now,
        periods,
        debtor,
        result.debt(debtor),
        cents_owed(result.owed_after, debtor),
      )
    }
  }

  periods = periods_so_far(now.plan, closed)
  past = periods[..closed.size]
  records = closed.map(run => run.inputs)
  paid = ledger.paid_by(closed, now.facts.names)
  was = if closed.is_empty() {
    now
  } else {
    inputs_behind(closed, records, past, now.facts.names, paid)
  }

  owed_before = recovery.carried(closed, now.facts.names)
  recovery.check_unaltered(was, past, closed)

  calculation = from_the_start(now, periods)
  postings = ledger.settle(paid, calculation.due)
  period = periods[closed.size]
  adjustments = postings.filter(posting => posting.account.period_end != period.last)
  prove every debtor: Debtor {
    cents_for(adjustments, debtor) == cents_adjusted(postings, period.last, debtor)
  }

  prove every posting in postings { not now.facts.names.has(posting.account.employee) } by {
    if now.facts.names.has(posting.account.employee) {
      ledger.former_name_is_paid_nothing(closed, now.facts.names, posting.account)
      prove cents_earned(now, periods, posting.account) == 0
    }
  }

  prove every debtor: Debtor {
    if now.facts.names.has(debtor.employee) {
      cents_owed(owed_before, debtor) == 0 and cents_for(adjustments, debtor) == 0
    }
  }

  Run {
    period,
    contributions: now.plan.contributions(),
    postings,
    notes: calculation.notes + explain_all(adjustments, was, now, closed, past),
    inputs: now.record(records),
    owed_before,
    owed_after: recovery.owed_after(now, periods, owed_before, adjustments),
  }
}

// Returns the last closed run's plan and facts, if they give just what was paid. Otherwise an edit
// to a closed run's file would be "corrected" with real money, or would pass for a payment.
// `paid` is what those runs paid under today's `names`.
fn inputs_behind(
  closed: [Run],
  records: [Record],
  periods: [Period],
  names: Names,
  paid: Balances,
) -> Inputs {
  proved require in_order(periods) and not records.is_empty()
  proved require every account: Account {
    cents_in(paid, account) == cents_paid_under(closed, names, account)
  }

  claim if succeeds and last_inputs(records) returns saved {
    saved is some(was) and identical(was, result)
  }

  claim if succeeds {
    every account: Account {
      cents_earned(result, periods, account)
        == cents_paid_under(closed, result.facts.names, account)
    }
  }

  was = inputs.replay(records) catch e { fail e.at(damaged_inputs) }
  calculation = from_the_start(was, periods) catch e { fail e.at(damaged_inputs) }
  differences = if was.facts.names == names {
    prove every account: Account {
      cents_paid_under(closed, names, account) == cents_paid_under(closed, was.facts.names, account)
    } by {
      ledger.equal_names_pay_alike(closed, names, was.facts.names, account)
    }

    ledger.settle(paid, calculation.due)
  } else {
    ledger.settle(ledger.paid_by(closed, was.facts.names), calculation.due)
  }

  if differences.first() is some(difference) {
    fail altered(difference.account.employee, difference.account.period_end)
  }

  was
}

// Returns a note for each employee and closed period that has an adjustment.
fn explain_all(
  adjustments: [Posting],
  was: Inputs,
  now: Inputs,
  closed: [Run],
  periods: [Period],
) -> List<Note> {
  proved require in_order(periods)
  claim if succeeds {
    every posting in adjustments { has_note(result, posting.account) }
  }

  var notes = List<Note>()
  regrouped = Regrouping(was, now.facts, closed)
  by_employee = adjustments.group_by(posting => posting.account.employee)
  for name, postings in by_employee {
    invariant every posting in adjustments {
      _rest.has(posting.account.employee) or has_note(notes, posting.account)
    }

    spec earlier_notes = notes
    comparison = Comparison(name, now, was.plan, regrouped.predecessors(name, periods), periods)
    by_period = postings.group_by(posting => posting.account.period_end)
    for period_end, changed in by_period {
      invariant earlier_notes.is_prefix_of(notes)
      invariant every posting in postings {
        _rest.has(posting.account.period_end) or has_note(notes, posting.account)
      }

      changes = Map.of(changed, posting => (posting.account.contribution, posting.amount))
      notes.push(Note {
        employee: name,
        period_end,
        lines: comparison.explain(period_end, changes),
      })
    }
  }

  notes
}

fn altered(employee: Str, period_end: Date) -> Problem {
  Problem(
    "a file in closed/ has been altered: what was paid for {employee} in the period ending "
      + "{period_end} doesn't follow from the plan and the facts that were saved with it"
  )
}
