// Prepares the next pay run. Every period is worked out again from the first, so a correction
// reaches whatever its totals influence, and only the differences from what was paid are posted.
import time { Date }
import ./calendar { Period, in_order }
import ./explain
import ./influence { Version }
import ./inputs { Inputs, Record }
import ./ledger {
  Account, Balances, Note, Posting, Run, balance, cents_in, cents_paid, cents_posted,
}
import ./plan { Plan }
import ./problem { Problem }
import ./sheet

// `notes` has the workings of the last period.
pub data Calculation { due: Balances = Balances(), notes: List<Note> = [] }

// Returns what the plan and the facts give for these periods, as if they'd been known all along.
pub fn from_the_start(now: Inputs, periods: [Period]) -> Calculation {
  proved require in_order(periods)

  contributions = now.plan.contributions()
  var calculation = Calculation {}
  for _, employee in now.facts.employees {
    sheets = sheet.calculate(now.plan, employee, periods)
    for workings in sheets {
      for contribution in contributions {
        account = Account {
          employee: employee.name,
          period_end: workings.period.last,
          contribution,
        }

        amount = workings.amounts[contribution]
        if amount != 0 { calculation.due[account] = amount }
      }
    }

    latest = sheets.last() else continue
    lines = explain.workings(now.plan, latest)
    if not lines.is_empty() {
      calculation.notes.push(Note {
        employee: employee.name,
        period_end: latest.period.last,
        lines,
      })
    }
  }

  calculation
}

// Returns the closed periods, and then the open one.
pub fn periods_so_far(plan: Plan, closed: [Run]) -> List<Period> {
  claim if succeeds { result.size == closed.size + 1 and in_order(result) }
  claim if succeeds {
    every i in 0..closed.size { result[i] == closed[i].period }
  }

  periods = plan.calendar.periods(closed.size + 1)
  for at, run in closed {
    if run.postings.first_where(it => it.account.period_end > run.period.last) is some(early) {
      fail altered(early.account.employee, early.account.period_end)
    }

    if run.period != periods[at] {
      fail Problem(
        "the plan has a period for {periods[at]}, but the run closed in its place is for {run.period}. "
          + "Either a closed run is missing, or the plan's periods were changed"
      )
    }
  }

  periods
}

pub fn prepare(now: Inputs, closed: [Run]) -> Run {
  // With this run, every account has been paid just what it would have been from the start.
  claim if succeeds {
    every account: Account {
      cents_paid(closed, account) + cents_posted(result.postings, account)
        == cents_in(from_the_start(now, periods_so_far(now.plan, closed)).due, account)
    }
  }

  // An account that's been paid the right amount isn't touched.
  claim if succeeds {
    every posting in result.postings {
      cents_paid(closed, posting.account)
        != cents_in(from_the_start(now, periods_so_far(now.plan, closed)).due, posting.account)
    }
  }

  periods = periods_so_far(now.plan, closed)
  calculation = from_the_start(now, periods)
  paid = ledger.paid_by(closed)
  postings = ledger.settle(paid, calculation.due)

  period = periods[closed.size]
  records = closed.map(run => run.inputs)
  adjustments = postings.filter(posting => posting.account.period_end != period.last)
  Run {
    period,
    contributions: now.plan.contributions(),
    postings,
    notes: calculation.notes + explain_all(adjustments, paid, records, now, periods[..closed.size]),
    inputs: now.record(records),
  }
}

// Returns a note for each employee and closed period that has an adjustment.
fn explain_all(
  adjustments: [Posting],
  paid: Balances,
  records: [Record],
  now: Inputs,
  periods: [Period],
) -> List<Note> {
  proved require in_order(periods)

  if adjustments.is_empty() { return [] }
  was = inputs.replay(records) catch e {
    fail e.at("the last closed run's plan and facts are damaged")
  }

  var notes = List<Note>()
  for name, postings in adjustments.group_by(posting => posting.account.employee) {
    old_employee = was.facts.employee(name)
    new_employee = now.facts.employee(name)
    old_sheets = sheet.calculate(was.plan, old_employee, periods)
    new_sheets = sheet.calculate(now.plan, new_employee, periods)
    for period_end, in_period in postings.group_by(posting => posting.account.period_end) {
      at = periods.find_where(period => period.last == period_end)
        else fail altered(name, period_end)
      before = Version { plan: was.plan, employee: old_employee, sheets: old_sheets[..at + 1] }
      after = Version { plan: now.plan, employee: new_employee, sheets: new_sheets[..at + 1] }

      // Otherwise an edit to a closed run's file would be "corrected" with real money.
      if in_period.any(
        it => balance(paid, it.account) != before.contribution(it.account.contribution)
      ) {
        fail altered(name, period_end)
      }

      notes.push(Note { employee: name, period_end, lines: explain.adjustment(before, after) })
    }
  }

  notes
}

fn altered(employee: Str, period_end: Date) -> Problem {
  Problem(
    "a file in closed/ has been altered: what was paid for {employee} in the period ending "
      + "{period_end} doesn't follow from the plan and the facts that were saved with it"
  )
}
