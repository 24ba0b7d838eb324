// Prepares the next pay run. Every period is worked out again from the first, so a correction
// reaches whatever its totals influence, and only the differences from what was paid are posted.
import ./calendar { Period }
import ./inputs { Inputs }
import ./ledger { Account, Balances, Run, cents_in, cents_paid, cents_posted }
import ./plan { Plan }
import ./problem { Problem }
import ./sheet

// Returns what the plan and the facts give for these periods, as if they'd been known all along.
pub fn amounts_due(now: Inputs, periods: [Period]) -> Balances {
  contributions = now.plan.contributions()
  var due = Balances()
  for _, employee in now.facts.employees {
    for workings in sheet.calculate(now.plan, employee, periods) {
      for contribution in contributions {
        amount = workings.amounts[contribution]
        if amount == 0 { continue }
        due[Account { employee: employee.name, period_end: workings.period.last, contribution }] =
          amount
      }
    }
  }

  due
}

// Returns the closed periods, and then the open one.
pub fn periods_so_far(plan: Plan, closed: [Run]) -> List<Period> {
  claim if succeeds { result.size == closed.size + 1 }
  claim if succeeds {
    every i in 0..closed.size { result[i] == closed[i].period }
  }

  periods = plan.calendar.periods(closed.size + 1)
  for at, run in closed {
    if run.period != periods[at] {
      fail Problem(
        "the plan has a period for {periods[at]}, but the run closed in its place is for {run.period}. "
          + "Either a closed run is missing, or the plan's periods were changed"
      )
    }
  }

  periods
}

pub fn prepare(now: Inputs, closed: [Run]) -> Run {
  // With this run, every account has been paid just what it would have been from the start.
  claim if succeeds {
    every account: Account {
      cents_paid(closed, account) + cents_posted(result.postings, account)
        == cents_in(amounts_due(now, periods_so_far(now.plan, closed)), account)
    }
  }

  // An account that's been paid the right amount isn't touched.
  claim if succeeds {
    every posting in result.postings {
      cents_paid(closed, posting.account)
        != cents_in(amounts_due(now, periods_so_far(now.plan, closed)), posting.account)
    }
  }

  periods = periods_so_far(now.plan, closed)
  postings = ledger.settle(ledger.paid_by(closed), amounts_due(now, periods))
  Run {
    period: periods[closed.size],
    contributions: now.plan.contributions(),
    postings,
    inputs: now.record(closed.map(run => run.inputs)),
  }
}
