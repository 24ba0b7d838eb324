// Decides how much of each overpayment a run takes back, and how much is left for later runs. The
// postings don't depend on any of this, so a limit can't cause an adjustment.
import ./calendar { Period, in_order }
import ./inputs { Inputs }
import ./ledger { Debtor, Debts, Posting, Run, cents_for, cents_owed, owed_by }
import ./money { Money }
import ./problem { Problem }
import ./sheet

// Returns what's owed after the run for the last of these periods, which has these adjustments.
pub fn owed_after(now: Inputs, periods: [Period], before: Debts, adjustments: [Posting]) -> Debts {
  proved require in_order(periods) and not periods.is_empty()
  claim if succeeds {
    every debtor: Debtor {
      debt = cents_owed(before, debtor) - cents_for(adjustments, debtor)
      is_left_of(now, periods, debtor, debt, cents_owed(result, debtor))
    }
  }

  claim if succeeds {
    every debtor: Debtor {
      debt = cents_owed(before, debtor) - cents_for(adjustments, debtor)
      0 <= cents_owed(result, debtor) <= max(debt, 0)
    }
  }

  var left = Debts()
  for debtor, debt in debts_after(before, adjustments) {
    if debt <= 0 { continue }
    limit = limit_for(now, periods, debtor) else continue
    if debt > limit { left[debtor] = money.subtract(debt, limit) }
  }

  left
}

// Whether `left` is what remains of a debt once all that the limit allows has been taken back.
pub spec fn is_left_of(
  now: Inputs,
  periods: [Period],
  debtor: Debtor,
  debt: Int,
  left: Int,
) -> Bool {
  if debt <= 0 { return left == 0 }
  limit_for(now, periods, debtor) returns limit
    and left == if limit is some(most) { max(debt - most.units, 0) } else { 0 }
}

// Back pay pays a debt off, and whatever is left of it makes the debt negative.
fn debts_after(before: Debts, adjustments: [Posting]) -> Map<Debtor, Money> {
  claim if succeeds {
    every debtor: Debtor {
      cents_owed(result, debtor) == cents_owed(before, debtor) - cents_for(adjustments, debtor)
    }
  }

  var debts = copy before
  for done, posting in adjustments {
    invariant every debtor: Debtor {
      cents_owed(debts, debtor)
        == cents_owed(before, debtor) - cents_for(adjustments[..done], debtor)
    }

    debtor = posting.account.debtor()
    debts[debtor] = money.subtract(owed_by(debts, debtor), posting.amount)
  }

  debts
}

pub fn limit_for(now: Inputs, periods: [Period], debtor: Debtor) -> Money? {
  proved require in_order(periods) and not periods.is_empty()

  sheet.recovery_limit(now.plan, now.facts.employee(debtor.employee), periods, debtor.contribution)
}

// Refuses an edit to what's owed in any one closed run. Each has to begin with what the one before
// it left, so only the last has to be worked out again, from `was`, its own plan and facts.
pub fn check_unaltered(was: Inputs, periods: [Period], closed: [Run]) {
  proved require in_order(periods) and periods.size == closed.size
  claim if succeeds { is_carried(closed) }
  claim if succeeds and closed.last() is some(run) {
    every debtor: Debtor {
      is_left_of(was, periods, debtor, run.debt(debtor), cents_owed(run.owed_after, debtor))
    }
  }

  for at, run in closed {
    if first_difference(run.owed_before, ledger.still_owed(closed[..at])) is some(debtor) {
      fail altered(debtor, "before the run ending {run.period.last} isn't what earlier runs left")
    }
  }

  latest = closed.last() else return
  left = owed_after(was, periods, latest.owed_before, latest.adjustments()) catch e {
    fail e.at("a file in closed/ has been altered")
  }

  if first_difference(latest.owed_after, left) is some(debtor) {
    fail altered(
      debtor,
      "after the run ending {latest.period.last} doesn't follow from the plan and the facts that "
        + "were saved with it",
    )
  }
}

fn first_difference(a: Debts, b: Debts) -> Debtor? {
  claim if result is none {
    every debtor: Debtor { cents_owed(a, debtor) == cents_owed(b, debtor) }
  }

  (a.keys() + b.keys()).first_where(debtor => a.get(debtor) != b.get(debtor))
}

fn altered(debtor: Debtor, how: Str) -> Problem {
  Problem("a file in closed/ has been altered: what {debtor.employee} owed {how}")
}

// Whether each run begins with what the one before it left, and the first with nothing.
pub spec fn is_carried(runs: [Run]) -> Bool {
  every at, run in runs {
    every debtor: Debtor {
      cents_owed(run.owed_before, debtor) == cents_left(runs[..at], debtor)
    }
  }
}

pub spec fn cents_left(runs: [Run], debtor: Debtor) -> Int {
  if runs.last() is some(latest) { cents_owed(latest.owed_after, debtor) } else { 0 }
}

// Whatever one run puts off is taken back by a later one, or is still owed.
pub proof fn nothing_is_forgiven(runs: [Run], debtor: Debtor) {
  require is_carried(runs)
  claim runs.sum(run => run.cents_due(debtor)) - cents_left(runs, debtor)
    == runs.sum(run => cents_for(run.postings, debtor))
  decreases runs.size

  if not runs.is_empty() { nothing_is_forgiven(runs[..runs.size - 1], debtor) }
}
