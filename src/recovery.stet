// Decides how much of each overpayment a run takes back, and how much is left for later runs. The
// postings don't depend on any of this, so a limit can't cause an adjustment.
import ./calendar { Period, in_order }
import ./inputs { Inputs }
import ./ledger { Debtor, Debts, Posting, Run, owed_by }
import ./money { Money }
import ./problem { Problem }
import ./sheet

// Returns what's owed after the run for the last of these periods, which has these adjustments.
pub fn owed_after(now: Inputs, periods: [Period], before: Debts, adjustments: [Posting]) -> Debts {
  proved require in_order(periods) and not periods.is_empty()

  var left = Debts()
  for debtor, debt in debts_after(before, adjustments) {
    if debt <= 0 { continue }
    limit = limit_for(now, periods, debtor) else continue
    if debt > limit { left[debtor] = money.subtract(debt, limit) }
  }

  left
}

// Back pay pays a debt off, and whatever is left of it makes the debt negative.
fn debts_after(before: Debts, adjustments: [Posting]) -> Map<Debtor, Money> {
  var debts = copy before
  for posting in adjustments {
    debtor = posting.account.debtor()
    debts[debtor] = money.subtract(owed_by(debts, debtor), posting.amount)
  }

  debts
}

fn limit_for(now: Inputs, periods: [Period], debtor: Debtor) -> Money? {
  proved require in_order(periods) and not periods.is_empty()

  sheet.recovery_limit(now.plan, now.facts.employee(debtor.employee), periods, debtor.contribution)
}

// Refuses an edit to what's owed in any one closed run. Each has to begin with what the one before
// it left, so only the last has to be worked out again, from `was`, its own plan and facts.
pub fn check_unaltered(was: Inputs, periods: [Period], closed: [Run]) {
  proved require in_order(periods) and periods.size == closed.size

  for at, run in closed {
    if first_difference(run.owed_before, ledger.still_owed(closed[..at])) is some(debtor) {
      fail altered(debtor, "before the run ending {run.period.last} isn't what earlier runs left")
    }
  }

  latest = closed.last() else return
  left = owed_after(was, periods, latest.owed_before, latest.adjustments()) catch e {
    fail e.at("a file in closed/ has been altered")
  }

  if first_difference(latest.owed_after, left) is some(debtor) {
    fail altered(
      debtor,
      "after the run ending {latest.period.last} doesn't follow from the plan and the facts that "
        + "were saved with it",
    )
  }
}

fn first_difference(a: Debts, b: Debts) -> Debtor? {
  (a.keys() + b.keys()).first_where(debtor => a.get(debtor) != b.get(debtor))
}

fn altered(debtor: Debtor, how: Str) -> Problem {
  Problem("a file in closed/ has been altered: what {debtor.employee} owed {how}")
}
