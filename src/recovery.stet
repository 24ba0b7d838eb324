// Decides how much of each overpayment a run takes back, and how much is left for later runs. The
// postings don't depend on any of this, so a limit can't cause an adjustment.
import ./calendar { Period, in_order }
import ./inputs { Inputs }
import ./ledger { Debtor, Debts, Posting, owed_by }
import ./money { Money }
import ./sheet

// Returns what's owed after the run for the last of these periods, which has these adjustments.
pub fn owed_after(now: Inputs, periods: [Period], before: Debts, adjustments: [Posting]) -> Debts {
  proved require in_order(periods) and not periods.is_empty()

  var left = Debts()
  for debtor, debt in debts_after(before, adjustments) {
    if debt <= 0 { continue }
    limit = limit_for(now, periods, debtor) else continue
    if debt > limit { left[debtor] = money.subtract(debt, limit) }
  }

  left
}

// Back pay pays a debt off, and whatever is left of it makes the debt negative.
fn debts_after(before: Debts, adjustments: [Posting]) -> Map<Debtor, Money> {
  var debts = copy before
  for posting in adjustments {
    debtor = posting.account.debtor()
    debts[debtor] = money.subtract(owed_by(debts, debtor), posting.amount)
  }

  debts
}

fn limit_for(now: Inputs, periods: [Period], debtor: Debtor) -> Money? {
  proved require in_order(periods) and not periods.is_empty()

  sheet.recovery_limit(now.plan, now.facts.employee(debtor.employee), periods, debtor.contribution)
}
