// What a run comes to for each employee and contribution, as a report or an export gives it.
import time { Date }
import ./ledger { Debtor, Posting, Run, cents_adjusted, cents_for, cents_owed }
import ./money { Money }

// What a run comes to in one contribution.
pub data Figures {
  this_period: Money = 0,
  adjustments: Money = 0,
  owed_before: Money = 0,
  owed_after: Money = 0,
}

pub fn Figures.has_debt(self) -> Bool { @owed_before != 0 or @owed_after != 0 }

// What's taken back of a debt, or else the negative of any back pay that's left after it.
pub fn Figures.taken_back(self) -> Money {
  money.subtract(money.subtract(@owed_before, @owed_after), @adjustments)
}

pub fn Figures.due(self) -> Money { money.subtract(@this_period, @taken_back()) }

pub fn Figures.plus(self, other: Figures) -> Figures {
  Figures {
    this_period: money.add(@this_period, other.this_period),
    adjustments: money.add(@adjustments, other.adjustments),
    owed_before: money.add(@owed_before, other.owed_before),
    owed_after: money.add(@owed_after, other.owed_after),
  }
}

// Returns the figures of everyone who has a posting or a debt.
pub fn figures_of(run: Run) -> Map<Debtor, Figures> {
  claim if succeeds {
    every debtor: Debtor {
      its = result.get(debtor) else Figures {}
      its.add_up(run.postings, run.period.last, debtor)
        and its.owed_before.units == cents_owed(run.owed_before, debtor)
        and its.owed_after.units == cents_owed(run.owed_after, debtor)
        and (if its.due() returns due { due.units == run.cents_due(debtor) })
    }
  }

  var figures = Map<Debtor, Figures>()
  for done, posting in run.postings {
    invariant every debtor: Debtor {
      its = figures.get(debtor) else Figures {}
      its.add_up(run.postings[..done], run.period.last, debtor) and not its.has_debt()
    }

    edit sums = figures.get_or_insert(posting.account.debtor(), Figures {})
    if posting.account.period_end == run.period.last {
      sums.this_period = money.add(sums.this_period, posting.amount)
    } else {
      sums.adjustments = money.add(sums.adjustments, posting.amount)
    }
  }

  for debtor, owed in run.owed_before {
    invariant every other: Debtor {
      its = figures.get(other) else Figures {}
      its.add_up(run.postings, run.period.last, other)
        and its.owed_before.units
          == (if _rest.has(other) { 0 } else { cents_owed(run.owed_before, other) })
        and its.owed_after == 0
    }

    figures.get_or_insert(debtor, Figures {}).owed_before = owed
  }

  for debtor, owed in run.owed_after {
    invariant every other: Debtor {
      its = figures.get(other) else Figures {}
      its.add_up(run.postings, run.period.last, other)
        and its.owed_before.units == cents_owed(run.owed_before, other)
        and its.owed_after.units
          == (if _rest.has(other) { 0 } else { cents_owed(run.owed_after, other) })
    }

    figures.get_or_insert(debtor, Figures {}).owed_after = owed
  }

  figures
}

spec fn Figures.add_up(self, postings: [Posting], current: Date, debtor: Debtor) -> Bool {
  @adjustments.units == cents_adjusted(postings, current, debtor)
    and @this_period.units + @adjustments.units == cents_for(postings, debtor)
}
