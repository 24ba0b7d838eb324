// Decides how much of each overpayment a run takes back, and how much is left for later runs. The
// postings don't depend on any of this, so a limit can't cause an adjustment.
import ./calendar { Period, in_order }
import ./inputs { Inputs }
import ./ledger { Debtor, Debts, Posting, Run, cents_for, cents_owed, cents_owed_under, owed_by }
import ./money { Money }
import ./names { Names }
import ./problem { Problem }
import ./sheet

// Returns what's owed after the run for the last of these periods, which has these adjustments.
pub fn owed_after(now: Inputs, periods: [Period], before: Debts, adjustments: [Posting]) -> Debts {
  proved require in_order(periods) and not periods.is_empty()
  claim if succeeds {
    every debtor: Debtor {
      debt = cents_owed(before, debtor) - cents_for(adjustments, debtor)
      is_left_of(now, periods, debtor, debt, cents_owed(result, debtor))
    }
  }

  claim if succeeds {
    every debtor: Debtor {
      debt = cents_owed(before, debtor) - cents_for(adjustments, debtor)
      0 <= cents_owed(result, debtor) <= max(debt, 0)
    }
  }

  var left = Debts()
  for debtor, debt in debts_after(before, adjustments) {
    if debt <= 0 { continue }
    limit = limit_for(now, periods, debtor) else continue
    if debt > limit { left[debtor] = money.subtract(debt, limit) }
  }

  left
}

// Whether `left` is what remains of a debt once all that the limit allows has been taken back.
pub spec fn is_left_of(
  now: Inputs,
  periods: [Period],
  debtor: Debtor,
  debt: Int,
  left: Int,
) -> Bool {
  if debt <= 0 { return left == 0 }
  limit_for(now, periods, debtor) returns limit
    and left == if limit is some(most) { max(debt - most.units, 0) } else { 0 }
}

// Back pay pays a debt off, and whatever is left of it makes the debt negative.
fn debts_after(before: Debts, adjustments: [Posting]) -> Map<Debtor, Money> {
  claim if succeeds {
    every debtor: Debtor {
      cents_owed(result, debtor) == cents_owed(before, debtor) - cents_for(adjustments, debtor)
    }
  }

  var debts = copy before
  for done, posting in adjustments {
    invariant every debtor: Debtor {
      cents_owed(debts, debtor)
        == cents_owed(before, debtor) - cents_for(adjustments[..done], debtor)
    }

    debtor = posting.account.debtor()
    debts[debtor] = money.subtract(owed_by(debts, debtor), posting.amount)
  }

  debts
}

pub fn limit_for(now: Inputs, periods: [Period], debtor: Debtor) -> Money? {
  proved require in_order(periods) and not periods.is_empty()

  sheet.recovery_limit(now.plan, now.facts.employee(debtor.employee), periods, debtor.contribution)
}

// Returns what a run with these names begins owing, and refuses a closed run that didn't begin with
// what the ones before it left.
pub fn carried(closed: [Run], names: Names) -> Debts {
  claim if succeeds { is_carried(closed) }
  claim if succeeds {
    every debtor: Debtor {
      cents_owed(result, debtor) == cents_left_under(closed, names, debtor)
    }
  }

  claim if succeeds {
    every debtor: Debtor {
      not names.has(debtor.employee) or cents_owed(result, debtor) == 0
    }
  }

  // What the runs have put off less what they've taken back, under the names that they had. The
  // last run's debts wouldn't do, since they can't be split if a row has left names.csv.
  var put_off = Debts()
  for done, run in closed {
    invariant is_carried(closed[..done])
    invariant every other: Names, debtor: Debtor {
      cents_owed_under(put_off, other, debtor) == cents_left_under(closed[..done], other, debtor)
    }

    if first_difference(run.owed_before, under(put_off, run.inputs.names)) is some(debtor) {
      fail altered(debtor, "before the run ending {run.period.last} isn't what earlier runs left")
    }

    for debtor, owed in run.owed_after {
      if owed == 0 {
        fail altered(debtor, "after the run ending {run.period.last} is listed as 0")
      }
    }

    add_all(edit put_off, run.owed_after, :plus)
    add_all(edit put_off, run.owed_before, :minus)
    put_off.retain((_, owed) => owed != 0)
  }

  under(put_off, names)
}

type Sign = plus | minus

fn add_all(edit sums: Debts, debts: Debts, sign: Sign) {
  claim if succeeds {
    every names: Names, debtor: Debtor {
      added = cents_owed_under(debts, names, debtor)
      cents_owed_under(sums, names, debtor)
        == cents_owed_under(old sums, names, debtor) + if sign is :plus { added } else { -added }
    }
  }

  for debtor, owed in debts {
    invariant every names: Names, other: Debtor {
      added = cents_owed_under(debts, names, other)
        - ledger.cents_listed_under(_rest.entry_list(), names, other)
      cents_owed_under(sums, names, other)
        == cents_owed_under(old sums, names, other) + if sign is :plus { added } else { -added }
    }

    sum = owed_by(sums, debtor)
    sums[debtor] = if sign is :plus { money.add(sum, owed) } else { money.subtract(sum, owed) }
  }
}

fn under(debts: Debts, names: Names) -> Debts {
  claim if succeeds {
    every debtor: Debtor {
      cents_owed(result, debtor) == cents_owed_under(debts, names, debtor)
    }
  }

  var sums = Debts()
  for debtor, owed in debts {
    // The proof is slow to find this by itself.
    invariant every other: Debtor {
      cents_owed(sums, other) + ledger.cents_listed_under(_rest.entry_list(), names, other)
        == cents_owed_under(debts, names, other)
    }

    edit sum = sums.get_or_insert(debtor.under(names), 0)
    sum = money.add(sum, owed)
  }

  sums.retain((_, owed) => owed != 0)
  sums
}

// With `carried`, this refuses an edit to what's owed in any one closed run. Only the last has to
// be worked out again, from `was`, its own plan and facts.
pub fn check_unaltered(was: Inputs, periods: [Period], closed: [Run]) {
  proved require in_order(periods) and periods.size == closed.size
  claim if succeeds and closed.last() is some(run) {
    every debtor: Debtor {
      is_left_of(was, periods, debtor, run.debt(debtor), cents_owed(run.owed_after, debtor))
    }
  }

  latest = closed.last() else return
  left = owed_after(was, periods, latest.owed_before, latest.adjustments()) catch e {
    fail e.at("a file in closed/ has been altered")
  }

  if first_difference(latest.owed_after, left) is some(debtor) {
    fail altered(
      debtor,
      "after the run ending {latest.period.last} doesn't follow from the plan and the facts that "
        + "were saved with it",
    )
  }
}

fn first_difference(a: Debts, b: Debts) -> Debtor? {
  claim if result is none {
    every debtor: Debtor { cents_owed(a, debtor) == cents_owed(b, debtor) }
  }

  (a.keys() + b.keys()).first_where(debtor => a.get(debtor) != b.get(debtor))
}

fn altered(debtor: Debtor, how: Str) -> Problem {
  Problem("a file in closed/ has been altered: what {debtor.employee} owed {how}")
}

// Whether each run begins with what the ones before it left, and the first with nothing.
pub spec fn is_carried(runs: [Run]) -> Bool {
  every at, run in runs {
    every debtor: Debtor {
      cents_owed(run.owed_before, debtor) == cents_left_under(runs[..at], run.inputs.names, debtor)
    }
  }
}

// What these runs have put off and not taken back, under any of the employee's names.
pub spec fn cents_left_under(runs: [Run], names: Names, debtor: Debtor) -> Int {
  runs.sum(run => {
    cents_owed_under(run.owed_after, names, debtor)
      - cents_owed_under(run.owed_before, names, debtor)
  })
}

// Where no name has been changed, each run begins with just what the one before it left.
pub proof fn last_run_leaves_all(runs: [Run], names: Names, debtor: Debtor) {
  require is_carried(runs), names.is_empty(), every run in runs { run.inputs.names.is_empty() }
  claim cents_left_under(runs, names, debtor) == cents_owed(ledger.still_owed(runs), debtor)

  if runs.last() is some(latest) {
    earlier = runs[..runs.size - 1]
    ledger.debts_need_no_renaming(latest.owed_before, names, debtor)

    prove cents_left_under(earlier, names, debtor)
      == cents_left_under(earlier, latest.inputs.names, debtor)
  }
}
