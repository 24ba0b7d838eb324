// The sums that the claims about postings and debts are written in. Only claims use any of this.
//
// A sum whose name ends in `_under` takes the names, and counts what's under any of the employee's
// former ones. The others count only the very name that they're given.
part of ledger

pub spec fn cents_in(balances: Balances, account: Account) -> Int {
  if balances.get(account) is some(amount) { amount.units } else { 0 }
}

pub spec fn cents_posted(postings: [Posting], account: Account) -> Int {
  postings.sum(posting => if posting.account == account { posting.amount.units } else { 0 })
}

pub spec fn cents_posted_under(postings: [Posting], names: Names, account: Account) -> Int {
  postings.sum(posting => if posting.account.under(names) == account {
    posting.amount.units
  } else {
    0
  })
}

// The original amount plus all of its adjustments.
pub spec fn cents_paid_under(runs: [Run], names: Names, account: Account) -> Int {
  runs.sum(run => cents_posted_under(run.postings, names, account))
}

pub spec fn cents_owed(debts: Debts, debtor: Debtor) -> Int {
  if debts.get(debtor) is some(amount) { amount.units } else { 0 }
}

pub spec fn cents_owed_under(debts: Debts, names: Names, debtor: Debtor) -> Int {
  cents_listed_under(debts.entry_list(), names, debtor)
}

// The same, for a list of the entries.
pub spec fn cents_listed_under(
  debts: [MapEntry<Debtor, Money>],
  names: Names,
  debtor: Debtor,
) -> Int {
  debts.sum(it => if it.key.under(names) == debtor { it.value.units } else { 0 })
}

// What these postings come to for a debtor, over all periods.
pub spec fn cents_for(postings: [Posting], debtor: Debtor) -> Int {
  postings.sum(posting => if posting.is_for(debtor) { posting.amount.units } else { 0 })
}

// The same, leaving out the period that ends on a day.
pub spec fn cents_adjusted(postings: [Posting], current: Date, debtor: Debtor) -> Int {
  postings.sum(posting => {
    if posting.is_for(debtor) and posting.account.period_end != current {
      posting.amount.units
    } else {
      0
    }
  })
}

spec fn Posting.is_for(self, debtor: Debtor) -> Bool {
  @account.employee == debtor.employee and @account.contribution == debtor.contribution
}

pub spec fn Run.cents_due(self, debtor: Debtor) -> Int {
  cents_for(@postings, debtor) - cents_owed(@owed_before, debtor) + cents_owed(@owed_after, debtor)
}

// What's owed from earlier runs, less this run's adjustments.
pub spec fn Run.debt(self, debtor: Debtor) -> Int {
  cents_owed(@owed_before, debtor) - cents_adjusted(@postings, @period.last, debtor)
}
