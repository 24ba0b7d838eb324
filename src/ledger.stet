// What the closed runs have paid, and what the next one has to post to make that right.
part ledger_rules, proofs/ledger

import json { Json }
import time { Date }
import ./calendar { Period }
import ./inputs { Record }
import ./money { Money }
import ./names { Names }

// One employee's contribution for the period that ends on a day.
pub data Account { employee: Text, period_end: Date, contribution: Text }

// A closed run keeps the names that it had, and they're translated whenever it's added up.
pub fn Account.under(self, names: Names) -> Account {
  Account { ..self, employee: names.today(@employee) }
}

// In the run for the account's own period this is the original amount, and in a later one it's an
// adjustment.
pub data Posting { account: Account, amount: Money }

// How an employee's amounts for the run's own period came about, or why an earlier period's
// changed.
pub data Note { employee: Text, period_end: Date, lines: List<Text> }

// Each of an employee's contributions has its own debt, whichever periods were overpaid.
pub data Debtor { employee: Text, contribution: Text }

pub fn Account.debtor(self) -> Debtor {
  Debtor { employee: @employee, contribution: @contribution }
}

pub fn Debtor.under(self, names: Names) -> Debtor {
  Debtor { ..self, employee: names.today(@employee) }
}

// What's been overpaid, and not yet taken back. A debtor who owes nothing is left out.
pub type Debts = Map<Debtor, Money>

pub fn owed_by(debts: Debts, debtor: Debtor) -> Money { debts.get(debtor) else 0 }

pub data Run {
  period: Period,
  contributions: List<Text>,  // In the plan's order.
  postings: List<Posting>,
  notes: List<Note>,
  inputs: Record,
  owed_before: Debts = Map(),
  owed_after: Debts = Map(),
}

pub Run is Json {
  is_saved = true
  omits_defaults = true
}

pub fn Run.adjustments(self) -> List<Posting> {
  claim every debtor: Debtor {
    cents_for(result, debtor) == cents_adjusted(@postings, @period.last, debtor)
  }

  @postings.filter(posting => posting.account.period_end != @period.last)
}

pub fn still_owed(closed: [Run]) -> Debts {
  if closed.last() is some(latest) { latest.owed_after } else { Debts() }
}

// An account that's missing has a balance of zero.
pub type Balances = Map<Account, Money>

fn balance(balances: Balances, account: Account) -> Money { balances.get(account) else 0 }

pub fn paid_by(runs: [Run], names: Names) -> Balances {
  claim if succeeds {
    every account: Account {
      cents_in(result, account) == cents_paid_under(runs, names, account)
    }
  }

  var paid = Balances()
  for run in runs { post(edit paid, run.postings, names) }

  paid
}

fn post(edit balances: Balances, postings: [Posting], names: Names) {
  claim if succeeds {
    every account: Account {
      cents_in(balances, account)
        == cents_in(old balances, account) + cents_posted_under(postings, names, account)
    }
  }

  for at, posting in postings {
    invariant every account: Account {
      cents_in(balances, account)
        == cents_in(old balances, account) + cents_posted_under(postings[..at], names, account)
    }

    edit sum = balances.get_or_insert(posting.account.under(names), 0)
    sum = money.add(sum, posting.amount)
  }
}

// Returns the postings that take each account from what was paid to what's due.
pub fn settle(paid: Balances, due: Balances) -> List<Posting> {
  claim if succeeds {
    every account: Account {
      cents_in(paid, account) + cents_posted(result, account) == cents_in(due, account)
    }
  }

  // Only differences are posted, and each is posted whole.
  claim if succeeds {
    every posting in result {
      posting.amount != 0
        and posting.amount.units == cents_in(due, posting.account) - cents_in(paid, posting.account)
    }
  }

  // An account that's no longer due at all has to be reversed, so the paid ones count too.
  var accounts = Set.of(due.keys())
  accounts.extend(paid.keys())

  var postings = List<Posting>()
  for account in accounts {
    amount = money.subtract(balance(due, account), balance(paid, account))
    if amount != 0 { postings.push(Posting { account, amount }) }
  }

  postings
}

// A run reads back from its file as it was saved.
pub proof fn run_reads_back(run: Run) { claim json.decode_saved<Run>(json.encode(run)) == run }
