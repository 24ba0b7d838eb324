// The steps behind the claims on `from_the_start`, `no_news_no_adjustment` and
// `what_was_due_adds_up`.
part of payrun

// Whether these sheets' contributions have been entered, and every other account left as it was.
spec fn has_entered(
  before: Balances,
  after: Balances,
  employee: Str,
  sheets: [Sheet],
  contributions: [Text],
) -> Bool {
  every account: Account {
    if account.employee == employee
        and contributions.has(account.contribution)
        and sheets.find_where(it => it.period.last == account.period_end) is some(at) {
      cents_in(after, account) == sheets[at].cents(account.contribution)
    } else {
      cents_in(after, account) == cents_in(before, account)
    }
  }
}

// One more period changes what's earned in that period alone.
proof fn only_the_new_period_earns(
  now: Inputs,
  periods: [Period],
  more: [Period],
  account: Account,
) {
  require in_order(periods), in_order(more)
  require more.size == periods.size + 1, periods == more[..periods.size]
  require cents_earned(now, periods, account) is some(before)
    and cents_earned(now, more, account) is some(after)
    and before != after
  claim account.period_end == more[periods.size].last

  if now.facts.employees.get(unicode.name_key(account.employee)) is some(employee) {
    sheet.later_periods_change_nothing(now.plan, employee, periods, more)
  }
}

spec fn renamed(postings: [Posting], names: Names) -> [Posting] {
  postings.map(posting => Posting { ..posting, account: posting.account.under(names) })
}

spec fn all_postings(runs: [Run], names: Names) -> [Posting] {
  latest = runs.last() else return []
  all_postings(runs[..runs.size - 1], names) + renamed(latest.postings, names)
}

proof fn all_postings_add_up(runs: [Run], names: Names, debtor: Debtor) {
  claim cents_for(all_postings(runs, names), debtor)
    == runs.sum(run => cents_for(renamed(run.postings, names), debtor))
  claim every account: Account {
    cents_posted(all_postings(runs, names), account) == cents_paid_under(runs, names, account)
  }

  decreases runs.size

  if not runs.is_empty() { all_postings_add_up(runs[..runs.size - 1], names, debtor) }
}

proof fn due_adds_up(runs: [Run], names: Names, debtor: Debtor) {
  claim runs.sum(run => cents_due_under(run, names, debtor))
      - recovery.cents_left_under(runs, names, debtor)
    == runs.sum(run => cents_for(renamed(run.postings, names), debtor))
  decreases runs.size

  if not runs.is_empty() { due_adds_up(runs[..runs.size - 1], names, debtor) }
}

spec fn without(postings: [Posting], left_out: Account) -> [Posting] {
  claim result.size <= postings.size
  claim if postings.last() is some(latest) and latest.account == left_out {
    result.size < postings.size
  }

  latest = postings.last() else return []
  rest = without(postings[..postings.size - 1], left_out)
  if latest.account == left_out { rest } else { rest + [latest] }
}

proof fn leave_out(postings: [Posting], left_out: Account, debtor: Debtor) {
  claim every account: Account {
    cents_posted(without(postings, left_out), account)
      == if account == left_out { 0 } else { cents_posted(postings, account) }
  }

  claim cents_for(postings, debtor) - cents_for(without(postings, left_out), debtor)
    == if left_out.debtor() == debtor { cents_posted(postings, left_out) } else { 0 }
  decreases postings.size

  if not postings.is_empty() { leave_out(postings[..postings.size - 1], left_out, debtor) }
}

// A debtor's total is that of its accounts for these periods, if all its others come to zero.
proof fn add_up_by_period(postings: [Posting], periods: [Period], debtor: Debtor) {
  require in_order(periods)
  require every account: Account {
    account.debtor() != debtor
      or cents_posted(postings, account) == 0
      or any period in periods { period.last == account.period_end }
  }

  claim cents_for(postings, debtor)
    == periods.sum(period => cents_posted(postings, account_for(debtor, period)))
  decreases periods.size + postings.size

  if periods.last() is some(latest) {
    account = account_for(debtor, latest)
    leave_out(postings, account, debtor)
    add_up_by_period(without(postings, account), periods[..periods.size - 1], debtor)
  } else if postings.last() is some(latest) {
    leave_out(postings, latest.account, debtor)
    add_up_by_period(without(postings, latest.account), periods, debtor)
  }
}
