// The steps behind the claims on `from_the_start` and `no_news_no_adjustment`.
part of payrun

// Whether these sheets' contributions have been entered, and every other account left as it was.
spec fn has_entered(
  before: Balances,
  after: Balances,
  employee: Str,
  sheets: [Sheet],
  contributions: [Text],
) -> Bool {
  every account: Account {
    if account.employee == employee
        and contributions.has(account.contribution)
        and sheets.find_where(it => it.period.last == account.period_end) is some(at) {
      cents_in(after, account) == sheets[at].cents(account.contribution)
    } else {
      cents_in(after, account) == cents_in(before, account)
    }
  }
}

// One more period changes what's earned in that period alone.
proof fn only_the_new_period_earns(
  now: Inputs,
  periods: [Period],
  more: [Period],
  account: Account,
) {
  require in_order(periods), in_order(more)
  require more.size == periods.size + 1, periods == more[..periods.size]
  require cents_earned(now, periods, account) is some(before)
    and cents_earned(now, more, account) is some(after)
    and before != after
  claim account.period_end == more[periods.size].last

  if now.facts.employees.get(unicode.name_key(account.employee)) is some(employee) {
    sheet.later_periods_change_nothing(now.plan, employee, periods, more)
  }
}
