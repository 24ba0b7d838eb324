// What `prepare` is measured against. Only claims use any of this.
part of payrun

fn planned_periods(plan: Plan, count: Size) -> List<Period>? {
  claim never panics
  claim terminates

  plan.calendar.periods(count) catch _ { none }
}

// The plan and the facts that were saved with the last closed run.
fn last_inputs(records: [Record]) -> Inputs? {
  if records.is_empty() { return none }
  inputs.replay(records) catch _ { none }
}

// What an account should come to: the amount on its employee's sheet for its period. That's zero if
// there's no such employee, period or contribution, and none if the sheets can't be worked out.
pub spec fn cents_earned(now: Inputs, periods: [Period], account: Account) -> Int? {
  employee = now.facts.employees.get(unicode.name_key(account.employee)) else return 0
  at = periods.find_where(period => period.last == account.period_end) else return 0
  some(:amount(amount)) = now.plan.definitions.get(account.contribution)?.meaning else return 0
  if employee.name != account.employee or not amount.is_contribution { return 0 }

  (try sheet.calculated(now.plan, employee, periods))[at].cents(account.contribution)
}

spec fn has_no_former(run: Run, names: Names) -> Bool {
  (every posting in run.postings { not names.has(posting.account.employee) })
    and every debtor: Debtor {
      not names.has(debtor.employee)
        or (cents_owed(run.owed_before, debtor) == 0 and cents_owed(run.owed_after, debtor) == 0)
    }
}

spec fn has_note(notes: [Note], account: Account) -> Bool {
  any note in notes {
    note.employee == account.employee and note.period_end == account.period_end
  }
}

// Once a run is closed, the same plan and facts give a next run that pays only its own period.
pub proof fn no_news_no_adjustment(now: Inputs, closed: [Run]) {
  require not closed.is_empty()

  spec before = closed[..closed.size - 1]
  spec latest = closed[closed.size - 1]
  claim if prepare(now, before) returns run
      and run == latest
      and prepare(now, closed) returns next {
    every posting in next.postings { posting.account.period_end == next.period.last }
  }

  if prepare(now, before) returns run and run == latest and prepare(now, closed) returns next {
    periods = planned_periods(now.plan, before.size + 1) else []
    more = planned_periods(now.plan, closed.size + 1) else []
    prove periods.size == closed.size and more.size == closed.size + 1
    prove periods == more[..periods.size]
    prove every posting in next.postings { posting.account.period_end == next.period.last } by {
      account = posting.account
      ledger.postings_need_no_renaming(latest.postings, now.facts.names, account)
      prove cents_posted(run.postings, account) == cents_posted(latest.postings, account)
      prove cents_paid_under(closed, now.facts.names, account)
        == cents_paid_under(before, now.facts.names, account)
          + cents_posted(latest.postings, account)
      prove cents_earned(now, periods, account)
        == cents_paid_under(closed, now.facts.names, account)
      prove cents_earned(now, more, account) is not none
      prove cents_posted(next.postings, account) != 0
      prove cents_earned(now, more, account)
        == cents_paid_under(closed, now.facts.names, account) + cents_posted(next.postings, account)
      prove next.period == more[periods.size]
      only_the_new_period_earns(now, periods, more, account)
    }
  }
}

// How much less than its own period's amount a run gives as due.
spec fn cents_taken(run: Run, debtor: Debtor) -> Int {
  cents_for(run.postings, debtor)
    - cents_adjusted(run.postings, run.period.last, debtor)
    - run.cents_due(debtor)
}

// No run takes back more than the debt or its limit, lends anything, or puts off back pay.
pub proof fn no_run_takes_too_much(now: Inputs, closed: [Run], debtor: Debtor) {
  claim if prepare(now, closed) returns run {
    min(run.debt(debtor), 0) <= cents_taken(run, debtor) <= run.debt(debtor)
  }

  claim if prepare(now, closed) returns run
      and planned_periods(now.plan, closed.size + 1) is some(periods)
      and recovery.limit_for(now, periods, debtor) returns limit
      and limit is some(most) {
    cents_taken(run, debtor) <= most.units
  }
}

// What a run gave as due, under any of the employee's names.
spec fn cents_due_under(run: Run, names: Names, debtor: Debtor) -> Int {
  cents_for(renamed(run.postings, names), debtor)
    - cents_owed_under(run.owed_before, names, debtor)
    + cents_owed_under(run.owed_after, names, debtor)
}

// All that the runs gave as due, less what's still owed, is the corrected total.
pub proof fn what_was_due_adds_up(now: Inputs, closed: [Run], debtor: Debtor) {
  claim if prepare(now, closed) returns run
      and planned_periods(now.plan, closed.size + 1) is some(periods) {
    (closed + [run]).sum(it => cents_due_under(it, now.facts.names, debtor))
        - cents_owed(run.owed_after, debtor)
      == periods.sum(period => cents_earned(now, periods, account_for(debtor, period)) else 0)
  }

  if prepare(now, closed) returns run
      and planned_periods(now.plan, closed.size + 1) is some(periods) {
    runs = closed + [run]
    postings = all_postings(runs, now.facts.names)
    all_postings_add_up(runs, now.facts.names, debtor)
    prove every account: Account {
      cents_earned(now, periods, account) == cents_posted(postings, account)
    } by {
      ledger.postings_need_no_renaming(run.postings, now.facts.names, account)
    }

    ledger.debts_need_no_renaming(run.owed_before, now.facts.names, debtor)
    ledger.debts_need_no_renaming(run.owed_after, now.facts.names, debtor)
    prove recovery.cents_left_under(runs, now.facts.names, debtor)
      == cents_owed(run.owed_after, debtor)
    due_adds_up(runs, now.facts.names, debtor)

    add_up_by_period(postings, periods, debtor)
  }
}

spec fn account_for(debtor: Debtor, period: Period) -> Account {
  Account { employee: debtor.employee, period_end: period.last, contribution: debtor.contribution }
}
