// How the sums under all of an employee's names relate to those under one.
part of ledger

pub proof fn equal_names_pay_alike(runs: [Run], a: Names, b: Names, account: Account) {
  require a == b
  claim cents_paid_under(runs, a, account) == cents_paid_under(runs, b, account)

  prove every other: Account { other.under(a) == other.under(b) }
}

pub proof fn former_name_is_paid_nothing(runs: [Run], names: Names, account: Account) {
  require names.has(account.employee)
  claim cents_paid_under(runs, names, account) == 0
}

pub proof fn postings_need_no_renaming(postings: [Posting], names: Names, account: Account) {
  require every posting in postings { not names.has(posting.account.employee) }
  claim cents_posted_under(postings, names, account) == cents_posted(postings, account)
}

pub proof fn debts_need_no_renaming(debts: Debts, names: Names, debtor: Debtor) {
  require every other: Debtor {
    not names.has(other.employee) or cents_owed(debts, other) == 0
  }

  claim cents_owed_under(debts, names, debtor) == cents_owed(debts, debtor)

  entries = debts.entry_list()
  prove every it in entries {
    it.key == debtor or it.key.under(names) != debtor or it.value.units == 0
  }

  if debts.position(debtor) is some(at) {
    sum_differs_at(
      entries,
      at,
      it => if it.key.under(names) == debtor { it.value.units } else { 0 },
      _ => 0,
    )
  }
}
