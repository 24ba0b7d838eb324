import ./helpers { date, empty_record }

fn savings(amounts: [(Text, Money)]) -> Balances {
  Map.of(amounts, ((employee, amount)) => {
    (Account { employee, period_end: date("2026-01-31"), contribution: "saving" }, amount)
  })
}

fn run_of(take postings: List<Posting>) -> Run {
  Run {
    period: calendar.single_day(date("2026-01-31")),
    contributions: ["saving"],
    postings,
    notes: [],
    inputs: empty_record(),
  }
}

test "only differences are posted, including for accounts that are new or gone" {
  paid = savings([("Same", 5), ("Raised", 5), ("Gone", 5)])
  due = savings([("Same", 5), ("Raised", 7.01), ("New", 3)])
  expect settle(paid, due).map(posting => "{posting.account.employee} {posting.amount}")
    == ["Raised 2.01", "New 3.00", "Gone -5.00"]
}

test "once a run is closed, the same amounts need no further posting" (
  history: List<Map<Bool, i16>>,
) {
  var runs = List<Run>()
  for amounts in history {
    due = savings(amounts.map((who, cents) => ("{who}", Money.units(cents))))
    runs.push(run_of(settle(paid_by(runs, Map()), due)))
    expect settle(paid_by(runs, Map()), due) == []
  }
}
