import ./helpers { parse_inputs }
import ./payrun

const unlimited =
  "periods monthly from 2026-01-01 fact pay event repaid contribution saving = at_end(pay)"

const limited = "periods monthly from 2026-01-01 fact pay event repaid contribution saving = at_end(pay) recover 30 + repaid per period"

// Ann was paid 200 for January, and should have had 100.
const mistyped = "Ann,2026-01-01,pay,200,"
const corrected = "Ann,2026-01-01,pay,100,"

// Closes January as it was mistyped, and then a run for each of these plans and sets of rows.
// Returns what's owed after each of those.
fn owed_through(months: [(Str, Str)]) -> Text {
  var closed: List<Run> = [payrun.prepare(parse_inputs(unlimited, mistyped), [])]
  for (rules, rows) in months {
    closed.push(payrun.prepare(parse_inputs(rules, rows), closed))
  }

  closed[1..].map(run => "{run.owed_after.values().sum()}").join(" ")
}

test "an overpayment is taken back in instalments, and the last is what's left" {
  month = (limited, corrected)
  expect owed_through([month, month, month, month, month]) == "70.00 40.00 10.00 0.00 0.00"
}

test "back pay first pays off a debt, and a further overpayment adds to it" {
  (february, owed) = each((120, "20.00"), (140, "0.00"), (500, "0.00"), (50, "90.00"))
  late = "{corrected}\nAnn,2026-02-01,pay,{february},"
  expect owed_through([(limited, corrected), (limited, late)]) == "70.00 {owed}"
}

test "a period's own amount is never put off, and doesn't pay off a debt" {
  pay = each(-500, 500)
  expect owed_through([(limited, "{corrected}\nAnn,2026-02-01,pay,{pay},")]) == "70.00"
}

test "a late fact or an edit doesn't change what an earlier run took back" {
  first = (limited, corrected)
  expect owed_through([first, (limited, "{corrected}\nAnn,2026-02-28,repaid,25,")]) == "70.00 40.00"
  expect owed_through([first, (limited, "{corrected}\nAnn,2026-03-01,repaid,25,")]) == "70.00 15.00"
  expect owed_through([first, (limited.replace("30", "5"), corrected)]) == "70.00 65.00"
}

test "with no limit, all that's owed is taken back" {
  next: (Str, Str) = each(
    (unlimited, corrected),
    (
      "periods monthly from 2026-01-01 fact pay contribution other = 1 recover 0 per period",
      corrected,
    ),
    (
      "periods monthly from 2026-01-01 fact pay amount saving = 1 contribution other = 1",
      corrected,
    ),
    (limited, ""),
    (limited, "Ann,2026-04-01,pay,100,"),
    (limited, "ANN,2026-01-01,pay,100,"),
  )
  expect owed_through([(limited, corrected), next]) == "70.00 0.00"
}

test "a limit is only worked out when there's a debt" {
  broken = limited.replace("30 + repaid", "1 / repaid")
  paid_off = "{corrected}\nAnn,2026-02-01,pay,170,"
  expect owed_through([(broken, mistyped)]) == "0.00"
  expect owed_through([(limited, corrected), (broken, paid_off)]) == "70.00 0.00"
  expect owed_through([(broken, "{corrected}\nAnn,2026-02-01,repaid,0.1,")]) == "90.00"
  expect owed_through([(broken, corrected)]) fails Problem { .. }
}

type Edit = raise | lower | remove | move_to_ben | move_to_match | add_ben

fn Edit.apply(self, edit debts: Debts) {
  ann = Debtor { employee: "Ann", contribution: "saving" }
  ben = Debtor { ..ann, employee: "Ben" }
  owed = owed_by(debts, ann)
  match self {
    :raise => debts[ann] = owed + 0.01
    :lower => debts[ann] = owed - 0.01
    :remove => debts.clear()
    :move_to_ben => debts = Map.of_pairs([(ben, owed)])
    :move_to_match => debts = Map.of_pairs([(Debtor { ..ann, contribution: "match" }, owed)])
    :add_ben => debts[ben] = 5
  }
}

// The debt arises in the second run, and is paid off in the fifth.
test "any edit to what's owed in one closed run is refused, whatever the plan says now" {
  count = each(1..=6)
  var closed: List<Run> = [payrun.prepare(parse_inputs(unlimited, mistyped), [])]
  while closed.size < count {
    closed.push(payrun.prepare(parse_inputs(limited, corrected), closed))
  }

  var edited = copy closed
  at = each(0..count)
  change = each(Edit.all)
  (is_before, is_after) = each((true, false), (false, true), (true, true))
  if is_before { change.apply(edit edited[at].owed_before) }
  if is_after { change.apply(edit edited[at].owed_after) }

  now = parse_inputs(each(limited, unlimited), corrected)
  expect payrun.prepare(now, closed).owed_before == closed[count - 1].owed_after
  if edited != closed {
    expect payrun.prepare(now, edited) fails Problem { message }
      and message.starts_with("a file in closed/ has been altered")
  }
}

// Closes January as it was mistyped, February with 70 left owing, and then a run for each of these
// sets of names.
fn renamed_runs(months: [Str]) -> List<Run> {
  var closed: List<Run> = [payrun.prepare(parse_inputs(unlimited, mistyped), [])]
  closed.push(payrun.prepare(parse_inputs(limited, corrected), closed))
  for name_rows in months {
    closed.push(payrun.prepare(parse_inputs(limited, corrected, name_rows), closed))
  }

  closed
}

fn listed(debts: Debts) -> Text {
  debts.map((debtor, owed) => "{debtor.employee} {owed}").join(", ")
}

test "a debt follows its employee through each change of name, at the same limit" {
  closed = renamed_runs(["Lee,Ann", "Cole,Ann\nCole,Lee", "Ann,Lee\nAnn,Cole", "Ann,Lee\nAnn,Cole"])
  expect closed[2..].map(run => "{listed(run.owed_before)} to {listed(run.owed_after)}")
    == ["Lee 70.00 to Lee 40.00", "Cole 40.00 to Cole 10.00", "Ann 10.00 to ", " to "]
}

test "if a row is taken out, each name is left with what the runs gave under it" {
  expect listed(renamed_runs(["Lee,Ann", ""])[3].owed_before) == "Ann 70.00, Lee -30.00"
}

test "an edit to what's owed is refused on either side of a change of name" {
  var closed = renamed_runs(["Lee,Ann", "Lee,Ann"])
  edit run = closed[each(1..4)]
  edit debts = if each(true, false) and not run.owed_before.is_empty() {
    run.owed_before
  } else {
    run.owed_after
  }

  debts.value_at(0) += 0.01
  expect payrun.prepare(parse_inputs(limited, corrected, "Ann,Lee"), closed) fails Problem {
    message,
  } and message.starts_with("a file in closed/ has been altered")
}
