import ./helpers { Files, closed_runs }

const unlimited =
  "periods monthly from 2026-01-01 fact pay event repaid contribution saving = at_end(pay)"

const limited = "periods monthly from 2026-01-01 fact pay event repaid contribution saving = at_end(pay) recover 30 + repaid per period"

// Ann was paid 200 for January, and should have had 100.
const mistyped = "Ann,2026-01-01,pay,200,"
const corrected = "Ann,2026-01-01,pay,100,"

const overpaid = Files(unlimited, mistyped)
const recovering = Files(limited, corrected)

fn with_row(row: Str) -> Files { Files(limited, "{corrected}\n{row}") }

fn with_names(name_rows: Str) -> Files { Files(limited, corrected, name_rows) }

// What's owed after each of these runs but the first.
fn owed_after_each(series: [Files]) -> Text {
  closed_runs(series)[1..].map(run => "{run.owed_after.values().sum()}").join(" ")
}

fn listed(debts: Debts) -> Text {
  debts.map((debtor, owed) => "{debtor.employee} {owed}").join(", ")
}

test "an overpayment is taken back in instalments, and the last is what's left" {
  expect owed_after_each([overpaid] + [recovering; 5]) == "70.00 40.00 10.00 0.00 0.00"
}

test "back pay first pays off a debt, and a further overpayment adds to it" {
  (february, owed) = each((120, "20.00"), (140, "0.00"), (500, "0.00"), (50, "90.00"))
  late = with_row("Ann,2026-02-01,pay,{february},")
  expect owed_after_each([overpaid, recovering, late]) == "70.00 {owed}"
}

test "a period's own amount is never put off, and doesn't pay off a debt" {
  pay = each(-500, 500)
  expect owed_after_each([overpaid, with_row("Ann,2026-02-01,pay,{pay},")]) == "70.00"
}

test "a late fact or an edit doesn't change what an earlier run took back" {
  (march, owed) = each(
    (with_row("Ann,2026-02-28,repaid,25,"), "40.00"),
    (with_row("Ann,2026-03-01,repaid,25,"), "15.00"),
    (Files(limited.replace("30", "5"), corrected), "65.00"),
  )
  expect owed_after_each([overpaid, recovering, march]) == "70.00 {owed}"
}

test "with no limit, all that's owed is taken back" {
  (rules, rows) = each(
    (unlimited, corrected),
    (
      "periods monthly from 2026-01-01 fact pay contribution other = 1 recover 0 per period",
      corrected,
    ),
    (
      "periods monthly from 2026-01-01 fact pay amount saving = 1 contribution other = 1",
      corrected,
    ),
    (limited, ""),
    (limited, "Ann,2026-04-01,pay,100,"),
    (limited, "ANN,2026-01-01,pay,100,"),
  )
  expect owed_after_each([overpaid, recovering, Files(rules, rows)]) == "70.00 0.00"
}

test "a limit is only worked out when there's a debt" {
  broken = limited.replace("30 + repaid", "1 / repaid")
  paid_off = "{corrected}\nAnn,2026-02-01,pay,170,"
  expect owed_after_each([overpaid, Files(broken, mistyped)]) == "0.00"
  expect owed_after_each([overpaid, recovering, Files(broken, paid_off)]) == "70.00 0.00"
  expect owed_after_each([overpaid, Files(broken, "{corrected}\nAnn,2026-02-01,repaid,0.1,")])
    == "90.00"
  expect owed_after_each([overpaid, Files(broken, corrected)]) fails Problem { .. }
}

type Edit = raise | lower | remove | move_to_ben | move_to_match | add_ben

fn Edit.apply(self, edit debts: Debts) {
  ann = Debtor { employee: "Ann", contribution: "saving" }
  ben = Debtor { ..ann, employee: "Ben" }
  owed = owed_by(debts, ann)
  match self {
    :raise => debts[ann] = owed + 0.01
    :lower => debts[ann] = owed - 0.01
    :remove => debts.clear()
    :move_to_ben => debts = Map.of_pairs([(ben, owed)])
    :move_to_match => debts = Map.of_pairs([(Debtor { ..ann, contribution: "match" }, owed)])
    :add_ben => debts[ben] = 5
  }
}

// The debt arises in the second run, and is paid off in the fifth.
test "any edit to what's owed in one closed run is refused, whatever the plan says now" {
  count = each(1..=6)
  closed = closed_runs([overpaid] + List.filled(count - 1, recovering))

  var edited = copy closed
  at = each(0..count)
  change = each(Edit.all)
  (is_before, is_after) = each((true, false), (false, true), (true, true))
  if is_before { change.apply(edit edited[at].owed_before) }
  if is_after { change.apply(edit edited[at].owed_after) }

  now = Files(each(limited, unlimited), corrected)
  expect now.next_run(closed).owed_before == closed[count - 1].owed_after
  if edited != closed {
    expect now.next_run(edited) fails Problem { message }
      and message.starts_with("a file in closed/ has been altered")
  }
}

test "a debt follows its employee through each change of name, at the same limit" {
  renames = ["Lee,Ann", "Cole,Ann\nCole,Lee", "Ann,Lee\nAnn,Cole", "Ann,Lee\nAnn,Cole"]
  closed = closed_runs([overpaid, recovering] + renames.map(it => with_names(it)))
  expect closed[2..].map(run => "{listed(run.owed_before)} to {listed(run.owed_after)}")
    == ["Lee 70.00 to Lee 40.00", "Cole 40.00 to Cole 10.00", "Ann 10.00 to ", " to "]
}

test "if a row is taken out, each name is left with what the runs gave under it" {
  closed = closed_runs([overpaid, recovering, with_names("Lee,Ann"), recovering])
  expect listed(closed[3].owed_before) == "Ann 70.00, Lee -30.00"
}

test "an edit to what's owed is refused on either side of a change of name" {
  var closed = closed_runs([overpaid, recovering, with_names("Lee,Ann"), with_names("Lee,Ann")])
  edit run = closed[each(1..4)]
  edit debts = if each(true, false) and not run.owed_before.is_empty() {
    run.owed_before
  } else {
    run.owed_after
  }

  debts.value_at(0) += 0.01
  expect with_names("Ann,Lee").next_run(closed) fails Problem { message }
    and message.starts_with("a file in closed/ has been altered")
}
