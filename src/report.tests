import csv
import ./calendar { Period }
import ./helpers { date, empty_record }
import ./ledger { Account }

fn posting(employee: Str, period_end: Str, contribution: Str, amount: Money) -> Posting {
  Posting { account: Account { employee, period_end: date(period_end), contribution }, amount }
}

fn march(take postings: List<Posting>, take notes: List<Note> = []) -> Run {
  period = Period { first: date("2026-03-01"), last: date("2026-03-31") }
  Run { period, contributions: ["saving", "match"], postings, notes, inputs: empty_record() }
}

test "each earlier period has its own row, in order" {
  run = march([
    posting("Zoë", "2026-03-31", "match", 5),
    posting("Ann", "2026-02-28", "retired", -1.50),
    posting("Ann", "2026-03-31", "saving", 1300),
    posting("Ann", "2026-01-31", "saving", 0.25),
  ])

  expect of_run(run, :closed) == """
    Pay run for 2026-03-01 to 2026-03-31 (closed)

    Ann                                         saving  match  retired
      This period                              1300.00   0.00     0.00
      Adjustment for period ending 2026-01-31    +0.25   0.00     0.00
      Adjustment for period ending 2026-02-28     0.00   0.00    -1.50
      Due in this run                          1300.25   0.00    -1.50

    Zoë                                         saving  match  retired
      This period                                 0.00   5.00     0.00

    All employees                               saving  match  retired
      This period                              1300.00   5.00     0.00
      Adjustments                                +0.25   0.00    -1.50
      Due in this run                          1300.25   5.00    -1.50

    """
}

test "notes go under their rows, even if nothing is due, and can't control the terminal" {
  run = march(
    [posting("Ann", "2026-02-28", "match", 1)],
    [
      Note { employee: "Ann", period_end: date("2026-02-28"), lines: ["a raise", "\u{1b}[2J"] },
      Note { employee: "Ben", period_end: date("2026-03-31"), lines: ["capped"] },
    ],
  )

  expect of_run(run, :closed).contains("""
      Adjustment for period ending 2026-02-28    0.00  +1.00
        - a raise
        - \u{fffd}[2J
      Due in this run                            0.00   1.00

    Ben                                        saving  match
      This period                                0.00   0.00
        - capped
    """)
}

test "a run with nothing due says so" {
  expect of_run(march([]), :preview) == """
    Pay run for 2026-03-01 to 2026-03-31 (preview, not closed)

    All employees      saving  match
      This period        0.00   0.00
      Adjustments        0.00   0.00
      Due in this run    0.00   0.00

    """
}

test "a debt has a column, even if its contribution has left the plan and has no posting" {
  debts = Map.of_pairs([(Debtor { employee: "Ann", contribution: "retired" }, Money(7))])
  expect of_run(Run { ..march([]), owed_before: debts }, :closed).contains("""
    Ann                       saving  match  retired
      This period               0.00   0.00     0.00
      Owed from earlier runs    0.00   0.00    -7.00
      Left for later runs       0.00   0.00     0.00
      Due in this run           0.00   0.00    -7.00
    """)
}

test "an export has the report's order, and only the rows with a figure that isn't 0" {
  run = march([
    posting("Zoë", "2026-03-31", "match", 1234.5),
    posting("Ann", "2026-02-28", "retired", -1.50),
    posting("Ann", "2026-01-31", "match", 2),
    posting("Ann", "2026-02-28", "match", -2),
    posting("Ann", "2026-03-31", "saving", -0.05),
    posting("Ann", "2026-01-31", "saving", 0.05),
  ])

  expect as_csv(run).lines()[1..] == [
    "2026-03-31,Ann,saving,-0.05,0.05,0.00,0.00,0.00",
    "2026-03-31,Ann,retired,0.00,-1.50,0.00,0.00,-1.50",
    "2026-03-31,Zoë,match,1234.50,0.00,0.00,0.00,1234.50",
  ]
  expect as_csv(march([])).lines().size == 1
}

test "an exported name is quoted only if it has a comma or a quote" {
  (name, cell) = each(
    ("Lee, Cy", `"Lee, Cy"`),
    (`Cy "C" Lee`, `"Cy ""C"" Lee"`),
    ("Cy O'Lee; Jr", "Cy O'Lee; Jr"),
    ("\u{feff}Cy", "\u{feff}Cy"),
  )
  exported = as_csv(march([posting(name, "2026-03-31", "match", 1)]))
  expect exported.ends_with("\n2026-03-31,{cell},match,1.00,0.00,0.00,0.00,1.00\n")
  expect csv.rows(exported, ',')[1][1] == name
}
