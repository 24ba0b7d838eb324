// `export` prints what's due in one closed run, as CSV.
import server/scenarios { run_command, write_file }
import /src/main { saved_january, with_example }
import ./debts { with_debts }

test "an export gives each figure behind what's due" with scenarios {
  with_debts(() => {
    expect run_command("export acme 2026-03-31").stdout == """
      period_end,employee,contribution,this_period,adjustments,owed_before,owed_after,due
      2026-03-31,Ann,saving,350.00,50.00,157.15,57.15,300.00
      2026-03-31,Ann,match,175.00,25.00,0.00,0.00,200.00
      2026-03-31,Ben,saving,0.00,0.00,193.55,193.55,0.00
      2026-03-31,"Lee, Cy",saving,300.00,0.00,0.00,0.00,300.00
      2026-03-31,"Lee, Cy",match,150.00,0.00,0.00,0.00,150.00

      """
  })
}

test "a run from the first release owes nothing, and is exported with no other file"
    with scenarios {
  with_example(() => {
    write_file("old/closed/2026-01-31.json", saved_january)
    write_file("old/receipts/2026-02-28.txt", "")
    expect run_command("export old 2026-01-31").stdout == """
      period_end,employee,contribution,this_period,adjustments,owed_before,owed_after,due
      2026-01-31,Ann,saving,900.00,0.00,0.00,0.00,900.00
      2026-01-31,Ann,match,450.00,0.00,0.00,0.00,450.00
      2026-01-31,Ben,saving,50.32,0.00,0.00,0.00,50.32
      2026-01-31,Ben,match,25.16,0.00,0.00,0.00,25.16

      """
  })
}

test "an export is refused just as `show` is" with scenarios {
  operands = each("acme 2026-01-31", "acme 2026-02-28", "acme 2026-03-31", "acne 2026-01-31")
  with_example(() => {
    write_file("acme/closed/2026-01-31.json", "damaged")
    write_file("acme/closed/2026-02-28.json", saved_january)
    result = run_command("export {operands}")
    expect result.exit_code != 0 and result == run_command("show {operands}")
  })
}
