// With names.csv, an employee's amounts, debts and history follow them to a new name.
import server/scenarios { CommandResult, read_file, remove_file, run_command, write_file }
import /src/main { close_runs, refusal, with_example }
import ./debts { with_debts }

const saving_plan = """
  periods monthly from 2026-01-01
  fact salary
  amount gross = prorate(salary / 12)
  contribution saving = gross * 5%

  """

const maiden_facts = """
  employee,date,fact,value,note
  Ann,2026-01-01,salary,60000,
  Ben,2026-01-01,salary,48000,

  """

const married_february = """
  Pay run for 2026-02-01 to 2026-02-28 (closed)

  Ann Lee            saving
    This period      250.00
      - gross is 5000.00

  Ben                saving
    This period      200.00
      - gross is 4000.00

  All employees      saving
    This period      450.00
    Adjustments        0.00
    Due in this run  450.00

  """

// Closes January for Ann, and then makes her Ann Lee in every row.
fn with_marriage(scene: fn()) {
  with_example(() => {
    write_file("acme/plan.txt", saving_plan)
    write_file("acme/facts.csv", maiden_facts)
    close_runs(["2026-01-31"])
    write_file("acme/facts.csv", maiden_facts.replace("Ann", "Ann Lee"))
    write_file("acme/names.csv", "employee,formerly\nAnn Lee,Ann\n")
    scene()
  })
}

// Goes on to close February, and then March with a raise from when she was still Ann.
fn with_raise_after_marriage(scene: fn()) {
  with_marriage(() => {
    close_runs(["2026-02-28"])
    write_file(
      "acme/facts.csv",
      maiden_facts + "Ann Lee,2026-01-17,salary,72000,raise approved in March\n",
    )
    close_runs(["2026-03-31"])
    scene()
  })
}

test "the next run and its export have the new name, and the last run keeps the old"
    with scenarios {
  with_marriage(() => {
    expect run_command("close acme 2026-02-28") == CommandResult { stdout: married_february }
    expect run_command("export acme 2026-02-28").stdout == """
      period_end,employee,contribution,this_period,adjustments,owed_before,owed_after,due
      2026-02-28,Ann Lee,saving,250.00,0.00,0.00,0.00,250.00
      2026-02-28,Ben,saving,200.00,0.00,0.00,0.00,200.00

      """
    expect run_command("show acme 2026-01-31").stdout == read_file("acme/receipts/2026-01-31.txt")
    expect run_command("export acme 2026-01-31").stdout.contains(",Ann,saving,250.00,")
  })
}

test "a late fact is adjusted under the new name, whichever name the rows have" with scenarios {
  with_raise_after_marriage(() => {
    expect run_command("show acme 2026-03-31").stdout == """
      Pay run for 2026-03-01 to 2026-03-31 (closed)

      Ann Lee                                    saving
        This period                              300.00
          - gross is 6000.00
        Adjustment for period ending 2026-01-31  +24.19
          - salary is 72000, not 60000, for 2026-01-17 to 2026-01-31 (raise approved in March)
          - gross is 5483.87, not 5000.00
          - saving is 274.19, not 250.00
        Adjustment for period ending 2026-02-28  +50.00
          - salary is 72000, not 60000 (raise approved in March)
          - gross is 6000.00, not 5000.00
          - saving is 300.00, not 250.00
        Due in this run                          374.19

      Ben                                        saving
        This period                              200.00
          - gross is 4000.00

      All employees                              saving
        This period                              500.00
        Adjustments                              +74.19
        Due in this run                          574.19

      """
  })
}

test "a name can be changed again, or changed back, and is sorted and listed as it is today"
    with scenarios {
  with_raise_after_marriage(() => {
    write_file(
      "acme/names.csv",
      "employee,formerly,note\n\"Cole, Ann\",Ann,\n\"Cole, Ann\",Ann Lee,married\n",
    )
    write_file("acme/employees.txt", "Ben\nCole, Ann\n")
    expect run_command("preview acme").stdout == """
      Pay run for 2026-04-01 to 2026-04-30 (preview, not closed)

      Ben                saving
        This period      200.00
          - gross is 4000.00

      Cole, Ann          saving
        This period      300.00
          - gross is 6000.00

      All employees      saving
        This period      500.00
        Adjustments        0.00
        Due in this run  500.00

      """

    write_file("acme/names.csv", "employee,formerly\nAnn,Ann Lee\n")
    write_file("acme/employees.txt", "Ann\nBen\n")
    expect run_command("preview acme").stdout == """
      Pay run for 2026-04-01 to 2026-04-30 (preview, not closed)

      Ann                saving
        This period      300.00
          - gross is 6000.00

      Ben                saving
        This period      200.00
          - gross is 4000.00

      All employees      saving
        This period      500.00
        Adjustments        0.00
        Due in this run  500.00

      """
  })
}

test "what's owed moves to the new name, in the export and the history" with scenarios {
  with_debts(() => {
    before = run_command("history acme Ben").stdout
    write_file("acme/names.csv", "employee,formerly\nZed,Ben\n")
    close_runs(["2026-04-30"])
    expect run_command("export acme 2026-04-30").stdout
      .ends_with("\n2026-04-30,Zed,saving,0.00,0.00,193.55,193.55,0.00\n")
    expect before.contains("Still owed")
    expect run_command("history acme Ben").stdout == before.replace("Ben", "Zed")
  })
}

test "a history takes either name, and has every period under the new one" with scenarios {
  name = each("Ann", "Ann Lee")
  with_raise_after_marriage(() => {
    remove_file("acme/names.csv")
    expect run_command("history acme '{name}'").stdout == """
      Closed contributions for Ann Lee

      Period ending 2026-01-31                 saving
        Original                               250.00
        Adjusted in the run ending 2026-03-31  +24.19
        Total                                  274.19

      Period ending 2026-02-28                 saving
        Original                               250.00
        Adjusted in the run ending 2026-03-31  +50.00
        Total                                  300.00

      Period ending 2026-03-31                 saving
        Original                               300.00

      All periods                              saving
        Total                                  874.19

      """
  })
}

test "a history only has the new name once a run has been closed with it" with scenarios {
  with_marriage(() => {
    expect run_command("history acme Ann").stdout.starts_with("Closed contributions for Ann\n")
    expect run_command("history acme 'Ann Lee'")
      == refusal("no closed run has a contribution for `Ann Lee`")
  })
}

test "a history cancels a run that reversed the old name and paid the new" with scenarios {
  with_marriage(() => {
    remove_file("acme/names.csv")
    close_runs(["2026-02-28"])
    write_file("acme/names.csv", "employee,formerly\nAnn Lee,Ann\n")
    close_runs(["2026-03-31"])
    expect run_command("history acme Ann").stdout == """
      Closed contributions for Ann Lee

      Period ending 2026-01-31                 saving
        Original                               250.00
        Adjusted in the run ending 2026-02-28    0.00
        Total                                  250.00

      Period ending 2026-02-28                 saving
        Original                               250.00

      Period ending 2026-03-31                 saving
        Original                               250.00

      All periods                              saving
        Total                                  750.00

      """
  })
}

test "names that can't be read aren't taken for none" with scenarios {
  with_marriage(() => {
    write_file("acme/names.csv", [0xff])
    expect run_command("close acme 2026-02-28") is CommandResult { exit_code: 2, stdout: "", .. }
  })
}

test "a closed run whose names make no sense is damaged" with scenarios {
  with_raise_after_marriage(() => {
    file = "acme/closed/2026-03-31.json"
    saved = read_file(file) else panic("it was closed")
    expect saved.contains(`"names":{"Ann":"Ann Lee"}`)
    write_file(file, saved.replace(`"Ann":"Ann Lee"`, `"Ann":"Ann Lee","Ann Lee":"Ann"`))
    expect run_command(each("preview acme", "history acme Ann")).stderr
      .contains("03-31.json is damaged")
  })
}
