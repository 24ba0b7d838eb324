// These tests, and those in commands/, run the real main on a simulated machine. The files in
// commands/ have a subject each, and the fixtures that they share are here.
import server/scenarios {
  CommandResult, main_host, read_file, remove_file, run_command, start_command, write_file,
}
import ./commands/debts { with_debts }

pub const example_plan: Str = embed "../example/plan.txt"
pub const example_facts: Str = embed "../example/facts.csv"

// Ben was there for 13 of January's 31 days.
pub const january = """
  Pay run for 2026-01-01 to 2026-01-31 (preview, not closed)

  Ann                saving   match
    This period      900.00  450.00
      - gross is 15000.00

  Ben                saving   match
    This period       50.32   25.16
      - gross is 1677.42

  All employees      saving   match
    This period      950.32  475.16
    Adjustments        0.00    0.00
    Due in this run  950.32  475.16

  """

// No claim spells out the file's name. This text is also what the first release saved, so a change
// here has to go on reading it.
pub const saved_january: Str = embed "golden/2026-01-31.json"

// Runs a test's commands on a machine that has the example in the folder acme.
pub fn with_example(scene: fn()) {
  scenarios.run(
    main,
    autostart: false,
    files: [("acme/plan.txt", example_plan), ("acme/facts.csv", example_facts)],
    scene,
  )
}

pub fn close_runs(last_days: [Str]) {
  for last_day in last_days { expect run_command("close acme {last_day}").exit_code == 0 }
}

// The example, with January to April closed.
pub fn with_four_months(scene: fn()) {
  with_example(() => {
    close_runs(["2026-01-31", "2026-02-28", "2026-03-31", "2026-04-30"])
    scene()
  })
}

pub fn all_files() -> Map<Text, List<u8>> { main_host().edit_disk(disk => disk.files) }

pub fn refusal(message: Str) -> CommandResult {
  CommandResult { exit_code: 1, stderr: "payroll: {message}\n" }
}

// Expects that May can be neither previewed nor closed, and that nothing is saved.
pub fn expect_may_refused(message: Str) {
  before = all_files()
  expect run_command("preview acme") == refusal(message)
  expect run_command("close acme 2026-05-31") == refusal(message)
  expect all_files() == before
}

test "a preview prints the first run" with scenarios {
  with_example(() => {
    expect run_command("preview acme") == CommandResult { stdout: january }
  })
}

const backdated_raise = "Ann,2026-02-15,salary,204000,raise approved in May\n"

test "an adjustment is carried by one run only" with scenarios {
  with_example(() => {
    close_runs(["2026-01-31", "2026-02-28"])
    write_file("acme/facts.csv", example_facts + backdated_raise)
    previewed = run_command("preview acme").stdout
    expect previewed.contains("Adjustment for period ending 2026-02-28")
    expect run_command("preview acme").stdout == previewed
    expect run_command("close acme 2026-03-31").stdout
      == previewed.replace("preview, not closed", "closed")
    expect run_command("preview acme") is CommandResult { exit_code: 0, stdout, .. }
      and not stdout.contains("Adjustment for")
  })
}

test "a history adds each period's adjustments to its original" with scenarios {
  with_example(() => {
    close_runs(["2026-01-31"])
    write_file("acme/facts.csv", example_facts.replace("2026-01-19", "2026-01-01"))
    close_runs(["2026-02-28"])
    expect run_command("history acme Ben").stdout == """
      Closed contributions for Ben

      Period ending 2026-01-31                 saving   match
        Original                                50.32   25.16
        Adjusted in the run ending 2026-02-28  +69.68  +34.84
        Total                                  120.00   60.00

      Period ending 2026-02-28                 saving   match
        Original                               120.00   60.00

      All periods                              saving   match
        Total                                  240.00  120.00

      """
    expect run_command("history acme Bob") == refusal("no closed run has a contribution for `Bob`")
  })
}

test "a late raise and a late timesheet are paid by the day, and are both named" with scenarios {
  rules = """
    periods biweekly from 2026-01-05
    fact wage
    event hours
    amount gross = sum_days(wage * hours)
    contribution saving = gross * 5%
    """
  rows = """
    employee,date,fact,value,note
    Cy,2026-01-05,wage,20,
    Cy,2026-01-06,hours,8,
    Cy,2026-01-11,hours,8,
    Cy,2026-01-12,hours,8,

    """
  late_rows = """
    Cy,2026-01-12,wage,30,late raise
    Cy,2026-01-18,hours,2,late timesheet
    Cy,2026-01-19,hours,8,
    """
  with_example(() => {
    write_file("shop/plan.txt", rules)
    write_file("shop/facts.csv", rows)
    expect run_command("close shop 2026-01-18").stdout.contains("24.00\n    - gross is 480.00\n")
    write_file("shop/facts.csv", rows + late_rows)
    expect run_command("close shop 2026-02-01").stdout == """
      Pay run for 2026-01-19 to 2026-02-01 (closed)

      Cy                                         saving
        This period                               12.00
          - gross is 240.00
        Adjustment for period ending 2026-01-18   +7.00
          - wage is 30, not 20, for 2026-01-12 to 2026-01-18 (late raise)
          - hours on 2026-01-18 is 2, not 0 (late timesheet)
          - gross is 620.00, not 480.00
          - saving is 31.00, not 24.00
        Due in this run                           19.00

      All employees                              saving
        This period                               12.00
        Adjustments                               +7.00
        Due in this run                           19.00

      """
  })
}

test "a missing file or a wrong command line exits with 2" with scenarios {
  with_example(() => {
    expect run_command("preview other").exit_code == 2
    expect run_command("").exit_code == 2
    expect run_command("--help").stdout.contains("usage")
  })
}

test "a mistyped folder isn't taken for a payroll with no closed runs" with scenarios {
  command = each("show acne 2026-01-31", "history acne Ann")
  with_example(() => {
    close_runs(["2026-01-31"])
    expect run_command(command)
      == CommandResult { exit_code: 2, stderr: "payroll: \"acne\": no such file or folder\n" }
  })
}

test "a reader that goes away ends the tool with 141" with scenarios {
  with_example(() => {
    process = start_command("preview acme")
    process.close_output()
    expect process.wait_for_exit(1m) == 141
  })
}

const saving_plan = """
  periods monthly from 2026-01-01
  fact salary
  amount gross = prorate(salary / 12)
  contribution saving = gross * 5%

  """

const maiden_facts = """
  employee,date,fact,value,note
  Ann,2026-01-01,salary,60000,
  Ben,2026-01-01,salary,48000,

  """

const married_february = """
  Pay run for 2026-02-01 to 2026-02-28 (closed)

  Ann Lee            saving
    This period      250.00
      - gross is 5000.00

  Ben                saving
    This period      200.00
      - gross is 4000.00

  All employees      saving
    This period      450.00
    Adjustments        0.00
    Due in this run  450.00

  """

// Closes January for Ann, and then makes her Ann Lee in every row.
fn with_marriage(scene: fn()) {
  with_example(() => {
    write_file("acme/plan.txt", saving_plan)
    write_file("acme/facts.csv", maiden_facts)
    close_runs(["2026-01-31"])
    write_file("acme/facts.csv", maiden_facts.replace("Ann", "Ann Lee"))
    write_file("acme/names.csv", "employee,formerly\nAnn Lee,Ann\n")
    scene()
  })
}

test "the next run and its export have the new name, and the last run keeps the old"
    with scenarios {
  with_marriage(() => {
    expect run_command("close acme 2026-02-28") == CommandResult { stdout: married_february }
    expect run_command("export acme 2026-02-28").stdout == """
      period_end,employee,contribution,this_period,adjustments,owed_before,owed_after,due
      2026-02-28,Ann Lee,saving,250.00,0.00,0.00,0.00,250.00
      2026-02-28,Ben,saving,200.00,0.00,0.00,0.00,200.00

      """
    expect run_command("show acme 2026-01-31").stdout == read_file("acme/receipts/2026-01-31.txt")
    expect run_command("export acme 2026-01-31").stdout.contains(",Ann,saving,250.00,")
  })
}

// Goes on to close February, and then March with a raise from when she was still Ann.
fn with_late_raise(scene: fn()) {
  with_marriage(() => {
    close_runs(["2026-02-28"])
    write_file(
      "acme/facts.csv",
      maiden_facts + "Ann Lee,2026-01-17,salary,72000,raise approved in March\n",
    )
    close_runs(["2026-03-31"])
    scene()
  })
}

test "a late fact is adjusted under the new name, whichever name the rows have" with scenarios {
  with_late_raise(() => {
    expect run_command("show acme 2026-03-31").stdout == """
      Pay run for 2026-03-01 to 2026-03-31 (closed)

      Ann Lee                                    saving
        This period                              300.00
          - gross is 6000.00
        Adjustment for period ending 2026-01-31  +24.19
          - salary is 72000, not 60000, for 2026-01-17 to 2026-01-31 (raise approved in March)
          - gross is 5483.87, not 5000.00
          - saving is 274.19, not 250.00
        Adjustment for period ending 2026-02-28  +50.00
          - salary is 72000, not 60000 (raise approved in March)
          - gross is 6000.00, not 5000.00
          - saving is 300.00, not 250.00
        Due in this run                          374.19

      Ben                                        saving
        This period                              200.00
          - gross is 4000.00

      All employees                              saving
        This period                              500.00
        Adjustments                              +74.19
        Due in this run                          574.19

      """
  })
}

test "a name can be changed again, or changed back, and is sorted and listed as it is today"
    with scenarios {
  with_late_raise(() => {
    write_file(
      "acme/names.csv",
      "employee,formerly,note\n\"Cole, Ann\",Ann,\n\"Cole, Ann\",Ann Lee,married\n",
    )
    write_file("acme/employees.txt", "Ben\nCole, Ann\n")
    expect run_command("preview acme").stdout == """
      Pay run for 2026-04-01 to 2026-04-30 (preview, not closed)

      Ben                saving
        This period      200.00
          - gross is 4000.00

      Cole, Ann          saving
        This period      300.00
          - gross is 6000.00

      All employees      saving
        This period      500.00
        Adjustments        0.00
        Due in this run  500.00

      """

    write_file("acme/names.csv", "employee,formerly\nAnn,Ann Lee\n")
    write_file("acme/employees.txt", "Ann\nBen\n")
    expect run_command("preview acme").stdout == """
      Pay run for 2026-04-01 to 2026-04-30 (preview, not closed)

      Ann                saving
        This period      300.00
          - gross is 6000.00

      Ben                saving
        This period      200.00
          - gross is 4000.00

      All employees      saving
        This period      500.00
        Adjustments        0.00
        Due in this run  500.00

      """
  })
}

test "names that can't be read aren't taken for none" with scenarios {
  with_marriage(() => {
    write_file("acme/names.csv", [0xff])
    expect run_command("close acme 2026-02-28") is CommandResult { exit_code: 2, stdout: "", .. }
  })
}

test "a history takes either name, and has every period under the new one" with scenarios {
  name = each("Ann", "Ann Lee")
  with_late_raise(() => {
    remove_file("acme/names.csv")
    expect run_command("history acme '{name}'").stdout == """
      Closed contributions for Ann Lee

      Period ending 2026-01-31                 saving
        Original                               250.00
        Adjusted in the run ending 2026-03-31  +24.19
        Total                                  274.19

      Period ending 2026-02-28                 saving
        Original                               250.00
        Adjusted in the run ending 2026-03-31  +50.00
        Total                                  300.00

      Period ending 2026-03-31                 saving
        Original                               300.00

      All periods                              saving
        Total                                  874.19

      """
  })
}

test "a history only has the new name once a run has been closed with it" with scenarios {
  with_marriage(() => {
    expect run_command("history acme Ann").stdout.starts_with("Closed contributions for Ann\n")
    expect run_command("history acme 'Ann Lee'")
      == refusal("no closed run has a contribution for `Ann Lee`")
  })
}

test "what's owed moves to the new name, in the export and the history" with scenarios {
  with_debts(() => {
    before = run_command("history acme Ben").stdout
    write_file("acme/names.csv", "employee,formerly\nZed,Ben\n")
    close_runs(["2026-04-30"])
    expect run_command("export acme 2026-04-30").stdout
      .ends_with("\n2026-04-30,Zed,saving,0.00,0.00,193.55,193.55,0.00\n")
    expect before.contains("Still owed")
    expect run_command("history acme Ben").stdout == before.replace("Ben", "Zed")
  })
}

test "a history cancels a run that reversed the old name and paid the new" with scenarios {
  with_marriage(() => {
    remove_file("acme/names.csv")
    close_runs(["2026-02-28"])
    write_file("acme/names.csv", "employee,formerly\nAnn Lee,Ann\n")
    close_runs(["2026-03-31"])
    expect run_command("history acme Ann").stdout == """
      Closed contributions for Ann Lee

      Period ending 2026-01-31                 saving
        Original                               250.00
        Adjusted in the run ending 2026-02-28    0.00
        Total                                  250.00

      Period ending 2026-02-28                 saving
        Original                               250.00

      Period ending 2026-03-31                 saving
        Original                               250.00

      All periods                              saving
        Total                                  750.00

      """
  })
}

test "a closed run whose names make no sense is damaged" with scenarios {
  with_late_raise(() => {
    file = "acme/closed/2026-03-31.json"
    saved = read_file(file) else panic("it was closed")
    expect saved.contains(`"names":{"Ann":"Ann Lee"}`)
    write_file(file, saved.replace(`"Ann":"Ann Lee"`, `"Ann":"Ann Lee","Ann Lee":"Ann"`))
    expect run_command(each("preview acme", "history acme Ann")).stderr
      .contains("03-31.json is damaged")
  })
}

// Returns the reasons that are printed under each adjustment.
fn printed_reasons(command: Str) -> List<List<Text>> {
  var reasons = List<List<Text>>(), is_adjustment = false
  for line in run_command(command).stdout.lines() {
    if line.strip_prefix("    - ") is some(reason) {
      if is_adjustment { reasons[reasons.size - 1].push(reason) }
    } else {
      is_adjustment = line.starts_with("  Adjustment for")
      if is_adjustment { reasons.push([]) }
    }
  }

  reasons
}

const parted = "names.csv no longer joins two names that the last run counted as one employee"

test "parting two names isn't blamed on a raise that never happened" with scenarios {
  with_four_months(() => {
    write_file("acme/names.csv", "employee,formerly\nAnn Lee,Ann\n")
    close_runs(["2026-05-31"])
    write_file("acme/names.csv", "employee,formerly\n{each("", "Ann Cole,Ann")}")
    expect printed_reasons("preview acme")
      == [[parted, "saving is 900.00, not 0.00"], [parted, "saving is 0.00, not 900.00"]]
  })
}

test "a row under a name that was never paid is explained as a late one" with scenarios {
  with_four_months(() => {
    write_file("acme/facts.csv", example_facts + "Ann Lee,2026-05-01,share,8%,new election\n")
    close_runs(["2026-05-31"])
    write_file("acme/names.csv", "employee,formerly\nAnn Lee,Ann\n")
    expect printed_reasons("preview acme")
      == [["share is 8%, not 6%, for 2026-05-31 (new election)", "saving is 1200.00, not 900.00"]]
  })
}
