// A late fact is adjusted once, with its reasons, and shows in the employee's history.
import server/scenarios { CommandResult, remove_file, run_command, write_file }
import /src/main { close_runs, example_facts, refusal, with_example, with_four_months }

const backdated_raise = "Ann,2026-02-15,salary,204000,raise approved in May\n"

const parted = "names.csv no longer joins two names that the last run counted as one employee"

const small_plan = """
  periods monthly from 2026-01-01
  fact salary
  fact share default 5%
  amount gross = prorate(salary / 12)
  contribution saving = gross * at_end(share)
  contribution match = saving / 2
    cap 250 per year

  """

const ann_hired = "Ann,2026-01-01,salary,72000,\n"
const late_election = "Ann,2026-01-01,share,6%,late election\n"

fn write_rows(rows: Str) {
  write_file("acme/facts.csv", "employee,date,fact,value,note\n{rows}")
}

// Ann has been hired under the small plan, and nothing has been closed.
fn with_small_plan(scene: fn()) {
  with_example(() => {
    write_file("acme/plan.txt", small_plan)
    write_rows(ann_hired)
    scene()
  })
}

// Returns the reasons that are printed under each adjustment.
fn printed_reasons(command: Str) -> List<List<Text>> {
  var reasons = List<List<Text>>(), is_adjustment = false
  for line in run_command(command).stdout.lines() {
    if line.strip_prefix("    - ") is some(reason) {
      if is_adjustment { reasons[reasons.size - 1].push(reason) }
    } else {
      is_adjustment = line.starts_with("  Adjustment for")
      if is_adjustment { reasons.push([]) }
    }
  }

  reasons
}

test "an adjustment is carried by one run only" with scenarios {
  with_example(() => {
    close_runs(["2026-01-31", "2026-02-28"])
    write_file("acme/facts.csv", example_facts + backdated_raise)
    previewed = run_command("preview acme").stdout
    expect previewed.contains("Adjustment for period ending 2026-02-28")
    expect run_command("preview acme").stdout == previewed
    expect run_command("close acme 2026-03-31").stdout
      == previewed.replace("preview, not closed", "closed")
    expect run_command("preview acme") is CommandResult { exit_code: 0, stdout, .. }
      and not stdout.contains("Adjustment for")
  })
}

test "a history adds each period's adjustments to its original" with scenarios {
  with_example(() => {
    close_runs(["2026-01-31"])
    write_file("acme/facts.csv", example_facts.replace("2026-01-19", "2026-01-01"))
    close_runs(["2026-02-28"])
    expect run_command("history acme Ben").stdout == """
      Closed contributions for Ben

      Period ending 2026-01-31                 saving   match
        Original                                50.32   25.16
        Adjusted in the run ending 2026-02-28  +69.68  +34.84
        Total                                  120.00   60.00

      Period ending 2026-02-28                 saving   match
        Original                               120.00   60.00

      All periods                              saving   match
        Total                                  240.00  120.00

      """
    expect run_command("history acme Bob") == refusal("no closed run has a contribution for `Bob`")
  })
}

test "a late raise and a late timesheet are paid by the day, and are both named" with scenarios {
  rules = """
    periods biweekly from 2026-01-05
    fact wage
    event hours
    amount gross = sum_days(wage * hours)
    contribution saving = gross * 5%
    """
  rows = """
    employee,date,fact,value,note
    Cy,2026-01-05,wage,20,
    Cy,2026-01-06,hours,8,
    Cy,2026-01-11,hours,8,
    Cy,2026-01-12,hours,8,

    """
  late_rows = """
    Cy,2026-01-12,wage,30,late raise
    Cy,2026-01-18,hours,2,late timesheet
    Cy,2026-01-19,hours,8,
    """
  with_example(() => {
    write_file("shop/plan.txt", rules)
    write_file("shop/facts.csv", rows)
    expect run_command("close shop 2026-01-18").stdout.contains("24.00\n    - gross is 480.00\n")
    write_file("shop/facts.csv", rows + late_rows)
    expect run_command("close shop 2026-02-01").stdout == """
      Pay run for 2026-01-19 to 2026-02-01 (closed)

      Cy                                         saving
        This period                               12.00
          - gross is 240.00
        Adjustment for period ending 2026-01-18   +7.00
          - wage is 30, not 20, for 2026-01-12 to 2026-01-18 (late raise)
          - hours on 2026-01-18 is 2, not 0 (late timesheet)
          - gross is 620.00, not 480.00
          - saving is 31.00, not 24.00
        Due in this run                           19.00

      All employees                              saving
        This period                               12.00
        Adjustments                               +7.00
        Due in this run                           19.00

      """
  })
}

test "a late raise is followed through a cap into the next period" with scenarios {
  with_small_plan(() => {
    close_runs(["2026-01-31", "2026-02-28"])
    write_rows(ann_hired + "Ann,2026-01-17,salary,90600,late raise\n")
    expect run_command("preview acme").stdout == """
      Pay run for 2026-03-01 to 2026-03-31 (preview, not closed)

      Ann                                         saving   match
        This period                               377.50    0.00
          - gross is 7550.00
          - match is 0.00 (its cap of 250.00 per year cuts it from 188.75)
        Adjustment for period ending 2026-01-31   +37.50  +18.75
          - salary is 90600, not 72000, for 2026-01-17 to 2026-01-31 (late raise)
          - gross is 6750.00, not 6000.00
          - saving is 337.50, not 300.00
          - match is 168.75, not 150.00
        Adjustment for period ending 2026-02-28   +77.50  -18.75
          - salary is 90600, not 72000 (late raise)
          - match earlier in the year is 168.75, not 150.00, after changes from the period ending 2026-01-31
          - gross is 7550.00, not 6000.00
          - saving is 377.50, not 300.00
          - match is 81.25, not 100.00 (its cap of 250.00 per year cuts it from 188.75)
        Due in this run                           492.50    0.00

      All employees                               saving   match
        This period                               377.50    0.00
        Adjustments                              +115.00    0.00
        Due in this run                           492.50    0.00

      """
  })
}

test "a formula that's changed and a contribution that's dropped are both named" with scenarios {
  with_small_plan(() => {
    close_runs(["2026-01-31", "2026-02-28"])
    write_file("acme/plan.txt", small_plan.cut_text("\ncontribution match").0 + " + 10\n")
    expect run_command("preview acme").stdout == """
      Pay run for 2026-03-01 to 2026-03-31 (preview, not closed)

      Ann                                        saving    match
        This period                              310.00     0.00
          - gross is 6000.00
        Adjustment for period ending 2026-01-31  +10.00  -150.00
          - match is no longer in the plan
          - the plan says `contribution saving = gross * at_end(share) + 10`, not `contribution saving = gross * at_end(share)`
          - saving is 310.00, not 300.00
        Adjustment for period ending 2026-02-28  +10.00  -100.00
          - match is no longer in the plan
          - the plan says `contribution saving = gross * at_end(share) + 10`, not `contribution saving = gross * at_end(share)`
          - saving is 310.00, not 300.00
        Due in this run                          330.00  -250.00

      All employees                              saving    match
        This period                              310.00     0.00
        Adjustments                              +20.00  -250.00
        Due in this run                          330.00  -250.00

      """
  })
}

test "parting two names isn't blamed on a raise that never happened" with scenarios {
  with_four_months(() => {
    write_file("acme/names.csv", "employee,formerly\nAnn Lee,Ann\n")
    close_runs(["2026-05-31"])
    write_file("acme/names.csv", "employee,formerly\n{each("", "Ann Cole,Ann")}")
    expect printed_reasons("preview acme")
      == [[parted, "saving is 900.00, not 0.00"], [parted, "saving is 0.00, not 900.00"]]
  })
}

test "a row under a name that was never paid is explained as a late one" with scenarios {
  with_four_months(() => {
    write_file("acme/facts.csv", example_facts + "Ann Lee,2026-05-01,share,8%,new election\n")
    close_runs(["2026-05-31"])
    write_file("acme/names.csv", "employee,formerly\nAnn Lee,Ann\n")
    expect printed_reasons("preview acme")
      == [["share is 8%, not 6%, for 2026-05-31 (new election)", "saving is 1200.00, not 900.00"]]
  })
}

test "joining two names that were paid comes before a late fact" with scenarios {
  with_small_plan(() => {
    write_rows(ann_hired + ann_hired.replace("Ann", "Ann Lee"))
    close_runs(["2026-01-31"])
    write_file("acme/names.csv", "employee,formerly\nAnn Lee,Ann\n")
    write_rows(ann_hired + late_election)
    expect run_command("preview acme").stdout == """
      Pay run for 2026-02-01 to 2026-02-28 (preview, not closed)

      Ann Lee                                     saving    match
        This period                               360.00    70.00
          - gross is 6000.00
          - match is 70.00 (its cap of 250.00 per year cuts it from 180.00)
        Adjustment for period ending 2026-01-31  -240.00  -120.00
          - Ann Lee was paid as more than one employee
          - share is 6%, not 5%, for 2026-01-31 (late election)
          - saving is 360.00, not 600.00
          - match is 180.00, not 300.00
        Due in this run                           120.00   -50.00

      All employees                               saving    match
        This period                               360.00    70.00
        Adjustments                              -240.00  -120.00
        Due in this run                           120.00   -50.00

      """
  })
}

test "parting two names comes before a late fact" with scenarios {
  with_small_plan(() => {
    write_file("acme/names.csv", "employee,formerly\nAnn Lee,Ann\n")
    close_runs(["2026-01-31"])
    remove_file("acme/names.csv")
    write_rows(ann_hired + late_election)
    expect run_command("preview acme").stdout == """
      Pay run for 2026-02-01 to 2026-02-28 (preview, not closed)

      Ann                                         saving    match
        This period                               360.00    70.00
          - gross is 6000.00
          - match is 70.00 (its cap of 250.00 per year cuts it from 180.00)
        Adjustment for period ending 2026-01-31  +360.00  +180.00
          - names.csv no longer joins two names that the last run counted as one employee
          - share is 6%, not 5%, for 2026-01-31 (late election)
          - saving is 360.00, not 0.00
          - match is 180.00, not 0.00
        Due in this run                           720.00   250.00

      Ann Lee                                     saving    match
        This period                                 0.00     0.00
        Adjustment for period ending 2026-01-31  -300.00  -150.00
          - names.csv no longer joins two names that the last run counted as one employee
          - saving is 0.00, not 300.00
          - match is 0.00, not 150.00
        Due in this run                          -300.00  -150.00

      All employees                               saving    match
        This period                               360.00    70.00
        Adjustments                               +60.00   +30.00
        Due in this run                           420.00   100.00

      """
  })
}
