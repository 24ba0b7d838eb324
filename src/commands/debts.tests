// An overpayment is taken back in instalments, and what's owed is carried from run to run.
import server/scenarios { read_file, run_command, write_file }
import /src/main { all_files, close_runs, with_example }

const unlimited_plan = """
  periods monthly from 2026-01-01
  fact salary
  event repaid
  amount gross = prorate(salary / 12)
  contribution saving = gross * 10%
  contribution match = saving / 2
    cap 1_000 per year

  """

const first_facts = """
  employee,date,fact,value,note
  Ann,2026-01-01,salary,60000,
  Ben,2026-01-01,salary,48000,
  "Lee, Cy",2026-01-01,salary,36000,

  """

fn corrected_facts() -> Text {
  first_facts.replace("60000,", "36000,mistyped") + "Ben,2026-01-17,salary,0,left\n"
}

const back_pay_row = "Ann,2026-02-01,salary,42000,late raise\n"

// Closes January, and then finds that Ann and Ben were overpaid. February is closed with a limit on
// recovery, and March with some back pay for Ann.
pub fn with_debts(scene: fn()) {
  with_example(() => {
    write_file("acme/plan.txt", unlimited_plan)
    write_file("acme/facts.csv", first_facts)
    close_runs(["2026-01-31"])

    limit = "10%\n  recover saving / 7 + repaid per period"
    write_file("acme/plan.txt", unlimited_plan.replace("10%", limit))
    write_file("acme/facts.csv", corrected_facts())
    close_runs(["2026-02-28"])

    write_file("acme/facts.csv", corrected_facts() + back_pay_row)
    close_runs(["2026-03-31"])
    scene()
  })
}

test "a run takes back what its limit allows, and leaves the rest for later" with scenarios {
  with_debts(() => {
    expect run_command("show acme 2026-01-31").stdout == """
      Pay run for 2026-01-01 to 2026-01-31 (closed)

      Ann                 saving   match
        This period       500.00  250.00
          - gross is 5000.00

      Ben                 saving   match
        This period       400.00  200.00
          - gross is 4000.00

      Lee, Cy             saving   match
        This period       300.00  150.00
          - gross is 3000.00

      All employees       saving   match
        This period      1200.00  600.00
        Adjustments         0.00    0.00
        Due in this run  1200.00  600.00

      """
    expect run_command("show acme 2026-02-28").stdout == """
      Pay run for 2026-02-01 to 2026-02-28 (closed)

      Ann                                         saving    match
        This period                               300.00   150.00
          - gross is 3000.00
        Adjustment for period ending 2026-01-31  -200.00  -100.00
          - salary is 36000, not 60000 (mistyped)
          - gross is 3000.00, not 5000.00
          - saving is 300.00, not 500.00
          - match is 150.00, not 250.00
        Owed from earlier runs                      0.00     0.00
        Left for later runs                      +157.15     0.00
          - saving is recovered at up to 42.85 in this run
        Due in this run                           257.15    50.00

      Ben                                         saving    match
        This period                                 0.00     0.00
        Adjustment for period ending 2026-01-31  -193.55   -96.77
          - salary is 0, not 48000, for 2026-01-17 to 2026-01-31 (left)
          - gross is 2064.52, not 4000.00
          - saving is 206.45, not 400.00
          - match is 103.23, not 200.00
        Owed from earlier runs                      0.00     0.00
        Left for later runs                      +193.55     0.00
          - saving is recovered at up to 0.00 in this run
        Due in this run                             0.00   -96.77

      Lee, Cy                                     saving    match
        This period                               300.00   150.00
          - gross is 3000.00

      All employees                               saving    match
        This period                               600.00   300.00
        Adjustments                              -393.55  -196.77
        Owed from earlier runs                      0.00     0.00
        Left for later runs                      +350.70     0.00
        Due in this run                           557.15   103.23

      """
    expect run_command("show acme 2026-03-31").stdout == """
      Pay run for 2026-03-01 to 2026-03-31 (closed)

      Ann                                         saving   match
        This period                               350.00  175.00
          - gross is 3500.00
        Adjustment for period ending 2026-02-28   +50.00  +25.00
          - salary is 42000, not 36000 (late raise)
          - gross is 3500.00, not 3000.00
          - saving is 350.00, not 300.00
          - match is 175.00, not 150.00
        Owed from earlier runs                   -157.15    0.00
        Left for later runs                       +57.15    0.00
          - saving is recovered at up to 50.00 in this run
        Due in this run                           300.00  200.00

      Ben                                         saving   match
        This period                                 0.00    0.00
        Owed from earlier runs                   -193.55    0.00
        Left for later runs                      +193.55    0.00
          - saving is recovered at up to 0.00 in this run
        Due in this run                             0.00    0.00

      Lee, Cy                                     saving   match
        This period                               300.00  150.00
          - gross is 3000.00

      All employees                               saving   match
        This period                               650.00  325.00
        Adjustments                               +50.00  +25.00
        Owed from earlier runs                   -350.70    0.00
        Left for later runs                      +250.70    0.00
        Due in this run                           600.00  350.00

      """
  })
}

test "an event can raise a limit, and someone with no rows has none" with scenarios {
  with_debts(() => {
    write_file(
      "acme/facts.csv",
      corrected_facts().replace("\"Lee, Cy\",2026-01-01,salary,36000,\n", "")
        + back_pay_row
        + "Ann,2026-04-10,repaid,100,\nBen,2026-04-10,repaid,-5,\n",
    )
    expect run_command("preview acme").stdout == """
      Pay run for 2026-04-01 to 2026-04-30 (preview, not closed)

      Ann                                         saving    match
        This period                               350.00   175.00
          - gross is 3500.00
        Owed from earlier runs                    -57.15     0.00
        Left for later runs                         0.00     0.00
        Due in this run                           292.85   175.00

      Ben                                         saving    match
        This period                                 0.00     0.00
        Owed from earlier runs                   -193.55     0.00
        Left for later runs                      +193.55     0.00
          - saving is recovered at up to 0.00 in this run
        Due in this run                             0.00     0.00

      Lee, Cy                                     saving    match
        This period                                 0.00     0.00
        Adjustment for period ending 2026-01-31  -300.00  -150.00
          - Lee, Cy no longer has any facts dated in or before this period
          - salary is 0, not 36000
          - gross is 0.00, not 3000.00
          - saving is 0.00, not 300.00
          - match is 0.00, not 150.00
        Adjustment for period ending 2026-02-28  -300.00  -150.00
          - Lee, Cy no longer has any facts dated in or before this period
          - salary is 0, not 36000
          - gross is 0.00, not 3000.00
          - saving is 0.00, not 300.00
          - match is 0.00, not 150.00
        Adjustment for period ending 2026-03-31  -300.00  -150.00
          - Lee, Cy no longer has any facts dated in or before this period
          - salary is 0, not 36000
          - gross is 0.00, not 3000.00
          - saving is 0.00, not 300.00
          - match is 0.00, not 150.00
        Due in this run                          -900.00  -450.00

      All employees                               saving    match
        This period                               350.00   175.00
        Adjustments                              -900.00  -450.00
        Owed from earlier runs                   -250.70     0.00
        Left for later runs                      +193.55     0.00
        Due in this run                          -607.15  -275.00

      """
  })
}

test "moving `recover` to a contribution with no debt takes all that's owed back" with scenarios {
  with_debts(() => {
    write_file("acme/plan.txt", unlimited_plan + "  recover 1 / repaid per period\n")
    expect run_command("preview acme").stdout == """
      Pay run for 2026-04-01 to 2026-04-30 (preview, not closed)

      Ann                        saving   match
        This period              350.00  175.00
          - gross is 3500.00
        Owed from earlier runs   -57.15    0.00
        Left for later runs        0.00    0.00
        Due in this run          292.85  175.00

      Ben                        saving   match
        This period                0.00    0.00
        Owed from earlier runs  -193.55    0.00
        Left for later runs        0.00    0.00
        Due in this run         -193.55    0.00

      Lee, Cy                    saving   match
        This period              300.00  150.00
          - gross is 3000.00

      All employees              saving   match
        This period              650.00  325.00
        Adjustments                0.00    0.00
        Owed from earlier runs  -250.70    0.00
        Left for later runs        0.00    0.00
        Due in this run          399.30  325.00

      """
  })
}

test "a history ends with what's still owed, for as long as anything is" with scenarios {
  with_debts(() => {
    expect run_command("history acme Ann").stdout == """
      Closed contributions for Ann

      Period ending 2026-01-31                  saving    match
        Original                                500.00   250.00
        Adjusted in the run ending 2026-02-28  -200.00  -100.00
        Total                                   300.00   150.00

      Period ending 2026-02-28                  saving    match
        Original                                300.00   150.00
        Adjusted in the run ending 2026-03-31   +50.00   +25.00
        Total                                   350.00   175.00

      Period ending 2026-03-31                  saving    match
        Original                                350.00   175.00

      All periods                               saving    match
        Total                                  1000.00   500.00
        Still owed                               57.15     0.00
        Paid so far                            1057.15   500.00

      """

    write_file("acme/facts.csv", corrected_facts() + back_pay_row + "Ann,2026-04-10,repaid,100,")
    close_runs(["2026-04-30"])
    expect run_command("history acme Ann").stdout.ends_with(" 1350.00   675.00\n")
    expect not run_command("history acme Ann").stdout.contains("Still owed")
    expect run_command("history acme Ben").stdout.ends_with(" 400.00  103.23\n")
  })
}

test "an edit to what's owed stops the next run, and says where to look" with scenarios {
  command = each("preview acme", "close acme 2026-04-30")
  (file, owed, complaint) = each(
    (
      "acme/closed/2026-02-28.json",
      "157.15",
      "before the run ending 2026-03-31 isn't what earlier",
    ),
    (
      "acme/closed/2026-03-31.json",
      "157.15",
      "before the run ending 2026-03-31 isn't what earlier",
    ),
    ("acme/closed/2026-03-31.json", "57.15", "after the run ending 2026-03-31 doesn't follow from"),
  )
  with_debts(() => {
    write_file(file, (read_file(file) else panic("it was closed")).replace(",{owed}]", ",1.00]"))
    before = all_files()
    result = run_command(command)
    expect result.exit_code == 1 and result.stdout == "" and all_files() == before
    expect result.stderr.contains("has been altered: what Ann owed {complaint}")
  })
}
