// These tests, and those in commands/, run the real main on a simulated machine. The files in
// commands/ have a subject each, and the fixtures that they share are here.
import server/scenarios { CommandResult, main_host, run_command, start_command }

pub const example_plan: Str = embed "../example/plan.txt"
pub const example_facts: Str = embed "../example/facts.csv"

// Ben was there for 13 of January's 31 days.
pub const january = """
  Pay run for 2026-01-01 to 2026-01-31 (preview, not closed)

  Ann                saving   match
    This period      900.00  450.00
      - gross is 15000.00

  Ben                saving   match
    This period       50.32   25.16
      - gross is 1677.42

  All employees      saving   match
    This period      950.32  475.16
    Adjustments        0.00    0.00
    Due in this run  950.32  475.16

  """

// No claim spells out the file's name. This text is also what the first release saved, so a change
// here has to go on reading it.
pub const saved_january: Str = embed "golden/2026-01-31.json"

// Runs a test's commands on a machine that has the example in the folder acme.
pub fn with_example(scene: fn()) {
  scenarios.run(
    main,
    autostart: false,
    files: [("acme/plan.txt", example_plan), ("acme/facts.csv", example_facts)],
    scene,
  )
}

pub fn close_runs(last_days: [Str]) {
  for last_day in last_days { expect run_command("close acme {last_day}").exit_code == 0 }
}

// The example, with January to April closed.
pub fn with_four_months(scene: fn()) {
  with_example(() => {
    close_runs(["2026-01-31", "2026-02-28", "2026-03-31", "2026-04-30"])
    scene()
  })
}

pub fn all_files() -> Map<Text, List<u8>> { main_host().edit_disk(disk => disk.files) }

pub fn refusal(message: Str) -> CommandResult {
  CommandResult { exit_code: 1, stderr: "payroll: {message}\n" }
}

// Expects that May can be neither previewed nor closed, and that nothing is saved.
pub fn expect_may_refused(message: Str) {
  before = all_files()
  expect run_command("preview acme") == refusal(message)
  expect run_command("close acme 2026-05-31") == refusal(message)
  expect all_files() == before
}

test "a preview prints the first run" with scenarios {
  with_example(() => {
    expect run_command("preview acme") == CommandResult { stdout: january }
  })
}

test "a missing file or a wrong command line exits with 2" with scenarios {
  with_example(() => {
    expect run_command("preview other").exit_code == 2
    expect run_command("").exit_code == 2
    expect run_command("--help").stdout.contains("usage")
  })
}

test "a mistyped folder isn't taken for a payroll with no closed runs" with scenarios {
  command = each("show acne 2026-01-31", "history acne Ann")
  with_example(() => {
    close_runs(["2026-01-31"])
    expect run_command(command)
      == CommandResult { exit_code: 2, stderr: "payroll: \"acne\": no such file or folder\n" }
  })
}

test "a reader that goes away ends the tool with 141" with scenarios {
  with_example(() => {
    process = start_command("preview acme")
    process.close_output()
    expect process.wait_for_exit(1m) == 141
  })
}
