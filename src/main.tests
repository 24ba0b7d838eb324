// These tests run the real main on a simulated machine.
import server/scenarios { CommandResult, run_command, start_command, write_file }

const example_plan: Str = embed "../example/plan.txt"
const example_facts: Str = embed "../example/facts.csv"

// Runs a test's commands on a machine that has the example in the folder acme.
fn with_example(scene: fn()) {
  scenarios.run(
    main,
    autostart: false,
    files: [("acme/plan.txt", example_plan), ("acme/facts.csv", example_facts)],
    scene,
  )
}

fn refusal(message: Str) -> CommandResult {
  CommandResult { exit_code: 1, stderr: "payroll: {message}\n" }
}

// Ben was there for 13 of January's 31 days, so his gross is 1677.42.
const january = """
  Pay run for 2026-01-01 to 2026-01-31 (preview, not closed)

  Ann                saving   match
    This period      900.00  450.00

  Ben                saving   match
    This period       50.32   25.16

  All employees      saving   match
    This period      950.32  475.16
    Adjustments        0.00    0.00
    Due in this run  950.32  475.16

  """

test "a preview prints the first run" with scenarios {
  with_example(() => {
    expect run_command("preview acme") == CommandResult { stdout: january }
  })
}

test "a mistake is reported with its file and line" with scenarios {
  with_example(() => {
    write_file("acme/facts.csv", example_facts + "Ann,2026-02-01,salry,1,\n")
    expect run_command("preview acme")
      == refusal("facts.csv: line 6: the plan has no fact or event called `salry`")
    write_file("acme/plan.txt", example_plan.replace("+ bonus", "+ bonsu"))
    expect run_command("preview acme")
      == refusal("plan.txt: line 12: `bonsu` isn't defined above this formula")
  })
}

test "a missing file or a wrong command line exits with 2" with scenarios {
  with_example(() => {
    expect run_command("preview other").exit_code == 2
    expect run_command("").exit_code == 2
    expect run_command("--help").stdout.contains("usage")
  })
}

test "a reader that goes away ends the tool with 141" with scenarios {
  with_example(() => {
    process = start_command("preview acme")
    process.close_output()
    expect process.wait_for_exit(1m) == 141
  })
}
