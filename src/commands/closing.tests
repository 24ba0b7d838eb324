// Closing a run: in order, only once, whole or not at all, and for good.
import server/scenarios {
  CommandResult, check_all_or_nothing, check_concurrent, read_file, run_command, write_file,
}
import /src/main { close_runs, example_facts, january, refusal, saved_january, with_example }

table Concurrent | arguments: Str {
  close_january  | "close acme 2026-01-31"
  close_february | "close acme 2026-02-28"
  preview        | "preview acme"
}

test "runs are closed in order" with scenarios {
  with_example(() => {
    expect run_command("close acme 2026-02-28")
      == refusal("the next run to close ends on 2026-01-31, not 2026-02-28")
    expect run_command("show acme 2026-02-28")
      == refusal("there's no closed run for a period ending 2026-02-28")
  })
}

test "a closed run stays as it was, whatever comes later" with scenarios {
  with_example(() => {
    printed = CommandResult { stdout: january.replace("preview, not closed", "closed") }
    expect run_command("close acme 2026-01-31") == printed
    saved = read_file("acme/closed/2026-01-31.json")

    write_file("acme/facts.csv", example_facts.replace("180000", "190000"))
    expect run_command("close acme 2026-01-31")
      == refusal("the run ending 2026-01-31 is already closed, and `show` prints it")
    expect run_command("close acme 2026-02-28").stdout.contains("period ending 2026-01-31")
    expect run_command("show acme 2026-01-31") == printed
    expect read_file("acme/closed/2026-01-31.json") == saved
  })
}

test "a closed run is saved under its last day, with its amounts, plan and facts" with scenarios {
  with_example(() => {
    close_runs(["2026-01-31"])
    expect read_file("acme/closed/2026-01-31.json") == saved_january
  })
}

test "a run from the first release needs no adjustment, and other files are ignored"
    with scenarios {
  with_example(() => {
    write_file("acme/closed/2026-01-31.json", saved_january)
    write_file("acme/closed/2026-02-28.json.bak", saved_january)
    write_file("acme/closed/notes.json", "")
    preview = run_command("preview acme").stdout
    expect preview.starts_with("Pay run for 2026-02-01 to 2026-02-28")
    expect not preview.contains("Adjustment for")
  })
}

test "two commands at once act as if one ran after the other" with scenarios {
  first = each(Concurrent.all)
  second = each(Concurrent.all)
  with_example(() => check_concurrent(first.arguments, second.arguments))
}

test "whatever fails, a run is closed whole or not at all" with scenarios {
  with_example(() => {
    check_all_or_nothing(
      "close acme 2026-01-31",
      reads: ["preview acme", "show acme 2026-01-31"],
      ignored_files: ["acme/receipts/2026-01-31.txt"],  // A closed run needs no receipt.
    )
  })
}
