// What a receipt holds, and which files count as one.
import server/scenarios {
  CommandResult, main_host, read_file, remove_file, run_command, write_file,
}
import /src/main { close_runs, example_facts, january, refusal, with_example }

test "a receipt holds what was printed, whatever comes later" with scenarios {
  with_example(() => {
    printed = run_command("close acme 2026-01-31").stdout
    expect read_file("acme/receipts/2026-01-31.txt") == printed

    write_file("acme/facts.csv", example_facts.replace("180000", "190000"))
    expect run_command("close acme 2026-01-31").exit_code == 1
    expect run_command("close acme 2026-02-28").stdout == read_file("acme/receipts/2026-02-28.txt")
    expect read_file("acme/receipts/2026-01-31.txt") == printed
  })
}

test "only a receipt's name counts, and it's checked before any other file" with scenarios {
  command = each("preview acme", "close acme 2026-01-31", "history acme Ann")
  with_example(() => {
    write_file("acme/receipts/2026-03-01.txt", "")
    write_file("acme/receipts/2026-02-15.txt", "")
    lost = refusal(
      "a closed run is missing: closed/2026-02-15.json has a receipt, so restore it from a backup"
    )
    expect run_command(command) == lost

    write_file("acme/closed/2026-01-31.json", "damaged")
    remove_file("acme/plan.txt")
    expect run_command(command) == lost
    expect run_command("show acme 2026-02-15")
      == refusal("there's no closed run for a period ending 2026-02-15")
  })
}

test "a file with any other name isn't a receipt" with scenarios {
  with_example(() => {
    for name in [
      "about.txt", "2026-01-31", "2026-01-31.txt.bak", "2026-1-31.txt", "2026-02-30.txt",
    ] {
      write_file("acme/receipts/{name}", "")
    }

    close_runs(["2026-01-31"])
  })
}

test "a run whose receipt can't be saved is still closed and printed" with scenarios {
  with_example(() => {
    write_file("acme/receipts", "a file that's in the folder's way")
    result = run_command("close acme 2026-01-31")
    expect result.exit_code == 3
    expect result.stdout == january.replace("preview, not closed", "closed")
    expect result.stderr.starts_with(
      "payroll: the run is closed, but its receipt couldn't be saved"
    )
    expect run_command("show acme 2026-01-31") == CommandResult { stdout: result.stdout }
    expect run_command("preview acme").stdout.starts_with("Pay run for 2026-02-01")
  })
}

test "receipts that can't be listed aren't taken for none" with scenarios {
  with_example(() => {
    close_runs(["2026-01-31"])
    remove_file("acme/closed/2026-01-31.json")
    main_host().edit_disk(disk => { disk.denied = ["acme/receipts"] })
    expect run_command("close acme 2026-01-31") is CommandResult { exit_code: 2, stdout: "", .. }
  })
}

test "whatever fails, a receipt is whole and has its run, and only a failure leaves none"
    with scenarios {
  with_example(() => {
    result = simulate(() => run_command("close acme 2026-01-31"))
    if read_file("acme/receipts/2026-01-31.txt") is some(receipt) {
      expect receipt == january.replace("preview, not closed", "closed")
      expect run_command("show acme 2026-01-31") == CommandResult { stdout: receipt }
    } else {
      expect result.exit_code != 0
    }
  })
}
