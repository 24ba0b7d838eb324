// A closed run whose file is lost or damaged is never left out of the sums, or paid again.
import server/scenarios { read_file, remove_file, run_command, write_file }
import /src/main { all_files, close_runs, with_example }

table Month | last_day: Str {
  january   | "2026-01-31"
  february  | "2026-02-28"
  march     | "2026-03-31"
}

fn Month.run_file(self) -> Text { "acme/closed/{@last_day}.json" }

type Mishap = close(Month) | lose(Month) | restore(Month)
type Mishaps = List<Mishap> where it.size <= 12

test "a closed run that's damaged, misnamed or missing stops the next" with scenarios {
  with_example(() => {
    close_runs(["2026-01-31", "2026-02-28"])
    first = "acme/closed/2026-01-31.json"
    write_file(first, "\{")
    expect run_command("close acme 2026-03-31").stderr.contains("2026-01-31.json is damaged")
    write_file(first, read_file("acme/closed/2026-02-28.json") else panic("it was closed"))
    expect run_command("close acme 2026-03-31").stderr.contains("it holds the run for 2026-02-01")
    remove_file(first)
    expect run_command("close acme 2026-03-31").stderr.contains("a closed run is missing")
    expect read_file("acme/closed/2026-03-31.json") is none
  })
}

test "a history isn't added up without a run that's missing" with scenarios {
  with_example(() => {
    close_runs(["2026-01-31", "2026-02-28", "2026-03-31"])
    remove_file("acme/closed/2026-02-28.json")
    expect run_command("history acme Ann").stderr.contains("a closed run is missing")
  })
}

// The last run stays, since without receipts nothing can tell that it's gone.
test "whichever earlier runs are lost, no command adds up the rest, and they can still be shown"
    with scenarios {
  command =
    each("preview acme", "close acme 2026-04-30", "history acme Ann", "show acme 2026-03-31")
  lost: List<Text> = each(["2026-01-31"], ["2026-02-28"], ["2026-01-31", "2026-02-28"])
  has_receipts = each(true, false)
  with_example(() => {
    close_runs(["2026-01-31", "2026-02-28", "2026-03-31"])
    before = run_command("show acme 2026-03-31")
    for last_day in lost {
      remove_file("acme/closed/{last_day}.json")
      if not has_receipts { remove_file("acme/receipts/{last_day}.txt") }
    }

    result = run_command(command)
    if command.starts_with("show") {
      expect result == before
    } else {
      expect result.exit_code == 1 and result.stdout == ""
      expect result.stderr.contains("a closed run is missing")
    }
  })
}

test "the latest run isn't closed again when its file is lost" with scenarios {
  with_example(() => {
    close_runs(["2026-01-31", "2026-02-28", "2026-03-31", "2026-04-30", "2026-05-31"])
    remove_file("acme/closed/2026-05-31.json")
    again = run_command("close acme 2026-05-31")
    expect again.exit_code == 1 and again.stdout == ""
    expect again.stderr.contains("closed/2026-05-31.json")
  })
}

test "whichever runs are lost, the earliest is named, and nothing is added up or saved"
    with scenarios {
  command =
    each("preview acme", "close acme 2026-03-31", "close acme 2026-04-30", "history acme Ann")
  choice = each(1..8)
  lost = Month.all.filter(month => ((choice >> Int(month)) & 1) == 1)
  with_example(() => {
    close_runs(["2026-01-31", "2026-02-28", "2026-03-31"])
    for month in lost { remove_file(month.run_file()) }

    before = all_files()
    result = run_command(command)
    expect result.exit_code == 1 and result.stdout == ""
    expect Month.all.filter(month => result.stderr.contains("{month.last_day}.json")) == [lost[0]]
    expect all_files() == before
  })
}

test "however runs are lost and restored, each is paid once, and the next can then be closed" (
  mishaps: Mishaps,
) with scenarios {
  with_example(() => {
    var paid = 0, lost = Map<Month, Text>()
    for mishap in [Mishap.close(:january)] + mishaps {
      match mishap {
        :close(month) => {
          is_due = Int(month) == paid and lost.is_empty()
          result = run_command("close acme {month.last_day}")
          expect result.exit_code == if is_due { 0 } else { 1 }
          expect result.stdout.contains("Due in this run") == is_due
          if is_due { paid += 1 }
        }
        :lose(month) => if read_file(month.run_file()) is some(saved) {
          lost[month] = saved
          remove_file(month.run_file())
        }
        :restore(month) => if lost.swap_remove(month) is some(saved) {
          write_file(month.run_file(), saved)
        }
      }
    }
  })
}
