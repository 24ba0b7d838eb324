// A mistake in the clerk's files is refused with its file and line, and nothing is saved.
import server/scenarios { main_host, read_file, remove_file, run_command, write_file }
import /src/main {
  all_files, close_runs, example_facts, example_plan, expect_may_refused, refusal, with_example,
  with_four_months,
}

const ditto_complaint =
  "a quote isn't closed on this line. If it's a ditto mark, write out what it stands for"

// In the order that `preview` reports them, each with a part of its message.
table Mistake     | complaint: Str {
  lost_run        | "a closed run is missing"
  in_plan         | "plan.txt: line 12"
  in_list         | "employees.txt: line 3: a CR"
  in_names        | "names.csv: line 3"
  mistyped_former | "names.csv: line 2: no closed run has `ann`"
  in_facts        | "facts.csv: line 2"
  without_rows    | "`Cy` has no rows"
  damaged_run     | "closed/2026-01-31.json is damaged"
}

fn change_file(name: Str, from: Str, to: Str) {
  text = read_file("acme/{name}") else panic("it's there")
  write_file("acme/{name}", text.replace(from, to))
}

fn Mistake.make(self) {
  match self {
    :lost_run => write_file("acme/receipts/2026-03-31.txt", "")
    :in_plan => change_file("plan.txt", "+ bonus", "+ bonsu")
    :in_list => change_file("employees.txt", "Ben\n", "Ben\nDee\rEve\n")
    :in_names => change_file("names.csv", "Ben Roy", "")
    :mistyped_former => change_file("names.csv", ",Ann\n", ",ann\n")
    :in_facts => change_file("facts.csv", "salary", "salry")
    :without_rows =>
      write_file("acme/employees.txt", "{read_file("acme/employees.txt") else ""}Cy\n")
    :damaged_run => write_file("acme/closed/2026-01-31.json", "\{")
  }
}

// January is closed, and the payroll has every kind of file, with these mistakes in them.
fn with_mistakes(mistakes: [Mistake], scene: fn()) {
  with_example(() => {
    close_runs(["2026-01-31"])
    write_file("acme/facts.csv", example_facts.replace("Ann", "Ann Lee"))
    write_file("acme/employees.txt", "Ann Lee\nBen\n")
    write_file("acme/names.csv", "employee,formerly\nAnn Lee,Ann\nBen,Ben Roy\n")
    for mistake in mistakes { mistake.make() }
    scene()
  })
}

fn expect_reported(command: Str, complaint: Str) {
  result = run_command(command)
  expect result.exit_code == 1 and result.stdout == "" and result.stderr.contains(complaint)
}

test "a mistake is reported with its file and line" with scenarios {
  with_example(() => {
    write_file("acme/facts.csv", example_facts + "Ann,2026-02-01,salry,1,\n")
    expect run_command("preview acme")
      == refusal("facts.csv: line 6: the plan has no fact or event called `salry`")
    write_file("acme/plan.txt", example_plan.replace("+ bonus", "+ bonsu"))
    expect run_command("preview acme")
      == refusal("plan.txt: line 12: `bonsu` isn't defined above this formula")
  })
}

test "`recover` on an amount is refused" with scenarios {
  with_example(() => {
    write_file("acme/plan.txt", example_plan.replace("+ bonus", "+ bonus recover 50 per period"))
    expect run_command("preview acme")
      == refusal("plan.txt: line 12: only a contribution can have `recover`")
  })
}

test "a mistake in names.csv is refused with its line, and nothing is saved" with scenarios {
  command = each("preview acme", "close acme 2026-01-31")
  (rows, complaint) = each(
    (
      "Ann Lee,Ann\nAnn Cole,Ann Lee\n",
      "line 3: `Ann Lee` is already on line 2, and a former name can appear only once",
    ),
    ("Ann Lee,\n", "line 2: the former name is missing"),
  )
  with_example(() => {
    write_file("acme/names.csv", "employee,formerly\n{rows}")
    before = all_files()
    expect run_command(command) == refusal("names.csv: {complaint}") and all_files() == before
  })
}

test "ditto marks don't swallow a row" with scenarios {
  (file, text, line) = each(
    ("facts.csv", example_facts + "Ann,2026-05-05,bonus,500,\"\nBen,2026-05-05,bonus,5000,\"\n", 6),
    ("facts.csv", example_facts + "\",2026-05-12,bonus,700,\n\",2026-05-19,bonus,900,\n", 6),
    ("names.csv", "employee,formerly,note\nAnn Lee,Ann,\"\nBen Roy,Ben,\"\n", 2),
  )
  with_four_months(() => {
    write_file("acme/{file}", text)
    expect_may_refused("{file}: line {line}: {ditto_complaint}")
  })
}

test "a preview reports a mistake in the facts before a damaged run" with scenarios {
  with_example(() => {
    write_file("acme/closed/2026-01-31.json", "")
    write_file("acme/facts.csv", example_facts + "Ann,2026-02-01,salry,1,\n")
    expect run_command("preview acme").stderr.starts_with("payroll: facts.csv: line 6: ")
  })
}

test "of any two mistakes, each command reports the one that comes first for it" with scenarios {
  at = each(0..Mistake.all.size)
  (earlier, later) = (Mistake.all[at], Mistake.all[each(at..Mistake.all.size)])

  // A former name can't be checked without the closed runs, and `close` reads those first.
  for_preview = if (earlier, later) is (:mistyped_former, :damaged_run) { later } else { earlier }
  for_close = if later is :damaged_run and earlier is not :lost_run { later } else { earlier }
  with_mistakes([earlier, later], () => {
    expect_reported("preview acme", for_preview.complaint)
    expect_reported("close acme 2026-02-28", for_close.complaint)
  })
}

test "a run is said to be already closed, whatever is wrong with the clerk's files" with scenarios {
  mistake = each(Mistake.all)
  with_mistakes([mistake], () => {
    complaint = if mistake is :lost_run | :damaged_run {
      mistake.complaint
    } else {
      "already closed"
    }

    expect_reported("close acme 2026-01-31", complaint)
  })
}

test "a preview reports the clerk's files before closed runs that can't be listed" with scenarios {
  mistakes: List<Mistake> = each([], [Mistake.in_facts])
  with_mistakes(mistakes, () => {
    remove_file("acme/receipts/2026-01-31.txt")
    main_host().edit_disk(disk => { disk.denied = ["acme/closed"] })
    expect run_command("preview acme").exit_code == if mistakes.is_empty() { 2 } else { 1 }
    expect run_command("close acme 2026-02-28").exit_code == 2
  })
}
