// A mistake in the clerk's files is refused with its file and line, and nothing is saved.
import server/scenarios { run_command, write_file }
import /src/main {
  all_files, example_facts, example_plan, expect_may_refused, refusal, with_example,
  with_four_months,
}

const ditto_complaint =
  "a quote isn't closed on this line. If it's a ditto mark, write out what it stands for"

test "a mistake is reported with its file and line" with scenarios {
  with_example(() => {
    write_file("acme/facts.csv", example_facts + "Ann,2026-02-01,salry,1,\n")
    expect run_command("preview acme")
      == refusal("facts.csv: line 6: the plan has no fact or event called `salry`")
    write_file("acme/plan.txt", example_plan.replace("+ bonus", "+ bonsu"))
    expect run_command("preview acme")
      == refusal("plan.txt: line 12: `bonsu` isn't defined above this formula")
  })
}

test "`recover` on an amount is refused" with scenarios {
  with_example(() => {
    write_file("acme/plan.txt", example_plan.replace("+ bonus", "+ bonus recover 50 per period"))
    expect run_command("preview acme")
      == refusal("plan.txt: line 12: only a contribution can have `recover`")
  })
}

test "a mistake in names.csv is refused with its line, and nothing is saved" with scenarios {
  command = each("preview acme", "close acme 2026-01-31")
  (rows, complaint) = each(
    (
      "Ann Lee,Ann\nAnn Cole,Ann Lee\n",
      "line 3: `Ann Lee` is already on line 2, and a former name can appear only once",
    ),
    ("Ann Lee,\n", "line 2: the former name is missing"),
  )
  with_example(() => {
    write_file("acme/names.csv", "employee,formerly\n{rows}")
    before = all_files()
    expect run_command(command) == refusal("names.csv: {complaint}") and all_files() == before
  })
}

test "ditto marks don't swallow a row" with scenarios {
  (file, text, line) = each(
    ("facts.csv", example_facts + "Ann,2026-05-05,bonus,500,\"\nBen,2026-05-05,bonus,5000,\"\n", 6),
    ("facts.csv", example_facts + "\",2026-05-12,bonus,700,\n\",2026-05-19,bonus,900,\n", 6),
    ("names.csv", "employee,formerly,note\nAnn Lee,Ann,\"\nBen Roy,Ben,\"\n", 2),
  )
  with_four_months(() => {
    write_file("acme/{file}", text)
    expect_may_refused("{file}: line {line}: {ditto_complaint}")
  })
}

test "a preview reports a mistake in the facts before a damaged run" with scenarios {
  with_example(() => {
    write_file("acme/closed/2026-01-31.json", "")
    write_file("acme/facts.csv", example_facts + "Ann,2026-02-01,salry,1,\n")
    expect run_command("preview acme").stderr.starts_with("payroll: facts.csv: line 6: ")
  })
}
