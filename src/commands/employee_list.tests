// With employees.txt, the employees are just those on the list.
import server/scenarios { CommandResult, run_command, write_file }
import /src/main { all_files, close_runs, example_facts, january, refusal, with_example }

table TypedName | text: Str {
  ann           | "Ann"
  anne          | "Anne"
  shouted       | "ANN"
  ben           | "Ben"
}

type TypedNames = List<TypedName> where it.size <= 4

// Returns the refusal that the first name on only one side should get.
fn first_mismatch(rows: [TypedName], listed: [TypedName]) -> CommandResult? {
  for at, name in rows {
    if not listed.has(name) {
      return refusal("facts.csv: line {at + 2}: `{name.text}` isn't in employees.txt")
    }
  }

  at = try listed.find_where(name => not rows.has(name))
  refusal("employees.txt: line {at + 1}: `{listed[at].text}` has no rows in facts.csv")
}

test "a misspelled name isn't paid as a new employee" with scenarios {
  with_example(() => {
    write_file("acme/employees.txt", "Ann\nBen\n")
    close_runs(["2026-01-31", "2026-02-28"])
    write_file("acme/facts.csv", example_facts + "Anne,2026-02-15,salary,204000,\n")
    expect run_command("close acme 2026-03-31")
      == refusal("facts.csv: line 6: `Anne` isn't in employees.txt")
  })
}

// ANN is only drawn for the rows, since on the list beside Ann it's refused as a second spelling.
test "a run goes ahead only if the rows and the list have just the same names" (
  rows: TypedNames,
  names: TypedNames,
) with scenarios {
  listed = names.filter(name => name is not :shouted)
  command = each("preview acme", "close acme 2026-01-31")
  var facts = "employee,date,fact,value\n"
  for at, name in rows { facts.add("{name.text},2026-01-0{at + 1},salary,60000\n") }
  with_example(() => {
    write_file("acme/facts.csv", facts)
    write_file("acme/employees.txt", listed.map(name => name.text).join("\n"))
    before = all_files()
    result = run_command(command)
    if first_mismatch(rows, listed) is some(refused) {
      expect result == refused and all_files() == before
    } else {
      expect result.exit_code == 0
      expect TypedName.all.all(name => result.stdout.contains("\n{name.text} ") == listed.has(name))
    }
  })
}

test "a listed name needs rows, spelled just as it is" with scenarios {
  with_example(() => {
    write_file("acme/employees.txt", "Ann\n\nBen\nBEN\nCy\n")
    expect run_command("close acme 2026-01-31")
      == refusal("employees.txt: line 4: `BEN` has no rows in facts.csv")
    write_file("acme/employees.txt", "Ben\r\n\r\n  Ann ")
    expect run_command("preview acme") == CommandResult { stdout: january }
    write_file("acme/facts.csv", example_facts + ",2026-01-01,salary,1,\n")
    expect run_command("preview acme") == refusal("facts.csv: line 6: the employee is missing")
  })
}

test "a name that's taken out of both files is reversed, and keeps its history" with scenarios {
  with_example(() => {
    close_runs(["2026-01-31"])
    write_file("acme/employees.txt", "Ann")
    expect run_command("preview acme") == refusal("facts.csv: line 5: `Ben` isn't in employees.txt")
    expect run_command("history acme Ben").exit_code == 0

    write_file("acme/facts.csv", example_facts.replace("Ben,2026-01-19,salary,48000,hired", ""))
    expect run_command("close acme 2026-02-28").stdout.contains("2026-01-31  -50.32  -25.16")
  })
}

test "a list that can't be read isn't taken for none" with scenarios {
  with_example(() => {
    write_file("acme/employees.txt", [0xff])
    expect run_command("close acme 2026-01-31") is CommandResult { exit_code: 2, stdout: "", .. }
  })
}
