// One person isn't paid as two for a second spelling, or for a mistyped former name.
import server/scenarios { CommandResult, run_command, write_file }
import /src/main {
  close_runs, example_facts, expect_may_refused, refusal, saved_january, with_example,
  with_four_months,
}

// This run paid one person as two. It was closed before the Turkish ı counted as a spelling of I.
const two_spellings: Str = embed "../golden/two-spellings.json"

// This run follows the example's January. It was closed with `Ann Lee,ann`, before a mistyped
// former name was refused.
const mistyped_name: Str = embed "../golden/mistyped-name.json"

fn mistyped(line: Int, former: Str, paid: Str) -> Text {
  "names.csv: line {line}: no closed run has `{former}`, but one paid `{paid}`, so copy it from there"
}

// Names with the same `looks` are spellings of one another.
table TypedName | text: Str     | looks: Int {
  ann           | "Ann"         | 1
  lower_ann     | "ann"         | 1
  hidden_mark   | "Ann\u{200b}" | 1
  anne          | "Anne"        | 2
  ann_lee       | "Ann-Lee"     | 3
  minus_sign    | "ANN−LEE"     | 3
}

type TypedNames = List<TypedName> where 1 <= it.size <= 3

test "one person isn't paid as two for being spelled in two ways" with scenarios {
  (first, second) = each(
    ("Ayla Yılmaz", "AYLA YILMAZ"),
    ("İpek Kaya", "ipek kaya"),
    ("Νίκος", "ΝΙΚΟΣ"),
    ("Lætitia", "Laetitia"),
    ("Lebœuf", "Leboeuf"),
    ("O'Neil", "O\u{2032}Neil"),
    ("Ka'eo", "Ka\u{2bb}eo"),
    ("Ann-Lee", "Ann\u{2212}Lee"),
  )
  with_four_months(() => {
    write_file(
      "acme/facts.csv",
      example_facts + "{first},2026-05-01,salary,120000,\n{second},2026-05-20,bonus,5000,\n",
    )
    expect_may_refused(
      "facts.csv: line 7: `{second}` looks like the name on line 6 but is typed differently, so copy it from there"
    )
  })
}

test "a change of case names the first spelling, and a look-alike gives its line" with scenarios {
  (first, second, complaint) = each(
    ("Ann", "ANN", "is spelled `Ann` in an earlier row"),
    (
      "Cy O'Neil",
      "Cy O’Neil",
      "looks like the name on line 2 but is typed differently, so copy it from there",
    ),
  )
  with_example(() => {
    write_file(
      "acme/facts.csv",
      "employee,date,fact,value\n{first},2026-01-01,salary,72000\n{second},2026-01-05,share,6%\n",
    )
    expect run_command("preview acme") == refusal("facts.csv: line 3: `{second}` {complaint}")
  })
}

test "José and Jose are two employees, and a note can have two lines or a quote" with scenarios {
  with_example(() => {
    write_file(
      "acme/facts.csv",
      """
        employee,date,fact,value,note
        Jose,2026-01-01,salary,60000,"agreed in December,
        see the letter"
        José,2026-01-01,salary,48000,"\"\""
        """,
    )
    close_runs(["2026-01-31"])
    exported = run_command("export acme 2026-01-31").stdout
    expect exported.contains(",Jose,saving,150.00,") and exported.contains(",José,saving,120.00,")
  })
}

test "a payroll that paid two spellings is refused, and carries on once either file is corrected"
    with scenarios {
  rows = """
    employee,date,fact,value,note
    Ayla Yılmaz,2026-01-01,salary,120000,
    Ayla Yılmaz,2026-01-01,share,10%,
    AYLA YILMAZ,2026-01-20,bonus,5000,
    """
  (file, corrected, reason) = each(
    ("facts.csv", rows.replace("AYLA YILMAZ", "Ayla Yılmaz"), "bonus on 2026-01-20 is 5000, not 0"),
    (
      "names.csv",
      "employee,formerly\nAyla Yılmaz,AYLA YILMAZ",
      "Ayla Yılmaz was paid as more than one employee",
    ),
  )
  with_example(() => {
    write_file("acme/facts.csv", rows)
    write_file("acme/closed/2026-01-31.json", two_spellings)
    expect run_command("preview acme").stderr.starts_with("payroll: facts.csv: line 4: ")

    write_file("acme/{file}", corrected)
    closed = run_command("close acme 2026-02-28").stdout
    expect closed.contains("    - {reason}\n")
    expect closed.lines().last() is some(due) and due.words().list()[4..] == ["1350.00", "375.00"]
    expect run_command("export acme 2026-01-31").stdout.contains(",AYLA YILMAZ,saving,150.00,")
  })
}

test "a mistyped former name doesn't reverse what was paid, whichever name the rows have"
    with scenarios {
  name = each("Ann Lee", "Ann")
  with_four_months(() => {
    write_file("acme/facts.csv", example_facts.replace("Ann", name))
    write_file("acme/names.csv", "employee,formerly\nAnn Lee,ann\n")
    expect_may_refused(mistyped(2, "ann", "Ann"))
  })
}

// Her rows have the next of `paid` in each closed run, and then names.csv is written.
test "a former name is refused just if it's new, and leaves out a spelling that was paid" (
  paid: TypedNames,
  today: TypedName,
  listed: TypedNames,
) with scenarios {
  formers = Set.of(listed).keys().filter(it => it != today)
  left_out = paid.filter(it => it != today and not formers.has(it))
  with_example(() => {
    for month, name in paid {
      write_file("acme/facts.csv", example_facts.replace("Ann", name.text))
      close_runs([["2026-01-31", "2026-02-28", "2026-03-31"][month]])
    }

    write_file("acme/facts.csv", example_facts.replace("Ann", today.text))
    rows = formers.map(it => "{today.text},{it.text}\n")
    write_file("acme/names.csv", "employee,formerly\n{rows.join("")}")
    previewed = run_command("preview acme")
    for at, former in formers {
      if not paid.has(former)
          and left_out.first_where(it => it.looks == former.looks) is some(missed) {
        expect previewed == refusal(mistyped(at + 2, former.text, missed.text))
        return
      }
    }

    expect previewed.exit_code == 0
    if left_out.is_empty() { expect not previewed.stdout.contains("Adjustment for") }
  })
}

test "a former name that a closed run has rows for isn't taken for a mistyped one" with scenarios {
  with_example(() => {
    close_runs(["2026-01-31"])
    write_file("acme/facts.csv", "employee,date,fact,value\nann,2026-01-01,share,6%\n")
    close_runs(["2026-02-28"])
    write_file("acme/names.csv", "employee,formerly\nAnn Lee,ann\n")
    expect run_command("preview acme").exit_code == 0
  })
}

test "a payroll that was closed with a mistyped name is refused, until it's corrected"
    with scenarios {
  with_example(() => {
    write_file("acme/closed/2026-01-31.json", saved_january)
    write_file("acme/closed/2026-02-28.json", mistyped_name)
    write_file("acme/facts.csv", example_facts.replace("Ann", "Ann Lee"))
    write_file("acme/names.csv", "employee,formerly\nAnn Lee,ann\n")
    expect run_command("preview acme") == refusal(mistyped(2, "ann", "Ann"))

    write_file("acme/names.csv", "employee,formerly\n{each("Ann Lee,Ann", "")}")
    expect run_command("close acme 2026-03-31") is CommandResult { exit_code: 0, stdout, .. }
      and not stdout.contains("Adjustment for")
    expect run_command("export acme 2026-02-28").stdout.contains(",Ann,saving,0.00,-900.00,")
  })
}
