import ./helpers { parse_inputs }

const rules = "periods monthly from 2026-01-01 fact salary contribution saving = at_end(salary)"

// Each version gives a salary to some of two employees.
test "the records give back the latest plan and facts" (versions: List<Map<Bool, Bool>>) {
  var records = List<Record>()
  for at, salaries in versions {
    rows = salaries.map((who, is_high) => "{who},2026-01-01,salary,{if is_high { 2 } else { 1 }},")
    latest = parse_inputs("{rules} + {at}", rows.join("\n"))
    records.push(latest.record(records))

    expect replay(records).plan == latest.plan
    expect Set.of(replay(records).facts.rows) == Set.of(latest.facts.rows)
    expect latest.record(records)
      == Record { plan: latest.plan.text, rows_removed: [], rows_added: [] }
  }
}

test "the records give back the latest names, and the rows under those" {
  var records = List<Record>()
  for name_rows in ["", "Ann Lee,Ann", "Ann,Ann Lee", "Cole,Ann\nCole,Ann Lee", ""] {
    latest = parse_inputs(rules, "Ann,2026-01-01,salary,1,", name_rows)
    records.push(latest.record(records))
    expect replay(records).facts == latest.facts
  }
}
