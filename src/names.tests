// These rows begin on line 2.
fn complaint(rows: Str) -> Text {
  _ = parse("employee,formerly\n{rows}") catch e { return e.message }
  "it was accepted"
}

test "a spreadsheet's export is read as facts.csv is" {
  names = parse(
    "\u{feff}Note, Formerly,Employee\r\n"
      + "\"married,\nat last\",  Ann \t Lee,\"Cole,  Ann\"\r\n"
      + "\r\n"
      + " ,,\r\n"
      + ",Ann,\" Cole, Ann\"\r\n"
  ).names

  expect names.size == 2
  expect names.today(each("Ann", "Ann Lee", "Cole, Ann")) == "Cole, Ann"
  expect names.today("Ben") == "Ben"
}

expect parse("employee,formerly\n").names.is_empty()

expect parse(each("", "Ann Lee,Ann", "employee,former\n")) fails Problem { message }
  and message == "the first row has to name the columns employee and formerly"

test "a row that lacks a name is refused, with its line" {
  expect complaint("Ann Lee, ") == "line 2: the former name is missing"
  expect complaint("Ann Lee,Ann\n\n,Ben") == "line 4: the employee is missing"
  expect complaint(each("Ann Lee", "Lee, Ann,Ann")).starts_with("line 2: ")
}

test "a former name can appear nowhere else, and it's the later row that's refused" {
  expect complaint("Ann Lee,Ann\nAnn Cole,Ann Lee")
    == "line 3: `Ann Lee` is already on line 2, and a former name can appear only once"
  expect complaint("Ann,Ann").starts_with("line 2: `Ann` is already on line 2")
  second = each("Ann Lee,Ann", "Ben,Ann", "Ann,Annie", "Ann,Ann Lee")
  expect complaint("Ann Lee,Ann\n{second}").starts_with("line 3: `Ann` is already on line 2")
}

type Letter = a | b | c | d | e
type Rows = List<(Letter, Letter)> where it.size <= 4

test "a file is refused at the first row that repeats a former name, and is otherwise kept" (
  rows: Rows,
) {
  lines = rows.map(((name, former)) => "{name.name},{former.name}").join("\n")
  for count in 1..=rows.size {
    cells = rows[..count].map(row => row.0) + rows[..count].map(row => row.1)
    if rows[..count].any(row => cells.count(it => it == row.1) > 1) {
      expect complaint(lines).starts_with("line {count + 1}: ")
      return
    }
  }

  names = parse("employee,formerly\n{lines}").names
  for letter in Letter.all {
    expect names.today(letter.name)
      == (rows.first_where(row => row.1 == letter)?.0 else letter).name
  }
}

test "names that look alike have to be one employee's" {
  expect complaint("Ann Lee,Ann\nAnn lee,Annie")
    == "line 3: `Ann lee` looks like the name on line 2 but is typed differently, so copy it from there"
  expect complaint("Ann Lee,Ann\n{each("Ben,ANN", "Ann\u{200b},Ben")}").starts_with("line 3: ")
  expect complaint(each("McCoy,Mccoy", "Ann Lee,Ann\nAnn Lee,ANN")) == "it was accepted"
}
