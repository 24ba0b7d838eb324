// How a cell is typed, and what it's read as.
table Cell      | typed: Str                  | meaning: Str {
  empty         | ""                          | ""
  plain         | "a"                         | "a"
  quoted_empty  | "\"\""                      | ""
  quoted_quote  | "\"\"\"\""                  | "\""
  comma_first   | "\" , a\""                  | ", a"
  two_lines     | "\"a,\nb\""                 | "a, b"
  quote_first   | "\"\"\",\nb\""              | "\", b"
  quote_at_end  | "\"a,\"\"\nb\""             | "a,\" b"
  closed_alone  | "\"a\n\""                   | "a"
  like_two_rows | "\"a,b,\"\",\n\"\",b,c\n\"" | "a,b,\", \",b,c"
}

table Ditto | typed: Str {
  bare      | "\""
  spaced    | "\" \t"
  no_break  | "\"\u{a0}"
}

type Column = Int where 0 <= it < 3

// A ditto mark takes the place of one of the cells.
type Typed { cells: [Cell; 3], ditto: (Column, Ditto)? }
type File = List<Typed> where it.size <= 5

// The three quotes and the comma that begin a later cell close the mark on its own line, so it's
// the rest of that cell that's refused.
fn Typed.closes_its_ditto(self) -> Bool {
  @ditto is some((at, _)) and @cells[at + 1..].has(:quote_first)
}

fn read_all(text: Str) -> List<List<Text>> {
  var rows = reader(text, ["a", "b"]), found = List<List<Text>>()
  while next_row(edit rows) {
    found.push([cell(rows, "a"), cell(rows, "b"), cell(rows, "c")])
  }

  found
}

test "every row is read as it was typed, or else the first ditto mark's line is refused" (
  file: File,
  is_crlf: Bool,
  has_last_break: Bool,
) {
  var text = "a,b,c", ditto_lines = List<Int>()
  for row in file {
    for column, its in row.cells {
      text.add(if column == 0 { "\n" } else { "," })
      if row.ditto is some((at, ditto)) and at == column {
        ditto_lines.push(text.count("\n") + 1)
        text.add(ditto.typed)
      } else {
        text.add(its.typed)
      }
    }
  }

  if has_last_break { text.add("\n") }
  if is_crlf { text = text.replace("\n", "\r\n") }
  if file.first_where(row => row.ditto is not none) is some(row) and row.closes_its_ditto() {
    expect read_all(text) fails Problem { .. }
  } else if ditto_lines.first() is some(line) {
    expect read_all(text) fails Problem { message } and message.starts_with("line {line}: ")
  } else {
    rows = file.map(row => row.cells.map(it => Text(it.meaning)))
    expect read_all(text) == rows.filter(row => row.any(it => not it.is_empty()))
  }
}

test "a ditto mark is refused in the first row, after a space, or twice in a line" {
  (text, line) = each(
    ("a,b,\"\n1,2,\"\n", 1),
    ("\u{feff}\",a,b\n\",a,b\n", 1),
    ("a,b,c\n1,2, \"\n1,2, \"\n", 2),
    ("a,b,c\n\",\",3\n\",\",3\n", 2),
    ("a,b,c\n\",\",\"\n\",\",\"\n", 2),
  )
  expect read_all(text) fails Problem { message } and message.starts_with("line {line}: ")
}

test "a mistake in an earlier row is reported before a ditto mark" {
  expect read_all("a,b,c\n1,2\n1,2,\"\n1,2,\"\n") fails Problem { message }
    and message.starts_with("line 2: ")
}
