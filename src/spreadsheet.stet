// Reads the clerk's CSV files, whose first row names the columns.
import csv
import unicode
import ./problem { Problem }

pub fn reader(text: Str, columns: [Str]) -> csv.Reader {
  require columns.size >= 2

  var rows = csv.named_reader(text, ',') catch e { fail problem_with(e) }
  rows.rename_columns(name => name.trim().lower_ascii()) catch e { fail problem_with(e) }
  if not columns.all(name => rows.names.has(name)) {
    last = columns.size - 1
    fail Problem(
      "the first row has to name the columns {columns[..last].join(", ")} and {columns[last]}"
    )
  }

  rows
}

// Moves to the next row that isn't blank, or returns false if there's none.
pub fn next_row(edit rows: csv.Reader) -> Bool {
  while rows.next() catch e { fail problem_with(e) } {
    if not rows.row.all(it => it.is_blank()) { return true }
  }

  false
}

fn problem_with(error: csv.ParseError) -> Problem {
  Problem("{error.kind.message()}").at("line {error.line}")
}

// A column that isn't there is blank.
pub fn cell(rows: csv.Reader, column: Str) -> Text { with_plain_spacing(rows.get(column) else "") }

// Any run of spaces or line breaks becomes one space, and there's none at either end.
pub fn with_plain_spacing(text: Str) -> Text { unicode.trim(text).words().list().join(" ") }
