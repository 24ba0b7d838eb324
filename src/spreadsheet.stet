// Reads the clerk's CSV files, whose first row names the columns.
import csv
import unicode
import ./problem { Problem }

pub fn reader(text: Str, columns: [Str]) -> csv.Reader {
  require columns.size >= 2

  var rows = csv.named_reader(up_to_ditto_mark(text), ',') catch e { fail problem_with(e) }
  rows.rename_columns(name => name.trim().lower_ascii()) catch e { fail problem_with(e) }
  if not columns.all(name => rows.names.has(name)) {
    last = columns.size - 1
    fail Problem(
      "the first row has to name the columns {columns[..last].join(", ")} and {columns[last]}"
    )
  }

  rows
}

// A quote that's alone in its cell, and isn't closed on its line, is a ditto mark. CSV would join
// everything up to the next quote into one cell. With the text cut off there, the earlier rows are
// read as usual, and then the mark is refused as a quote that isn't closed.
fn up_to_ditto_mark(text: Str) -> Str {
  var rest = text
  while rest.cut('"').1 is some(opened) {
    rest = after_closing_quote(opened) else return text
    (first_line, later_lines) = opened[..opened.size - rest.size].cut('\n')
    if later_lines is not none and unicode.trim(first_line.cut(',').0).is_empty() {
      return text[..text.size - opened.size]
    }
  }

  text
}

// Inside a quoted cell, two quotes stand for one.
fn after_closing_quote(opened: Str) -> Str? {
  var rest = opened
  loop {
    after = try rest.cut('"').1
    rest = after.strip_prefix("\"") else return after
  }
}

// Moves to the next row that isn't blank, or returns false if there's none.
pub fn next_row(edit rows: csv.Reader) -> Bool {
  while rows.next() catch e { fail problem_with(e) } {
    if not rows.row.all(it => it.is_blank()) { return true }
  }

  false
}

fn problem_with(error: csv.ParseError) -> Problem {
  message: Text = if error.kind is :unclosed_quote {
    "a quote isn't closed on this line. If it's a ditto mark, write out what it stands for"
  } else {
    "{error.kind.message()}"
  }

  Problem(message).at("line {error.line}")
}

// A column that isn't there is blank.
pub fn cell(rows: csv.Reader, column: Str) -> Text { with_plain_spacing(rows.get(column) else "") }

// Any run of spaces or line breaks becomes one space, and there's none at either end.
pub fn with_plain_spacing(text: Str) -> Text { unicode.trim(text).words().list().join(" ") }
