// The names that the closed runs have used, and the check of names.csv against them.
import ./ledger { Run }
import ./names { NamesFile }
import ./problem { Problem }
import ./spelling { appearance }

// A name is included even if all that it was paid has been reversed.
pub fn paid_in(closed: [Run]) -> Set<Text> {
  var paid = Set<Text>()
  for run in closed {
    for posting in run.postings { paid.add(posting.account.employee) }
  }

  paid
}

// The names that rows of facts were saved under.
fn with_rows_in(closed: [Run]) -> Set<Text> {
  var with_rows = Set<Text>()
  for run in closed {
    for row in run.inputs.rows_added { with_rows.add(row.employee) }
  }

  with_rows
}

// A former name that's mistyped joins nothing, so all that was paid under the right spelling would
// be reversed and paid again. Being in a closed run's copy of names.csv doesn't clear a name, since
// it may have been mistyped there too.
pub fn check_formers(file: NamesFile, closed: [Run]) {
  if file.names.is_empty() { return }

  paid = paid_in(closed)
  with_rows = with_rows_in(closed)
  paid_by_appearance = paid.keys().group_by(name => appearance(name))
  for former, today in file.names {
    if paid.has(former) or with_rows.has(former) { continue }
    spellings = paid_by_appearance.get(appearance(former)) else continue
    if spellings.first_where(it => file.names.today(it) != today) is some(other) {
      fail Problem("no closed run has `{former}`, but one paid `{other}`, so copy it from there")
        .at("names.csv: line {file.first_lines[former]}")
    }
  }
}
