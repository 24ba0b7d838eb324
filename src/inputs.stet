// The plan and the facts that a run is worked out from. Each closed run records them, so that a
// later one can tell what has changed since.
import json { Json }
import ./facts { Facts, Row }
import ./names { Names }
import ./plan { Plan }

pub data Inputs { plan: Plan, facts: Facts }

// Most rows stay the same from one run to the next, so only the changes to those are kept.
pub data Record { plan: Text, rows_removed: List<Row>, rows_added: List<Row>, names: Names = Map() }

pub Record is Json { omits_defaults = true }

pub fn Inputs.record(self, earlier: [Record]) -> Record {
  before = rows_after(earlier)
  now = Set.of(@facts.rows)
  Record {
    plan: @plan.text,
    rows_removed: before.difference(now).keys(),
    rows_added: @facts.rows.filter(row => not before.has(row)),
    names: @facts.names,
  }
}

// Returns the inputs of the last of these records.
pub fn replay(records: [Record]) -> Inputs {
  require not records.is_empty()

  latest = records[records.size - 1]
  var replayed = Inputs { plan: plan.parse_saved(latest.plan), facts: Facts.new(latest.names) }
  for row in rows_after(records) { replayed.facts.add(row, replayed.plan) }
  replayed
}

fn rows_after(records: [Record]) -> Set<Row> {
  var rows = Set<Row>()
  for record in records {
    for row in record.rows_removed { _ = rows.swap_remove(row) }
    rows.extend(record.rows_added)
  }

  rows
}
