import system { FakeDisk }
import ./helpers { parse_inputs }
import ./payrun

with Fs, Disk, FileInfo, FileControl = FakeDisk.new()

fn january(amount: Int) -> Run {
  rules = "periods monthly from 2026-01-01 fact salary contribution saving = {amount}"
  payrun.prepare(parse_inputs(rules, "Ann,2026-01-01,salary,1,"), [])
}

// Both clerks found the run open, and the plan was edited between their reads.
test "the second to save a run is refused, and the first one's stays" {
  save_run("acme", january(100))
  expect save_run("acme", january(200)) fails Problem { message }
    and message == "the run ending 2026-01-31 is already closed, and `show` prints it"
  expect read_runs("acme") == [january(100)]
}

test "a receipt isn't replaced" {
  last_day = january(100).period.last
  save_receipt("acme", last_day, "first")
  expect save_receipt("acme", last_day, "second") fails io.Error { reason: :exists, .. }
  expect io.read_text("acme/receipts/2026-01-31.txt") == "first"
}
