import ./helpers { date }

fn entry(day: Str, written: Str) -> Entry {
  Entry { date: date(day), figure: Figure.parse(written) else panic("that's a number") }
}

fn salaries() -> Timeline {
  var timeline = Timeline.new()
  for (day, written) in [("2026-03-01", "3"), ("9999-12-31", "9"), ("2026-01-01", "1")] {
    expect timeline.add(entry(day, written))
  }

  timeline
}

test "an entry is in force from its date until the next, whatever order they came in" {
  timeline = salaries()
  expect timeline.on(date("2025-12-31")) is none
  expect timeline.on(date("2026-01-01"))?.figure.written == "1"
  expect timeline.on(date("2026-02-28"))?.figure.written == "1"
  expect timeline.on(date("2026-03-01"))?.figure.written == "3"
  expect timeline.on(date("9999-12-31"))?.figure.written == "9"
}

test "a date can't be taken twice" {
  var timeline = salaries()
  expect not timeline.add(entry("2026-03-01", "4"))
  expect timeline == salaries()
}

test "a period has the entries on its first and last days" {
  timeline = salaries()
  expect timeline.during(Period { first: date("2026-01-01"), last: date("2026-03-01") }).size == 2
  expect timeline.during(Period { first: date("2026-01-02"), last: date("2026-02-28") }).size == 0
}
