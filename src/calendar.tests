import ./helpers { date }

fn period(first: Str, last: Str) -> Period { Period { first: date(first), last: date(last) } }

fn last_days(frequency: Frequency, first_day: Str) -> Text {
  Calendar { frequency, first_day: date(first_day) }.periods(3).map(p => "{p.last}").join(" ")
}

test "each frequency has its own periods" {
  expect last_days(:weekly, "2026-12-21") == "2026-12-27 2027-01-03 2027-01-10"
  expect last_days(:biweekly, "2026-01-05") == "2026-01-18 2026-02-01 2026-02-15"
  expect last_days(:semimonthly, "2028-02-01") == "2028-02-15 2028-02-29 2028-03-15"
  expect last_days(:semimonthly, "2026-12-16") == "2026-12-31 2027-01-15 2027-01-31"
  expect last_days(:monthly, "2026-01-01") == "2026-01-31 2026-02-28 2026-03-31"
  expect last_days(:monthly, "2026-01-28") == "2026-02-27 2026-03-27 2026-04-27"
}

expect last_days(each(Frequency.all), "9999-12-16") fails Problem { .. }
expect Frequency.monthly.refusal(date("2026-01-29")) is not none
expect Frequency.semimonthly.refusal(date("2026-01-15")) is not none
expect each(Frequency.all).refusal(date("2026-01-16")) is none

test "a period belongs to the plan year of its last day" {
  year_start = YearStart { month: 4, day: 6 }
  calendar = Calendar { frequency: :weekly, first_day: date("2026-01-01"), year_start }
  expect calendar.year_of(period("2026-03-30", "2026-04-05")) == 2025
  expect calendar.year_of(period("2026-03-31", "2026-04-06")) == 2026
}

test "a period is cut at the days inside it, in any order" {
  days = ["2026-02-28", "2026-03-01", "2026-02-10", "2026-02-01", "2026-02-10"].map(d => date(d))
  pieces = period("2026-02-01", "2026-02-28").cut_at(days)
  expect pieces.map(piece => "{piece}")
    == ["2026-02-01 to 2026-02-09", "2026-02-10 to 2026-02-27", "2026-02-28"]
  expect pieces.map(piece => piece.days()) == [9, 18, 1]
  expect pieces.map(piece => piece.weekdays()) == [6, 14, 0]
}
