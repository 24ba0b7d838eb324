// Pay periods, and the plan years that they belong to.
import json { Json }
import time { Date }
import ./problem { Problem }

// A stretch of days, which includes both of its ends.
pub data Period { first: Date, last: Date } where first.day_number() <= last.day_number()

pub Period is Json

pub Period is Shown {
  fn text(self) -> Text {
    if @first == @last { "{@first}" } else { "{@first} to {@last}" }
  }
}

pub fn single_day(day: Date) -> Period { Period { first: day, last: day } }

pub fn Period.days(self) -> Int { time.days_between(@first, @last) + 1 }

// Counts the days from Monday to Friday.
pub fn Period.weekdays(self) -> Int { @first.through(@last).count(day => day.weekday() <= 5) }

// Cuts the period into pieces, so that each of these days that's inside it begins one.
pub fn Period.cut_at(self, days: [Date]) -> List<Period> {
  claim result.sum(piece => piece.days()) == @days()

  var pieces = List<Period>(), rest = self
  for day in days.sorted() {
    invariant pieces.sum(piece => piece.days()) + rest.days() == @days()

    if rest.first.day_number() < day.day_number() <= rest.last.day_number() {
      pieces.push(Period { first: rest.first, last: Date.from_day_number(day.day_number() - 1) })
      rest = Period { first: day, last: rest.last }
    }
  }

  pieces + [rest]
}

pub type Frequency = weekly | biweekly | semimonthly | monthly

// The day on which each plan year begins.
pub data YearStart { month: Int = 1, day: Int = 1 }

pub data Calendar { frequency: Frequency, first_day: Date, year_start: YearStart = YearStart {} }

// Says why periods of this frequency can't begin on this day, if they can't.
pub fn Frequency.refusal(self, first_day: Date) -> Str? {
  match self {
    :monthly if first_day.day > 28 => "monthly periods have to begin by the 28th"
    :semimonthly if first_day.day is not (1 | 16) => {
      "semimonthly periods have to begin on the 1st or the 16th"
    }
    :weekly | :biweekly | :semimonthly | :monthly => none
  }
}

fn Frequency.last_day(self, first: Date) -> Date? {
  match self {
    :weekly => first.plus_days(6)
    :biweekly => first.plus_days(13)
    :semimonthly => if first.day < 16 { first.with_day(15) } else { first.year_month().last_day() }
    :monthly => (try first.plus_months(1)).plus_days(-1)
  }
}

// Whether each period ends after all of those before it.
pub spec fn in_order(periods: [Period]) -> Bool {
  every i in 0..periods.size, j in 0..i {
    periods[j].last.day_number() < periods[i].last.day_number()
  }
}

// Returns the first `count` pay periods.
pub fn Calendar.periods(self, count: Size) -> List<Period> {
  claim never panics
  claim terminates
  claim if succeeds { result.size == count and in_order(result) }
  claim if succeeds and count > 0 { result[0].first == @first_day }

  // No day is skipped, and none is paid twice.
  claim if succeeds {
    every i in 1..result.size {
      result[i].first.day_number() == result[i - 1].last.day_number() + 1
    }
  }

  var periods = List<Period>()
  while periods.size < count {
    invariant if periods.last() is some(latest) {
      periods.size <= latest.last.day_number() + 1 - @first_day.day_number()
    }

    first = if periods.last() is some(before) {
      before.last.plus_days(1) else fail out_of_dates()
    } else {
      @first_day
    }

    periods.push(Period { first, last: @frequency.last_day(first) else fail out_of_dates() })
  }

  periods
}

fn out_of_dates() -> Problem { Problem("the pay periods run past the year 9999") }

// Names a period's plan year by the calendar year in which that begins. A period that straddles two
// belongs to the later one.
pub fn Calendar.year_of(self, period: Period) -> Int {
  claim @year_has_begun(result, period.last) and not @year_has_begun(result + 1, period.last)

  has_begun = (Int(period.last.month), Int(period.last.day)) >= (@year_start.month, @year_start.day)
  if has_begun { period.last.year } else { period.last.year - 1 }
}

// Whether a plan year's first day is on or before a day.
spec fn Calendar.year_has_begun(self, year: Int, day: Date) -> Bool {
  (year, @year_start.month, @year_start.day) <= (Int(day.year), Int(day.month), Int(day.day))
}

// So once a year's total has started again, no later period belongs to the old year.
pub proof fn years_are_in_order(calendar: Calendar, periods: [Period]) {
  require in_order(periods)
  claim every i in 0..periods.size, j in 0..i {
    calendar.year_of(periods[j]) <= calendar.year_of(periods[i])
  }
}
