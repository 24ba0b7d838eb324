// Plays a clerk who changes facts, rates, names and the plan's year at random between runs, and
// checks the closed runs against a slow model of one set of formulas, on every kind of calendar.
// The model goes day by day in whole numbers, and calls none of the program's code.
import time { Date }
import ./helpers { date, parse_inputs }
import ./ledger { Run }
import ./payrun
import ./report

// Each crosses a new year in its first few periods, and two of them cross February 29.
table Schedule   | frequency: Str | first_day: Str {
  biweekly       | "biweekly"     | "2026-12-07"
  weekly         | "weekly"       | "2026-12-19"
  from_the_1st   | "semimonthly"  | "2026-12-01"
  from_the_16th  | "semimonthly"  | "2027-12-16"
  calendar_month | "monthly"      | "2027-11-01"
  offset_month   | "monthly"      | "2026-11-28"
}

// The model names a day by the number of days since the first period's start.
fn Schedule.date(self, day: Int) -> Date { date(@first_day).plus_days(day) else panic("it's near") }

fn Schedule.begins_a_period(self, day: Int) -> Bool {
  match self {
    :weekly => day % 7 == 0
    :biweekly => day % 14 == 0
    :from_the_1st | :from_the_16th => @date(day).day is 1 | 16
    :calendar_month => @date(day).day == 1
    :offset_month => @date(day).day == 28
  }
}

type Days { first: Int, last: Int }

fn Schedule.periods(self, count: Int) -> List<Days> {
  var periods = List<Days>(), first = 0, day = 1
  while periods.size < count {
    if @begins_a_period(day) {
      periods.push(Days { first, last: day - 1 })
      first = day
    }

    day += 1
  }

  periods
}

// One of five days in each of the first five periods, so that dates often tie, and often fall on a
// period's first or last day.
type Slot = Int where 0 <= it < 25

fn Schedule.day_of(self, slot: Slot) -> Int {
  period = @periods(5)[slot / 5]
  min(period.first + (period.last + 1 - period.first) * (slot % 5) / 4, period.last)
}

type Person = ann | ben

// What goes before a person's first name, so that they can be sorted either way.
table Title | prefix: Str {
  plain     | ""
  abbot     | "abbot "
  doctor    | "doctor "
}

// The model knows people only by their first names.
fn first_name(name: Str) -> Text { name.cut(' ').1 else name }

type Kind = salary | share | bonus | hours
type Level = Int where 0 <= it <= 9

type Step =
  | set(Person, Kind, Slot, Level)
  | forget(u8)
  | set_match_rate(Slot, Level)
  | set_limit(Slot, Level)  // From slot 0 it's a correction, and from a later one a change.
  | set_year_start(Slot?)
  | set_instalments(Level)  // A saving is recovered at this fraction of it, or at once for 0.
  | rename(Person, Title)
  | close

// Both sides start again from the first period at each close, so a longer history is slow.
type Steps = List<Step> where it.size <= 40

type World {
  schedule: Schedule,
  year_start: Date? = none,  // Only its month and day matter.
  rows: Map<(Person, Kind, Int), Int> = Map(),
  match_percents: Map<Int, Int> = Map.of_pairs([(0, 50)]),
  limits: Map<Int, Int> = Map.of_pairs([(0, 300)]),
  instalments: Level = 7,
  titles: List<(Person, Title)> = [],  // Each change of name, oldest first.
}

// Returns every name that someone has had, and ends with today's.
fn World.names_of(self, person: Person) -> List<Text> {
  titles = [Title.plain] + @titles.filter(it => it.0 == person).map(it => it.1)
  titles.map(title => "{title.prefix}{person.name}")
}

fn World.name_of(self, person: Person) -> Text { @names_of(person).last() else panic("has a name") }

fn World.take_step(edit self, step: Step) {
  match step {
    :set(person, kind, slot, level) => @rows[(person, kind, @schedule.day_of(slot))] = match kind {
      :salary => level * 17_777
      :share => level * 3
      :bonus => level * 333 - 999
      :hours => level
    }
    :forget(which) => if not @rows.is_empty() {
      _ = @rows.swap_remove(@rows.keys()[which % @rows.size])
    }
    :set_match_rate(slot, level) => @match_percents[@schedule.day_of(slot)] = level * 11
    :set_limit(slot, level) => @limits[@schedule.day_of(slot)] = level * 100
    :set_year_start(slot) => {
      // A plan's year can't begin on February 29.
      start = slot.map(it => @schedule.date(@schedule.day_of(it)))
      if start is not some(Date { month: 2, day: 29, .. }) { @year_start = start }
    }
    :set_instalments(level) => @instalments = level
    :rename(person, title) => @titles.push((person, title))
    :close => {}
  }
}

fn World.next_run(self, closed: [Run]) -> Run {
  year_line = @year_start.map(start => "year from {"{start}"[5..]}") else ""
  match_rate = @match_percents.map((from, percent) => "{percent}% from {@schedule.date(from)}")
  limit = @limits.map((from, dollars) => "{dollars} from {@schedule.date(from)}")
  recovery = if @instalments == 0 {
    ""
  } else {
    "recover saving / {@instalments} + bonus / 70 per period"
  }

  rules = """
    periods {@schedule.frequency} from {@schedule.first_day}
    {year_line}
    fact salary
    fact share default 4
    event bonus
    event hours
    rate match_rate {match_rate.join(" ")}
    rate limit {limit.join(" ")}
    let wage = salary / 26
    let saved_wage = wage * share / 100
    amount gross = prorate(wage) + bonus
    amount covered = prorate_weekdays(wage) + bonus cap at_start(limit) * 20 per year
    contribution saving = gross * at_end(share) / 100 cap at_end(limit) per year {recovery}
    contribution match = prorate(saving * match_rate) cap 90 per period cap 250 per lifetime
      recover prorate(limit) / 70 per period
    contribution loyalty = if previous(gross) > 0 then earlier_this_year(gross) * 1% else 1
    contribution pension = covered * at_start(share) / 700 cap prorate(limit) / 7 per lifetime
    contribution top_up = max(prorate(saved_wage) - at_start(saved_wage), earlier_ever(covered) / 900)
    contribution allowance = if bonus <> 0 or covered < gross and at_end(salary) >= 88_885
      then min(period_days, 30, previous(allowance) + 8) else -0.005
    let earned = salary / 2080 * hours
    let overtime = salary / 4160 * max(0, hours - 5)
    contribution hourly = sum_days((earned + overtime) * match_rate)
      recover sum_days(hours * share) / 7 per period
    contribution nested = sum_days(earned + at_end(earned) / period_days) - prorate(earned)
      + at_start(sum_days(hours * share + (gross - previous(gross)) / 100))
    """
  rows = @rows.map(((person, kind, from), value) => {
    names = @names_of(person)
    "{names[(from + closed.size) % names.size]},{@schedule.date(from)},{kind.name},{value},"
  })

  name_rows = Person.all.flat_map(person => {
    today = @name_of(person)
    Set.of(@names_of(person)).keys().filter(it => it != today).map(former => "{today},{former}")
  })

  payrun.prepare(parse_inputs(rules, rows.join("\n"), name_rows.join("\n")), closed)
}

fn rounded(top: Int, bottom: Int) -> Int { top.sign() * ((2 * top.abs() + bottom) / (2 * bottom)) }

fn World.begins_a_year(self, day: Int) -> Bool {
  start = @year_start else date("2001-01-01")
  today = @schedule.date(day)
  today.month == start.month and today.day == start.day
}

// What's in force on one day.
type Today {
  is_weekday: Bool = false,
  salary: Int = 0,
  share: Int = 4,
  bonus: Int = 0,
  hours: Int = 0,
  match_percent: Int = 0,
  limit: Int = 0,
}

fn World.diary(self, person: Person, last_day: Int) -> List<Today> {
  a_monday = date("2026-01-05")
  var diary = List<Today>(), today = Today {}
  for day in 0..=last_day {
    today = Today {
      is_weekday: time.days_between(a_monday, @schedule.date(day)) % 7 < 5,
      salary: @rows.get((person, :salary, day)) else today.salary,
      share: @rows.get((person, :share, day)) else today.share,
      bonus: @rows.get((person, :bonus, day)) else 0,
      hours: @rows.get((person, :hours, day)) else 0,
      match_percent: @match_percents.get(day) else today.match_percent,
      limit: @limits.get(day) else today.limit,
    }

    diary.push(today)
  }

  diary
}

// The plan's amounts in cents, by name. One that's missing is zero.
type Amounts = Map<Text, Int>

fn of(amounts: Amounts, name: Str) -> Int { amounts.get(name) else 0 }

// What's left of a limit, which is nothing if it's been lowered below what was used.
fn room(limit: Int, used: Int) -> Int { max(limit - used, 0) }

fn pay(days: [Today], bonus: Int) -> Int {
  rounded(100 * days.sum(it => it.salary) + bonus * 26 * days.size, 26 * days.size)
}

// Each day's hours are paid at that day's salary and rate, and at time and a half after five.
fn hourly(days: [Today]) -> Int {
  rounded(
    days.sum(it => it.salary * (2 * it.hours + max(it.hours - 5, 0)) * it.match_percent),
    4160,
  )
}

// Reads the hours both by the day and as the period's total.
fn nested(days: [Today], rise_in_gross: Int) -> Int {
  all_hours = days.sum(it => it.hours)
  by_day = days.sum(it => it.salary * it.hours)
  at_end = days[days.size - 1].salary * all_hours
  earned = days.size * (by_day + at_end) - days.sum(it => it.salary * all_hours)
  rest = days.sum(it => 10_000 * it.hours * it.share + rise_in_gross)
  rounded(10_000 * earned + 2080 * days.size * rest, 100 * 2080 * days.size)
}

fn amounts_for(days: [Today], previous: Amounts, this_year: Amounts, ever: Amounts) -> Amounts {
  first = days[0]
  last = days[days.size - 1]
  weekdays = days.filter(it => it.is_weekday)
  bonus = 100 * days.sum(it => it.bonus)

  gross = pay(days, bonus)
  covered = min(pay(weekdays, bonus), room(first.limit * 2000, of(this_year, "covered")))
  saving = min(rounded(gross * last.share, 100), room(last.limit * 100, of(this_year, "saving")))
  full_match = rounded(saving * days.sum(it => it.match_percent), 100 * days.size)
  pension_limit = 100 * days.sum(it => it.limit) / (7 * days.size)
  rise = days.sum(it => it.salary * it.share - first.salary * first.share)
  has_allowance = bonus != 0 or (covered < gross and last.salary >= 88_885)
  allowance = min(100 * min(days.size, 30), of(previous, "allowance") + 800)

  Map.of_pairs([
    ("gross", gross),
    ("covered", covered),
    ("saving", saving),
    ("match", min(min(full_match, 9000), room(25_000, of(ever, "match")))),
    ("loyalty", if of(previous, "gross") > 0 { rounded(of(this_year, "gross"), 100) } else { 100 }),
    ("pension", min(rounded(covered * first.share, 700), room(pension_limit, of(ever, "pension")))),
    ("top_up", max(rounded(rise, 26 * days.size), rounded(of(ever, "covered"), 900))),
    ("allowance", if has_allowance { allowance } else { -1 }),
    ("hourly", hourly(days)),
    ("nested", nested(days, gross - of(previous, "gross"))),
  ])
}

const unpaid_amounts: List<Text> = ["gross", "covered"]

const contributions: List<Text> = [
  "saving", "match", "loyalty", "pension", "top_up", "allowance", "hourly", "nested",
]

// Cents that aren't zero, by employee, the last day of the period, and contribution.
type Cents = Map<(Text, Date, Text), Int>

fn World.expected(self, period_count: Int) -> Cents {
  periods = @schedule.periods(period_count)
  var cents = Cents()
  for person in Person.all {
    diary = @diary(person, periods[period_count - 1].last)
    var amounts = Amounts(), this_year = Amounts(), ever = Amounts()
    for period in periods {
      for day in period.first..=period.last {
        if @begins_a_year(day) { this_year.clear() }
      }

      if not @rows.any(((who, _, from), _) => who == person and from <= period.last) { continue }

      amounts = amounts_for(diary[period.first..period.last + 1], amounts, this_year, ever)
      for name, amount in amounts {
        this_year.get_or_insert(name, 0) += amount
        ever.get_or_insert(name, 0) += amount
      }

      for name in contributions {
        cents[(Text(person.name), @schedule.date(period.last), name)] = amounts[name]
      }
    }
  }

  cents.filter((_, amount) => amount != 0)
}

fn added_up(closed: [Run]) -> Cents {
  var cents = Cents()
  for run in closed {
    for it in run.postings {
      cents.get_or_insert(
        (first_name(it.account.employee), it.account.period_end, it.account.contribution),
        0,
      ) += it.amount.units
    }
  }

  cents.filter((_, amount) => amount != 0)
}

// The reasons begin with a fact, a rate or a total that has changed, and give the new amount.
fn expect_explained(run: Run, expected: Cents) {
  for posting in run.postings {
    account = posting.account
    if account.period_end == run.period.last { continue }
    notes = run.notes.filter(
      it => it.employee == account.employee and it.period_end == account.period_end
    )
    expect notes.size == 1
    expect not (unpaid_amounts + contributions).any(it => notes[0].lines[0].starts_with("{it} is"))

    cents =
      expected.get((first_name(account.employee), account.period_end, account.contribution)) else 0
    amounts =
      "{Dollars.units(cents)}, not {Dollars.units(cents) - Dollars.units(posting.amount.units)}"
    expect notes[0].lines.any(line => line.starts_with("{account.contribution} is {amounts}"))
  }
}

type Dollars = Decimal(2)

// Returns the most cents that a period's run may take back, given the period's own amount.
fn World.recovery_limit(self, person: Person, name: Str, period: Days, amount: Int) -> Int? {
  if not @rows.any(((who, _, from), _) => who == person and from <= period.last) { return none }

  days = @diary(person, period.last)[period.first..]
  cents = match name {
    "saving" if @instalments != 0 => {
      (70 * amount + 100 * days.sum(it => it.bonus) * @instalments) / (70 * @instalments)
    }
    "match" => 100 * days.sum(it => it.limit) / (70 * days.size)
    "hourly" => 100 * days.sum(it => it.hours * it.share) / 7
    else => return none
  }

  max(cents, 0)
}

// What the provider has been sent so far, in cents, by employee and contribution.
type Sent = Map<(Text, Text), Int>

fn total_of(cents: Cents, employee: Str, name: Str) -> Int {
  cents.map(((who, _, what), it) => if who == employee and what == name { it } else { 0 }).sum()
}

// Returns the rows that the latest run's export should have. The model carries no debt: that's just
// what was sent beyond what the earlier periods should have had.
fn World.expected_rows(self, period_count: Int, sent: Sent, was: Cents, now: Cents) -> List<Text> {
  period = @schedule.periods(period_count)[period_count - 1]
  last_day = @schedule.date(period.last)
  var rows = List<Text>()
  for person in Person.all.sorted_by(it => @name_of(it)) {
    for name in contributions {
      amount = now.get((Text(person.name), last_day, name)) else 0
      earned = total_of(now, person.name, name) - amount
      thought_earned = total_of(was, person.name, name)
      paid = sent.get((Text(person.name), name)) else 0
      debt = paid - earned
      taken = min(debt, @recovery_limit(person, name, period, amount) else debt)
      figures = [
        amount,
        earned - thought_earned,
        paid - thought_earned,
        debt - taken,
        amount - taken,
      ]
      if figures.all(it => it == 0) { continue }
      rows.push(
        "{last_day},{@name_of(person)},{name},{figures.map(it => "{Dollars.units(it)}").join(",")}"
      )
    }
  }

  rows
}

fn send(edit sent: Sent, rows: [Text]) {
  for row in rows {
    cells = row.split(',').list()
    due = Dollars.read(cells[7]) else panic("that's an amount")
    sent.get_or_insert((first_name(cells[1]), Text(cells[2])), 0) += due.units
  }
}

// A run's notes, without anyone's title.
fn reasons(run: Run) -> Set<Text> {
  Set.of(run.notes.map(note => {
    lines = note.lines.join("; ").replace(note.employee, first_name(note.employee))
    "{first_name(note.employee)}, {note.period_end}: {lines}"
  }))
}

// Ann starts with a salary, and two runs are closed before the steps, and one after.
fn play(schedule: Schedule, steps: [Step]) -> List<Run> {
  var world = World { schedule }, closed = List<Run>(), sent = Sent(), was = Cents()
  var never_renamed = List<Run>()
  world.take_step(:set(:ann, :salary, 0, 5))
  for step in [Step.close, :close] + steps + [:close] {
    world.take_step(step)
    if step is not :close { continue }

    closed.push(world.next_run(closed))
    expected = world.expected(closed.size)
    expect added_up(closed) == expected
    expect_explained(closed[closed.size - 1], expected)

    // A change of name makes no difference to the reasons that are given.
    if world.titles.is_empty() {
      never_renamed.push(closed[closed.size - 1])
    } else {
      never_renamed.push(World { ..world, titles: [] }.next_run(never_renamed))
      expect reasons(closed[closed.size - 1]) == reasons(never_renamed[closed.size - 1])
    }

    exported = report.as_csv(closed[closed.size - 1]).lines()[1..].map(row => Text(row))
    expect exported == world.expected_rows(closed.size, sent, was, expected)
    send(edit sent, exported)
    was = expected

    again = world.next_run(closed)
    expect again.postings.all(posting => posting.account.period_end == again.period.last)
  }

  closed
}

test "originals and adjustments add up to what the model gives from the start" (
  schedule: Schedule,
  steps: Steps,
) {
  _ = play(schedule, steps)
}

// Random steps seldom put the year's first day just where it matters.
test "the year can be moved to the first, a middle or the last day of a closed period" {
  slot = each(5, 7, 9, 10)
  _ = play(each(Schedule.all), [
    :close,
    :set_year_start(slot),
    :close,
    :close,
    :set_year_start(none),
  ])
}

// Ann saves over 130 a period, so two periods take her past the new limit of 100.
test "a cap that's lowered partway through a year stops what's next, and takes nothing back" {
  slot = each(10, 12, 14)
  _ = play(each(Schedule.all), [
    :set_year_start(0),
    :close,
    :set_limit(slot, 1),
    :close,
    :set(:ann, :bonus, 21, 0),
    :close,
    :set_limit(24, 9),
  ])
}

test "hours are paid at their own day's wage, whichever of the two is entered late" {
  // The raise is in the middle of the second period, and the hours are on each side of it.
  raise = Step.set(:ann, :salary, 7, 9)
  worked = Step.set(:ann, :hours, each(5, 6, 7, 9), 8)
  (first, second) = each((raise, worked), (worked, raise))
  _ = play(each(Schedule.all), [first, :close, second])
}

test "a debt is carried through several runs, whatever happens meanwhile" {
  meanwhile = each(
    Step.close,
    :set(:ann, :salary, 11, 9),  // Back pay.
    :set(:ann, :salary, 0, 0),   // A further overpayment, and nothing to take it from.
    :set(:ann, :bonus, 16, 0),
    :set(:ann, :bonus, 11, 9),
    :set_instalments(0),
    :set_instalments(2),
    :forget(0),
    :rename(:ann, :doctor),
  )
  closed = play(each(Schedule.all), [:set(:ann, :salary, 0, 2), :close, meanwhile, :close])
  expect not closed[2].owed_after.is_empty()
}

test "a name is changed twice, or changed back, while there's a debt and a late fact" {
  _ = play(each(Schedule.all), [
    :set(:ben, :salary, 3, 4),
    :set(:ann, :salary, 0, 2),
    :close,
    :rename(:ann, :doctor),
    :set(:ann, :bonus, 6, 4),
    :close,
    :rename(:ann, each(Title.all)),
    :forget(each(0, 2)),
  ])
}
