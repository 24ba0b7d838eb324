// Plays a clerk who changes facts and rates at random between runs, and checks the closed runs
// against a slow model of one plan. The model goes day by day in whole numbers, and calls none of
// the program's code.
import time { Date }
import ./helpers { date, parse_inputs }
import ./ledger { Run }
import ./payrun

type Person = ann | ben
type Kind = salary | share | bonus

// Days fall every half week from the first period's start, so they often tie, and cross a new year.
type Slot = Int where 0 <= it < 20
type Level = Int where 0 <= it <= 9

type Step =
  | set(Person, Kind, Slot, Level)
  | forget(u8)
  | set_match_rate(Slot, Level)
  | set_limit(Level)
  | close

// Both sides start again from the first period at each close, so a longer history is slow.
type Steps = List<Step> where it.size <= 40

type World {
  rows: Map<(Person, Kind, Int), Int> = Map(),  // By the number of days since the start.
  match_percents: Map<Int, Int> = Map.of_pairs([(0, 50)]),
  limit: Int = 300,
}

fn day(number: Int) -> Date { date("2026-12-07").plus_days(number) else panic("it's near") }

fn World.take_step(edit self, step: Step) {
  match step {
    :set(person, kind, slot, level) => @rows[(person, kind, slot * 7 / 2)] = match kind {
      :salary => level * 17_777
      :share => level * 3
      :bonus => level * 333 - 999
    }
    :forget(which) => if not @rows.is_empty() {
      _ = @rows.swap_remove(@rows.keys()[which % @rows.size])
    }
    :set_match_rate(slot, level) => @match_percents[slot * 7 / 2] = level * 11
    :set_limit(level) => @limit = level * 100
    :close => {}
  }
}

fn World.next_run(self, closed: [Run]) -> Run {
  rules = """
    periods biweekly from 2026-12-07
    fact salary
    fact share default 4
    event bonus
    rate match_rate {@match_percents.map((from, percent) => "{percent}% from {day(from)}").join(" ")}
    rate limit {@limit} from 2026-01-01
    amount gross = prorate(salary / 26) + bonus
    contribution saving = gross * at_end(share) / 100 cap at_end(limit) per year
    contribution match = prorate(saving * match_rate) cap 90 per period cap 250 per lifetime
    contribution loyalty = if previous(gross) > 0 then earlier_this_year(gross) * 1% else 1
    """
  rows =
    @rows.map(((person, kind, from), value) => "{person.name},{day(from)},{kind.name},{value},")
  payrun.prepare(parse_inputs(rules, rows.join("\n")), closed)
}

fn rounded(top: Int, bottom: Int) -> Int { top.sign() * ((2 * top.abs() + bottom) / (2 * bottom)) }

fn World.fact(self, person: Person, kind: Kind, today: Int, default: Int) -> Int {
  for from in reverse 0..=today {
    if @rows.get((person, kind, from)) is some(value) { return value }
  }

  default
}

fn World.match_percent(self, today: Int) -> Int {
  @match_percents.get(today) else @match_percent(today - 1)
}

// Cents that aren't zero, by employee, the last day of the period, and contribution.
type Cents = Map<(Text, Date, Text), Int>

fn World.expected(self, period_count: Int) -> Cents {
  var cents = Cents()
  for person in Person.all {
    var last_gross = 0, year_gross = 0, year_saving = 0, all_match = 0
    for period in 0..period_count {
      last = period * 14 + 13
      if day(last).year != day(last - 14).year { (year_gross, year_saving) = (0, 0) }
      if not @rows.any(((who, _, from), _) => who == person and from <= last) { continue }

      var salaries = 0, bonuses = 0, percents = 0
      for today in period * 14..=last {
        salaries += @fact(person, :salary, today, 0)
        bonuses += @rows.get((person, :bonus, today)) else 0
        percents += @match_percent(today)
      }

      gross = rounded(100 * (salaries + bonuses * 26 * 14), 26 * 14)
      saving = min(rounded(gross * @fact(person, :share, last, 4), 100), @limit * 100 - year_saving)
      matched = min(min(rounded(saving * percents, 1400), 9000), 25_000 - all_match)
      loyalty = if last_gross > 0 { rounded(year_gross, 100) } else { 100 }
      for (name, amount) in [("saving", saving), ("match", matched), ("loyalty", loyalty)] {
        cents[(Text(person.name), day(last), Text(name))] = amount
      }

      last_gross = gross
      year_gross += gross
      year_saving += saving
      all_match += matched
    }
  }

  cents.filter((_, amount) => amount != 0)
}

fn added_up(closed: [Run]) -> Cents {
  var cents = Cents()
  for run in closed {
    for it in run.postings {
      cents.get_or_insert(
        (it.account.employee, it.account.period_end, it.account.contribution),
        0,
      ) += it.amount.units
    }
  }

  cents.filter((_, amount) => amount != 0)
}

// The reasons begin with a fact, a rate or a total that has changed, and give the new amount.
fn expect_explained(run: Run, expected: Cents) {
  for posting in run.postings {
    account = posting.account
    if account.period_end == run.period.last { continue }
    notes = run.notes.filter(
      it => it.employee == account.employee and it.period_end == account.period_end
    )
    expect notes.size == 1
    expect not ["gross", "saving", "match", "loyalty"].any(
      it => notes[0].lines[0].starts_with("{it} is")
    )

    cents = expected.get((account.employee, account.period_end, account.contribution)) else 0
    amounts =
      "{Dollars.units(cents)}, not {Dollars.units(cents) - Dollars.units(posting.amount.units)}"
    expect notes[0].lines.any(line => line.starts_with("{account.contribution} is {amounts}"))
  }
}

type Dollars = Decimal(2)

test "originals and adjustments add up to what the model gives from the start" (steps: Steps) {
  var world = World {}, closed = List<Run>()
  world.take_step(:set(:ann, :salary, 0, 5))
  for step in [Step.close, :close] + steps + [:close] {
    world.take_step(step)
    if step is not :close { continue }

    closed.push(world.next_run(closed))
    expected = world.expected(closed.size)
    expect added_up(closed) == expected
    expect_explained(closed[closed.size - 1], expected)

    again = world.next_run(closed)
    expect again.postings.all(posting => posting.account.period_end == again.period.last)
  }
}
