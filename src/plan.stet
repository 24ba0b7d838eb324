// An employer's plan: its calendar, and what each of its names means.
import scan { Scanner }
import time { Date }
import unicode
import ./calendar { Calendar, Frequency, YearStart }
import ./cap { Span }
import ./formula { Formula, eat_keyword, expect_keyword, read_date, read_name, read_word }
import ./fraction
import ./problem { Problem }
import ./timeline { Entry, Figure, Timeline }

pub type Meaning =
  | fact(default: Figure)  // An employee's value, which holds from its date until the next.
  | event                  // An employee's one-off values, added up over a period or a day.
  | rate(Timeline)         // A dated value that's the same for everyone.
  | helper(Formula)        // A `let`, which is exact, and is dated if what it reads is.
  | amount(Amount)

// Money, which is worked out once for each period and rounded to the cent.
pub data Amount { formula: Formula, caps: List<Cap>, is_contribution: Bool }

pub data Cap { limit: Formula, span: Span }

// `source` is the definition on one line, without comments. A contribution's limit on recovery has
// no bearing on its amounts, so it's in neither `meaning` nor `source`, which explain adjustments.
pub data Definition { meaning: Meaning, line: Int, source: Text, recovery: Formula? }

// A Plan has been checked: each formula reads only what's defined above it, apart from running
// totals and a limit's own contribution, and no amount depends on the day.
pub type Plan {
  pub readonly text: Text,
  pub readonly calendar: Calendar,
  pub readonly definitions: Map<Text, Definition>,
}

pub fn Plan.is_contribution(self, name: Str) -> Bool {
  @definitions.get(name)?.meaning is some(:amount(amount)) and amount.is_contribution
}

pub fn Plan.contributions(self) -> List<Text> {
  claim every name: Text { result.has(name) == @is_contribution(name) }

  @definitions.keys().filter(name => @is_contribution(name))
}

const figure_characters = ascii_set("0123456789_.,%-")

// An editor may start a new line at any of these, but only a line feed ends a comment.
const other_line_breaks = "\r\u{b}\u{c}\u{85}\u{2028}\u{2029}"

pub fn parse(text: Str) -> Plan {
  for at, line in text.lines() {
    comment = line.cut('#').1 else continue
    (_, hidden) = unicode.split_prefix_where(comment, c => not other_line_breaks.chars.has(c))
    if not unicode.trim(hidden).is_empty() {
      fail Problem("an unusual line break doesn't end this comment, so type the break again")
        .at("line {at + 1}")
    }
  }

  parse_saved(text)
}

// Reads a closed run's plan, which has to go on meaning what it did then.
pub fn parse_saved(text: Str) -> Plan {
  var input = scan.new(text.trim_prefix("\u{feff}"), scan.Comments { line: "#" })
  plan = read_plan(edit input) catch e {
    match e {
      scan.ParseError(error) => fail Problem(error.message).at("line {error.line}")
      TooDeep(_) => fail too_deep().at("line {scan.position(input.text, input.offset()).line}")
    }
  }

  plan.check()
  plan
}

pub fn too_deep() -> Problem { Problem("the formula is too long, or is nested too deeply") }

fn read_plan(edit input: Scanner) -> Plan {
  calendar = read_calendar(edit input)
  lines = scan.LineIndex.new(input.text)
  var definitions = Map<Text, Definition>()
  while input.skip_to_token() is not none {
    start = input.offset()
    (name, meaning) = read_definition(edit input)
    if definitions.get(name) is some(earlier) {
      fail input.error_at(start, "`{name}` is already defined, on line {earlier.line}")
    }

    source = on_one_line(input.text_since(start))
    recovery = read_recovery(edit input, meaning)
    definitions[name] = Definition { meaning, line: lines.line_at(start), source, recovery }
  }

  Plan { text: input.text, calendar, definitions }
}

fn on_one_line(source: Str) -> Text {
  code = source.lines().map(line => line.cut('#').0).join(" ")
  code.words().list().join(" ")
}

fn read_calendar(edit input: Scanner) -> Calendar {
  if not eat_keyword(edit input, "periods") {
    fail input.error("a plan begins with its periods, as in `periods monthly from 2026-01-01`")
  }

  frequency = Frequency.from_name(read_word(edit input))
    else fail input.error("expected weekly, biweekly, semimonthly or monthly")
  expect_keyword(edit input, "from")
  first_day = read_date(edit input)
  if frequency.refusal(first_day) is some(reason) { fail input.error(reason) }
  if not eat_keyword(edit input, "year") { return Calendar { frequency, first_day } }

  // 2001 had no February 29, which can't begin every year.
  expect_keyword(edit input, "from")
  start = Date.parse("2001-{input.eat_word(figure_characters)}")
    else fail input.error("expected a month and a day, as in `year from 04-06`")
  Calendar { frequency, first_day, year_start: YearStart { month: start.month, day: start.day } }
}

fn read_definition(edit input: Scanner) -> (Text, Meaning) {
  keyword = read_word(edit input)
  match keyword {
    "fact" => (read_name(edit input), :fact(read_default(edit input)))
    "event" => (read_name(edit input), :event)
    "rate" => (read_name(edit input), :rate(read_steps(edit input)))
    "let" => (read_name(edit input), :helper(read_formula(edit input)))
    "amount" | "contribution" => {
      (read_name(edit input), :amount(read_amount(edit input, keyword == "contribution")))
    }
    else =>
      fail input.error("expected an operator, or fact, event, rate, let, amount or contribution")
  }
}

fn read_default(edit input: Scanner) -> Figure {
  if eat_keyword(edit input, "default") { return read_figure(edit input) }
  Figure { value: fraction.whole(0), written: "0" }
}

fn read_figure(edit input: Scanner) -> Figure {
  Figure.parse(input.eat_word(figure_characters))
    else fail input.error("expected a number, as in 1200, 0.5 or 6%")
}

// Reads one or more of `50% from 2026-01-01`.
fn read_steps(edit input: Scanner) -> Timeline {
  var steps = Timeline.new()
  loop {
    figure = read_figure(edit input)
    expect_keyword(edit input, "from")
    date = read_date(edit input)
    if not steps.add(Entry { date, figure }) { fail input.error("this rate has {date} twice") }
    if input.skip_to_token() is not some('0'..='9' | '-') { return steps }
  }
}

fn read_formula(edit input: Scanner) -> Formula {
  input.expect_token("=")
  formula.read(edit input)
}

fn read_amount(edit input: Scanner, is_contribution: Bool) -> Amount {
  var amount = Amount { formula: read_formula(edit input), caps: [], is_contribution }
  while eat_keyword(edit input, "cap") {
    limit = formula.read(edit input)
    expect_keyword(edit input, "per")
    span = Span.from_name(read_word(edit input))
      else fail input.error("expected period, year or lifetime")
    amount.caps.push(Cap { limit, span })
  }

  amount
}

// Reads any `recover 50 per period`. No name can follow a definition, so the word isn't reserved.
fn read_recovery(edit input: Scanner, meaning: Meaning) -> Formula? {
  if not eat_keyword(edit input, "recover") { return none }
  if meaning is not :amount(Amount { is_contribution: true, .. }) {
    fail error_at_last_word(input, "only a contribution can have `recover`")
  }

  limit = formula.read(edit input)
  expect_keyword(edit input, "per")
  expect_keyword(edit input, "period")
  if eat_keyword(edit input, "recover") {
    fail error_at_last_word(input, "a contribution can have only one `recover`")
  }

  if eat_keyword(edit input, "cap") {
    fail error_at_last_word(input, "a cap has to come before `recover`")
  }

  limit
}

fn error_at_last_word(input: Scanner, message: Str) -> scan.ParseError {
  input.error_at(input.offset(), message)
}

fn Plan.check(self) {
  // Says of each name so far whether it can change from day to day.
  var is_dated = Map<Text, Bool>()
  for name, definition in @definitions {
    {
      is_dated[name] = @check_meaning(definition.meaning, is_dated)

      // This comes second, since it may read its own contribution.
      if definition.recovery is some(limit) { @check_undated(limit, is_dated) }
    } catch e {
      match e {
        Problem(problem) => fail problem.at("line {definition.line}")
        TooDeep(_) => fail too_deep().at("line {definition.line}")
      }
    }
  }

  if @contributions().is_empty() { fail Problem("the plan has no contribution") }
}

// Returns whether what's defined can change from day to day.
fn Plan.check_meaning(self, meaning: Meaning, is_dated: Map<Text, Bool>) -> Bool {
  match meaning {
    :fact(_) | :rate(_) => true
    :event => false
    :helper(body) => @check_formula(body, is_dated) is not none
    :amount(amount) => {
      @check_undated(amount.formula, is_dated)
      for each_cap in amount.caps { @check_undated(each_cap.limit, is_dated) }
      false
    }
  }
}

fn Plan.check_undated(self, body: Formula, is_dated: Map<Text, Bool>) {
  name = @check_formula(body, is_dated) else return
  fail Problem(
    "`{name}` can change during a period, so put it inside prorate(), sum_days(), at_start() or at_end()"
  )
}

// Returns a name that makes the formula depend on the day, if there is one.
fn Plan.check_formula(self, body: Formula, is_dated: Map<Text, Bool>) -> Text? {
  var dated_name: Text? = none
  for use in body.names_used() {
    match use {
      :value(name, sampling) => {
        changes = is_dated.get(name) else fail Problem("`{name}` isn't defined above this formula")
        if changes and sampling is none and dated_name is none { dated_name = name }
      }
      :total(scope, name) => if @definitions.get(name)?.meaning is not some(:amount(_)) {
        fail Problem("{scope.name}() takes an amount or a contribution, and `{name}` isn't one")
      }
    }
  }

  dated_name
}
