import ./helpers { date }

fn complaint(text: Str) -> Text {
  _ = parse(text) catch e { return e.message }
  "it was accepted"
}

// These definitions begin on line 2.
fn complaint_about(definitions: Str) -> Text {
  complaint("periods monthly from 2026-01-01\n{definitions}")
}

test "a plan has a calendar and definitions" {
  plan = parse("""
    \u{feff}# The staff plan
    periods biweekly from 2026-01-05
    year from 04-06

    fact salary
    fact share default 3%
    event bonus
    rate limit 100 from 2026-01-01
               200 from 2027-01-01
    let wage = salary / 26
    amount gross = prorate(wage)  # by the day
      + bonus
    contribution saving = min(gross * at_end(share), at_end(limit) - earlier_this_year(saving))
    """)

  expect plan.calendar.frequency == :biweekly
  expect plan.calendar.year_start == YearStart { month: 4, day: 6 }
  expect plan.definitions.keys() == ["salary", "share", "bonus", "limit", "wage", "gross", "saving"]
  expect plan.definitions["gross"].line == 11
  expect plan.definitions["gross"].source == "amount gross = prorate(wage) + bonus"
  expect plan.definitions["share"].meaning is :fact(default) and default.written == "3%"
  expect plan.definitions["limit"].meaning is :rate(steps)
    and steps.on(date("2027-01-01"))?.figure.written == "200"
}

test "a calendar that can't work is refused" {
  expect complaint("").starts_with("line 1: a plan begins with its periods")
  expect complaint("periods daily") == "line 1: expected weekly, biweekly, semimonthly or monthly"
  expect complaint("periods weekly from 2026-02-30") == "line 1: expected a date, as in 2026-01-31"
  expect complaint("periods monthly from 2026-01-31")
    == "line 1: monthly periods have to begin by the 28th"
  expect complaint_about("year from 02-29").starts_with("line 2: expected a month and a day")
}

test "a mistake in a definition is refused, with its line" {
  expect complaint_about("fact a") == "the plan has no contribution"
  expect complaint_about("fact a\nevent a") == "line 3: `a` is already defined, on line 2"
  expect complaint_about("let a = a + 1") == "line 2: `a` isn't defined above this formula"
  expect complaint_about("let a = b\nlet b = 1") == "line 2: `b` isn't defined above this formula"
  expect complaint_about("amount a = 1 cap 2 per day")
    == "line 2: expected period, year or lifetime"
  expect complaint_about("let a = 1 2").starts_with("line 2: expected an operator, or fact")
  expect complaint_about("rate a 1,000 from 2026-01-01").starts_with("line 2: expected a number")
  expect complaint_about("rate a 1 from 2026-01-01\n2 from 2026-01-01")
    == "line 3: this rate has 2026-01-01 twice"
  expect complaint_about("fact a\namount b = previous(a)")
    == "line 3: previous() takes an amount or a contribution, and `a` isn't one"
}

test "an amount has to say which days of a dated value count" {
  advice =
    "can change during a period, so put it inside prorate(), sum_days(), at_start() or at_end()"
  expect complaint_about("fact a\namount b = a") == "line 3: `a` {advice}"
  expect complaint_about("fact a\nlet b = a / 12\namount c = b") == "line 4: `b` {advice}"
  expect complaint_about("fact a\namount b = 1 cap a per year") == "line 3: `a` {advice}"
  expect complaint_about("fact wage event hours\namount b = wage * hours")
    == "line 3: `wage` {advice}"
  expect complaint_about("fact a\nlet b = at_end(a)\ncontribution c = b") == "it was accepted"
}

test "a formula that would overflow the stack is refused" {
  body = each("(".repeat(100_000), "1" + " + 1".repeat(100_000))
  expect complaint_about("let a = {body}")
    == "line 2: the formula is too long, or is nested too deeply"
}

test "a comment that ends in a lone carriage return doesn't swallow the cap below it" {
  expect complaint_about("contribution a = 100  # flat\r  cap 5 per year").starts_with("line 2: ")
}

// These are all the line breaks that Unicode has.
test "whatever ends a comment's line, what's on the next is either read or refused" {
  line_break = each("\n", "\r\n", "\r", "\u{b}", "\u{c}", "\u{85}", "\u{2028}", "\u{2029}")
  comment = each("#", "# flat", "# a # b ")
  next = each("cap 5 per year", "+ 1", "contribution b = 1")
  start = "periods monthly from 2026-01-01\ncontribution a = 100"
  text = "{start} {comment}{line_break}{next}"
  if line_break.ends_with("\n") {
    expect meanings(text) == meanings("{start} {next}")
  } else {
    expect complaint(text).starts_with("line 2: ")
  }

  // With nothing after it, no line break can hide anything.
  expect meanings("{start} {comment}{line_break} \n{next}") == meanings("{start} {next}")
}

fn meanings(text: Str) -> List<Meaning> { parse(text).definitions.map((_, it) => it.meaning) }

test "`recover` can only come once, at the end of a contribution" {
  limit = "recover 5 per period"
  expect complaint_about("contribution a = 1 cap 2 per year\n{limit}\nfact b") == "it was accepted"
  expect complaint_about("contribution a = 1\n{limit}\n\nrecover\n6 per period")
    == "line 5: a contribution can have only one `recover`"
  expect complaint_about("contribution a = 1\n{limit}\ncap\n2 per year")
    == "line 4: a cap has to come before `recover`"
  expect complaint_about("contribution a = 1\nrecover 5 per year") == "line 3: expected `period`"

  other = each("amount b = 1", "amount b = 1 cap 2 per year", "let b = 1", "fact b")
  expect complaint_about("contribution a = 1\n{other}\nrecover\n5 per period")
    == "line 4: only a contribution can have `recover`"
}

test "a limit on recovery reads what a cap can, and its own contribution" {
  expect complaint_about("contribution a = 1 recover a + previous(b) per period amount b = 1")
    == "it was accepted"
  expect complaint_about("contribution a = 1 cap a per period")
    == "line 2: `a` isn't defined above this formula"
  expect complaint_about("contribution a = 1 recover b per period amount b = 1")
    == "line 2: `b` isn't defined above this formula"
  expect complaint_about("fact b\ncontribution a = 1 recover b per period")
    .starts_with("line 3: `b` can change during a period")
}

test "a plan can still have a name called `recover`" {
  body = each(
    "event recover contribution a = recover",
    "contribution recover = 1 cap 2 per year contribution recovered = recover",
    "contribution recover = 1 recover recover per period",
  )
  expect complaint_about(body) == "it was accepted"
}
