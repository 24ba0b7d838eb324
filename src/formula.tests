fn parse(text: Str) -> Formula {
  var input = scan.new(text)
  formula = read(edit input)
  input.expect_end()
  formula
}

fn complaint(text: Str) -> Text {
  _ = parse(text) catch scan.ParseError(e) { return e.message }
  "it was accepted"
}

test "operators group as they do on paper" {
  expect parse("a - b") == :operation(:subtract, :name("a"), :name("b"))
  expect parse("a + b * c") == parse("a + (b * c)")
  expect parse("a - b - c") == parse("(a - b) - c")
  expect parse("a / b * c") == parse("(a / b) * c")
  expect parse("-a * b") == parse("(0 - a) * b")
  expect parse("min(a, b, c)") == parse("min(min(a, b), c)")
  expect parse("if a > b then c else d + e") == parse("if a > b then c else (d + e)")
}

test "sampling and running totals are read" {
  expect parse("prorate_weekdays(a)") == :sample(:prorate_weekdays, :name("a"))
  expect parse("earlier_this_year(a)") == :total(:earlier_this_year, "a")
  expect parse(each("sum_days(a)", "sum_days (a)")) == :sample(:sum_days, :name("a"))
  expect parse("minimum") == :name("minimum")
}

test "a slip is refused, with a reason" {
  expect complaint("a +") == "expected a number or a name"
  expect complaint("a + cap") == "expected a name, but `cap` is a word of the language"
  expect complaint("if a then b else c") == "expected a comparison, which is one of < <= = <> >= >"
  expect complaint("if a > 0 then b") == "expected `else`"
  expect complaint("round(a)") == "there's no function called `round`"
  expect complaint("1.2.3") == "`1.2.3` isn't a number"
  expect complaint("a * 2026-07-01").starts_with("a formula can't hold a date")
  expect complaint("min(a, 1,000)").starts_with("write a thousand as 1000")
  expect parse("(".repeat(1000)) fails TooDeep {}
}
