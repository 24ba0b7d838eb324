// The right-hand side of a definition in a plan, and how it's read.
import scan { Scanner }
import time { Date }
import ./fraction { Fraction }

pub type Formula =
  | number(Fraction)
  | name(Text)
  | period_days
  | operation(Operator, left: Formula, right: Formula)
  | choice(condition: Formula, if_true: Formula, if_false: Formula)  // Only zero is false.
  | sample(Sampling, Formula)
  | total(Scope, name: Text)

// A comparison gives 1 or 0.
pub type Operator =
  | add
  | subtract
  | multiply
  | divide
  | min
  | max
  | less
  | at_most
  | equal
  | unequal
  | at_least
  | greater

// The ways to get one value for a period from something that can change from day to day.
pub type Sampling = prorate | prorate_weekdays | at_start | at_end | sum_days

// Plans could use `sum_days` as a name before it was a function, and they still can.
fn Sampling.is_reserved(self) -> Bool { self is not :sum_days }

// Which earlier periods a running total covers.
pub type Scope = previous | earlier_this_year | earlier_ever

// A name that a formula reads. A value's sampling is the innermost one around it.
pub type Use = value(name: Text, sampling: Sampling?) | total(Scope, name: Text)

// Lists the names in a formula, from left to right.
pub fn Formula.names_used(self, sampling: Sampling? = none) -> List<Use> {
  max_depth 1000

  match self {
    :number(_) | :period_days => []
    :name(name) => [:value(name, sampling)]
    :total(scope, name) => [:total(scope, name)]
    :sample(inner_sampling, inner) => inner.names_used(inner_sampling)
    :operation(_, left, right) => left.names_used(sampling) + right.names_used(sampling)
    :choice(condition, if_true, if_false) => {
      condition.names_used(sampling) + if_true.names_used(sampling) + if_false.names_used(sampling)
    }
  }
}

const word_characters = ascii_set_where(c => c is 'a'..='z' | 'A'..='Z' | '0'..='9' | '_')
const number_characters = ascii_set("0123456789_.%")
const date_characters = ascii_set("0123456789-")

const keywords: List<Text> = [
  "periods", "year", "fact", "event", "rate", "let", "amount", "contribution", "from", "default",
  "cap", "per", "if", "then", "else", "and", "or", "min", "max", "period_days",
]

// A longer sign comes before any that it begins with.
const comparisons: List<(Text, Operator)> = [
  ("<=", :at_most),
  (">=", :at_least),
  ("<>", :unequal),
  ("<", :less),
  (">", :greater),
  ("=", :equal),
]

pub fn eat_keyword(edit input: Scanner, keyword: Str) -> Bool {
  input.eat_keyword(keyword, word_characters)
}

pub fn expect_keyword(edit input: Scanner, keyword: Str) {
  if not eat_keyword(edit input, keyword) { fail input.error("expected `{keyword}`") }
}

pub fn read_word(edit input: Scanner) -> Text { input.eat_word(word_characters) }

pub fn read_name(edit input: Scanner) -> Text {
  name = read_word(edit input)
  start = input.offset() - name.size
  if not (name.get(0) is some(first) and first.is_letter()) {
    fail input.error_at(start, "expected a name")
  }

  if keywords.has(name)
      or (Sampling.from_name(name) is some(sampling) and sampling.is_reserved())
      or Scope.from_name(name) is not none {
    fail input.error_at(start, "expected a name, but `{name}` is a word of the language")
  }

  name
}

pub fn read_date(edit input: Scanner) -> Date {
  Date.parse(input.eat_word(date_characters))
    else fail input.error("expected a date, as in 2026-01-31")
}

pub fn read(edit input: Scanner) -> Formula {
  max_depth 200

  if not eat_keyword(edit input, "if") { return read_sum(edit input) }
  condition = read_condition(edit input)
  expect_keyword(edit input, "then")
  if_true = read(edit input)
  expect_keyword(edit input, "else")
  :choice(condition, if_true, read(edit input))
}

// `and` and `or` become choices, so that their right side is only worked out if it matters.
fn read_condition(edit input: Scanner) -> Formula {
  var condition = read_conjunction(edit input)
  while eat_keyword(edit input, "or") {
    condition = :choice(condition, :number(fraction.whole(1)), read_conjunction(edit input))
  }

  condition
}

fn read_conjunction(edit input: Scanner) -> Formula {
  var condition = read_comparison(edit input)
  while eat_keyword(edit input, "and") {
    condition = :choice(condition, read_comparison(edit input), :number(fraction.whole(0)))
  }

  condition
}

fn read_comparison(edit input: Scanner) -> Formula {
  left = read_sum(edit input)
  for (sign, operator) in comparisons {
    if input.eat_token(sign) { return :operation(operator, left, read_sum(edit input)) }
  }

  fail input.error("expected a comparison, which is one of < <= = <> >= >")
}

fn read_sum(edit input: Scanner) -> Formula {
  var sum = read_product(edit input)
  loop {
    if input.eat_token("+") {
      sum = :operation(:add, sum, read_product(edit input))
    } else if input.eat_token("-") {
      sum = :operation(:subtract, sum, read_product(edit input))
    } else {
      return sum
    }
  }
}

fn read_product(edit input: Scanner) -> Formula {
  var product = read_signed(edit input)
  loop {
    if input.eat_token("*") {
      product = :operation(:multiply, product, read_signed(edit input))
    } else if input.eat_token("/") {
      product = :operation(:divide, product, read_signed(edit input))
    } else {
      return product
    }
  }
}

fn read_signed(edit input: Scanner) -> Formula {
  if not input.eat_token("-") { return read_operand(edit input) }
  :operation(:subtract, :number(fraction.whole(0)), read_operand(edit input))
}

fn read_operand(edit input: Scanner) -> Formula {
  next = input.skip_to_token()
  if next is some('(') { return read_parenthesized(edit input) }
  if next is some('0'..='9') { return :number(read_number(edit input)) }
  if next is not some('a'..='z' | 'A'..='Z') { fail input.error("expected a number or a name") }
  if eat_keyword(edit input, "period_days") { return :period_days }
  if eat_keyword(edit input, "min") { return read_extreme(edit input, :min) }
  if eat_keyword(edit input, "max") { return read_extreme(edit input, :max) }

  for sampling in Sampling.all {
    if sampling.is_reserved() and eat_keyword(edit input, sampling.name) {
      return :sample(sampling, read_parenthesized(edit input))
    }
  }

  for scope in Scope.all {
    if eat_keyword(edit input, scope.name) {
      input.expect_token("(")
      name = read_name(edit input)
      input.expect_token(")")
      return :total(scope, name)
    }
  }

  name = read_name(edit input)
  if Sampling.from_name(name) is some(sampling) and input.skip_to_token() is some('(') {
    return :sample(sampling, read_parenthesized(edit input))
  }

  if input.peek_byte() is some('(') { fail input.error("there's no function called `{name}`") }
  :name(name)
}

fn read_parenthesized(edit input: Scanner) -> Formula {
  input.expect_token("(")
  inner = read(edit input)
  input.expect_token(")")
  inner
}

fn read_extreme(edit input: Scanner, operator: Operator) -> Formula {
  input.expect_token("(")
  var extreme = read(edit input)
  input.expect_token(",")
  loop {
    extreme = :operation(operator, extreme, read(edit input))
    if not input.eat_token(",") { break }
  }

  input.expect_token(")")
  extreme
}

// This refuses two slips that would otherwise read as something else: 2026-07-01 as a subtraction,
// and the 1,000 in min(pay, 1,000) as two numbers.
fn read_number(edit input: Scanner) -> Fraction {
  if Date.parse(input.rest.first_bytes(10)) is not none {
    fail input.error("a formula can't hold a date, so use a rate that changes on that day")
  }

  written = input.eat_while(number_characters)
  if input.rest.bytes is [',', '0'..='9', '0'..='9', '0'..='9', ..] {
    fail input.error("write a thousand as 1000 or 1_000, and put a space after any other comma")
  }

  fraction.parse(written) else fail input.error("`{written}` isn't a number")
}
