// Exact numbers of any size, so that a third of a salary loses nothing before it's rounded.
import big { Integer }
import ./money { Money }

// A fraction needn't be in its lowest terms, so ask `compare` whether two are equal.
pub type Fraction { pub readonly top: Integer, pub readonly bottom: Integer }
  claim @bottom.value() > 0

pub fn whole(n: Int) -> Fraction {
  claim result.equals(n, 1)

  ratio(n, 1)
}

pub fn ratio(top: Int, bottom: Int) -> Fraction {
  require bottom > 0
  claim result.equals(top, bottom)

  Fraction { top: Integer.from_int(top), bottom: Integer.from_int(bottom) }
}

pub fn of_money(amount: Money) -> Fraction {
  claim result.equals(amount.units, 100)

  ratio(amount.units, 100)
}

// Reads a number such as 1200, -0.5, 24_500 or 6.25%.
pub fn parse(text: Str) -> Fraction? {
  unsigned = text.trim_prefix("-")
  digits = unsigned.trim_suffix("%")
  (before_point, after_point) = digits.cut('.')
  if not before_point.split('_').all(group => is_digits(group)) { return none }
  if after_point is some(written) and not is_digits(written) { return none }

  decimals = after_point else ""
  size = try Integer.parse_decimal(before_point.replace("_", "") + decimals)
  places = decimals.size + if digits.size < unsigned.size { 2 } else { 0 }
  Fraction {
    top: if unsigned.size < text.size { size.neg() } else { size },
    bottom: Integer.from_int(10).pow(places),
  }
}

fn is_digits(text: Str) -> Bool { not text.is_empty() and text.bytes.all(b => b.is_digit()) }

// Whether this is exactly `top / bottom`.
pub spec fn Fraction.equals(self, top: Int, bottom: Int) -> Bool {
  @top.value() * bottom == top * @bottom.value()
}

// Canceling is slow, so it's put off until the denominator has outgrown a machine word. `Nat.gcd`
// isn't proved, so it only proposes a divisor, and the number is the same whatever it returns.
fn shortened(take top: Integer, take bottom: Integer) -> Fraction {
  proved require bottom.value() > 0
  claim result.equals(old top.value(), old bottom.value())

  if bottom.magnitude.limbs.size <= 1 { return Fraction { top, bottom } }
  common = top.magnitude.gcd(bottom.magnitude).to_integer()
  canceled(top, bottom, common) else Fraction { top, bottom }
}

fn canceled(top: Integer, bottom: Integer, common: Integer) -> Fraction? {
  proved require bottom.value() > 0 and common.value() >= 0
  claim if result is some(shorter) { shorter.equals(top.value(), bottom.value()) }

  Fraction { top: try divide_evenly(top, common), bottom: try divide_evenly(bottom, common) }
}

// Returns none unless the divisor goes into `n` exactly.
fn divide_evenly(n: Integer, divisor: Integer) -> Integer? {
  claim if result is some(quotient) { quotient.value() * divisor.value() == n.value() }
  claim never panics except ["deep recursion"]

  division = try n.div_rem_truncated(divisor)
  if division.remainder.is_zero() { division.quotient } else { none }
}

pub fn Fraction.is_zero(self) -> Bool { @top.is_zero() }

pub fn Fraction.plus(self, other: Fraction) -> Fraction {
  claim result.equals(
    @top.value() * other.bottom.value() + other.top.value() * @bottom.value(),
    @bottom.value() * other.bottom.value(),
  )

  shortened(@top.mul(other.bottom).add(other.top.mul(@bottom)), @bottom.mul(other.bottom))
}

pub fn Fraction.negated(self) -> Fraction {
  claim result.equals(-@top.value(), @bottom.value())

  Fraction { top: @top.neg(), bottom: @bottom }
}

pub fn Fraction.times(self, other: Fraction) -> Fraction {
  claim result.equals(@top.value() * other.top.value(), @bottom.value() * other.bottom.value())

  shortened(@top.mul(other.top), @bottom.mul(other.bottom))
}

// Returns one divided by this number, or none if it's zero.
pub fn Fraction.inverse(self) -> Fraction? {
  claim (result is none) == (@top.value() == 0)
  claim if result is some(inverse) { inverse.equals(@bottom.value(), @top.value()) }

  if @top.is_zero() { return none }
  Fraction { top: if @top.negative { @bottom.neg() } else { @bottom }, bottom: @top.abs() }
}

// Returns -1, 0 or 1, as this number is less than, equal to or greater than the other.
pub fn Fraction.compare(self, other: Fraction) -> Int {
  claim (result == 0) == @equals(other.top.value(), other.bottom.value())
  claim (result < 0) == (@top.value() * other.bottom.value() < other.top.value() * @bottom.value())

  @top.mul(other.bottom).compare(other.top.mul(@bottom))
}

// How far an amount is above this number, in cents times the denominator.
spec fn Fraction.excess(self, amount: Money) -> Int {
  amount.units * @bottom.value() - 100 * @top.value()
}

// Whether it's within what 64 bits of cents can count.
spec fn Fraction.is_countable(self) -> Bool {
  Int.min_value() * @bottom.value() <= 100 * @top.value() <= Int.max_value() * @bottom.value()
}

// Whether an amount is the nearest to this number, with half a cent going away from zero.
pub spec fn Fraction.rounds_to(self, amount: Money) -> Bool {
  -@bottom.value() <= 2 * @excess(amount) <= @bottom.value()
    and (2 * @excess(amount) != @bottom.value() or @top.value() > 0)
    and (2 * @excess(amount) != -@bottom.value() or @top.value() < 0)
}

pub fn Fraction.nearest_cent(self) -> Money {
  claim if succeeds { @rounds_to(result) }
  claim if @is_countable() { succeeds }

  @to_money(:half_up)
}

// Whether an amount is the greatest that isn't above this number.
pub spec fn Fraction.rounds_down_to(self, amount: Money) -> Bool {
  -@bottom.value() < @excess(amount) <= 0
}

// Rounds down, as a limit has to be.
pub fn Fraction.cent_below(self) -> Money {
  claim if succeeds { @rounds_down_to(result) }
  claim if @is_countable() { succeeds }

  @to_money(:floor)
}

fn Fraction.to_money(self, rounding: Round) -> Money {
  cents = @top.mul_int(100).div_rounded(@bottom, rounding) else panic("a denominator isn't zero")
  Money.units(cents.to_int() else fail money.too_large())
}
