import ./problem { Problem }

pub type Money = Decimal(2)

pub fn too_large() -> Problem { Problem("an amount is too large to count in cents") }

pub fn add(a: Money, b: Money) -> Money {
  claim if succeeds { result == a + b }

  a.checked_add(b) else fail too_large()
}

pub fn subtract(a: Money, b: Money) -> Money {
  claim if succeeds { result == a - b }

  a.checked_sub(b) else fail too_large()
}

expect add(0.10, 0.20) == 0.30
expect subtract(0.10, 0.30) == -0.20
expect add(Money.units(Int.max_value()), 0.01) fails Problem { .. }
expect subtract(Money.units(Int.min_value()), 0.01) fails Problem { .. }
