import ./problem { Problem }

fn reads_as(text: Str, top: Int, bottom: Int) -> Bool {
  parse(text) is some(number) and number.compare(ratio(top, bottom)) == 0
}

test "numbers are read exactly" {
  expect reads_as("1200", 1200, 1)
  expect reads_as("-0.5", -1, 2)
  expect reads_as("24_500.10", 245_001, 10)
  expect reads_as("6.25%", 1, 16)
  expect reads_as("007", 7, 1)
  expect reads_as("-0", 0, 1)
}

test "anything else isn't a number" {
  text = each("", "-", "%", "1,000", "1.", ".5", "1.2.3", "--1", "5%%", "1e3", "_1", "1__0", "$5")
  expect parse(text) is none
}

test "half a cent rounds away from zero" {
  expect ratio(1005, 1000).nearest_cent() == 1.01
  expect ratio(-1005, 1000).nearest_cent() == -1.01
  expect ratio(10_049, 10_000).nearest_cent() == 1.00
  expect ratio(1009, 1000).cent_below() == 1.00
}

test "a long calculation loses nothing" {
  var number = ratio(1005, 1000)
  for n in 2..60 { number = number.times(ratio(1, n)) }
  for n in 2..60 {
    number = number.times(ratio(1, n).inverse() else panic("it isn't zero"))
  }

  expect number.compare(ratio(1005, 1000)) == 0
  expect ratio(1, 3).plus(ratio(1, 2).negated()).compare(ratio(-1, 6)) == 0
}

test "a denominator that outgrows a machine word is canceled" {
  large = ratio(-6 * 10.pow(17), 10.pow(18))
  expect large.times(large.negated()) == ratio(-9, 25)
}

test "a proposed divisor that doesn't go evenly into both is turned down" {
  (top, bottom) = (Integer.from_int(-12), Integer.from_int(18))
  expect canceled(top, bottom, Integer.from_int(6)) == ratio(-2, 3)
  expect canceled(top, bottom, Integer.from_int(each(0, 4, 5, 9))) is none
}

expect whole(0).inverse() is none
expect whole(Int.max_value()).nearest_cent() fails Problem { .. }
