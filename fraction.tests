type Denominator = u16 where it > 0

expect Fraction.of(1, 3).add(Fraction.of(1, 6)) == Fraction.of(1, 2)
expect Fraction.of(2, 3).mul(Fraction.of(0, 7)) == Fraction.of(0)
expect Fraction.of(1, 8).to_float() == 0.125
expect "{Fraction.of(14, 4)}, {Fraction.of(6, 3)}, {Fraction.of(0, 9)}" == "7/2, 2, 0"

test "equal values are equal fractions" (top: u16, bottom: Denominator, factor: Denominator) {
  expect Fraction.of(Int(top) * factor, Int(bottom) * factor) == Fraction.of(top, bottom)
}

test "a fraction can outgrow an Int" {
  tiny = Fraction.of(1, 1_000_000_000_000)
  expect "{tiny.mul(tiny).add(Fraction.of(1))}"
    == "1000000000000000000000001/1000000000000000000000000"
}

test "a fraction has a float even if its terms are too large for one" {
  nearly_one = Fraction.of(999_999_999_999_999_999, 1_000_000_000_000_000_000)
  var product = Fraction.of(1, 4)
  for _ in 0..20 { product = product.mul(nearly_one) }
  expect product.denominator.bit_length() > 1024 and product.to_float() == 0.25
}
