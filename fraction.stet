// Exact fractions of any size. A product of a few chances soon outgrows an Int, and a float would
// make the expected cost only nearly right.

import big { Nat }

// A fraction that's 0 or more. It's kept in lowest terms, so `==` compares values.
pub type Fraction { pub readonly numerator: Nat, pub readonly denominator: Nat }
  claim @denominator.value() > 0

pub Fraction is Equal

// A fraction as the claims work it out, which is never reduced.
internal spec data Ratio { top: Int, bottom: Int }

internal spec fn ratio_sum(a: Ratio, b: Ratio) -> Ratio {
  Ratio { top: a.top * b.bottom + b.top * a.bottom, bottom: a.bottom * b.bottom }
}

internal spec fn ratio_product(a: Ratio, b: Ratio) -> Ratio {
  Ratio { top: a.top * b.top, bottom: a.bottom * b.bottom }
}

internal spec fn Fraction.ratio(self) -> Ratio {
  Ratio { top: @numerator.value(), bottom: @denominator.value() }
}

internal spec fn same_value(a: Ratio, b: Ratio) -> Bool {
  a.bottom > 0 and b.bottom > 0 and a.top * b.bottom == b.top * a.bottom
}

internal spec fn is_less(a: Ratio, b: Ratio) -> Bool { a.top * b.bottom < b.top * a.bottom }

pub fn Fraction.of(numerator: Int, denominator: Int = 1) -> Fraction {
  require numerator >= 0, denominator > 0
  claim same_value(result.ratio(), Ratio { top: numerator, bottom: denominator })

  reduced(Nat.from_u64(u64(numerator)), Nat.from_u64(u64(denominator)))
}

pub fn Fraction.add(self, other: Fraction) -> Fraction {
  claim same_value(result.ratio(), ratio_sum(@ratio(), other.ratio()))

  numerator = @numerator.mul(other.denominator).add(other.numerator.mul(@denominator))
  reduced(numerator, @denominator.mul(other.denominator))
}

pub fn Fraction.mul(self, other: Fraction) -> Fraction {
  claim same_value(result.ratio(), ratio_product(@ratio(), other.ratio()))

  reduced(@numerator.mul(other.numerator), @denominator.mul(other.denominator))
}

// Returns the nearest float.
pub fn Fraction.to_float(self) -> F64 {
  @numerator.to_integer().divide_to_float(@denominator.to_integer()) else F64.infinity()
}

// A fraction prints as 7/2, or as 7 if it's whole.
pub Fraction is Shown {
  fn text(self) -> Text {
    if @denominator.to_u64() == 1 { "{@numerator}" } else { "{@numerator}/{@denominator}" }
  }
}

internal fn reduced(numerator: Nat, denominator: Nat) -> Fraction {
  proved require denominator.value() > 0
  claim same_value(result.ratio(), Ratio { top: numerator.value(), bottom: denominator.value() })

  common = numerator.gcd(denominator)
  Fraction {
    numerator: divide_exactly(numerator, common),
    denominator: divide_exactly(denominator, common),
  }
}

internal fn divide_exactly(number: Nat, factor: Nat) -> Nat {
  claim factor.value() > 0 and result.value() * factor.value() == number.value()

  division = number.div_rem(factor) else panic("a factor isn't zero")
  if not division.remainder.is_zero() { panic("a factor leaves no remainder") }
  division.quotient
}

// It makes no difference whether the terms of a sum or a product were reduced first.
internal proof fn sum_keeps_value(sum: Ratio, a: Ratio, b: Ratio, same_a: Ratio, same_b: Ratio) {
  require same_value(sum, ratio_sum(a, b)), same_value(a, same_a), same_value(b, same_b)
  claim same_value(sum, ratio_sum(same_a, same_b))
}

internal proof fn product_keeps_value(
  product: Ratio,
  a: Ratio,
  b: Ratio,
  same_a: Ratio,
  same_b: Ratio,
) {
  require same_value(product, ratio_product(a, b)), same_value(a, same_a), same_value(b, same_b)
  claim same_value(product, ratio_product(same_a, same_b))
}
