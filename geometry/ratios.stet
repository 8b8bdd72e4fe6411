// Whole numbers that stand for a ratio, in lowest terms.

must only panic explicitly

// Far enough from an i128's ends that it can be negated.
pub type Wide = i128 where it > i128.min_value()

// The greatest common divisor, which is zero only if both numbers are.
pub fn gcd(first: Wide, second: Wide) -> i128 {
  claim result >= 0, (result == 0) == (first == 0 and second == 0)

  var a = first.abs(), b = second.abs()
  while b != 0 {
    invariant a >= 0, b >= 0, (a == 0 and b == 0) == (first == 0 and second == 0)

    (a, b) = (b, a % b)
  }

  a
}

// It's in lowest terms, with a positive denominator, so == compares values.
pub data Fraction { numerator: i128, denominator: i128 }

pub Fraction is Shown {
  fn text(self) -> Text { "{@numerator}/{@denominator}" }
}

pub fn reduced(numerator: Wide, denominator: Wide) -> Fraction {
  require denominator > 0

  factor = gcd(numerator, denominator)
  Fraction { numerator: numerator / factor, denominator: denominator / factor }
}
