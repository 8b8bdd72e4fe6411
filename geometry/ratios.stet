// Whole numbers that stand for a ratio, in lowest terms.

must only panic explicitly

part proofs/ratios

import ./times { Time }

// An i128 that can be negated.
pub type Wide = i128 where it > i128.min_value()

// How many times to take each of two or three numbers. A claim's `any` or `every` over an Int would
// stop at 64 bits, but these parts have no limit, so they can be as large as an i128 needs.
pub spec data Weights { x: Int, y: Int, z: Int = 0 }

// Whether they have no common factor, which is when some multiples of them add up to 1.
pub spec fn are_coprime(a: Int, b: Int, c: Int) -> Bool {
  opaque
  any weights: Weights { weights.x * a + weights.y * b + weights.z * c == 1 }
}

pub spec fn is_gcd(factor: Int, a: Int, b: Int) -> Bool {
  (any times: Weights { a == factor * times.x and b == factor * times.y })
    and any weights: Weights { weights.x * a + weights.y * b == factor }
}

// The greatest common divisor, which is zero only if both numbers are.
pub fn gcd(first: Wide, second: Wide) -> i128 {
  claim result >= 0, (result == 0) == (first == 0 and second == 0), is_gcd(result, first, second)

  var a = first.abs(), b = second.abs()

  // Each pair of numbers can be made from the other, by these weights.
  spec var down = (Weights { x: sign_of(first), y: 0 }, Weights { x: 0, y: sign_of(second) })
  spec var up = down
  while b != 0 {
    invariant a >= 0, b >= 0, (a == 0 and b == 0) == (first == 0 and second == 0)
    invariant a == down.0.x * first + down.0.y * second, b == down.1.x * first + down.1.y * second
    invariant first == a * up.0.x + b * up.1.x, second == a * up.0.y + b * up.1.y

    spec q = a / b
    spec down = (down.1, Weights { x: down.0.x - q * down.1.x, y: down.0.y - q * down.1.y })
    spec up = (Weights { x: up.1.x + q * up.0.x, y: up.1.y + q * up.0.y }, up.0)
    (a, b) = (b, a % b)
  }

  a
}

// It's in lowest terms, with a positive denominator, so == compares values.
pub data Fraction { numerator: i128, denominator: i128 }

pub Fraction is Shown {
  fn text(self) -> Text { "{@numerator}/{@denominator}" }
}

internal spec fn Fraction.time(self) -> Time {
  Time { numerator: @numerator, denominator: @denominator }
}

internal spec fn Fraction.is_reduced(self) -> Bool {
  @denominator > 0 and are_coprime(@numerator, @denominator, 0)
}

pub fn reduced(numerator: Wide, denominator: Wide) -> Fraction {
  require denominator > 0
  claim result.is_reduced(), result.numerator * denominator == numerator * result.denominator

  factor = gcd(numerator, denominator)
  proof weights_show_gcd(factor, factor, 0, Weights { x: 1, y: 0 }, Weights { x: 1, y: 0 })
  proof dividing_reduces(factor, factor, numerator, denominator, 0)
  Fraction { numerator: numerator / factor, denominator: denominator / factor }
}
