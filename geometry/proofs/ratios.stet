// Why dividing by the greatest common divisor gives the one way to write a ratio in lowest terms.

part of ratios

spec fn sign_of(n: Int) -> Int {
  if n < 0 { -1 } else { 1 }
}

proof fn divides_exactly(factor: Int, times: Int) {
  require factor > 0
  claim factor * times / factor == times
}

proof fn weights_add_to_one(weights: Weights, a: Int, b: Int, c: Int) {
  require weights.x * a + weights.y * b + weights.z * c == 1
  claim are_coprime(a, b, c)
}

pub proof fn one_is_coprime(n: Int) {
  claim are_coprime(n, 1, 0)

  weights_add_to_one(Weights { x: 0, y: 1 }, n, 1, 0)
}

proof fn weights_show_gcd(factor: Int, a: Int, b: Int, times: Weights, weights: Weights) {
  require a == factor * times.x, b == factor * times.y, weights.x * a + weights.y * b == factor
  claim is_gcd(factor, a, b)
}

pub proof fn dividing_reduces(factor: Int, partial: Int, a: Int, b: Int, c: Int) {
  require factor > 0, is_gcd(partial, a, b), is_gcd(factor, partial, c)
  claim a == factor * (a / factor), b == factor * (b / factor), c == factor * (c / factor)
  claim are_coprime(a / factor, b / factor, c / factor)

  prove every inner: Weights {
    every outer: Weights {
      if a == partial * inner.x
          and b == partial * inner.y
          and partial == factor * outer.x
          and c == factor * outer.y {
        a == factor * (a / factor) and b == factor * (b / factor) and c == factor * (c / factor)
      }
    }
  } by {
    divides_exactly(factor, outer.x * inner.x)
    divides_exactly(factor, outer.x * inner.y)
  }

  prove every inner: Weights {
    every outer: Weights {
      if inner.x * a + inner.y * b == partial and outer.x * partial + outer.y * c == factor {
        are_coprime(a / factor, b / factor, c / factor)
      }
    }
  } by {
    weights = Weights { x: outer.x * inner.x, y: outer.x * inner.y, z: outer.y }
    weights_scale(weights, factor, a, b, c, a / factor, b / factor, c / factor)
  }
}

proof fn weights_scale(w: Weights, factor: Int, a: Int, b: Int, c: Int, x: Int, y: Int, z: Int) {
  require factor > 0, w.x * a + w.y * b + w.z * c == factor
  require a == factor * x, b == factor * y, c == factor * z
  claim are_coprime(x, y, z)
}

pub proof fn reduced_is_unique(a: Fraction, b: Fraction) {
  require a.is_reduced(), b.is_reduced()
  claim (a == b) == (a.numerator * b.denominator == b.numerator * a.denominator)
}
