// The words that claims about the times of a move are written in. None of this is ever run.

// A fraction whose parts have no limit, and needn't be in lowest terms.
pub spec data Time { numerator: Int, denominator: Int }

// Whether it's from 0 to 1, with a positive denominator.
pub spec fn Time.is_on_move(self) -> Bool { @denominator > 0 and 0 <= @numerator <= @denominator }

// Both denominators have to be positive.
pub spec fn Time.is_before(self, other: Time) -> Bool {
  @numerator * other.denominator < other.numerator * @denominator
}
