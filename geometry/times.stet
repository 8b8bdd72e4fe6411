// The words that claims about the times of a move are written in. None of this is ever run.

// A fraction whose parts have no limit, and needn't be in lowest terms. The comparisons are only
// right if the denominators are positive.
pub spec data Time { numerator: Int, denominator: Int }

pub spec fn Time.start() -> Time { Time { numerator: 0, denominator: 1 } }

pub spec fn Time.end() -> Time { Time { numerator: 1, denominator: 1 } }

pub spec fn Time.is_before(self, other: Time) -> Bool {
  @numerator * other.denominator < other.numerator * @denominator
}

pub spec fn Time.equals(self, other: Time) -> Bool {
  not @is_before(other) and not other.is_before(self)
}

// Whether it's from 0 to 1, with a positive denominator.
pub spec fn Time.is_on_move(self) -> Bool { @denominator > 0 and 0 <= @numerator <= @denominator }

// A time can also be counted in ticks, and then a scene's move is what's made in each.
pub spec fn Time.at(tick: Int) -> Time { Time { numerator: tick, denominator: 1 } }

// Whether it's from 0 to this tick, with a positive denominator.
pub spec fn Time.is_by(self, tick: Int) -> Bool {
  @denominator > 0 and 0 <= @numerator <= tick * @denominator
}
