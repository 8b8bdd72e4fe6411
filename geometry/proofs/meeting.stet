// What the two ends of a line's crossing say about every time on it.

import ../crossing { Crossing, is_limit, time_at }
import ../difference { Difference, Wall }
import ../points { Point3 }
import ../terms3 { Direction3, along, zero }
import ../times { Time }

pub proof fn keeps_sign(factor: Int, n: Int) {
  require factor > 0
  claim (factor * n > 0) == (n > 0), (factor * n < 0) == (n < 0)
}

// What's in a difference is on or behind each wall, and what's inside it is strictly behind.
proof fn stops_at(wall: Wall, difference: Difference, m: Point3, time: Time) {
  spec normal = wall.normal.direction()
  spec limit = time_at(wall, m)

  require is_limit(wall, difference, m), along(normal, m) != 0, time.denominator > 0

  claim if along(normal, m) > 0 and limit.is_before(time) { not difference.holds(m, time) }
  claim if along(normal, m) < 0 and time.is_before(limit) { not difference.holds(m, time) }
  claim if along(normal, m) > 0 and difference.surrounds(m, time) { time.is_before(limit) }
  claim if along(normal, m) < 0 and difference.surrounds(m, time) { limit.is_before(time) }
}

// A gap that's closed at one time is closed at any other, unless the move has widened it by then.
proof fn gap_shrinks(difference: Difference, m: Point3, d: Direction3, closed: Time, time: Time) {
  require closed.denominator > 0, time.denominator > 0, difference.holds(m, closed)
  claim if along(d, m) >= 0 and not closed.is_before(time) { difference.gap_at(m, time, d) <= 0 }
  claim if along(d, m) <= 0 and not time.is_before(closed) { difference.gap_at(m, time, d) <= 0 }
  claim if along(d, m) > 0 and time.is_before(closed) { difference.gap_at(m, time, d) < 0 }
  claim if along(d, m) < 0 and closed.is_before(time) { difference.gap_at(m, time, d) < 0 }

  (then, now) = (difference.gap_at(m, closed, d), difference.gap_at(m, time, d))
  later = time.numerator * closed.denominator - closed.numerator * time.denominator
  prove then <= 0
  prove closed.denominator * now == time.denominator * then + along(d, m) * later
}

pub proof fn crossing_is_exact(found: Crossing, difference: Difference, m: Point3, time: Time) {
  spec entry = time_at(found.entry, m)
  spec exit = time_at(found.exit, m)

  require found.fits(difference, m), time.denominator > 0

  claim difference.holds(m, time) == not (time.is_before(entry) or exit.is_before(time))
  claim difference.surrounds(m, time)
    == (found.graze is none and entry.is_before(time) and time.is_before(exit))

  stops_at(found.entry, difference, m, time)
  stops_at(found.exit, difference, m, time)
  if not (time.is_before(entry) or exit.is_before(time)) {
    prove every d: Direction3 { difference.gap_at(m, time, d) <= 0 } by {
      gap_shrinks(difference, m, d, entry, time)
      gap_shrinks(difference, m, d, exit, time)
    }
  }

  if found.graze is none and entry.is_before(time) and time.is_before(exit) {
    prove every d: Direction3 { d == zero() or difference.gap_at(m, time, d) < 0 } by {
      keeps_sign(time.denominator, difference.bound(d))
    }
  }
}

// Whether one time has the value of the later of two others.
spec fn is_later_of(time: Time, a: Time, b: Time) -> Bool {
  if a.is_before(b) { time.equals(b) } else { time.equals(a) }
}

spec fn is_earlier_of(time: Time, a: Time, b: Time) -> Bool {
  if a.is_before(b) { time.equals(a) } else { time.equals(b) }
}

// Whether first and last are the part of a crossing that's within the move.
pub spec fn is_clipped(first: Time, last: Time, entry: Time, exit: Time) -> Bool {
  first.denominator > 0
    and last.denominator > 0
    and entry.denominator > 0
    and exit.denominator > 0
    and is_later_of(first, Time.start(), entry)
    and is_earlier_of(last, exit, Time.end())
}

pub proof fn compares_to_clipped(first: Time, last: Time, entry: Time, exit: Time, time: Time) {
  require is_clipped(first, last, entry, exit), time.denominator > 0
  claim time.is_before(first) == (time.is_before(entry) or time.is_before(Time.start()))
  claim first.is_before(time) == (entry.is_before(time) and Time.start().is_before(time))
  claim last.is_before(time) == (exit.is_before(time) or Time.end().is_before(time))
  claim time.is_before(last) == (time.is_before(exit) and time.is_before(Time.end()))

  compares_to_later(first, Time.start(), entry, time)
  compares_to_earlier(last, exit, Time.end(), time)
}

proof fn compares_to_later(later: Time, a: Time, b: Time, time: Time) {
  require later.denominator > 0, a.denominator > 0, b.denominator > 0, time.denominator > 0
  require is_later_of(later, a, b)
  claim time.is_before(later) == (time.is_before(a) or time.is_before(b))
  claim later.is_before(time) == (a.is_before(time) and b.is_before(time))
}

proof fn compares_to_earlier(earlier: Time, a: Time, b: Time, time: Time) {
  require earlier.denominator > 0, a.denominator > 0, b.denominator > 0, time.denominator > 0
  require is_earlier_of(earlier, a, b)
  claim time.is_before(earlier) == (time.is_before(a) and time.is_before(b))
  claim earlier.is_before(time) == (a.is_before(time) or b.is_before(time))
}

pub proof fn clipped_is_in_order(first: Time, last: Time, entry: Time, exit: Time) {
  require is_clipped(first, last, entry, exit), not exit.is_before(entry)
  require not Time.end().is_before(entry), not exit.is_before(Time.start())
  claim first.is_on_move(), last.is_on_move(), not last.is_before(first)
  claim (first.numerator > 0) == Time.start().is_before(entry)

  compares_to_clipped(first, last, entry, exit, Time.end())
}

pub proof fn touches_at_entry(wall: Wall, difference: Difference, m: Point3, time: Time) {
  spec normal = wall.normal.direction()

  require is_limit(wall, difference, m), along(normal, m) < 0
  require time.denominator > 0, time.equals(time_at(wall, m))

  claim difference.gap_at(m, time, normal) >= 0
}
