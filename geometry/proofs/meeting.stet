// What the two ends of a line's crossing say about every time on it.

import ../crossing { Crossing, is_limit, time_at }
import ../difference { Difference, Wall }
import ../points { Point3 }
import ../portal { misses }
import ../terms3 { Direction3, along, zero }
import ../times { Time }

// The times are in order, so the first is before the last unless all three are equal.
pub proof fn in_order(a: Time, b: Time, c: Time) {
  require a.denominator > 0, b.denominator > 0, c.denominator > 0
  claim if not b.is_before(a) and not c.is_before(b) {
    not c.is_before(a) and a.is_before(c) == (a.is_before(b) or b.is_before(c))
  }

  early = b.numerator * a.denominator - a.numerator * b.denominator
  late = c.numerator * b.denominator - b.numerator * c.denominator
  whole = c.numerator * a.denominator - a.numerator * c.denominator
  prove b.denominator * whole == c.denominator * early + a.denominator * late
  keeps_sign(b.denominator, whole)
  keeps_sign(c.denominator, early)
  keeps_sign(a.denominator, late)
}

pub proof fn keeps_sign(factor: Int, n: Int) {
  require factor > 0
  claim (factor * n > 0) == (n > 0), (factor * n < 0) == (n < 0)
}

pub proof fn missed_throughout(difference: Difference, m: Point3, normal: Direction3, time: Time) {
  require misses(difference, m, normal), time.denominator > 0
  claim not difference.holds(m, time)

  keeps_sign(time.denominator, difference.bound(normal))
  prove difference.gap_at(m, time, normal) > 0
}

// What's in a difference is on or behind each wall, and what's inside it is strictly behind.
proof fn stops_at(wall: Wall, difference: Difference, m: Point3, time: Time) {
  spec normal = wall.normal.direction()
  spec limit = time_at(wall, m)

  require is_limit(wall, difference, m), along(normal, m) != 0, time.denominator > 0

  claim if along(normal, m) > 0 and limit.is_before(time) { not difference.holds(m, time) }
  claim if along(normal, m) < 0 and time.is_before(limit) { not difference.holds(m, time) }
  claim if along(normal, m) > 0 and difference.surrounds(m, time) { time.is_before(limit) }
  claim if along(normal, m) < 0 and difference.surrounds(m, time) { limit.is_before(time) }

  mul_monotonic(difference.bound(normal), along(normal, wall.point), time.denominator)
  prove difference.gap_at(m, time, normal)
    >= time.numerator * along(normal, m) - time.denominator * along(normal, wall.point)
}

// A gap that's closed at one time is closed at any other that the move is no farther along it.
proof fn gap_shrinks(difference: Difference, m: Point3, d: Direction3, closed: Time, time: Time) {
  require closed.denominator > 0, time.denominator > 0, difference.holds(m, closed)
  claim if along(d, m) >= 0 and not closed.is_before(time) { difference.gap_at(m, time, d) <= 0 }
  claim if along(d, m) <= 0 and not time.is_before(closed) { difference.gap_at(m, time, d) <= 0 }
  claim if along(d, m) > 0 and time.is_before(closed) { difference.gap_at(m, time, d) < 0 }
  claim if along(d, m) < 0 and closed.is_before(time) { difference.gap_at(m, time, d) < 0 }

  (then, now) = (difference.gap_at(m, closed, d), difference.gap_at(m, time, d))
  later = time.numerator * closed.denominator - closed.numerator * time.denominator
  prove then <= 0
  prove closed.denominator * now == time.denominator * then + along(d, m) * later
  keeps_sign(closed.denominator, now)
  keeps_sign(time.denominator, then)
  if along(d, m) > 0 { keeps_sign(along(d, m), later) }
  if along(d, m) < 0 { keeps_sign(-along(d, m), later) }
}

pub proof fn crossing_is_exact(found: Crossing, difference: Difference, m: Point3, time: Time) {
  spec entry = time_at(found.entry, m)
  spec exit = time_at(found.exit, m)

  require found.fits(difference, m), time.denominator > 0

  claim difference.holds(m, time) == not (time.is_before(entry) or exit.is_before(time))
  claim difference.surrounds(m, time)
    == (found.graze is none and entry.is_before(time) and time.is_before(exit))

  stops_at(found.entry, difference, m, time)
  stops_at(found.exit, difference, m, time)
  if not (time.is_before(entry) or exit.is_before(time)) {
    prove every d: Direction3 { difference.gap_at(m, time, d) <= 0 } by {
      gap_shrinks(difference, m, d, entry, time)
      gap_shrinks(difference, m, d, exit, time)
    }
  }

  if found.graze is some(normal) {
    keeps_sign(time.denominator, difference.bound(normal.direction()))
    prove difference.gap_at(m, time, normal.direction()) >= 0
  } else if entry.is_before(time) and time.is_before(exit) {
    prove every d: Direction3 { d == zero() or difference.gap_at(m, time, d) < 0 } by {
      gap_shrinks(difference, m, d, entry, time)
      gap_shrinks(difference, m, d, exit, time)
      keeps_sign(time.denominator, difference.bound(d))
    }
  }
}

// Whether one time has the value of the later of two others.
pub spec fn is_later_of(time: Time, a: Time, b: Time) -> Bool {
  if a.is_before(b) { time.equals(b) } else { time.equals(a) }
}

pub spec fn is_earlier_of(time: Time, a: Time, b: Time) -> Bool {
  if a.is_before(b) { time.equals(a) } else { time.equals(b) }
}

// Whether first and last are the part of a crossing that's within the move.
pub spec fn is_clipped(first: Time, last: Time, entry: Time, exit: Time) -> Bool {
  first.denominator > 0
    and last.denominator > 0
    and entry.denominator > 0
    and exit.denominator > 0
    and is_later_of(first, Time.start(), entry)
    and is_earlier_of(last, exit, Time.end())
}

proof fn compares_alike(a: Time, b: Time, time: Time) {
  require a.denominator > 0, b.denominator > 0, time.denominator > 0
  claim if a.equals(b) {
    time.is_before(a) == time.is_before(b) and a.is_before(time) == b.is_before(time)
  }

  in_order(time, a, b)
  in_order(time, b, a)
  in_order(a, b, time)
  in_order(b, a, time)
}

pub proof fn compares_to_clipped(first: Time, last: Time, entry: Time, exit: Time, time: Time) {
  require is_clipped(first, last, entry, exit), time.denominator > 0
  claim time.is_before(first) == (time.is_before(entry) or time.is_before(Time.start()))
  claim first.is_before(time) == (entry.is_before(time) and Time.start().is_before(time))
  claim last.is_before(time) == (exit.is_before(time) or Time.end().is_before(time))
  claim time.is_before(last) == (time.is_before(exit) and time.is_before(Time.end()))

  compares_to_later(first, Time.start(), entry, time)
  compares_to_earlier(last, exit, Time.end(), time)
}

proof fn compares_to_later(later: Time, a: Time, b: Time, time: Time) {
  require later.denominator > 0, a.denominator > 0, b.denominator > 0, time.denominator > 0
  require is_later_of(later, a, b)
  claim time.is_before(later) == (time.is_before(a) or time.is_before(b))
  claim later.is_before(time) == (a.is_before(time) and b.is_before(time))

  (low, high) = if a.is_before(b) { (a, b) } else { (b, a) }
  compares_alike(later, high, time)
  in_order(time, low, high)
  in_order(low, high, time)
}

proof fn compares_to_earlier(earlier: Time, a: Time, b: Time, time: Time) {
  require earlier.denominator > 0, a.denominator > 0, b.denominator > 0, time.denominator > 0
  require is_earlier_of(earlier, a, b)
  claim time.is_before(earlier) == (time.is_before(a) and time.is_before(b))
  claim earlier.is_before(time) == (a.is_before(time) or b.is_before(time))

  (low, high) = if a.is_before(b) { (a, b) } else { (b, a) }
  compares_alike(earlier, low, time)
  in_order(time, low, high)
  in_order(low, high, time)
}

pub proof fn clipped_is_in_order(first: Time, last: Time, entry: Time, exit: Time) {
  require is_clipped(first, last, entry, exit), not exit.is_before(entry)
  require not Time.end().is_before(entry), not exit.is_before(Time.start())
  claim first.is_on_move(), last.is_on_move(), not last.is_before(first)
  claim (first.numerator > 0) == Time.start().is_before(entry)

  compares_to_clipped(first, last, entry, exit, Time.start())
  compares_to_clipped(first, last, entry, exit, Time.end())
  compares_to_clipped(first, last, entry, exit, entry)
  compares_to_clipped(first, last, entry, exit, last)
}

pub proof fn clipped_is_not_empty(first: Time, last: Time, entry: Time, exit: Time, time: Time) {
  require is_clipped(first, last, entry, exit), time.is_on_move()
  claim if entry.is_before(time) and time.is_before(exit) { first.is_before(last) }

  in_order(entry, time, exit)
  in_order(entry, time, Time.end())
  in_order(Time.start(), time, exit)
  compares_to_clipped(first, last, entry, exit, Time.start())
  compares_to_clipped(first, last, entry, exit, entry)
  compares_to_clipped(first, last, entry, exit, last)
}

pub proof fn touches_at_entry(wall: Wall, difference: Difference, m: Point3, time: Time) {
  spec normal = wall.normal.direction()

  require is_limit(wall, difference, m), along(normal, m) < 0
  require time.denominator > 0, time.equals(time_at(wall, m))

  claim difference.gap_at(m, time, normal) >= 0

  mul_monotonic(difference.bound(normal), along(normal, wall.point), time.denominator)
}
