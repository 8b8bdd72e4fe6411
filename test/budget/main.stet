// Fails unless round hulls usually answer the collision questions in the time that's promised.

import convex { Point2, Point3, max_shift }
import ../../support/clouds
import ../../support/moves { Move, moves2, moves3 }

const far = max_shift

data TooOftenLate { limit: Duration }
data SlowerThanSweep { tick: Duration, sweep: Duration }

fn main() {
  check_speed(50, 100us)
  check_speed(5_000, 20ms)
}

fn check_speed(count: Int, limit: Duration) {
  circle = clouds.points2(:circle, 2 * count)
  (a, b) = (convex.hull2(circle[..count]), convex.hull2(circle[count..]))
  check_time(moves2(50), limit, each => a.contact(b, each.offset) is :overlapping)
  check_time(moves2(50), limit, each => a.sweep(b, each.offset, each.move) is not none)
  check_ticks(
    () => a.sweep(b, Point2 { x: far, y: far }, Point2 { x: -far, y: -far }) is not none,
    () => a.first_tick(b, Point2 { x: far, y: far }, Point2 { x: -1, y: -1 }, far) is not none,
  )

  sphere = clouds.points3(:sphere, 2 * count)
  (c, d) = (convex.hull3(sphere[..count]), convex.hull3(sphere[count..]))
  check_time(moves3(50), limit, each => c.contact(d, each.offset) is :overlapping)
  check_time(moves3(50), limit, each => c.sweep(d, each.offset, each.move) is not none)
  start = Point3 { x: far, y: far, z: far }
  check_ticks(
    () => c.sweep(d, start, Point3 { x: -far, y: -far, z: -far }) is not none,
    () => c.first_tick(d, start, Point3 { x: -1, y: -1, z: -1 }, far) is not none,
  )
}

// The machine may be busy, so each call has three tries, and one in five may still be late.
fn check_time<P, E>(moves: [Move<P>], limit: Duration, collides: fn(Move<P>) -> Bool fails E)
    fails E | TooOftenLate {
  var late = 0, hits = 0
  for move in moves {
    for tries in 1..=3 {
      start = Clock.monotonic()
      if collides(move) { hits += 1 }
      if Clock.monotonic() - start <= limit { break }
      if tries == 3 { late += 1 }
    }
  }

  if hits == 0 {
    panic("some of the moves have to collide, since that's the slow case")
  }

  if late > moves.size / 5 { fail TooOftenLate { limit } }
}

// Both are asked about the same move. They take turns, and only the best time of each counts.
fn check_ticks<E>(by_sweep: fn() -> Bool fails E, by_tick: fn() -> Bool fails E)
    fails E | SlowerThanSweep {
  var sweep = 1h, tick = 1h
  for _ in 0..50 {
    sweep = min(sweep, time_hit(by_sweep))
    tick = min(tick, time_hit(by_tick))
  }

  if tick > sweep * 2 { fail SlowerThanSweep { tick, sweep } }
}

fn time_hit<E>(collides: fn() -> Bool fails E) -> Duration fails E {
  start = Clock.monotonic()
  if not collides() { panic("the move has to collide, since that's the slow case") }
  Clock.monotonic() - start
}
