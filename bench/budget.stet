// Fails unless round hulls usually answer both collision questions in the time that's promised.

import convex
import ./clouds { Move }

data TooSlow { limit: Duration }

fn main() {
  check_speed(50, 100us)
  check_speed(5_000, 20ms)
}

fn check_speed(count: Int, limit: Duration) {
  circle = clouds.points2(:circle, 2 * count)
  (a, b) = (convex.hull2(circle[..count]), convex.hull2(circle[count..]))
  check_time(clouds.moves2(50), limit, each => a.contact(b, each.offset) is :overlapping)
  check_time(clouds.moves2(50), limit, each => a.sweep(b, each.offset, each.move) is not none)

  sphere = clouds.points3(:sphere, 2 * count)
  (c, d) = (convex.hull3(sphere[..count]), convex.hull3(sphere[count..]))
  check_time(clouds.moves3(50), limit, each => c.contact(d, each.offset) is :overlapping)
  check_time(clouds.moves3(50), limit, each => c.sweep(d, each.offset, each.move) is not none)
}

// The machine may be busy, so each call has three tries, and one in five may still be late.
fn check_time<P, E>(moves: [Move<P>], limit: Duration, collides: fn(Move<P>) -> Bool fails E)
    fails E | TooSlow {
  var late = 0, hits = 0
  for move in moves {
    for tries in 1..=3 {
      start = Clock.monotonic()
      if collides(move) { hits += 1 }
      if Clock.monotonic() - start <= limit { break }
      if tries == 3 { late += 1 }
    }
  }

  if hits == 0 {
    panic("some of the moves have to collide, since that's the slow case")
  }

  if late > moves.size / 5 { fail TooSlow { limit } }
}
