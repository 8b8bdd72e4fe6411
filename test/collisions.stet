// Asks the collision questions of hulls that are too large for the tests' model, and times them.

import convex { Hull3, Location, Point3 }
import ../bench/clouds { Cloud3, Move }

const zero = Point3 { x: 0, y: 0, z: 0 }

data Broken { rule: Text }

fn main() {
  for first in Cloud3.all {
    for second in Cloud3.all {
      check_against_difference(halved(first, 60), halved(second, 40))
    }
  }

  for cloud in Cloud3.all { check_against_itself(convex.hull3(halved(cloud, 50_000))) }
  check_against_itself(convex.hull3(clouds.half_hidden_arc(50_000).map(half)))
  check_speed(50, 100us)
  check_speed(5_000, 20ms)
}

fn verify(holds: Bool, rule: Str) {
  if not holds { fail Broken { rule } }
}

fn minus(a: Point3, b: Point3) -> Point3 { Point3 { x: a.x - b.x, y: a.y - b.y, z: a.z - b.z } }

fn half(point: Point3) -> Point3 { Point3 { x: point.x / 2, y: point.y / 2, z: point.z / 2 } }

// At half the size, one point less another is still within the limit.
fn halved(cloud: Cloud3, count: Int) -> List<Point3> {
  points = clouds.points3(cloud, count)
  if cloud is :grid | :bowl { points } else { points.map(half) }
}

// The offsets at which two hulls meet are the hull of each point of one less each of the other.
fn check_against_difference(first: [Point3], second: [Point3]) {
  (a, b) = (convex.hull3(first), convex.hull3(second))
  offsets = first.flat_map(p => second.map(q => minus(p, q)))
  difference = convex.hull3(offsets)
  rim = difference.corners.map(corner => corner.point)
  for offset in offsets[..200] + rim + rim.map(point => Point3 { ..point, y: point.y + 1 }) {
    location: Location = match a.contact(b, offset) {
      :apart(_) => :outside
      :touching(_) => :on
      :overlapping => :inside
    }

    verify(location == difference.locate(offset), "hulls meet as the offset is in their difference")
  }
}

// A copy that's shifted by the hull's whole width in some direction just touches it, and does again
// when it has moved through to the other side.
fn check_against_itself(hull: Hull3) {
  for each in clouds.moves3(10) {
    front = hull.farthest(each.move) else never
    back = hull.farthest(minus(zero, each.move)) else never
    width = minus(front.point, back.point)
    verify(hull.contact(hull, width) is :touching(_), "a hull touches itself at its own width")

    found = hull.sweep(hull, width, minus(minus(zero, width), width)) else never
    verify("{found.first} to {found.last}" == "0/1 to 1/1", "it meets itself from side to side")
    verify(found.overlaps == (hull.shape() == :solid), "only a solid overlaps itself")
  }
}

fn check_speed(count: Int, limit: Duration) {
  circle = clouds.points2(:circle, 2 * count)
  (a, b) = (convex.hull2(circle[..count]), convex.hull2(circle[count..]))
  check_time(clouds.moves2(50), limit, each => a.contact(b, each.offset) is :overlapping)
  check_time(clouds.moves2(50), limit, each => a.sweep(b, each.offset, each.move) is not none)

  sphere = clouds.points3(:sphere, 2 * count)
  (c, d) = (convex.hull3(sphere[..count]), convex.hull3(sphere[count..]))
  check_time(clouds.moves3(50), limit, each => c.contact(d, each.offset) is :overlapping)
  check_time(clouds.moves3(50), limit, each => c.sweep(d, each.offset, each.move) is not none)
}

// The machine may be busy, so each call has three tries, and one in five may still be late.
fn check_time<P, E>(moves: [Move<P>], limit: Duration, collides: fn(Move<P>) -> Bool fails E)
    fails E | Broken {
  var late = 0, hits = 0
  for move in moves {
    for tries in 1..=3 {
      start = Clock.monotonic()
      if collides(move) { hits += 1 }
      if Clock.monotonic() - start <= limit { break }
      if tries == 3 { late += 1 }
    }
  }

  verify(hits > 0 and late <= moves.size / 5, "round hulls usually take under {limit}")
}
