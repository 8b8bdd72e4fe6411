// Asks the collision questions of hulls that are too large for the tests' model.

import convex { Hull3, Point3 }
import ../support/arcs
import ../support/clouds { Cloud3 }
import ../support/moves { moves3 }
import ../support/rules { verify }
import ../support/shorthand { location_of, minus }

const zero = Point3 { x: 0, y: 0, z: 0 }

fn main() {
  for first in Cloud3.all {
    for second in Cloud3.all {
      check_against_difference(halved(first, 60), halved(second, 40))
    }
  }

  for cloud in Cloud3.all { check_against_itself(convex.hull3(halved(cloud, 50_000))) }
  check_against_itself(convex.hull3(arcs.half_hidden_arc(50_000).map(half)))
}

fn half(point: Point3) -> Point3 { Point3 { x: point.x / 2, y: point.y / 2, z: point.z / 2 } }

// At half the size, one point less another is still within the limit.
fn halved(cloud: Cloud3, count: Int) -> List<Point3> {
  points = clouds.points3(cloud, count)
  if cloud is :grid | :bowl { points } else { points.map(half) }
}

// The offsets at which two hulls meet are the hull of each point of one less each of the other.
fn check_against_difference(first: [Point3], second: [Point3]) {
  (a, b) = (convex.hull3(first), convex.hull3(second))
  offsets = first.flat_map(p => second.map(q => minus(p, q)))
  difference = convex.hull3(offsets)
  rim = difference.corners.map(corner => corner.point)
  for offset in offsets[..200] + rim + rim.map(point => Point3 { ..point, y: point.y + 1 }) {
    location = location_of(a.contact(b, offset))
    verify(location == difference.locate(offset), "hulls meet as the offset is in their difference")
  }
}

// A copy that's shifted by the hull's whole width in some direction just touches it, and does again
// when it has moved through to the other side.
fn check_against_itself(hull: Hull3) {
  for each in moves3(10) {
    front = hull.farthest(each.move) else never
    back = hull.farthest(minus(zero, each.move)) else never
    width = minus(front.point, back.point)
    verify(hull.contact(hull, width) is :touching(_), "a hull touches itself at its own width")

    found = hull.sweep(hull, width, minus(minus(zero, width), width)) else never
    verify("{found.first} to {found.last}" == "0/1 to 1/1", "it meets itself from side to side")
    verify(found.overlaps == (hull.shape() == :solid), "only a solid overlaps itself")
  }
}
