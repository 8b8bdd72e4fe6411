// Finds out how many dimensions a set of points fills, which decides how its hull is built.

must only panic explicitly

import ./points { Plane, Safe3, are_in_line, find_farthest, is_first, normal_of, reach3 }
import ./proofs/space
import ./terms3 { Direction3, cross, is_flat, volume, zero }

// Each case has the positions of just enough points to show it. Of equal points, it has the first.
pub type Span =
  | nothing
  | point(Int)
  | line(Int, Int)  // Its two ends, the lesser first.
  | plane(Int, Int, Int)
  | space(Int, Int, Int, Int)  // The last is below the plane through the first three.

// Whether the points are as a case says.
pub spec fn Span.describes(self, points: [Safe3]) -> Bool {
  match self {
    :nothing => points.is_empty()
    :point(a) => is_first(points, a) and every point in points { point == points[a] }
    :line(a, b) => is_first(points, a)
      and is_first(points, b)
      and points[a] < points[b]
      and every point in points {
        points[a] <= point <= points[b] and cross(points[a], points[b], point) == zero()
      }
    :plane(a, b, c) => (every at in [a, b, c] { 0 <= at < points.size })
      and cross(points[a], points[b], points[c]) != zero()
      and every point in points { volume(points[a], points[b], points[c], point) == 0 }
    :space(a, b, c, d) => (every at in [a, b, c, d] { 0 <= at < points.size })
      and volume(points[a], points[b], points[c], points[d]) < 0
  }
}

// Any points in general position would do. It chooses some that are far apart, so that the
// tetrahedron that quickhull starts from already holds many of the others.
pub fn of(points: [Safe3]) -> Span {
  claim result.describes(points)

  a = points.find_min_by(point => point) else return :nothing
  var b = a
  for at, point in points {
    invariant is_first(points, b), every seen in points[..at] { seen <= points[b] }

    if point > points[b] { b = at }
  }

  if b == a { return :point(a) }

  c = find_farthest(points, point => distance_from_line(points[a], points[b], point)) else never
  if are_in_line(points[a], points[b], points[c]) { return :line(a, b) }

  base = Plane.through(points[a], points[b], points[c])
  d = find_farthest(points, point => (reach3(base.normal, point) - base.offset).abs()) else never
  if base.holds(points[d]) { return :plane(a, b, c) }
  proof space.volume_flips(points[a], points[b], points[c], points[d])
  if points[d].is_above(base) { :space(a, c, b, d) } else { :space(a, b, c, d) }
}

// A rough measure, but one that's zero only on the line.
fn distance_from_line(a: Safe3, b: Safe3, point: Safe3) -> i128 {
  claim result >= 0, (result == 0) == (cross(a, b, point) == zero())

  normal = normal_of(a, b, point)
  i128(normal.x).abs() + i128(normal.y).abs() + i128(normal.z).abs()
}

pub proof fn only_space_is_not_flat(span: Span, points: [Safe3]) {
  require span.describes(points)
  claim is_flat(points) == (span is not :space(_, _, _, _))

  up = Direction3 { x: 0, y: 0, z: 1 }
  if span is :nothing { prove terms3.is_normal_to(points, up) }
  if span is :point(a) { space.level_is_flat(points, up, points[a]) }
  if span is :line(a, b) { space.line_is_flat(points, points[a], points[b]) }
  if span is :plane(a, b, c) {
    space.level_is_flat(points, cross(points[a], points[b], points[c]), points[a])
  }

  if span is :space(a, b, c, d) {
    space.tetrahedron_is_not_flat(points, points[a], points[b], points[c], points[d])
  }
}
