// Finds out how many dimensions a set of points fills, which decides how its hull is built.

must only panic explicitly

import ./points { Plane, Safe3, are_in_line, find_farthest, normal_of, reach3 }

// Each case has the positions of just enough points to show it. Of equal points, it has the first.
pub type Span =
  | nothing
  | point(Int)
  | line(Int, Int)  // Its two ends, the lesser first.
  | plane(Int, Int, Int)
  | space(Int, Int, Int, Int)  // The last is below the plane through the first three.

// Any points in general position would do. It chooses some that are far apart, so that the
// tetrahedron that quickhull starts from already holds many of the others.
pub fn of(points: [Safe3]) -> Span {
  a = points.find_min_by(point => point) else return :nothing
  var b = a
  for at, point in points {
    if point > points[b] { b = at }
  }

  if b == a { return :point(a) }

  c = find_farthest(points, point => distance_from_line(points[a], points[b], point)) else never
  if are_in_line(points[a], points[b], points[c]) { return :line(a, b) }

  base = Plane.through(points[a], points[b], points[c])
  d = find_farthest(points, point => (reach3(base.normal, point) - base.offset).abs()) else never
  if base.holds(points[d]) { return :plane(a, b, c) }
  if base.is_below(points[d]) { :space(a, c, b, d) } else { :space(a, b, c, d) }
}

// A rough measure, but one that's zero only on the line.
fn distance_from_line(a: Safe3, b: Safe3, point: Safe3) -> i128 {
  normal = normal_of(a, b, point)
  i128(normal.x).abs() + i128(normal.y).abs() + i128(normal.z).abs()
}
