// What the spec says of hulls in the plane, worked out by brute force. It uses none of the
// package's arithmetic.

import convex { Location, Point2 }

pub fn area(a: Point2, b: Point2, c: Point2) -> i128 { wedge(a, b) + wedge(b, c) + wedge(c, a) }

fn wedge(a: Point2, b: Point2) -> i128 { i128(a.x) * b.y - i128(a.y) * b.x }

fn segment_holds(a: Point2, b: Point2, p: Point2) -> Bool {
  area(a, b, p) == 0
    and min(a.x, b.x) <= p.x <= max(a.x, b.x)
    and min(a.y, b.y) <= p.y <= max(a.y, b.y)
}

// A point is in a triangle if it cuts it into three that add up to no more than the whole.
fn triangle_holds(a: Point2, b: Point2, c: Point2, p: Point2) -> Bool {
  whole = area(a, b, c).abs()
  whole > 0 and area(p, b, c).abs() + area(a, p, c).abs() + area(a, b, p).abs() == whole
}

// A point is in the hull exactly when it's in that of at most three of the points.
pub fn holds(points: [Point2], p: Point2) -> Bool {
  for i, a in points {
    for j, b in points[..i + 1] {
      if segment_holds(a, b, p) or points[..j].any(c => triangle_holds(a, b, c, p)) { return true }
    }
  }

  false
}

// The distinct points that can't be dropped without shrinking the hull, in ascending order.
pub fn corners(points: [Point2]) -> List<Point2> {
  var unique = points.sorted()
  unique.dedup()
  unique.filter(p => not holds(unique.filter(other => other != p), p))
}

// A point of the hull is on it if some line through that point has none of the others on one side.
pub fn locate(points: [Point2], p: Point2) -> Location {
  if not holds(points, p) { return :outside }
  if points.all(a => a == p) { return :on }
  is_on = points.any(a => a != p and points.all(b => area(p, a, b) >= 0))
    or points.any(a => a != p and points.all(b => area(p, a, b) <= 0))
  if is_on { :on } else { :inside }
}
