// What the spec says of hulls in space, worked out by brute force. It uses none of the package's
// arithmetic.

import convex { Location, Point2, Point3, Shape }
import ./model2

// Six times a tetrahedron's volume. It's positive if a, b and c go counterclockwise as seen from d.
pub fn volume(a: Point3, b: Point3, c: Point3, d: Point3) -> i128 {
  determinant(b, c, d) - determinant(a, c, d) + determinant(a, b, d) - determinant(a, b, c)
}

fn determinant(a: Point3, b: Point3, c: Point3) -> i128 {
  i128(a.x) * b.y * c.z
    + i128(a.y) * b.z * c.x
    + i128(a.z) * b.x * c.y
    - i128(a.z) * b.y * c.x
    - i128(a.y) * b.x * c.z
    - i128(a.x) * b.z * c.y
}

// The point as seen along an axis.
fn view(p: Point3, axis: Int) -> Point2 {
  coordinates = [p.x, p.y, p.z]
  Point2 { x: coordinates[(axis + 1) % 3], y: coordinates[(axis + 2) % 3] }
}

// The triangle may be a segment or a point. One of the three views shows its plane face on.
fn triangle_holds(a: Point3, b: Point3, c: Point3, p: Point3) -> Bool {
  volume(a, b, c, p) == 0
    and [0, 1, 2].all(
      axis => model2.holds([view(a, axis), view(b, axis), view(c, axis)], view(p, axis))
    )
}

// A point is in a tetrahedron if it cuts it into four that add up to no more than the whole.
fn tetrahedron_holds(a: Point3, b: Point3, c: Point3, d: Point3, p: Point3) -> Bool {
  whole = volume(a, b, c, d).abs()
  parts = [volume(p, b, c, d), volume(a, p, c, d), volume(a, b, p, d), volume(a, b, c, p)]
  whole > 0 and parts.sum(part => part.abs()) == whole
}

// A point is in the hull exactly when it's in that of at most four of the points.
pub fn holds(points: [Point3], p: Point3) -> Bool {
  for i, a in points {
    for j, b in points[..i + 1] {
      for k, c in points[..j + 1] {
        if triangle_holds(a, b, c, p) { return true }
        if points[..k].any(d => tetrahedron_holds(a, b, c, d, p)) { return true }
      }
    }
  }

  false
}

// The distinct points that can't be dropped without shrinking the hull, in ascending order.
pub fn corners(points: [Point3]) -> List<Point3> {
  var unique = points.sorted()
  unique.dedup()
  unique.filter(p => not holds(unique.filter(other => other != p), p))
}

// No three corners are in line, so the first three of them fix a plane.
pub fn shape(corners: [Point3]) -> Shape {
  match corners {
    [] => :empty
    [_] => :point
    [_, _] => :segment
    [a, b, c, ..] => if corners.all(d => volume(a, b, c, d) == 0) { :polygon } else { :solid }
  }
}

// The corners on each plane that touches a solid hull in more than an edge, in ascending order.
pub fn faces(corners: [Point3]) -> Set<List<Point3>> {
  var found = Set<List<Point3>>()
  for i, a in corners {
    for j, b in corners[..i] {
      for c in corners[..j] {
        if corners.all(d => volume(a, b, c, d) <= 0) or corners.all(d => volume(a, b, c, d) >= 0) {
          found.add(corners.filter(d => volume(a, b, c, d) == 0))
        }
      }
    }
  }

  found
}

// A point of the hull is inside it unless it's in the hull of one face's corners. Without a volume,
// there's no inside.
pub fn locate(corners: [Point3], faces: Set<List<Point3>>, p: Point3) -> Location {
  if not holds(corners, p) { return :outside }
  if faces.size <= 1 or faces.any(face => holds(face, p)) { :on } else { :inside }
}
