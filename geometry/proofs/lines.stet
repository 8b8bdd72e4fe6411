// Facts about triangles as seen along a line through the origin, whose direction is m.

import ../points { Point3 }
import ../terms3 { Direction3, along, cross, direction_of, zero }
import ./space

// Positive if the edge from a to b winds counterclockwise about the line, so that the origin is to
// its left. In a triangle, it's the third corner's weight in the point where the line goes through.
pub spec fn winding(m: Point3, a: Point3, b: Point3) -> Int {
  opaque
  m.x * (a.y * b.z - a.z * b.y) + m.y * (a.z * b.x - a.x * b.z) + m.z * (a.x * b.y - a.y * b.x)
}

// Positive if a, b and c go counterclockwise.
pub spec fn area(m: Point3, a: Point3, b: Point3, c: Point3) -> Int {
  winding(m, a, b) + winding(m, b, c) + winding(m, c, a)
}

// Whether a, b and c go counterclockwise, with the line through or between them.
pub spec fn is_threaded(m: Point3, a: Point3, b: Point3, c: Point3) -> Bool {
  winding(m, a, b) >= 0 and winding(m, b, c) >= 0 and winding(m, c, a) >= 0 and area(m, a, b, c) > 0
}

pub proof fn winding_flips(m: Point3, a: Point3, b: Point3) {
  claim winding(m, b, a) == -winding(m, a, b)
}

pub proof fn windings_flip(m: Point3, a: Point3, b: Point3, c: Point3) {
  claim winding(m, b, a) == -winding(m, a, b), winding(m, c, b) == -winding(m, b, c)
  claim winding(m, a, c) == -winding(m, c, a)
}

pub proof fn windings_reverse(m: Point3, back: Point3, a: Point3, b: Point3, c: Point3) {
  require back.x == -m.x, back.y == -m.y, back.z == -m.z
  claim winding(back, b, a) == winding(m, a, b), winding(back, c, b) == winding(m, b, c)
  claim winding(back, a, c) == winding(m, c, a)
}

// The direction that's at right angles to the line, and points to the left of an edge.
pub spec fn leftward(m: Point3, a: Point3, b: Point3) -> Direction3 {
  opaque
  Direction3 {
    x: m.y * (b.z - a.z) - m.z * (b.y - a.y),
    y: m.z * (b.x - a.x) - m.x * (b.z - a.z),
    z: m.x * (b.y - a.y) - m.y * (b.x - a.x),
  }
}

pub proof fn along_leftward(m: Point3, a: Point3, b: Point3, p: Point3) {
  claim along(leftward(m, a, b), m) == 0
  claim along(leftward(m, a, b), p) == area(m, a, b, p) - winding(m, a, b)
  claim along(leftward(m, a, b), a) == -winding(m, a, b)
}

// Points that some direction across the line tells apart have different shadows.
pub proof fn edge_has_a_left(m: Point3, a: Point3, b: Point3, d: Direction3) {
  require direction_of(m) != zero(), along(d, m) == 0, along(d, a) != along(d, b)
  claim leftward(m, a, b) != zero()

  n = leftward(m, a, b)
  rise = along(d, b) - along(d, a)
  prove d.y * n.z - d.z * n.y == m.x * rise - (b.x - a.x) * along(d, m)
  prove d.z * n.x - d.x * n.z == m.y * rise - (b.y - a.y) * along(d, m)
  prove d.x * n.y - d.y * n.x == m.z * rise - (b.z - a.z) * along(d, m)
}

// The weighted corners add up to a point of the line.
pub proof fn balance(d: Direction3, m: Point3, a: Point3, b: Point3, c: Point3) {
  claim winding(m, b, c) * along(d, a)
      + winding(m, c, a) * along(d, b)
      + winding(m, a, b) * along(d, c)
    == along(cross(a, b, c), a) * along(d, m)
  claim along(cross(a, b, c), m) == area(m, a, b, c)
}

// In no direction is the point where the line goes through a triangle beyond all of its corners.
pub proof fn within_triangle(d: Direction3, m: Point3, a: Point3, b: Point3, c: Point3, most: Int) {
  require is_threaded(m, a, b, c), along(d, a) <= most, along(d, b) <= most, along(d, c) <= most
  claim along(cross(a, b, c), a) * along(d, m) <= along(cross(a, b, c), m) * most

  balance(d, m, a, b, c)
}

// The line doesn't go through a corner that's ahead of it in some direction.
pub proof fn misses_corner(d: Direction3, m: Point3, a: Point3, b: Point3, c: Point3) {
  require is_threaded(m, a, b, c), along(d, m) == 0, along(d, a) > 0
  claim winding(m, a, b) > 0 or winding(m, c, a) > 0

  balance(d, m, a, b, c)
}

// The line may be on the edge from a to b, but there's a point beyond that. So in every direction
// across the line, one of the four is ahead of it.
pub proof fn is_hemmed_in(d: Direction3, m: Point3, a: Point3, b: Point3, c: Point3, p: Point3) {
  require winding(m, a, b) >= 0,
    winding(m, b, c) > 0,
    winding(m, c, a) > 0,
    along(leftward(m, b, a), p) > 0
  require d != zero(), along(d, m) == 0
  claim along(d, a) > 0 or along(d, b) > 0 or along(d, c) > 0 or along(d, p) > 0

  if along(d, a) > 0 or along(d, b) > 0 or along(d, c) > 0 or along(d, p) > 0 { return }
  balance(d, m, a, b, c)
  none_is_negative(
    winding(m, b, c),
    along(d, a),
    winding(m, c, a),
    along(d, b),
    winding(m, a, b),
    along(d, c),
  )

  balance(d, m, a, c, p)
  balance(d, m, b, c, p)
  along_leftward(m, b, a, p)
  winding_flips(m, a, p)
  (beyond, width) = (along(leftward(m, b, a), p), winding(m, b, c) + winding(m, c, a))
  prove beyond * along(d, c) + width * along(d, p) == 0

  space.level_is_parallel(d, a, b, c)
  space.parallel_are_level_together(d, cross(a, b, c), m, Point3 { x: 0, y: 0, z: 0 })
}

proof fn none_is_negative(u: Int, x: Int, v: Int, y: Int, w: Int, z: Int) {
  require u > 0, v > 0, w >= 0, x <= 0, y <= 0, z <= 0, u * x + v * y + w * z == 0
  claim x == 0, y == 0
}
