// Facts of solid geometry, which say nothing about any algorithm.

import ../points { Point3, Safe3 }
import ../terms3 {
  Direction3, along, cross, encloses, is_ascending, is_beyond, is_flat, is_hull_of, is_needed,
  is_normal_to, leads, volume, zero,
}

pub proof fn cross_is_normal(a: Point3, b: Point3, c: Point3) {
  claim along(cross(a, b, c), b) == along(cross(a, b, c), a)
  claim along(cross(a, b, c), c) == along(cross(a, b, c), a)
}

pub proof fn volume_flips(a: Point3, b: Point3, c: Point3, d: Point3) {
  claim volume(a, c, b, d) == -volume(a, b, c, d)
}

// A direction that's level on a triangle is a multiple of its normal.
pub proof fn level_is_parallel(d: Direction3, a: Point3, b: Point3, c: Point3) {
  require along(d, b) == along(d, a), along(d, c) == along(d, a)
  claim are_parallel(d, cross(a, b, c))

  n = cross(a, b, c)
  (u, v) = (along(d, b) - along(d, a), along(d, c) - along(d, a))
  prove d.y * n.z - d.z * n.y == v * (b.x - a.x) - u * (c.x - a.x)
}

pub spec fn are_parallel(m: Direction3, n: Direction3) -> Bool {
  m.y * n.z == m.z * n.y and m.z * n.x == m.x * n.z and m.x * n.y == m.y * n.x
}

pub proof fn parallel_are_level_together(m: Direction3, n: Direction3, p: Point3, q: Point3) {
  require are_parallel(m, n), m != zero(), along(m, p) == along(m, q)
  claim along(n, p) == along(n, q)
}

pub proof fn tetrahedron_is_not_flat(points: [Point3], a: Point3, b: Point3, c: Point3, d: Point3) {
  require points.has(a), points.has(b), points.has(c), points.has(d), volume(a, b, c, d) != 0
  claim not is_flat(points), points.size >= 4

  cross_is_normal(a, b, c)
  prove every n: Direction3 { not is_normal_to(points, n) } by {
    level_is_parallel(n, a, b, c)
    parallel_are_level_together(n, cross(a, b, c), d, a)
  }
}

pub proof fn level_is_flat(points: [Point3], n: Direction3, a: Point3) {
  require n != zero(), every point in points { along(n, point) == along(n, a) }
  claim is_flat(points)
}

pub proof fn line_is_flat(points: [Point3], a: Point3, b: Point3) {
  require a != b, every point in points { cross(a, b, point) == zero() }
  claim is_flat(points)

  n = if a.x == b.x and a.y == b.y {
    Direction3 { x: 0, y: a.z - b.z, z: 0 }
  } else {
    Direction3 { x: a.y - b.y, y: b.x - a.x, z: 0 }
  }

  prove every point in points { along(n, point) == along(n, a) } by {
    prove cross(a, b, point).x == 0, cross(a, b, point).z == 0
  }

  level_is_flat(points, n, a)
}

pub proof fn fewer_are_flat(points: [Point3], fewer: [Point3]) {
  require is_flat(points), every point in fewer { points.has(point) }
  claim is_flat(fewer)
}

pub proof fn fewer_enclose_less(points: [Point3], fewer: [Point3], point: Point3) {
  require encloses(fewer, point), every each in fewer { points.has(each) }
  claim encloses(points, point)
}

// A needed point can't be left out of corners that hold it.
pub proof fn is_hull_if_it_encloses(corners: [Point3], points: [Point3]) {
  require every point in points { encloses(corners, point) }
  require every corner in corners { points.has(corner) and is_needed(points, corner) }
  claim is_hull_of(corners, points)
}

// Within the coordinate limit, going along this is the same as going up the order of points.
spec fn ascending() -> Direction3 { Direction3 { x: 1 << 64, y: 1 << 32, z: 1 } }

spec fn descending() -> Direction3 { Direction3 { x: -(1 << 64), y: -(1 << 32), z: -1 } }

proof fn ascending_keeps_order(a: Safe3, b: Safe3) {
  claim (a < b) == (along(ascending(), a) < along(ascending(), b))
  claim (a < b) == (along(descending(), a) > along(descending(), b))
}

proof fn proportional_signs(first: Int, second: Int, u: Int, v: Int) {
  require u > 0, v > 0, first * v == second * u
  claim (first > 0) == (second > 0), (first < 0) == (second < 0)
}

// Two steps up one line first differ in the same coordinate.
proof fn start_together(a: Point3, p: Point3, b: Point3) {
  require a < p < b
  require (p.x - a.x) * (b.y - p.y) == (p.y - a.y) * (b.x - p.x)
  require (p.y - a.y) * (b.z - p.z) == (p.z - a.z) * (b.y - p.y)
  require (p.x - a.x) * (b.z - p.z) == (p.z - a.z) * (b.x - p.x)
  claim (a.x == p.x) == (p.x == b.x), a.x != p.x or (a.y == p.y) == (p.y == b.y)
}

proof fn within_segment(d: Direction3, a: Point3, p: Point3, b: Point3) {
  require cross(a, b, p) == zero(), a < p < b
  claim along(d, p) <= max(along(d, a), along(d, b))

  (first, second) = (along(d, p) - along(d, a), along(d, b) - along(d, p))
  start_together(a, p, b)
  if a.x != p.x {
    proportional_signs(first, second, p.x - a.x, b.x - p.x)
  } else if a.y != p.y {
    proportional_signs(first, second, p.y - a.y, b.y - p.y)
  } else {
    // The line is upright, so only z is left to compare.
    proportional_signs(first, second, p.z - a.z, b.z - p.z)
  }
}

// What a point or a segment holds.
pub proof fn enclosed_by_ends(corners: [Safe3], a: Safe3, b: Safe3, p: Safe3) {
  require corners.has(a),
    corners.has(b),
    a <= b,
    every corner in corners { corner == a or corner == b }
  claim encloses(corners, p) == (a <= p <= b and cross(a, b, p) == zero())

  n = cross(a, b, p)
  if p > b {
    ascending_keeps_order(a, p)
  } else if p < a {
    ascending_keeps_order(p, a)
  } else if n != zero() {
    // This is at right angles to the segment, in one of the shadows where the point is off it.
    s = if n.x != 0 { n.x.sign() } else if n.y != 0 { n.y.sign() } else { n.z.sign() }
    d = if n.x != 0 {
      Direction3 { x: 0, y: s * (a.z - b.z), z: s * (b.y - a.y) }
    } else if n.y != 0 {
      Direction3 { x: s * (b.z - a.z), y: 0, z: s * (a.x - b.x) }
    } else {
      Direction3 { x: s * (a.y - b.y), y: s * (b.x - a.x), z: 0 }
    }

    prove along(d, a) == along(d, b) and along(d, a) < along(d, p)

    prove is_beyond(corners, d, p)
  } else {
    prove every d: Direction3 { not is_beyond(corners, d, p) } by {
      if a < p < b { within_segment(d, a, p, b) }
    }
  }
}

pub proof fn ends_are_the_hull(corners: [Safe3], a: Safe3, b: Safe3, points: [Safe3]) {
  require corners.has(a), corners.has(b), every corner in corners { corner == a or corner == b }
  require points.has(a), points.has(b)
  require every point in points { a <= point <= b and cross(a, b, point) == zero() }
  claim is_hull_of(corners, points)

  prove every point in points { encloses(corners, point) } by {
    enclosed_by_ends(corners, a, b, point)
  }

  prove leads(points, descending(), a), leads(points, ascending(), b)

  is_hull_if_it_encloses(corners, points)
}

pub proof fn enclosed_is_in_range(corners: [Safe3], point: Point3) {
  require not point.is_in_range()
  claim not encloses(corners, point)

  prove is_beyond(corners, Direction3 { x: 1, y: 0, z: 0 }, point)
    or is_beyond(corners, Direction3 { x: -1, y: 0, z: 0 }, point)
    or is_beyond(corners, Direction3 { x: 0, y: 1, z: 0 }, point)
    or is_beyond(corners, Direction3 { x: 0, y: -1, z: 0 }, point)
    or is_beyond(corners, Direction3 { x: 0, y: 0, z: 1 }, point)
    or is_beyond(corners, Direction3 { x: 0, y: 0, z: -1 }, point)
}

// A corner that leads the others leads all that they hold. If a point were level with it, tilting
// the direction toward that point would put it beyond them.
proof fn leads_the_enclosed(corners: [Safe3], d: Direction3, v: Safe3, p: Safe3) {
  require leads(corners, d, v), encloses(corners, p), p != v
  claim along(d, p) < along(d, v)

  toward = Direction3 { x: p.x - v.x, y: p.y - v.y, z: p.z - v.z }
  tilted = Direction3 {
    x: d.x * (1 << 66) + toward.x,
    y: d.y * (1 << 66) + toward.y,
    z: d.z * (1 << 66) + toward.z,
  }

  prove along(toward, p) > along(toward, v)
  if along(d, p) >= along(d, v) {
    prove every corner in corners { along(tilted, corner) < along(tilted, p) } by {
      prove along(toward, corner) < 1 << 63, along(toward, p) > -(1 << 63)
    }

    prove is_beyond(corners, tilted, p)
  }
}

// The hull of some of the points is the hull of them all, if those hold the rest.
pub proof fn hull_of_fewer(corners: [Point3], fewer: [Point3], points: [Point3]) {
  require is_hull_of(corners, fewer), every point in fewer { points.has(point) }
  require every point in points { point.is_in_range() and encloses(fewer, point) }
  claim is_hull_of(corners, points)

  prove every corner in corners { is_needed(points, corner) } by {
    prove every d: Direction3 { not leads(fewer, d, corner) } by {
      prove every point in points { point == corner or along(d, point) < along(d, corner) } by {
        leads_the_enclosed(fewer, d, corner, point)
      }
    }
  }
}

// The same points, in any order and however often repeated, have only one list of corners.
pub proof fn corners_are_unique(a: [Point3], b: [Point3], points: [Point3], others: [Point3]) {
  require is_ascending(a), is_ascending(b), is_hull_of(a, points), is_hull_of(b, others)
  require every point in points { others.has(point) }, every point in others { points.has(point) }
  claim a == b

  prove every corner in a { b.has(corner) } by { still_needed(points, others, corner) }
  prove every corner in b { a.has(corner) }
}

proof fn still_needed(points: [Point3], fewer: [Point3], v: Point3) {
  require is_needed(points, v), every point in fewer { points.has(point) }
  claim is_needed(fewer, v)
}
