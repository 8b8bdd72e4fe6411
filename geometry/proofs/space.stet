// Facts of solid geometry, which say nothing about any algorithm.

import ../points { Point3 }
import ../terms3 { Direction3, along, cross, is_flat, is_normal_to, volume, zero }

pub proof fn cross_is_normal(a: Point3, b: Point3, c: Point3) {
  claim along(cross(a, b, c), b) == along(cross(a, b, c), a)
  claim along(cross(a, b, c), c) == along(cross(a, b, c), a)
}

pub proof fn volume_flips(a: Point3, b: Point3, c: Point3, d: Point3) {
  claim volume(a, c, b, d) == -volume(a, b, c, d)
}

// A direction that's level on a triangle is a multiple of its normal.
pub proof fn level_is_parallel(d: Direction3, a: Point3, b: Point3, c: Point3) {
  require along(d, b) == along(d, a), along(d, c) == along(d, a)
  claim are_parallel(d, cross(a, b, c))

  n = cross(a, b, c)
  (u, v) = (along(d, b) - along(d, a), along(d, c) - along(d, a))
  prove d.y * n.z - d.z * n.y == v * (b.x - a.x) - u * (c.x - a.x)
  prove d.z * n.x - d.x * n.z == v * (b.y - a.y) - u * (c.y - a.y)
  prove d.x * n.y - d.y * n.x == v * (b.z - a.z) - u * (c.z - a.z)
}

pub spec fn are_parallel(m: Direction3, n: Direction3) -> Bool {
  m.y * n.z == m.z * n.y and m.z * n.x == m.x * n.z and m.x * n.y == m.y * n.x
}

pub proof fn parallel_are_level_together(m: Direction3, n: Direction3, p: Point3, q: Point3) {
  require are_parallel(m, n), m != zero(), along(m, p) == along(m, q)
  claim along(n, p) == along(n, q)

  (x, y, z) = (p.x - q.x, p.y - q.y, p.z - q.z)
  prove m.x * x + m.y * y + m.z * z == 0
  prove along(n, p) - along(n, q) == n.x * x + n.y * y + n.z * z
  if m.x != 0 {
    scaled_sum_is_zero(m.x, m.y, m.z, n.x, n.y, n.z, x, y, z)
  } else if m.y != 0 {
    scaled_sum_is_zero(m.y, m.z, m.x, n.y, n.z, n.x, y, z, x)
  } else {
    scaled_sum_is_zero(m.z, m.x, m.y, n.z, n.x, n.y, z, x, y)
  }
}

proof fn scaled_sum_is_zero(
  a: Int,
  b: Int,
  c: Int,
  d: Int,
  e: Int,
  f: Int,
  x: Int,
  y: Int,
  z: Int,
) {
  require a != 0, a * e == b * d, a * f == c * d, a * x + b * y + c * z == 0
  claim d * x + e * y + f * z == 0

  prove a * (d * x + e * y + f * z)
    == d * (a * x + b * y + c * z) + (a * e - b * d) * y + (a * f - c * d) * z
  prove a * (d * x + e * y + f * z) == 0
}

pub proof fn tetrahedron_is_not_flat(points: [Point3], a: Point3, b: Point3, c: Point3, d: Point3) {
  require points.has(a), points.has(b), points.has(c), points.has(d), volume(a, b, c, d) != 0
  claim not is_flat(points), points.size >= 4

  cross_is_normal(a, b, c)
  prove a != b, a != c, b != c, d != a, d != b, d != c
  prove every n: Direction3 { not is_normal_to(points, n) } by {
    level_is_parallel(n, a, b, c)
    parallel_are_level_together(n, cross(a, b, c), d, a)
  }
}

pub proof fn level_is_flat(points: [Point3], n: Direction3, a: Point3) {
  require n != zero(), every point in points { along(n, point) == along(n, a) }
  claim is_flat(points)

  prove is_normal_to(points, n)
}

pub proof fn line_is_flat(points: [Point3], a: Point3, b: Point3) {
  require a != b, every point in points { cross(a, b, point) == zero() }
  claim is_flat(points)

  n = if a.x == b.x and a.y == b.y {
    Direction3 { x: 0, y: a.z - b.z, z: 0 }
  } else {
    Direction3 { x: a.y - b.y, y: b.x - a.x, z: 0 }
  }

  prove every point in points { along(n, point) == along(n, a) } by {
    prove cross(a, b, point).x == 0, cross(a, b, point).z == 0
  }

  level_is_flat(points, n, a)
}

pub proof fn fewer_are_flat(points: [Point3], fewer: [Point3]) {
  require is_flat(points), every point in fewer { points.has(point) }
  claim is_flat(fewer)

  prove every n: Direction3 { is_normal_to(fewer, n) or not is_normal_to(points, n) }
}
