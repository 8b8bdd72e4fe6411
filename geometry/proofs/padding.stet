// Why padding a flat difference doesn't change where a line in its plane meets it.

import ../difference { Difference, padded }
import ../points { Point3 }
import ../portal { is_seen_edge_on }
import ../terms3 { Direction3, along, extent, opposite }
import ../times { Time }

spec fn weighted_sum(j: Int, u: Direction3, k: Int, v: Direction3) -> Direction3 {
  Direction3 { x: j * u.x + k * v.x, y: j * u.y + k * v.y, z: j * u.z + k * v.z }
}

proof fn along_sum(j: Int, u: Direction3, k: Int, v: Direction3, point: Point3) {
  claim along(weighted_sum(j, u, k, v), point) == j * along(u, point) + k * along(v, point)
}

proof fn extent_of_sum(points: [Point3], j: Int, u: Direction3, k: Int, v: Direction3) {
  require points.size > 0, j >= 0, k >= 0
  claim extent(points, weighted_sum(j, u, k, v)) <= j * extent(points, u) + k * extent(points, v)

  prove every point in points {
    along(weighted_sum(j, u, k, v), point) <= j * extent(points, u) + k * extent(points, v)
  }
}

proof fn padding_of_sum(padding: Int, j: Int, u: Int, k: Int, v: Int) {
  require j >= 0, k >= 0
  claim padded(padding, j * u + k * v) <= j * padded(padding, u) + k * padded(padding, v)
}

proof fn bound_of_sum(difference: Difference, j: Int, u: Direction3, k: Int, v: Direction3) {
  require j >= 0, k >= 0
  claim difference.bound(weighted_sum(j, u, k, v))
    <= j * difference.bound(u) + k * difference.bound(v)

  extent_of_sum(difference.first, j, u, k, v)
  extent_of_sum(difference.second, j, opposite(u), k, opposite(v))
  prove opposite(weighted_sum(j, u, k, v)) == weighted_sum(j, opposite(u), k, opposite(v))
  along_sum(j, u, k, v, difference.offset)
  padding_of_sum(difference.padding.x, j, u.x, k, v.x)
  padding_of_sum(difference.padding.y, j, u.y, k, v.y)
  padding_of_sum(difference.padding.z, j, u.z, k, v.z)
}

// The part of a direction along the first axis that a normal isn't at right angles to.
pub spec fn part_across(d: Direction3, normal: Direction3) -> Int {
  if normal.x != 0 { d.x } else if normal.y != 0 { d.y } else { d.z }
}

// Whether one difference is another that's padded along that axis.
pub spec fn is_thickened(thick: Difference, thin: Difference, normal: Direction3) -> Bool {
  every d: Direction3 {
    thin.bound(d) <= thick.bound(d)
      and (part_across(d, normal) != 0 or thin.bound(d) == thick.bound(d))
  }
}

// Any direction can be tilted by the normal until the padding doesn't count in it, and that changes
// nothing within the plane.
pub proof fn adds_nothing_to_the_line(
  thick: Difference,
  thin: Difference,
  course: Point3,
  normal: Direction3,
  time: Time,
) {
  require is_seen_edge_on(thin, course, normal), is_thickened(thick, thin, normal)
  require time.denominator > 0, thick.holds(course, time)
  claim thin.holds(course, time)

  prove every d: Direction3 {
    time.numerator * along(d, course) <= time.denominator * thin.bound(d)
  } by {
    (own, its) = (part_across(normal, normal), part_across(d, normal))
    against = if (own > 0) == (its > 0) { opposite(normal) } else { normal }
    (j, k) = (max(own, -own), max(its, -its))
    tilted = weighted_sum(j, d, k, against)
    prove part_across(tilted, normal) == 0
    bound_of_sum(thin, j, d, k, against)
    along_sum(j, d, k, against, course)
    prove time.numerator * along(tilted, course) <= time.denominator * thick.bound(tilted)
    cancel(time, j, along(d, course), thin.bound(d), thick.bound(tilted))
  }
}

proof fn cancel(time: Time, j: Int, speed: Int, bound: Int, tilted: Int) {
  require j > 0, time.denominator > 0, tilted <= j * bound
  require time.numerator * (j * speed) <= time.denominator * tilted
  claim time.numerator * speed <= time.denominator * bound
}
