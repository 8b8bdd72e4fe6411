// The words that claims about hulls in space are written in. None of this is ever run, and it
// shares no arithmetic with the code that it describes.

import ./points { Point3 }

// Its parts have no limit, so directions are as fine as any proof needs.
pub spec data Direction3 { x: Int, y: Int, z: Int }

pub spec fn direction_of(point: Point3) -> Direction3 {
  Direction3 { x: point.x, y: point.y, z: point.z }
}

pub spec fn along(direction: Direction3, point: Point3) -> Int {
  direction.x * point.x + direction.y * point.y + direction.z * point.z
}

// A triangle's normal by the right-hand rule. Each part is twice the area of one of its shadows.
pub spec fn cross(a: Point3, b: Point3, c: Point3) -> Direction3 {
  opaque
  Direction3 {
    x: a.y * (b.z - c.z) + b.y * (c.z - a.z) + c.y * (a.z - b.z),
    y: a.z * (b.x - c.x) + b.z * (c.x - a.x) + c.z * (a.x - b.x),
    z: a.x * (b.y - c.y) + b.x * (c.y - a.y) + c.x * (a.y - b.y),
  }
}

// Six times a tetrahedron's volume. It's positive if a, b and c go counterclockwise as seen from d.
pub spec fn volume(a: Point3, b: Point3, c: Point3, d: Point3) -> Int {
  along(cross(a, b, c), d) - along(cross(a, b, c), a)
}

pub spec fn zero() -> Direction3 { Direction3 { x: 0, y: 0, z: 0 } }

// Whether a direction is at right angles to a plane that has all of the points in it.
pub spec fn is_normal_to(points: [Point3], direction: Direction3) -> Bool {
  direction != zero()
    and every point in points { along(direction, point) == along(direction, points[0]) }
}

// Whether the points all lie in one plane.
pub spec fn is_flat(points: [Point3]) -> Bool {
  opaque
  any direction: Direction3 { is_normal_to(points, direction) }
}

// Whether a point is farther in a direction than all of the points are.
pub spec fn is_beyond(points: [Point3], direction: Direction3, point: Point3) -> Bool {
  every other in points { along(direction, other) < along(direction, point) }
}

// Whether a point is in the convex hull of the points, which means that no plane separates them.
pub spec fn encloses(points: [Point3], point: Point3) -> Bool {
  opaque
  every direction: Direction3 { not is_beyond(points, direction, point) }
}

// Whether a point is farther in a direction than any different one of the points is.
pub spec fn leads(points: [Point3], direction: Direction3, point: Point3) -> Bool {
  every other in points {
    other == point or along(direction, other) < along(direction, point)
  }
}

// Whether the hull of the points would lose this one if it were dropped.
pub spec fn is_needed(points: [Point3], point: Point3) -> Bool {
  opaque
  any direction: Direction3 { leads(points, direction, point) }
}

// Whether the corners are exactly the points that are needed, and hold all the others.
pub spec fn is_hull_of(corners: [Point3], points: [Point3]) -> Bool {
  (every point in points { encloses(corners, point) })
    and (every corner in corners { points.has(corner) and is_needed(points, corner) })
    and every point in points { corners.has(point) or not is_needed(points, point) }
}

pub spec fn is_ascending(corners: [Point3]) -> Bool {
  every j in 0..corners.size {
    every i in 0..j { corners[i] < corners[j] }
  }
}

pub spec fn opposite(direction: Direction3) -> Direction3 {
  Direction3 { x: -direction.x, y: -direction.y, z: -direction.z }
}

// How far the farthest of the points is. No point of their hull is farther.
pub spec fn extent(points: [Point3], direction: Direction3) -> Int {
  opaque

  claim every point in points { along(direction, point) <= result }
  claim points.size == 0 or any point in points { along(direction, point) == result }

  last = points.last() else return 0
  if points.size == 1 { return along(direction, last) }
  max(extent(points[..points.size - 1], direction), along(direction, last))
}

// How far all of the shifted second hull is beyond all of the first. Neither may be empty.
pub spec fn gap(first: [Point3], second: [Point3], offset: Point3, direction: Direction3) -> Int {
  along(direction, offset) - extent(second, opposite(direction)) - extent(first, direction)
}
