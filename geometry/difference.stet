// The shifts at which one hull meets another. They form a convex shape, which has a - b for each
// point a of the first hull and b of the second. It can have as many corners as there are pairs, so
// it's never built, and is only asked for its farthest point in one direction at a time.

must only panic explicitly

import ./points { Point2, Point3, Safe3, find_farthest }
import ./terms3 { Direction3, along, extent, gap, opposite, zero }
import ./times { Time }

// An offset or a move can carry a hull from one end of the coordinates to the other.
pub const max_shift = 2_000_000_000

pub fn is_within(point: Point3, limit: Size) -> Bool {
  -limit <= point.x <= limit and -limit <= point.y <= limit and -limit <= point.z <= limit
}

pub type Shift2 = Point2 where -max_shift <= it.x <= max_shift and -max_shift <= it.y <= max_shift
pub type Shift3 = Point3 where is_within(it, max_shift)

// A point of a difference is made of two corners, an offset and a padding, so it's under 2^32.
pub type Spot = Point3 where is_within(it, 1 << 32)

// The step from one of those to another.
pub type Step = Point3 where is_within(it, 1 << 33)

pub const origin: Shift3 = Point3 { x: 0, y: 0, z: 0 }

// A direction that's made from two steps, which an Int is too small for.
pub data Normal { x: NormalPart, y: NormalPart, z: NormalPart }

const max_part: i128 = i128(1) << 67

type NormalPart = i128 where -max_part <= it <= max_part

pub spec fn Normal.direction(self) -> Direction3 { Direction3 { x: @x, y: @y, z: @z } }

pub fn step(from: Spot, to: Spot) -> Step {
  Point3 { x: to.x - from.x, y: to.y - from.y, z: to.z - from.z }
}

// It's at right angles to both steps, by the right-hand rule.
pub fn Normal.across(u: Step, v: Step) -> Normal {
  Normal {
    x: i128(u.y) * v.z - i128(u.z) * v.y,
    y: i128(u.z) * v.x - i128(u.x) * v.z,
    z: i128(u.x) * v.y - i128(u.y) * v.x,
  }
}

pub fn Normal.reversed(self) -> Normal { Normal { x: -@x, y: -@y, z: -@z } }

// How far a point is along the normal, times the normal's length.
pub fn Normal.reach(self, point: Spot) -> i128 {
  claim result == along(@direction(), point)

  @x * point.x + @y * point.y + @z * point.z
}

// The second hull is already shifted by the offset, so the hulls meet if this holds the origin.
pub data Difference {
  first: [Safe3],
  second: [Safe3],
  offset: Shift3,
  // It's stretched this far both ways along each axis, which gives a flat one some thickness.
  padding: Padding = origin,
} where first.size > 0 and second.size > 0

pub type Padding = Point3 where 0 <= it.x <= 1 and 0 <= it.y <= 1 and 0 <= it.z <= 1

// How far the difference reaches in a direction.
pub spec fn Difference.bound(self, d: Direction3) -> Int {
  opaque
  padded(@padding.x, d.x)
    + padded(@padding.y, d.y)
    + padded(@padding.z, d.z)
    - gap(@first, @second, @offset, d)
}

pub spec fn padded(padding: Int, part: Int) -> Int {
  if padding == 0 { 0 } else { max(part, -part) }
}

pub spec fn Difference.has(self, point: Point3) -> Bool {
  opaque
  every d: Direction3 { along(d, point) <= @bound(d) }
}

// How far beyond it you are at some time, going along a course from the origin. This is multiplied
// by the time's denominator.
pub spec fn Difference.gap_at(self, course: Point3, time: Time, d: Direction3) -> Int {
  time.numerator * along(d, course) - time.denominator * @bound(d)
}

pub spec fn Difference.holds(self, course: Point3, time: Time) -> Bool {
  opaque
  every d: Direction3 { @gap_at(course, time, d) <= 0 }
}

pub spec fn Difference.surrounds(self, course: Point3, time: Time) -> Bool {
  opaque
  every d: Direction3 { d == zero() or @gap_at(course, time, d) < 0 }
}

// Whether the line is in a plane with this normal, and none of the difference is beyond that.
pub spec fn Difference.is_grazed(self, course: Point3, normal: Direction3) -> Bool {
  normal != zero() and along(normal, course) == 0 and @bound(normal) <= 0
}

// Whether the difference sticks out on every side of the line.
pub spec fn Difference.is_pierced(self, course: Point3) -> Bool {
  opaque
  every d: Direction3 {
    if d != zero() and along(d, course) == 0 { @bound(d) > 0 }
  }
}

// A plane that touches a difference at this point, and has none of it on the normal's side.
pub data Wall { normal: Normal, point: Spot }

// It's zero if the origin is on the wall, and negative if the wall parts it from the difference.
pub fn Wall.height(self) -> i128 { @normal.reach(@point) }

pub spec fn Difference.has_wall(self, wall: Wall) -> Bool {
  @has(wall.point) and along(wall.normal.direction(), wall.point) == @bound(wall.normal.direction())
}

// It looks at every corner of both hulls.
pub fn Difference.wall(self, normal: Normal) -> Wall {
  claim result.normal == normal, @has_wall(result)

  a = farthest(@first, normal)
  b = farthest(@second, normal.reversed())
  point = Point3 {
    x: a.x - b.x - @offset.x + if normal.x < 0 { -@padding.x } else { @padding.x },
    y: a.y - b.y - @offset.y + if normal.y < 0 { -@padding.y } else { @padding.y },
    z: a.z - b.z - @offset.z + if normal.z < 0 { -@padding.z } else { @padding.z },
  }

  prove every d: Direction3 { along(d, point) <= @bound(d) } by {
    prove along(d, a) <= extent(@first, d), along(opposite(d), b) <= extent(@second, opposite(d))
  }

  Wall { normal, point }
}

fn farthest(corners: [Safe3], normal: Normal) -> Safe3 {
  require corners.size > 0
  claim corners.has(result),
    along(normal.direction(), result) == extent(corners, normal.direction())

  corners[find_farthest(corners, corner => normal.reach(corner)) else never]
}
