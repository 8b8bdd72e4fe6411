// Points, and the exact arithmetic that every decision about a hull is made with.

must not panic

import ./terms2 { area }
import ./terms3 { along, cross, direction_of, zero }

// With this limit, a cross product of two differences is at most 8 * 10^18, and so fits in an Int.
// Its dot product with a point then fits in an i128.
pub const max_coordinate = 1_000_000_000

// Points are ordered by x, then y, then z. They also serve as directions.
pub data Point2 { x: Int, y: Int }
pub data Point3 { x: Int, y: Int, z: Int }

Point2 is Ordered
Point3 is Ordered

// Where a point is in relation to a hull. A hull with no area, or in 3D no volume, has no inside.
pub type Location = inside | on | outside

pub fn Point2.is_in_range(self) -> Bool {
  claim result == every coordinate in [@x, @y] { -1_000_000_000 <= coordinate <= 1_000_000_000 }

  -max_coordinate <= @x <= max_coordinate and -max_coordinate <= @y <= max_coordinate
}

pub fn Point3.is_in_range(self) -> Bool {
  claim result == every coordinate in [@x, @y, @z] { -1_000_000_000 <= coordinate <= 1_000_000_000 }

  -max_coordinate <= @x <= max_coordinate
    and -max_coordinate <= @y <= max_coordinate
    and -max_coordinate <= @z <= max_coordinate
}

// A point that the arithmetic below can't overflow on.
pub type Safe2 = Point2 where it.is_in_range()
pub type Safe3 = Point3 where it.is_in_range()

// Twice the signed area of a triangle. It's positive if c is to the left of the line from a to b,
// and zero if the three are in line.
pub fn turn(a: Safe2, b: Safe2, c: Safe2) -> Int {
  claim result == area(a, b, c)

  (b.x - a.x) * (c.y - a.y) - (b.y - a.y) * (c.x - a.x)
}

// How far a point is in a direction, times the direction's length.
pub fn reach2(direction: Point2, point: Safe2) -> i128 {
  claim result == direction.x * point.x + direction.y * point.y

  i128(direction.x) * point.x + i128(direction.y) * point.y
}

pub fn reach3(direction: Point3, point: Safe3) -> i128 {
  claim result == along(direction_of(direction), point)

  i128(direction.x) * point.x + i128(direction.y) * point.y + i128(direction.z) * point.z
}

// A normal of a triangle, on the side from which a, b and c go counterclockwise. It's zero if the
// three are in line.
pub fn normal_of(a: Safe3, b: Safe3, c: Safe3) -> Point3 {
  claim direction_of(result) == cross(a, b, c)

  // It's at right angles to the triangle.
  claim reach3(result, a) == reach3(result, b) and reach3(result, a) == reach3(result, c)

  Point3 {
    x: (b.y - a.y) * (c.z - a.z) - (b.z - a.z) * (c.y - a.y),
    y: (b.z - a.z) * (c.x - a.x) - (b.x - a.x) * (c.z - a.z),
    z: (b.x - a.x) * (c.y - a.y) - (b.y - a.y) * (c.x - a.x),
  }
}

pub fn are_in_line(a: Safe3, b: Safe3, c: Safe3) -> Bool {
  claim result == (cross(a, b, c) == zero())

  normal_of(a, b, c) == Point3 { x: 0, y: 0, z: 0 }
}

// The points whose reach along the normal equals the offset. Those with more are above the plane.
pub data Plane { normal: Point3, offset: i128 }

internal spec fn Plane.goes_through(self, a: Point3, b: Point3, c: Point3) -> Bool {
  direction_of(@normal) == cross(a, b, c) and @offset == along(cross(a, b, c), a)
}

// From above the plane, a, b and c go counterclockwise.
internal fn Plane.through(a: Safe3, b: Safe3, c: Safe3) -> Plane {
  claim result.goes_through(a, b, c)

  normal = normal_of(a, b, c)
  Plane { normal, offset: reach3(normal, a) }
}

// Whether the point is strictly on the side of a plane that its normal points to.
internal fn Safe3.is_above(self, plane: Plane) -> Bool {
  claim result == (along(direction_of(plane.normal), self) > plane.offset)

  reach3(plane.normal, self) > plane.offset
}

// Whether the point is strictly on the other side. One that's in the plane is on neither.
internal fn Safe3.is_below(self, plane: Plane) -> Bool {
  claim result == (along(direction_of(plane.normal), self) < plane.offset)

  reach3(plane.normal, self) < plane.offset
}

// Whether a point is in the plane.
internal fn Plane.holds(self, point: Safe3) -> Bool {
  claim result == (along(direction_of(@normal), point) == @offset)

  reach3(@normal, point) == @offset
}

// Finds the point with the greatest reach. Of those that tie it chooses the least, which is always
// a corner of their hull, and of equal points the first.
pub fn find_farthest<P: Ordered>(points: [P], reach: pure fn(P) -> i128) -> Int? {
  claim (result is none) == points.is_empty()
  claim if result is some(found) {
    0 <= found < points.size and every point in points {
      reach(point) < reach(points[found])
        or (reach(point) == reach(points[found]) and points[found] <= point)
    }
  }

  if points.is_empty() { return none }
  var best = 0, best_reach = reach(points[0])
  for at, point in points {
    invariant 0 <= best < points.size and best_reach == reach(points[best])
    invariant every seen in points[..at] {
      reach(seen) < best_reach or (reach(seen) == best_reach and points[best] <= seen)
    }

    this_reach = reach(point)
    if this_reach > best_reach or (this_reach == best_reach and point < points[best]) {
      (best, best_reach) = (at, this_reach)
    }
  }

  best
}

// Whether a position is in the list, and no earlier one has the same point.
pub spec fn is_first<P: Exact + Equal>(points: [P], index: Int) -> Bool {
  0 <= index < points.size and every earlier in 0..index { points[earlier] != points[index] }
}

// The items at some positions.
pub spec fn pick<T: Exact>(items: [T], indexes: [Int]) -> [T] {
  require every index in indexes { 0 <= index < items.size }

  indexes.map(index => items[index])
}
