// Looks at a difference along a line through the origin, and finds out whether the line meets it.

must only panic explicitly

part proofs/portal

import ./difference { Difference, Normal, Shift3, Spot, Wall, origin, step }
import ./points { Point3 }
import ./proofs/lines {
  along_leftward, area, is_threaded, leftward, winding, winding_flips, windings_flip,
}
import ./terms3 { Direction3, along, opposite, zero }

// The direction of a line through the origin.
pub type Course = Shift3 where it != origin

// The line is in a plane with this normal, and the whole difference is strictly behind that plane.
pub data Missed { normal: Normal }

// The line and the whole difference are in a plane with this normal.
pub data Flat { normal: Normal }

// Three points of the difference that the line goes through or between. They go counterclockwise as
// seen from far along the line.
pub data Portal { a: Spot, b: Spot, c: Spot }

pub spec fn Portal.fits(self, difference: Difference, course: Point3) -> Bool {
  is_threaded(course, @a, @b, @c)
    and difference.has(@a)
    and difference.has(@b)
    and difference.has(@c)
}

pub spec fn misses(difference: Difference, course: Point3, normal: Direction3) -> Bool {
  along(normal, course) == 0 and difference.bound(normal) < 0
}

// Whether the line and the whole difference are in a plane with this normal.
pub spec fn is_seen_edge_on(difference: Difference, course: Point3, normal: Direction3) -> Bool {
  difference.is_grazed(course, normal) and difference.bound(opposite(normal)) <= 0
}

// Whether there's a normal that shows a graze, or else the line is nowhere near the rim.
pub spec fn explains(graze: Normal?, difference: Difference, course: Point3) -> Bool {
  match graze {
    some(normal) => difference.is_grazed(course, normal.direction())
    none => difference.is_pierced(course)
  }
}

// If the line only grazes the difference, there's the normal of a wall that has the line in it.
pub data Hit { portal: Portal, graze: Normal? }

// Positive if a point is to the left of an edge, as seen from far along the line.
pub fn side(course: Course, start: Spot, end: Spot, point: Spot) -> i128 {
  claim result == area(course, start, end, point)
  claim if point == origin { result == winding(course, start, end) }

  Normal.across(step(point, start), step(point, end)).reach(course)
}

// This is quickhull on the difference's shadow, but it only follows an edge that the origin is
// outside of. Each pass leaves at most a quarter of the area to search, so there are few of them.
pub fn find(difference: Difference, course: Course) -> Hit fails Missed | Flat {
  claim if fails Missed { normal } { misses(difference, course, normal.direction()) }
  claim if fails Flat { normal } { is_seen_edge_on(difference, course, normal.direction()) }
  claim if succeeds { result.portal.fits(difference, course) }
  claim if succeeds { explains(result.graze, difference, course) }

  var (a, b, c) = first_triangle(difference, course)
  loop {
    invariant faces_origin(difference, course, a, b, c)

    if side(course, b.point, c.point, origin) < 0 {
      a = c
    } else if side(course, c.point, a.point, origin) < 0 {
      b = c
    } else {
      portal = Portal { a: a.point, b: b.point, c: c.point }
      return Hit { portal, graze: find_graze(difference, course, a, b, c) }
    }

    c = wall_beside(difference, left_of(course, a.point, b.point))
    proof along_leftward(course, a.point, b.point, c.point)
  }
}

// Cuts the shadow in two, and finds a triangle on the cut, on the origin's side if it has one.
fn first_triangle(difference: Difference, course: Course) -> (Wall, Wall, Wall)
    fails Missed | Flat {
  claim if fails Missed { normal } { misses(difference, course, normal.direction()) }
  claim if fails Flat { normal } { is_seen_edge_on(difference, course, normal.direction()) }
  claim if succeeds {
    faces_origin(difference, course, result.0, result.1, result.2)
  }

  axis = if course.x == 0 { Point3 { x: 1, y: 0, z: 0 } } else { Point3 { x: 0, y: 1, z: 0 } }
  across = Normal.across(course, axis)
  prove across.direction() != zero(), along(across.direction(), course) == 0
  (a, b) = both_walls(difference, across)
  proof lines.edge_has_a_left(course, a.point, b.point, a.normal.direction())
  (left, right) = both_walls(difference, left_of(course, a.point, b.point))
  proof along_leftward(course, a.point, b.point, left.point)
  proof along_leftward(course, a.point, b.point, right.point)
  proof windings_flip(course, a.point, b.point, right.point)
  lean = side(course, a.point, b.point, origin)
  if lean < 0 or (lean == 0 and left.height() == 0) { (b, a, right) } else { (a, b, left) }
}

// The origin is in this triangle, so it can be on the shadow's rim only at a corner or on an edge.
fn find_graze(difference: Difference, course: Course, a: Wall, b: Wall, c: Wall) -> Normal? {
  proved require is_beside(difference, course, a), is_beside(difference, course, b)
  proved require is_beside(difference, course, c), is_threaded(course, a.point, b.point, c.point)
  claim explains(result, difference, course)

  walls = [
    a,
    b,
    c,
    difference.wall(left_of(course, b.point, a.point)),
    difference.wall(left_of(course, c.point, b.point)),
    difference.wall(left_of(course, a.point, c.point)),
  ]

  proof edge_wall_is_beside(difference, course, walls[3], a.point, b.point, c.point)
  proof edge_wall_is_beside(difference, course, walls[4], b.point, c.point, a.point)
  proof edge_wall_is_beside(difference, course, walls[5], c.point, a.point, b.point)
  proof if every wall in walls { along(wall.normal.direction(), wall.point) > 0 } {
    walls_hem_in(difference, course, walls)
  }

  walls.first_where(wall => wall.height() == 0)?.normal
}

fn left_of(course: Course, start: Spot, end: Spot) -> Normal {
  claim result.direction() == leftward(course, start, end), along(result.direction(), course) == 0

  Normal.across(course, step(start, end))
}

fn both_walls(difference: Difference, normal: Normal) -> (Wall, Wall) fails Missed | Flat {
  spec forward = normal.direction()
  spec backward = opposite(forward)

  claim if fails Missed { normal: found } {
    (found.direction() == forward or found.direction() == backward)
      and difference.bound(found.direction()) < 0
  }

  claim if fails Flat { normal: found } {
    found == normal and difference.bound(forward) == 0 and difference.bound(backward) == 0
  }

  claim if succeeds {
    difference.has_wall(result.0)
      and result.0.normal.direction() == forward
      and difference.has_wall(result.1)
      and result.1.normal.direction() == backward
      and along(forward, result.0.point) >= 0
      and along(forward, result.1.point) <= 0
      and along(forward, result.0.point) > along(forward, result.1.point)
  }

  front = wall_beside(difference, normal)
  back = wall_beside(difference, normal.reversed())
  if front.height() == 0 and back.height() == 0 { fail Flat { normal } }
  (front, back)
}

// The normal is at right angles to the line.
fn wall_beside(difference: Difference, normal: Normal) -> Wall fails Missed {
  wall = difference.wall(normal)
  if wall.height() < 0 { fail Missed { normal } }
  wall
}
