// Looks at a difference along a line through the origin, and finds out whether the line meets it.

must only panic explicitly

import ./difference { Difference, Normal, Shift, Spot, Wall, origin, step }
import ./points { Point3 }

// The direction of a line through the origin.
pub type Course = Shift where it != origin

// The line is in a plane with this normal, and the whole difference is strictly behind that plane.
pub data Missed { normal: Normal }

// The line and the whole difference are in a plane with this normal.
pub data Flat { normal: Normal }

// Three points of the difference that the line goes through or between. They go counterclockwise as
// seen from far along the line.
pub data Portal { a: Spot, b: Spot, c: Spot }

// If the line only grazes the difference, there's the normal of a wall that has the line in it.
pub data Hit { portal: Portal, graze: Normal? }

// Positive if a point is to the left of an edge, as seen from far along the line.
pub fn side(course: Course, start: Spot, end: Spot, point: Spot) -> i128 {
  Normal.across(step(point, start), step(point, end)).reach(course)
}

// This is quickhull on the difference's shadow, but it only follows an edge that the origin is
// outside of. Each pass leaves at most a quarter of the area to search, so there are few of them.
pub fn find(difference: Difference, course: Course) -> Hit fails Missed | Flat {
  axis = if course.x == 0 { Point3 { x: 1, y: 0, z: 0 } } else { Point3 { x: 0, y: 1, z: 0 } }
  var (a, b) = both_walls(difference, Normal.across(course, axis))
  (left, right) = both_walls(difference, left_of(course, a.point, b.point))
  var c = left
  turn = side(course, a.point, b.point, origin)
  if turn < 0 or (turn == 0 and left.height() == 0) { (a, b, c) = (b, a, right) }

  loop {
    if side(course, b.point, c.point, origin) < 0 {
      a = c
    } else if side(course, c.point, a.point, origin) < 0 {
      b = c
    } else {
      portal = Portal { a: a.point, b: b.point, c: c.point }
      return Hit { portal, graze: find_graze(difference, course, a, b, c) }
    }

    c = wall_beside(difference, left_of(course, a.point, b.point))
  }
}

// The origin is in this triangle, so it can be on the shadow's rim only at a corner or on an edge.
fn find_graze(difference: Difference, course: Course, a: Wall, b: Wall, c: Wall) -> Normal? {
  walls = [
    a,
    b,
    c,
    difference.wall(left_of(course, b.point, a.point)),
    difference.wall(left_of(course, c.point, b.point)),
    difference.wall(left_of(course, a.point, c.point)),
  ]

  walls.first_where(wall => wall.height() == 0)?.normal
}

fn left_of(course: Course, start: Spot, end: Spot) -> Normal {
  Normal.across(course, step(start, end))
}

fn both_walls(difference: Difference, normal: Normal) -> (Wall, Wall) fails Missed | Flat {
  front = wall_beside(difference, normal)
  back = wall_beside(difference, normal.reversed())
  if front.height() == 0 and back.height() == 0 { fail Flat { normal } }
  (front, back)
}

// The normal is at right angles to the line.
fn wall_beside(difference: Difference, normal: Normal) -> Wall fails Missed {
  wall = difference.wall(normal)
  if wall.height() < 0 { fail Missed { normal } }
  wall
}
