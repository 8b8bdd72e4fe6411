// Finds where a line through the origin enters a difference, and where it leaves.

must only panic explicitly

import ./difference { Difference, Normal, Padding, Spot, Wall, origin, step }
import ./points { Point3 }
import ./portal { Course, Flat, Missed, Portal, side }

// Each of the walls is a face of the difference, as it was padded for the search.
pub data Crossing {
  entry: Wall,
  exit: Wall,
  // If the line never gets inside, this is the normal of a wall that has the line in it.
  graze: Normal?,
}

pub fn find(difference: Difference, course: Course) -> Crossing fails Missed {
  var padded = difference, flat: Normal? = none
  loop {
    hit = portal.find(padded, course) catch Flat { normal } {
      // The line is in the plane, so what's added on either side of that never meets it.
      padded.padding = thickened(padded.padding, normal)
      flat = normal
      continue
    }

    Portal { a, b, c } = hit.portal
    backward = Point3 { x: -course.x, y: -course.y, z: -course.z }
    return Crossing {
      entry: find_exit(padded, backward, Portal { a: b, b: a, c }),
      exit: find_exit(padded, course, hit.portal),
      graze: flat else hit.graze,
    }
  }
}

// Adds an axis that crosses the plane with this normal.
fn thickened(padding: Padding, normal: Normal) -> Padding {
  if normal.x != 0 { return Point3 { ..padding, x: 1 } }
  if normal.y != 0 { return Point3 { ..padding, y: 1 } }
  Point3 { ..padding, z: 1 }
}

// This is the simplex method. It moves the portal along the line, a corner at a time, until nothing
// is beyond it.
fn find_exit(difference: Difference, course: Course, start: Portal) -> Wall {
  var (a, b, c) = (start.a, start.b, start.c)
  loop {
    wall = difference.wall(Normal.across(step(a, b), step(a, c)))
    if wall.height() == wall.normal.reach(a) { return wall }

    apex = wall.point
    at_a = nudged_side(course, apex, a, start)
    at_b = nudged_side(course, apex, b, start)
    at_c = nudged_side(course, apex, c, start)
    if at_a > 0 and at_b < 0 {
      c = apex
    } else if at_b > 0 and at_c < 0 {
      a = apex
    } else if at_c > 0 and at_a < 0 {
      b = apex
    } else {
      panic("a line that enters a tetrahedron leaves it by another face")
    }
  }
}

// Which side of an edge the line is on, once it's been nudged into the middle of the first portal.
// It then goes through no edge, so each step gains ground, and the search can't go in circles.
fn nudged_side(course: Course, start: Spot, end: Spot, first: Portal) -> i128 {
  for point in [origin, first.a, first.b, first.c] {
    found = side(course, start, end, point)
    if found != 0 { return found }
  }

  0
}
