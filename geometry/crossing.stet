// Finds where a line through the origin enters a difference, and where it leaves.

must only panic explicitly

part proofs/crossing

import ./difference { Difference, Normal, Spot, Wall, origin, step }
import ./points { Point3 }
import ./portal { Course, Flat, Missed, Portal, explains, misses, side }
import ./proofs/lines { area, is_threaded, winding }
import ./proofs/padding { adds_nothing_to_the_line, is_thickened }
import ./terms3 { Direction3, along }
import ./times { Time }

// Each of the walls is a face of the difference, as it was padded for the search.
pub data Crossing {
  entry: Wall,
  exit: Wall,
  // If the line never gets inside, this is the normal of a wall that has the line in it.
  graze: Normal?,
}

// When the line meets a wall. It's written with a positive denominator.
pub spec fn time_at(wall: Wall, course: Point3) -> Time {
  (height, speed) =
    (along(wall.normal.direction(), wall.point), along(wall.normal.direction(), course))
  if speed > 0 {
    Time { numerator: height, denominator: speed }
  } else {
    Time { numerator: -height, denominator: -speed }
  }
}

// Whether nothing is beyond a wall, and the line meets it at a point of the difference.
pub spec fn is_limit(wall: Wall, difference: Difference, course: Point3) -> Bool {
  difference.bound(wall.normal.direction()) <= along(wall.normal.direction(), wall.point)
    and difference.holds(course, time_at(wall, course))
}

pub spec fn Crossing.fits(self, difference: Difference, course: Point3) -> Bool {
  along(@entry.normal.direction(), course) < 0
    and along(@exit.normal.direction(), course) > 0
    and is_limit(@entry, difference, course)
    and is_limit(@exit, difference, course)
    and explains(@graze, difference, course)
}

pub fn find(difference: Difference, course: Course) -> Crossing fails Missed {
  claim if fails Missed { normal } { misses(difference, course, normal.direction()) }
  claim if succeeds { result.fits(difference, course) }

  var padded = difference, flat: Normal? = none
  loop {
    // The padding has added nothing to the line.
    invariant stands_in_for(padded, difference, course)
    invariant if flat is some(normal) {
      difference.is_grazed(course, normal.direction())
    } else {
      identical(padded, difference)
    }

    hit = portal.find(padded, course) catch Flat { normal } {
      // The line is in the plane, so what's added on either side of that never meets it.
      spec thin = padded
      padded = thickened(padded, normal)
      proof thickened_stands_in(padded, thin, difference, course, normal.direction())
      flat = normal
      continue
    }

    Portal { a, b, c } = hit.portal
    backward = Point3 { x: -course.x, y: -course.y, z: -course.z }
    proof lines.windings_reverse(course, backward, a, b, c)
    entry = find_exit(padded, backward, Portal { a: b, b: a, c })
    exit = find_exit(padded, course, hit.portal)
    proof entry_is_an_exit_backward(entry, padded, course, backward)
    return Crossing { entry, exit, graze: flat else hit.graze }
  }
}

// Pads it along an axis that crosses the plane with this normal.
fn thickened(difference: Difference, normal: Normal) -> Difference {
  claim is_thickened(result, difference, normal.direction())

  var padding = difference.padding
  if normal.x != 0 { padding.x = 1 } else if normal.y != 0 { padding.y = 1 } else { padding.z = 1 }
  Difference { ..difference, padding }
}

// This is the simplex method. It moves the portal along the line, a corner at a time, until nothing
// is beyond it.
fn find_exit(difference: Difference, course: Course, start: Portal) -> Wall {
  proved require start.fits(difference, course)
  claim along(result.normal.direction(), course) > 0, is_limit(result, difference, course)

  var (a, b, c) = (start.a, start.b, start.c)
  proof first_portal_is_around(course, start)
  loop {
    invariant difference.has(a), difference.has(b), difference.has(c)

    // The nudged line is strictly inside the portal.
    invariant nudged(course, a, b, start) > 0,
      nudged(course, b, c, start) > 0,
      nudged(course, c, a, start) > 0

    wall = difference.wall(Normal.across(step(a, b), step(a, c)))
    proof around_is_threaded(course, a, b, c, start)
    proof portal_is_held(difference, course, a, b, c)
    if wall.height() == wall.normal.reach(a) { return wall }

    apex = wall.point
    at_a = nudged_side(course, apex, a, start)
    at_b = nudged_side(course, apex, b, start)
    at_c = nudged_side(course, apex, c, start)
    if at_a > 0 and at_b < 0 {
      c = apex
    } else if at_b > 0 and at_c < 0 {
      a = apex
    } else if at_c > 0 and at_a < 0 {
      b = apex
    } else {
      panic("a line that enters a tetrahedron leaves it by another face")
    }
  }
}

// Which side of an edge the line is on, once it's been nudged into the middle of the first portal.
// It then goes through no edge, so each step gains ground, and the search can't go in circles.
fn nudged_side(course: Course, start: Spot, end: Spot, first: Portal) -> i128 {
  claim result == nudged(course, start, end, first)

  for point in [origin, first.a, first.b, first.c] {
    found = side(course, start, end, point)
    if found != 0 { return found }
  }

  0
}
