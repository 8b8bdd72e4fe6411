// Why the portal stays around the line, and why padding changes no answer.

part of crossing

// Whether a padded difference has all of the real one, and no more of the line.
spec fn stands_in_for(padded: Difference, real: Difference, course: Point3) -> Bool {
  (every d: Direction3 { real.bound(d) <= padded.bound(d) }) and every time: Time {
    if time.denominator > 0 and padded.holds(course, time) { real.holds(course, time) }
  }
}

proof fn thickened_stands_in(
  thick: Difference,
  thin: Difference,
  real: Difference,
  course: Point3,
  normal: Direction3,
) {
  require stands_in_for(thin, real, course)
  require portal.is_seen_edge_on(thin, course, normal), is_thickened(thick, thin, normal)
  claim stands_in_for(thick, real, course)

  prove every time: Time {
    if time.denominator > 0 and thick.holds(course, time) { thin.holds(course, time) }
  } by {
    adds_nothing_to_the_line(thick, thin, course, normal, time)
  }
}

proof fn entry_is_an_exit_backward(wall: Wall, difference: Difference, m: Point3, back: Point3) {
  require back.x == -m.x, back.y == -m.y, back.z == -m.z
  require along(wall.normal.direction(), back) > 0, is_limit(wall, difference, back)
  claim along(wall.normal.direction(), m) < 0, is_limit(wall, difference, m)

  (there, here) = (time_at(wall, back), time_at(wall, m))
  prove every d: Direction3 {
    here.numerator * along(d, m) <= here.denominator * difference.bound(d)
  } by {
    prove there.numerator * along(d, back) <= there.denominator * difference.bound(d)
  }
}

// The line goes through a point of the triangle, and that's a point of the difference.
proof fn portal_is_held(difference: Difference, m: Point3, a: Point3, b: Point3, c: Point3) {
  spec normal = terms3.cross(a, b, c)

  require is_threaded(m, a, b, c), difference.has(a), difference.has(b), difference.has(c)

  claim along(normal, m) > 0
  claim difference.holds(m, Time { numerator: along(normal, a), denominator: along(normal, m) })

  prove every d: Direction3 {
    along(normal, a) * along(d, m) <= along(normal, m) * difference.bound(d)
  } by {
    lines.within_triangle(d, m, a, b, c, difference.bound(d))
  }
}

spec fn nudged(m: Point3, a: Point3, b: Point3, first: Portal) -> Int {
  if winding(m, a, b) != 0 { return winding(m, a, b) }
  if area(m, a, b, first.a) != 0 { return area(m, a, b, first.a) }
  if area(m, a, b, first.b) != 0 { return area(m, a, b, first.b) }
  area(m, a, b, first.c)
}

proof fn first_portal_is_around(m: Point3, first: Portal) {
  require is_threaded(m, first.a, first.b, first.c)
  claim nudged(m, first.a, first.b, first) > 0, nudged(m, first.b, first.c, first) > 0
  claim nudged(m, first.c, first.a, first) > 0
}

// Any point cuts a triangle into three whose areas add up to its own, so that area isn't zero.
proof fn around_is_threaded(m: Point3, a: Point3, b: Point3, c: Point3, first: Portal) {
  require nudged(m, a, b, first) > 0, nudged(m, b, c, first) > 0, nudged(m, c, a, first) > 0
  claim is_threaded(m, a, b, c)
}
