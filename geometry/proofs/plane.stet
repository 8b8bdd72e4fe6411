// Facts of plane geometry, which say nothing about any algorithm.

import ../points { Point2, Safe2 }
import ../terms2 {
  Direction2, along, area, encloses, following, is_beyond, is_convex, is_hull_of, is_needed,
  is_outline, leads, preceding, side_of, straddles, surrounds, zero,
}

pub proof fn area_turns(a: Point2, b: Point2, c: Point2) {
  claim area(a, b, c) == area(b, c, a), area(a, b, c) == area(c, a, b)
  claim area(b, a, c) == -area(a, b, c),
    area(a, c, b) == -area(a, b, c),
    area(c, b, a) == -area(a, b, c)
  claim if a == b or b == c or a == c { area(a, b, c) == 0 }
}

// The direction that points to the right of an edge.
pub spec fn outward(start: Point2, end: Point2) -> Direction2 {
  Direction2 { x: end.y - start.y, y: start.x - end.x }
}

pub proof fn along_outward(start: Point2, end: Point2, point: Point2) {
  claim along(outward(start, end), point)
    == along(outward(start, end), start) - area(start, end, point)
}

// A point is the mean of any three others, weighted by the triangles that it makes with them.
proof fn balance(d: Direction2, v: Point2, a: Point2, b: Point2, c: Point2) {
  claim area(v, b, c) * (along(d, v) - along(d, a))
      + area(v, c, a) * (along(d, v) - along(d, b))
      + area(v, a, b) * (along(d, v) - along(d, c))
    == 0
}

// A point of a triangle can't be ahead of one vertex that it depends on and level with the others.
pub proof fn within_triangle(d: Direction2, v: Point2, a: Point2, b: Point2, c: Point2) {
  require area(v, a, b) > 0, area(v, b, c) >= 0, area(v, c, a) >= 0
  claim along(d, a) > along(d, v) or along(d, b) > along(d, v) or along(d, c) >= along(d, v)

  balance(d, v, a, b, c)
}

pub proof fn needed_is_not_surrounded(
  points: [Point2],
  v: Point2,
  a: Point2,
  b: Point2,
  c: Point2,
) {
  require is_needed(points, v), points.has(a), points.has(b), points.has(c), c != v
  claim not (area(v, a, b) > 0 and area(v, b, c) >= 0 and area(v, c, a) >= 0)

  if area(v, a, b) > 0 and area(v, b, c) >= 0 and area(v, c, a) >= 0 {
    prove every d: Direction2 { not leads(points, d, v) } by { within_triangle(d, v, a, b, c) }
  }
}

proof fn product_sign(a: Int, b: Int) {
  claim (a * b > 0) == (a > 0 and b > 0 or a < 0 and b < 0)
  claim (a * b == 0) == (a == 0 or b == 0)
}

// Along a line, every direction either keeps the order of points, reverses it or ties them all.
pub proof fn within_segment(d: Direction2, a: Point2, p: Point2, b: Point2) {
  require area(a, b, p) == 0, a < p < b
  claim (along(d, a) < along(d, p)) == (along(d, p) < along(d, b))
  claim (along(d, a) > along(d, p)) == (along(d, p) > along(d, b))

  first = along(d, p) - along(d, a)
  second = along(d, b) - along(d, p)
  prove first * (b.x - p.x) - second * (p.x - a.x) == d.y * area(a, b, p)
  product_sign(p.x - a.x, b.y - p.y)
}

proof fn needed_is_not_between(points: [Point2], a: Point2, v: Point2, b: Point2) {
  require is_needed(points, v), points.has(a), points.has(b), area(a, b, v) == 0
  claim not (a < v < b)

  if a < v < b {
    prove every d: Direction2 { not leads(points, d, v) } by { within_segment(d, a, v, b) }
  }
}

pub proof fn needed_are_not_in_line(points: [Point2], a: Point2, b: Point2, c: Point2) {
  require points.has(a), points.has(b), points.has(c), a != b, b != c, a != c
  require is_needed(points, a), is_needed(points, b), is_needed(points, c)
  claim area(a, b, c) != 0

  if area(a, b, c) == 0 {
    needed_is_not_between(points, a, b, c)
    needed_is_not_between(points, c, b, a)
    needed_is_not_between(points, b, a, c)
    needed_is_not_between(points, c, a, b)
    needed_is_not_between(points, a, c, b)
    needed_is_not_between(points, b, c, a)
  }
}

// Within the coordinate limit, going along this is the same as going up the order of points.
spec fn ascending() -> Direction2 { Direction2 { x: 1 << 32, y: 1 } }

pub proof fn greatest_is_needed(points: [Safe2], v: Safe2) {
  require every point in points { point <= v }
  claim is_needed(points, v)

  prove leads(points, ascending(), v)
}

// Tilting the direction very slightly breaks the tie, and changes nothing else.
pub proof fn least_of_farthest_is_needed(points: [Safe2], d: Direction2, v: Safe2) {
  require every point in points {
    along(d, point) < along(d, v) or (along(d, point) == along(d, v) and v <= point)
  }

  claim is_needed(points, v)

  tilted = Direction2 { x: d.x * (1 << 66) - ascending().x, y: d.y * (1 << 66) - ascending().y }
  prove every point in points { point == v or along(tilted, point) < along(tilted, v) }
}

// Whether no point is to the right of any edge.
pub spec fn is_fenced(corners: [Point2], point: Point2) -> Bool {
  every edge in 0..corners.size { side_of(corners, edge, point) >= 0 }
}

spec fn find_best(corners: [Point2], d: Direction2) -> Int {
  require corners.size > 0
  claim 0 <= result < corners.size
  claim every at in 0..corners.size { along(d, corners[at]) <= along(d, corners[result]) }

  last = corners.size - 1
  if last == 0 { return 0 }
  best = find_best(corners[..last], d)
  if along(d, corners[last]) > along(d, corners[best]) { last } else { best }
}

proof fn within_angle(d: Direction2, a: Point2, v: Point2, b: Point2, p: Point2) {
  require area(a, v, b) > 0, area(a, v, p) >= 0, area(v, b, p) >= 0
  require along(d, a) <= along(d, v), along(d, b) <= along(d, v)
  claim along(d, p) <= along(d, v)

  balance(d, v, a, b, p)
  area_turns(a, v, b)
  area_turns(a, v, p)
}

pub proof fn fenced_is_enclosed(corners: [Point2], point: Point2) {
  require is_convex(corners), corners.size >= 3, is_fenced(corners, point)
  claim encloses(corners, point)

  prove every d: Direction2 { not is_beyond(corners, d, point) } by {
    best = find_best(corners, d)
    before = preceding(best, corners.size)
    next = following(best, corners.size)
    within_angle(d, corners[before], corners[best], corners[next], point)
  }
}

pub proof fn segment_encloses(corners: [Point2], a: Point2, p: Point2, b: Point2) {
  require corners.has(a), corners.has(b), area(a, b, p) == 0, a <= p <= b
  claim encloses(corners, p)

  prove every d: Direction2 { not is_beyond(corners, d, p) } by {
    if a < p < b { within_segment(d, a, p, b) }
  }
}

// A needed point can't be left out of corners that hold it.
pub proof fn is_hull_if_it_encloses(corners: [Point2], points: [Point2]) {
  require every point in points { encloses(corners, point) }
  require every corner in corners { points.has(corner) and is_needed(points, corner) }
  claim is_hull_of(corners, points)
}

pub proof fn outside_an_edge(corners: [Point2], edge: Int, point: Point2) {
  require is_convex(corners), 0 <= edge < corners.size, side_of(corners, edge, point) < 0
  claim not encloses(corners, point)

  (start, end) = (corners[edge], corners[following(edge, corners.size)])
  along_outward(start, end, point)
}

pub proof fn enclosed_is_in_range(corners: [Safe2], point: Point2) {
  require not point.is_in_range()
  claim not encloses(corners, point)

  prove is_beyond(corners, Direction2 { x: 1, y: 0 }, point)
    or is_beyond(corners, Direction2 { x: -1, y: 0 }, point)
    or is_beyond(corners, Direction2 { x: 0, y: 1 }, point)
    or is_beyond(corners, Direction2 { x: 0, y: -1 }, point)
}

pub proof fn surrounded_is_enclosed(corners: [Point2], point: Point2) {
  require is_outline(corners)
  claim encloses(corners, point) or not surrounds(corners, point)

  if surrounds(corners, point) { fenced_is_enclosed(corners, point) }
}

// What nothing, a point and a segment hold.
pub proof fn enclosed_by_few(corners: [Safe2], point: Safe2) {
  require is_outline(corners), corners.size <= 2
  claim encloses(corners, point)
    == (corners.size > 0
      and corners[0] <= point <= corners[corners.size - 1]
      and area(corners[0], corners[corners.size - 1], point) == 0)

  if corners.size == 0 { return }

  (start, end) = (corners[0], corners[corners.size - 1])
  if point > end {
    prove is_beyond(corners, ascending(), point)
  } else if point < start {
    prove is_beyond(corners, Direction2 { x: -ascending().x, y: -ascending().y }, point)
  } else if area(start, end, point) < 0 {
    outside_an_edge(corners, 0, point)
  } else if area(start, end, point) > 0 {
    outside_an_edge(corners, 1, point)
  } else {
    segment_encloses(corners, start, point, end)
  }
}

// A point of the triangle that an edge makes with the first corner is within every edge.
pub proof fn within_wedge(corners: [Point2], wedge: Int, point: Point2) {
  require is_outline(corners), 1 <= wedge < corners.size - 1
  require area(corners[0], corners[wedge], point) >= 0,
    area(corners[wedge + 1], corners[0], point) >= 0
  require side_of(corners, wedge, point) >= 0
  claim is_fenced(corners, point)
  claim side_of(corners, wedge, point) == 0
    or every edge in 1..corners.size - 1 { side_of(corners, edge, point) > 0 }

  prove every edge in 0..corners.size {
    side_of(corners, edge, point) > 0
      or (side_of(corners, edge, point) == 0
        and (edge == 0 or edge == corners.size - 1 or side_of(corners, wedge, point) == 0))
  } by {
    (start, end) = (corners[edge], corners[following(edge, corners.size)])
    prove side_of(corners, edge, corners[0]) >= 0,
      side_of(corners, edge, corners[wedge]) >= 0,
      side_of(corners, edge, corners[wedge + 1]) >= 0
    triangle_within_edge(start, end, corners[wedge], corners[wedge + 1], corners[0], point)
  }
}

proof fn triangle_within_edge(
  start: Point2,
  end: Point2,
  a: Point2,
  b: Point2,
  c: Point2,
  p: Point2,
) {
  require area(a, b, c) > 0, area(a, b, p) >= 0, area(b, c, p) >= 0, area(c, a, p) >= 0
  require area(start, end, a) >= 0, area(start, end, b) >= 0, area(start, end, c) >= 0
  claim area(start, end, p) >= 0
  claim if area(a, b, p) > 0 and area(start, end, c) > 0 { area(start, end, p) > 0 }

  prove area(a, b, c) * area(start, end, p)
    == area(b, c, p) * area(start, end, a)
      + area(c, a, p) * area(start, end, b)
      + area(a, b, p) * area(start, end, c)
}

proof fn square_is_positive(n: Int) { claim n * n >= 0, n == 0 or n * n > 0 }

// A corner that leads the others leads all that they hold. If a point were level with it, tilting
// the direction toward that point would put it beyond them.
proof fn leads_the_enclosed(corners: [Safe2], d: Direction2, v: Safe2, p: Safe2) {
  require every corner in corners { corner == v or along(d, corner) < along(d, v) }
  require encloses(corners, p), p != v
  claim along(d, p) < along(d, v)

  toward = Direction2 { x: p.x - v.x, y: p.y - v.y }
  tilted = Direction2 { x: d.x * (1 << 66) + toward.x, y: d.y * (1 << 66) + toward.y }
  square_is_positive(toward.x)
  square_is_positive(toward.y)
  prove along(tilted, p) == along(d, p) * (1 << 66) + along(toward, p)
  if along(d, p) >= along(d, v) {
    prove every corner in corners { along(tilted, corner) < along(tilted, p) } by {
      prove along(tilted, corner) == along(d, corner) * (1 << 66) + along(toward, corner)
      prove along(toward, corner) < 1 << 63, along(toward, p) > -(1 << 63)
    }
  }
}

// The hull of some of the points is the hull of them all, if those hold the rest.
pub proof fn hull_of_fewer(corners: [Point2], fewer: [Point2], points: [Point2]) {
  require every point in points { point.is_in_range() }
  require is_hull_of(corners, fewer)
  require every point in fewer { points.has(point) }
  require every point in points { encloses(fewer, point) }
  claim is_hull_of(corners, points)

  prove every corner in corners { is_needed(points, corner) } by {
    prove every d: Direction2 { not leads(fewer, d, corner) } by {
      prove every point in points { point == corner or along(d, point) < along(d, corner) } by {
        leads_the_enclosed(fewer, d, corner, point)
      }
    }
  }
}

// From a corner that two outlines share, only one of the same corners can come next.
proof fn outlines_agree_up_to(a: [Point2], b: [Point2], at: Int) {
  require is_outline(a), is_outline(b), 0 <= at < a.size
  require every corner in a { b.has(corner) }, every corner in b { a.has(corner) }
  claim at < b.size and a[at] == b[at]
  decreases at

  if at > 0 {
    outlines_agree_up_to(a, b, at - 1)
    next = b[following(at - 1, b.size)]
    area_turns(a[at - 1], a[at], next)
  }
}

// The same points, in any order and however often repeated, have only one outline.
pub proof fn outline_is_unique(a: [Point2], b: [Point2], points: [Point2], others: [Point2]) {
  require is_outline(a), is_outline(b), is_hull_of(a, points), is_hull_of(b, others)
  require every point in points { others.has(point) }, every point in others { points.has(point) }
  claim a == b

  prove every corner in a { b.has(corner) } by { still_needed(points, others, corner) }
  prove every corner in b { a.has(corner) } by { still_needed(others, points, corner) }
  prove every at in 0..a.size { at < b.size and a[at] == b[at] } by {
    outlines_agree_up_to(a, b, at)
  }
}

proof fn still_needed(points: [Point2], fewer: [Point2], v: Point2) {
  require is_needed(points, v), every point in fewer { points.has(point) }
  claim is_needed(fewer, v)
}

pub proof fn fewer_enclose_less(points: [Point2], fewer: [Point2], point: Point2) {
  require encloses(fewer, point), every each in fewer { points.has(each) }
  claim encloses(points, point)
}

proof fn opposite_angle(d: Direction2, a: Point2, v: Point2, b: Point2, p: Point2) {
  require area(a, v, b) > 0, area(a, v, p) <= 0, area(v, b, p) <= 0
  require along(d, a) <= along(d, v), along(d, b) <= along(d, v)
  claim along(d, p) >= along(d, v)

  balance(d, v, a, b, p)
  area_turns(a, v, b)
  area_turns(a, v, p)
}

// A point that's to the right of an edge is to the left of one at the corner farthest from that
// edge.
proof fn outside_straddles(corners: [Point2], edge: Int, point: Point2) {
  require is_convex(corners),
    corners.size >= 3,
    0 <= edge < corners.size,
    side_of(corners, edge, point) < 0
  claim straddles(corners, point)

  (start, end) = (corners[edge], corners[following(edge, corners.size)])
  inward = outward(end, start)
  best = find_best(corners, inward)
  before = preceding(best, corners.size)
  next = following(best, corners.size)
  along_outward(end, start, point)
  if side_of(corners, before, point) <= 0 and side_of(corners, best, point) <= 0 {
    opposite_angle(inward, corners[before], corners[best], corners[next], point)
  }
}

pub proof fn enclosed_unless_it_straddles(corners: [Point2], point: Point2) {
  require is_convex(corners), corners.size >= 3
  claim encloses(corners, point) == not straddles(corners, point)

  if is_fenced(corners, point) { fenced_is_enclosed(corners, point) }
  prove every edge in 0..corners.size {
    side_of(corners, edge, point) >= 0
      or (straddles(corners, point) and not encloses(corners, point))
  } by {
    outside_straddles(corners, edge, point)
    outside_an_edge(corners, edge, point)
  }
}

pub proof fn rotation_is_convex(turned: [Point2], ring: [Point2], start: Int) {
  require is_convex(ring), 0 <= start < ring.size, turned == ring[start..] + ring[..start]
  claim is_convex(turned)

  size = ring.size
  prove every edge in 0..size {
    every at in 0..size {
      at == edge or at == following(edge, size) or side_of(turned, edge, turned[at]) > 0
    }
  }
}

// Whether some corner is strictly farther than the point, in every direction.
pub spec fn is_deep_in(corners: [Point2], point: Point2) -> Bool {
  every d: Direction2 { d == zero() or along(d, point) < terms2.extent(corners, d) }
}

proof fn inside_angle(d: Direction2, a: Point2, v: Point2, b: Point2, p: Point2) {
  require area(a, v, b) > 0, area(a, v, p) > 0, area(v, b, p) > 0
  require along(d, a) <= along(d, v), along(d, b) <= along(d, v), d != zero()
  claim along(d, p) < along(d, v)

  balance(d, v, a, b, p)
  area_turns(a, v, p)
  (from_a, from_b) = (along(d, v) - along(d, a), along(d, v) - along(d, b))
  prove d.x * area(a, v, b) == from_a * (b.y - v.y) + from_b * (v.y - a.y)
  prove d.y * area(a, v, b) == from_a * (v.x - b.x) + from_b * (a.x - v.x)
  prove from_a > 0 or from_b > 0
}

proof fn not_deep_beyond_edge(corners: [Point2], edge: Int, point: Point2) {
  require is_outline(corners), corners.size >= 2, 0 <= edge < corners.size
  require side_of(corners, edge, point) <= 0
  claim not is_deep_in(corners, point)

  (start, end) = (corners[edge], corners[following(edge, corners.size)])
  along_outward(start, end, point)
}

pub proof fn surrounded_is_deep(corners: [Point2], point: Point2) {
  require is_outline(corners), corners.size > 0
  claim surrounds(corners, point) == is_deep_in(corners, point)

  if surrounds(corners, point) {
    prove every d: Direction2 { d == zero() or along(d, point) < terms2.extent(corners, d) } by {
      best = find_best(corners, d)
      before = preceding(best, corners.size)
      next = following(best, corners.size)
      if d != zero() {
        inside_angle(d, corners[before], corners[best], corners[next], point)
      }
    }
  } else if corners.size == 1 {
    d = Direction2 { x: if point.x < corners[0].x { -1 } else { 1 }, y: 0 }
    prove terms2.extent(corners, d) <= along(d, point)
  } else if corners.size == 2 {
    area_turns(corners[0], corners[1], point)
    not_deep_beyond_edge(corners, if side_of(corners, 0, point) <= 0 { 0 } else { 1 }, point)
  } else {
    prove every edge in 0..corners.size {
      if side_of(corners, edge, point) <= 0 { not is_deep_in(corners, point) }
    } by {
      not_deep_beyond_edge(corners, edge, point)
    }
  }
}
