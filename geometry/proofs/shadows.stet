// Points that share a plane in space behave just as their shadows do, so what's proved of hulls in
// the plane carries over to flat ones.

import ../points { Point2, Point3 }
import ../terms2 { Direction2, area, following, is_convex, side_of, straddles }
import ../terms3 { Direction3, along, cross, direction_of, zero }
import ./plane
import ./space

// A way to look at the planes that have some normal, from one side or the other.
pub spec data View { normal: Direction3, is_mirrored: Bool }

pub spec fn front_view(normal: Point3) -> View {
  View { normal: direction_of(normal), is_mirrored: false }
}

pub spec fn mirror(point: Point2) -> Point2 { Point2 { x: point.y, y: point.x } }

pub spec fn View.show(self, point: Point3) -> Point2 {
  seen = if @normal.z != 0 {
    Point2 { x: point.x, y: point.y }
  } else if @normal.y != 0 {
    Point2 { x: point.x, y: point.z }
  } else {
    Point2 { x: point.y, y: point.z }
  }

  if @is_mirrored { mirror(seen) } else { seen }
}

pub spec fn View.show_all(self, points: [Point3]) -> [Point2] { points.map(point => @show(point)) }

// Whether the points are all in the plane that goes through this one.
pub spec fn View.is_level(self, points: [Point3], point: Point3) -> Bool {
  @normal != zero() and every other in points { along(@normal, other) == along(@normal, point) }
}

spec fn View.lift(self, direction: Direction2) -> Direction3 {
  (u, v) = if @is_mirrored { (direction.y, direction.x) } else { (direction.x, direction.y) }
  if @normal.z != 0 {
    Direction3 { x: u, y: v, z: 0 }
  } else if @normal.y != 0 {
    Direction3 { x: u, y: 0, z: v }
  } else {
    Direction3 { x: 0, y: u, z: v }
  }
}

proof fn lift_keeps_reach(view: View, direction: Direction2, point: Point3) {
  claim along(view.lift(direction), point) == terms2.along(direction, view.show(point))
}

// A vector's part along the axis that's dropped.
spec fn View.depth(self, d: Direction3) -> Int {
  if @normal.z != 0 { d.z } else if @normal.y != 0 { d.y } else { d.x }
}

// The direction in the shadow that's the same as this one, if this one has no depth.
spec fn View.lower(self, d: Direction3) -> Direction2 {
  (u, v) = if @normal.z != 0 {
    (d.x, d.y)
  } else if @normal.y != 0 {
    (d.x, d.z)
  } else {
    (d.y, d.z)
  }

  if @is_mirrored { Direction2 { x: v, y: u } } else { Direction2 { x: u, y: v } }
}

// A multiple of a direction, less a multiple of a normal.
spec fn less_normal(a: Int, d: Direction3, b: Int, n: Direction3) -> Direction3 {
  opaque
  Direction3 { x: a * d.x - b * n.x, y: a * d.y - b * n.y, z: a * d.z - b * n.z }
}

// Taking some of the normal from a direction keeps the order of a plane's points.
proof fn less_normal_keeps_order(
  a: Int,
  d: Direction3,
  b: Int,
  n: Direction3,
  p: Point3,
  q: Point3,
) {
  require a > 0, along(n, p) == along(n, q), along(d, p) < along(d, q)
  claim along(less_normal(a, d, b, n), p) < along(less_normal(a, d, b, n), q)

  // The normal's share is the same for both.
  prove along(less_normal(a, d, b, n), q) - along(less_normal(a, d, b, n), p)
    == a * (along(d, q) - along(d, p)) - b * (along(n, q) - along(n, p))
}

// Takes away enough of the normal to leave no depth.
spec fn View.without_depth(self, d: Direction3) -> Direction3 {
  scale = @depth(@normal)
  if scale > 0 {
    less_normal(scale, d, @depth(d), @normal)
  } else {
    less_normal(-scale, d, -@depth(d), @normal)
  }
}

spec fn View.flatten(self, d: Direction3) -> Direction2 { @lower(@without_depth(d)) }

proof fn flatten_keeps_order(view: View, d: Direction3, p: Point3, q: Point3) {
  require view.normal != zero(), along(view.normal, p) == along(view.normal, q)
  require along(d, p) < along(d, q)
  claim terms2.along(view.flatten(d), view.show(p)) < terms2.along(view.flatten(d), view.show(q))

  // Go from the direction to one with no depth, and from that to the shadow.
  scale = view.depth(view.normal)
  if scale > 0 {
    less_normal_keeps_order(scale, d, view.depth(d), view.normal, p, q)
  } else {
    less_normal_keeps_order(-scale, d, -view.depth(d), view.normal, p, q)
  }

  lifting_undoes_flattening(view, d)
  lift_keeps_reach(view, view.flatten(d), p)
  lift_keeps_reach(view, view.flatten(d), q)
}

proof fn lifting_undoes_flattening(view: View, d: Direction3) {
  claim view.lift(view.flatten(d)) == view.without_depth(d)
}

pub proof fn shadows_are_distinct(view: View, p: Point3, q: Point3) {
  require view.normal != zero(), along(view.normal, p) == along(view.normal, q)
  claim (view.show(p) == view.show(q)) == (p == q)
}

pub proof fn encloses_as_shadow(view: View, corners: [Point3], point: Point3) {
  require view.is_level(corners, point)
  claim terms3.encloses(corners, point) == terms2.encloses(view.show_all(corners), view.show(point))

  seen = view.show_all(corners)
  if terms3.encloses(corners, point) {
    prove every d: Direction2 { not terms2.is_beyond(seen, d, view.show(point)) } by {
      prove every at in 0..corners.size {
        along(view.lift(d), corners[at]) < along(view.lift(d), point)
      }
    }
  }

  if terms2.encloses(seen, view.show(point)) {
    prove every d: Direction3 { not terms3.is_beyond(corners, d, point) } by {
      prove every at in 0..seen.size {
        terms2.along(view.flatten(d), seen[at]) < terms2.along(view.flatten(d), view.show(point))
      } by {
        flatten_keeps_order(view, d, corners[at], point)
      }
    }
  }
}

proof fn needed_as_shadow(view: View, points: [Point3], point: Point3) {
  require view.is_level(points, point), terms2.is_needed(view.show_all(points), view.show(point))
  claim terms3.is_needed(points, point)

  seen = view.show_all(points)
  if not terms3.is_needed(points, point) {
    prove every d: Direction2 { not terms2.leads(seen, d, view.show(point)) } by {
      prove every at in 0..points.size {
        points[at] == point or along(view.lift(d), points[at]) < along(view.lift(d), point)
      } by {
        shadows_are_distinct(view, points[at], point)
      }
    }
  }
}

// The corners may be the ring's points in any order.
pub proof fn hull_as_shadow(view: View, corners: [Point3], ring: [Point3], points: [Point3]) {
  require points.size > 0, view.is_level(points, points[0])
  require terms2.is_hull_of(view.show_all(ring), view.show_all(points))
  require every point in ring { points.has(point) and corners.has(point) }
  require every corner in corners { ring.has(corner) }
  claim terms3.is_hull_of(corners, points)

  prove every at, point in points { terms3.encloses(corners, point) } by {
    prove view.show_all(points)[at] == view.show(point)
    encloses_as_shadow(view, ring, point)
  }

  prove every at, point in ring { terms3.is_needed(points, point) } by {
    prove view.show_all(ring)[at] == view.show(point)
    needed_as_shadow(view, points, point)
  }

  space.is_hull_if_it_encloses(corners, points)
}

pub spec fn View.other_side(self) -> View {
  View { normal: @normal, is_mirrored: not @is_mirrored }
}

proof fn mirror_flips_area(view: View, a: Point3, b: Point3, c: Point3) {
  other = view.other_side()
  claim area(other.show(a), other.show(b), other.show(c))
    == -area(view.show(a), view.show(b), view.show(c))
}

pub proof fn reversal_is_convex(view: View, ring: [Point3]) {
  require is_convex(view.show_all(ring))
  claim is_convex(view.other_side().show_all(ring.reversed()))

  (size, front, back) =
    (ring.size, view.show_all(ring), view.other_side().show_all(ring.reversed()))
  prove every edge in 0..size {
    every at in 0..size {
      at == edge or at == following(edge, size) or side_of(back, edge, back[at]) > 0
    }
  } by {
    (start, end, corner) = (size - 1 - following(edge, size), size - 1 - edge, size - 1 - at)
    prove following(start, size) == end, side_of(front, start, front[corner]) > 0
    prove back[edge] == mirror(front[end]),
      back[following(edge, size)] == mirror(front[start]),
      back[at] == mirror(front[corner])
    plane.area_turns(front[start], front[end], front[corner])
  }
}

// Whether a ring is flat and convex, going either way round as seen in a view.
pub spec fn View.sees_polygon(self, ring: [Point3]) -> Bool {
  opaque
  ring.size >= 3
    and @is_level(ring, ring[0])
    and (is_convex(@show_all(ring)) or is_convex(@other_side().show_all(ring)))
}

// A polygon's own normal gives the same view of it as any other.
pub proof fn own_normal_sees_polygon(view: View, ring: [Point3]) {
  require view.sees_polygon(ring), ring.size >= 3
  claim View {
    normal: cross(ring[0], ring[1], ring[2]),
    is_mirrored: view.is_mirrored,
  }.sees_polygon(ring)

  (a, b, c) = (ring[0], ring[1], ring[2])
  own = View { normal: cross(a, b, c), is_mirrored: view.is_mirrored }
  mirror_flips_area(view, a, b, c)
  prove side_of(view.show_all(ring), 0, view.show_all(ring)[2]) > 0
    or side_of(view.other_side().show_all(ring), 0, view.other_side().show_all(ring)[2]) > 0
  space.level_is_parallel(view.normal, a, b, c)
  parallel_have_same_zeros(view.normal, own.normal)
  prove every point in ring { along(own.normal, point) == along(own.normal, a) } by {
    space.parallel_are_level_together(view.normal, own.normal, point, a)
  }

  prove own.show_all(ring) == view.show_all(ring)
  prove own.other_side().show_all(ring) == view.other_side().show_all(ring)
}

proof fn parallel_have_same_zeros(m: Direction3, n: Direction3) {
  require space.are_parallel(m, n), m != zero(), n != zero()
  claim (m.z == 0) == (n.z == 0), (m.y == 0) == (n.y == 0)
}

pub proof fn enclosed_by_polygon(view: View, ring: [Point3], point: Point3) {
  require view.sees_polygon(ring), ring.size >= 3
  claim terms3.encloses(ring, point)
    == (along(view.normal, point) == along(view.normal, ring[0])
      and not straddles(view.show_all(ring), view.show(point)))

  (n, other) = (view.normal, view.other_side())
  if along(n, point) > along(n, ring[0]) {
    // A point that's off the plane is beyond the whole ring, along the normal or its opposite.
    prove terms3.is_beyond(ring, n, point)
  } else if along(n, point) < along(n, ring[0]) {
    prove terms3.is_beyond(ring, Direction3 { x: -n.x, y: -n.y, z: -n.z }, point)
  } else if is_convex(view.show_all(ring)) {
    encloses_as_shadow(view, ring, point)
    plane.enclosed_unless_it_straddles(view.show_all(ring), view.show(point))
  } else {
    encloses_as_shadow(other, ring, point)
    plane.enclosed_unless_it_straddles(other.show_all(ring), other.show(point))
    straddles_from_both_sides(view, ring, point)
  }
}

proof fn straddles_from_both_sides(view: View, ring: [Point3], point: Point3) {
  other = view.other_side()
  claim straddles(other.show_all(ring), other.show(point))
    == straddles(view.show_all(ring), view.show(point))

  prove every edge in 0..ring.size {
    side_of(other.show_all(ring), edge, other.show(point))
      == -side_of(view.show_all(ring), edge, view.show(point))
  }
}
