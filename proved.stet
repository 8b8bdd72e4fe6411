// Rules that relate several calls, and calls that have the generic ones proved for real tags.

import ./convex { Hull2, Hull3, Point2, Point3, Tagged, points_of }
import ./geometry/proofs/laws
import ./geometry/proofs/plane
import ./geometry/proofs/space
import ./geometry/scene2 { Scene2 }
import ./geometry/scene3 { Scene3 }
import ./geometry/terms2 { Direction2, encloses, is_beyond }
import ./geometry/terms3 { is_flat }
import ./geometry/times { Time }

// Neither the order of the points nor repeating them changes the hull.
pub proof fn order_is_ignored2(points: [Point2], others: [Point2]) {
  require every point in points { others.has(point) }, every point in others { points.has(point) }
  claim if convex.hull2(points) returns a and convex.hull2(others) returns b {
    a.corners == b.corners
  }

  if convex.hull2(points) returns a and convex.hull2(others) returns b {
    plane.outline_is_unique(points_of(a.corners), points_of(b.corners), points, others)
  }
}

pub proof fn merging_is_the_hull_of_both2(first: [Point2], second: [Point2]) {
  require first.size + second.size <= Size.max_items()
  claim if convex.hull2(first) returns a
      and convex.hull2(second) returns b
      and a.merge(b) returns merged
      and convex.hull2(first + second) returns whole {
    merged.corners == whole.corners
  }

  if convex.hull2(first) returns a
      and convex.hull2(second) returns b
      and a.merge(b) returns merged
      and convex.hull2(first + second) returns whole {
    both = points_of(a.corners + b.corners)
    prove both == points_of(a.corners) + points_of(b.corners)
    prove every point in first { encloses(both, point) } by {
      plane.fewer_enclose_less(both, points_of(a.corners), point)
    }

    prove every point in second { encloses(both, point) } by {
      plane.fewer_enclose_less(both, points_of(b.corners), point)
    }

    plane.hull_of_fewer(points_of(merged.corners), both, first + second)
    plane.outline_is_unique(
      points_of(merged.corners),
      points_of(whole.corners),
      first + second,
      first + second,
    )
  }
}

pub proof fn no_input_is_farther2(points: [Point2], direction: Point2, point: Point2) {
  require points.has(point)
  claim if convex.hull2(points) returns hull {
    hull.farthest(direction) is some(best)
      and direction.x * (best.point.x - point.x) + direction.y * (best.point.y - point.y) >= 0
  }

  if convex.hull2(points) returns hull {
    prove not is_beyond(
      points_of(hull.corners),
      Direction2 { x: direction.x, y: direction.y },
      point,
    )
  }
}

// In space, the same rules are proved of points that share a plane. For solids they're only tested.
pub proof fn order_is_ignored3(points: [Point3], others: [Point3]) {
  require is_flat(points)
  require every point in points { others.has(point) }, every point in others { points.has(point) }
  claim if convex.hull3(points) returns a and convex.hull3(others) returns b {
    a.corners == b.corners
  }

  space.fewer_are_flat(points, others)
  if convex.hull3(points) returns a and convex.hull3(others) returns b {
    space.corners_are_unique(points_of(a.corners), points_of(b.corners), points, others)
  }
}

pub proof fn merging_is_the_hull_of_both3(first: [Point3], second: [Point3]) {
  require first.size + second.size <= Size.max_items(), is_flat(first + second)
  claim if convex.hull3(first) returns a
      and convex.hull3(second) returns b
      and a.merge(b) returns merged
      and convex.hull3(first + second) returns whole {
    merged.corners == whole.corners
  }

  all = first + second
  space.fewer_are_flat(all, first)
  space.fewer_are_flat(all, second)
  if convex.hull3(first) returns a
      and convex.hull3(second) returns b
      and a.merge(b) returns merged
      and convex.hull3(all) returns whole {
    both = points_of(a.corners + b.corners)
    prove both == points_of(a.corners) + points_of(b.corners)
    prove every point in first { terms3.encloses(both, point) } by {
      space.fewer_enclose_less(both, points_of(a.corners), point)
    }

    prove every point in second { terms3.encloses(both, point) } by {
      space.fewer_enclose_less(both, points_of(b.corners), point)
    }

    space.fewer_are_flat(all, both)
    space.hull_of_fewer(points_of(merged.corners), both, all)
    space.corners_are_unique(points_of(merged.corners), points_of(whole.corners), all, all)
  }
}

pub proof fn no_input_is_farther3(points: [Point3], direction: Point3, point: Point3) {
  require is_flat(points), points.has(point)
  claim if convex.hull3(points) returns hull {
    hull.farthest(direction) is some(best)
      and direction.x * (best.point.x - point.x)
          + direction.y * (best.point.y - point.y)
          + direction.z * (best.point.z - point.z)
        >= 0
  }

  if convex.hull3(points) returns hull {
    prove not terms3.is_beyond(points_of(hull.corners), terms3.direction_of(direction), point)
  }
}

// A hull is apart from, touches or overlaps one point as that point is outside, on or inside it.
pub proof fn a_point_meets_as_it_is_located2(
  hull: Hull2,
  dot: Hull2,
  offset: Point2,
  point: Point2,
) {
  require dot.corners.size == 1
  require point.x == dot.corners[0].point.x + offset.x, point.y == dot.corners[0].point.y + offset.y
  claim if hull.contact(dot, offset) returns contact {
    (contact is :apart(_)) == (hull.locate(point) == :outside)
      and (contact is :overlapping) == (hull.locate(point) == :inside)
  }

  laws.meets_one_point2(
    Scene2.still(points_of(hull.corners), points_of(dot.corners), offset),
    point,
  )
}

// Of a solid, this says that a point is apart just when it's outside the hull of the corners. That
// the solid's faces agree is only tested.
pub proof fn a_point_meets_as_it_is_located3(
  hull: Hull3,
  dot: Hull3,
  offset: Point3,
  point: Point3,
) {
  require dot.corners.size == 1, point.x == dot.corners[0].point.x + offset.x
  require point.y == dot.corners[0].point.y + offset.y, point.z == dot.corners[0].point.z + offset.z
  claim if hull.contact(dot, offset) returns contact {
    (contact is :apart(_)) == not terms3.encloses(points_of(hull.corners), point)
      and if hull.shape() != :solid {
        (contact is :apart(_)) == (hull.locate(point) == :outside)
          and (contact is :touching(_)) == (hull.locate(point) == :on)
      }
  }

  laws.meets_one_point3(
    Scene3.still(points_of(hull.corners), points_of(dot.corners), offset),
    point,
  )
}

// If a game would see a collision by stopping anywhere on a move, then sweep sees it too.
pub proof fn no_stop_is_skipped2(
  a: Hull2,
  b: Hull2,
  offset: Point2,
  move: Point2,
  time: Time,
  stop: Point2,
) {
  require time.is_on_move()
  require time.denominator * (stop.x - offset.x) == time.numerator * move.x
  require time.denominator * (stop.y - offset.y) == time.numerator * move.y
  claim if a.contact(b, stop) returns contact and a.sweep(b, offset, move) returns encounter {
    contact is :apart(_)
      or (encounter is some(found) and (found.overlaps or contact is :touching(_)))
  }

  scene = Scene2 { first: points_of(a.corners), second: points_of(b.corners), offset, move }
  laws.stopping_changes_nothing2(scene, time, stop)
}

pub proof fn no_stop_is_skipped3(
  a: Hull3,
  b: Hull3,
  offset: Point3,
  move: Point3,
  time: Time,
  stop: Point3,
) {
  require time.is_on_move()
  require time.denominator * (stop.x - offset.x) == time.numerator * move.x
  require time.denominator * (stop.y - offset.y) == time.numerator * move.y
  require time.denominator * (stop.z - offset.z) == time.numerator * move.z
  claim if a.contact(b, stop) returns contact and a.sweep(b, offset, move) returns encounter {
    contact is :apart(_)
      or (encounter is some(found) and (found.overlaps or contact is :touching(_)))
  }

  scene = Scene3 { first: points_of(a.corners), second: points_of(b.corners), offset, move }
  laws.stopping_changes_nothing3(scene, time, stop)
}

// If a game would see a collision by asking on some tick, then it's given that tick or an earlier
// one. So the hulls are apart on every tick before the one that it's given.
pub proof fn no_tick_is_skipped2(
  a: Hull2,
  b: Hull2,
  offset: Point2,
  velocity: Point2,
  count: Int,
  tick: Int,
  stop: Point2,
) {
  require 0 <= tick <= count
  require stop.x == offset.x + tick * velocity.x, stop.y == offset.y + tick * velocity.y
  claim if a.contact(b, stop) returns contact
      and a.first_tick(b, offset, velocity, count) returns answer {
    contact is :apart(_) or (answer is some(given) and given <= tick)
  }

  scene = Scene2 {
    first: points_of(a.corners),
    second: points_of(b.corners),
    offset,
    move: velocity,
  }

  laws.stopping_changes_nothing2(scene, Time.at(tick), stop)
}

pub proof fn no_tick_is_skipped3(
  a: Hull3,
  b: Hull3,
  offset: Point3,
  velocity: Point3,
  count: Int,
  tick: Int,
  stop: Point3,
) {
  require 0 <= tick <= count
  require stop.x == offset.x + tick * velocity.x,
    stop.y == offset.y + tick * velocity.y,
    stop.z == offset.z + tick * velocity.z
  claim if a.contact(b, stop) returns contact
      and a.first_tick(b, offset, velocity, count) returns answer {
    contact is :apart(_) or (answer is some(given) and given <= tick)
  }

  scene = Scene3 {
    first: points_of(a.corners),
    second: points_of(b.corners),
    offset,
    move: velocity,
  }

  laws.stopping_changes_nothing3(scene, Time.at(tick), stop)
}

// Cutting a move into ticks hides no collision, however few they are, and makes none up.
pub proof fn ticks_see_what_sweep_does2(
  a: Hull2,
  b: Hull2,
  offset: Point2,
  velocity: Point2,
  count: Int,
  move: Point2,
) {
  require move.x == velocity.x * count, move.y == velocity.y * count
  claim if a.sweep(b, offset, move) returns encounter
      and a.first_tick(b, offset, velocity, count) returns answer {
    (answer is none) == (encounter is none)
  }
}

pub proof fn ticks_see_what_sweep_does3(
  a: Hull3,
  b: Hull3,
  offset: Point3,
  velocity: Point3,
  count: Int,
  move: Point3,
) {
  require move.x == velocity.x * count, move.y == velocity.y * count, move.z == velocity.z * count
  claim if a.sweep(b, offset, move) returns encounter
      and a.first_tick(b, offset, velocity, count) returns answer {
    (answer is none) == (encounter is none)
  }
}

// A generic function is proved only for the types that the package gives it, and "a corner keeps
// its own tag" says nothing when every tag is (). These calls have it proved for real tags too.

pub fn numbered_hull2(items: [Tagged<Point2, Int>]) -> Hull2<Int> { convex.tagged_hull2(items) }

pub fn numbered_hull3(items: [Tagged<Point3, Int>]) -> Hull3<Int> { convex.tagged_hull3(items) }

pub fn merged2(a: Hull2<Int>, b: Hull2<Int>) -> Hull2<Int> { a.merge(b) }

pub fn merged3(a: Hull3<Int>, b: Hull3<Int>) -> Hull3<Int> { a.merge(b) }
