// Why what's true of a difference is true of its two hulls, in space and in the plane.

import ../collision2 { lifted }
import ../difference { Difference, origin }
import ../points { Point2, Point3 }
import ../scene2 { Scene2 }
import ../scene3 { Scene3 }
import ../terms2 { Direction2 }
import ../terms3 { Direction3, along, extent, gap, opposite, zero }
import ../times { Time }
import ./meeting { keeps_sign }

spec fn scaled(factor: Int, d: Direction3) -> Direction3 {
  Direction3 { x: factor * d.x, y: factor * d.y, z: factor * d.z }
}

// A whole number of any size. An `any` over an Int would stop at 64 bits, and the common factor of
// a normal's parts may need more.
spec data Factor { value: Int }

// Whether one direction is a positive whole number of times the other.
pub spec fn is_multiple(long: Direction3, short: Direction3) -> Bool {
  opaque
  any factor: Factor { factor.value > 0 and long == scaled(factor.value, short) }
}

pub proof fn dividing_shortens(d: Direction3, factor: Int, short: Direction3) {
  require factor > 0, d == scaled(factor, short)
  claim is_multiple(d, short)
}

proof fn along_scales(factor: Int, d: Direction3, point: Point3) {
  claim along(scaled(factor, d), point) == factor * along(d, point)
}

proof fn extent_scales(points: [Point3], factor: Int, d: Direction3) {
  require points.size > 0, factor > 0
  claim extent(points, scaled(factor, d)) == factor * extent(points, d)

  prove every point in points {
    along(scaled(factor, d), point) <= factor * extent(points, d)
      and (along(d, point) != extent(points, d)
        or along(scaled(factor, d), point) == factor * extent(points, d))
  }
}

// Whether two numbers are both positive, both negative or both zero.
spec fn agree(a: Int, b: Int) -> Bool { (a > 0) == (b > 0) and (a < 0) == (b < 0) }

// A direction's length doesn't change what it shows.
proof fn length_is_ignored(scene: Scene3, time: Time, long: Direction3, short: Direction3) {
  require not scene.is_empty(), is_multiple(long, short)
  claim agree(scene.gap_at(time, long), scene.gap_at(time, short))
  claim agree(along(long, scene.move), along(short, scene.move))

  prove every factor: Factor {
    if factor.value > 0 and long == scaled(factor.value, short) {
      agree(scene.gap_at(time, long), scene.gap_at(time, short))
        and agree(along(long, scene.move), along(short, scene.move))
    }
  } by {
    k = factor.value
    extent_scales(scene.first, k, short)
    extent_scales(scene.second, k, opposite(short))
    prove opposite(long) == scaled(k, opposite(short))
    along_scales(k, short, scene.offset)
    along_scales(k, short, scene.move)
    prove gap(scene.first, scene.second, scene.offset, long)
      == k * gap(scene.first, scene.second, scene.offset, short)
    prove scene.gap_at(time, long) == k * scene.gap_at(time, short)
  }
}

// The hulls that a difference is made of, without its padding.
spec fn scene_of(difference: Difference, move: Point3) -> Scene3 {
  Scene3 { first: difference.first, second: difference.second, offset: difference.offset, move }
}

pub proof fn space_agrees(difference: Difference, move: Point3) {
  spec scene = scene_of(difference, move)

  require difference.padding == origin

  claim every time: Time {
    scene.meets_at(time) == difference.holds(move, time)
      and scene.overlaps_at(time) == difference.surrounds(move, time)
  }

  prove every d: Direction3 {
    difference.bound(d) == -gap(scene.first, scene.second, scene.offset, d)
  }
}

// A normal that shows something isn't zero, and shows as much in lowest terms.
pub proof fn space_keeps_directions(difference: Difference, move: Point3, time: Time) {
  spec scene = scene_of(difference, move)

  require difference.padding == origin

  claim difference.bound(zero()) == 0
  claim every normal: Direction3 {
    every short: Direction3 {
      if is_multiple(normal, short) {
        agree(difference.gap_at(move, time, normal), scene.gap_at(time, short))
          and agree(along(normal, move), along(short, move))
      }
    }
  } by {
    length_is_ignored(scene, time, normal, short)
  }
}

pub spec fn are_lifted(high: [Point3], low: [Point2]) -> Bool {
  high.size == low.size and every at in 0..low.size { high[at] == lifted(low[at]) }
}

// Whether a difference is that of a scene in the plane, padded into a prism.
pub spec fn is_prism_of(difference: Difference, scene: Scene2) -> Bool {
  are_lifted(difference.first, scene.first)
    and are_lifted(difference.second, scene.second)
    and difference.offset == lifted(scene.offset)
    and difference.padding == Point3 { x: 0, y: 0, z: 1 }
}

spec fn lowered(d: Direction3) -> Direction2 { Direction2 { x: d.x, y: d.y } }

pub spec fn upright(d: Direction3) -> Direction3 { Direction3 { x: d.x, y: d.y, z: 0 } }

proof fn extent_is_lowered(high: [Point3], low: [Point2], d: Direction3) {
  require are_lifted(high, low), low.size > 0
  claim extent(high, d) == terms2.extent(low, lowered(d))
}

// The prism's height only takes away from a gap.
proof fn gap_is_lowered(difference: Difference, scene: Scene2, time: Time, d: Direction3) {
  spec move = lifted(scene.move)

  require is_prism_of(difference, scene), time.denominator > 0

  claim scene_of(difference, move).gap_at(time, d) == scene.gap_at(time, lowered(d))
  claim difference.gap_at(move, time, d) <= scene.gap_at(time, lowered(d))
  claim (difference.gap_at(move, time, d) == scene.gap_at(time, lowered(d))) == (d.z == 0)
  claim if upright(d) == zero() { scene.gap_at(time, lowered(d)) == 0 }

  extent_is_lowered(difference.first, scene.first, d)
  extent_is_lowered(difference.second, scene.second, opposite(d))
  flat = terms2.gap(scene.first, scene.second, scene.offset, lowered(d))
  prove gap(difference.first, difference.second, difference.offset, d) == flat
  prove difference.bound(d) == max(d.z, -d.z) - flat
  prove along(d, move) == terms2.along(lowered(d), scene.move)
}

proof fn plane_agrees_at(difference: Difference, scene: Scene2, time: Time) {
  spec move = lifted(scene.move)

  require is_prism_of(difference, scene), time.denominator > 0

  claim scene.meets_at(time) == difference.holds(move, time)
  claim scene.overlaps_at(time) == difference.surrounds(move, time)

  prove every d: Direction3 {
    (not scene.meets_at(time) or difference.gap_at(move, time, d) <= 0)
      and (not scene.overlaps_at(time) or d == zero() or difference.gap_at(move, time, d) < 0)
  } by {
    gap_is_lowered(difference, scene, time, d)
  }

  prove every d: Direction2 {
    (not difference.holds(move, time) or scene.gap_at(time, d) <= 0)
      and (not difference.surrounds(move, time) or d == terms2.zero() or scene.gap_at(time, d) < 0)
  } by {
    level = Direction3 { x: d.x, y: d.y, z: 0 }
    gap_is_lowered(difference, scene, time, level)
  }
}

pub proof fn plane_agrees(difference: Difference, scene: Scene2) {
  require is_prism_of(difference, scene)
  claim every time: Time {
    if time.denominator > 0 {
      scene.meets_at(time) == difference.holds(lifted(scene.move), time)
        and scene.overlaps_at(time) == difference.surrounds(lifted(scene.move), time)
    }
  } by {
    plane_agrees_at(difference, scene, time)
  }
}

// A normal that shows something isn't straight up, and shows as much when its z is dropped.
pub proof fn plane_keeps_directions(difference: Difference, scene: Scene2, time: Time) {
  spec move = lifted(scene.move)

  require is_prism_of(difference, scene), time.denominator > 0

  claim every normal: Direction3 {
    if upright(normal) == zero() {
      difference.gap_at(move, time, normal) <= 0
        and (normal == zero() or difference.gap_at(move, time, normal) < 0)
    }
  } by {
    gap_is_lowered(difference, scene, time, normal)
  }

  claim every normal: Direction3 {
    every short: Direction3 {
      if is_multiple(upright(normal), short) {
        (difference.gap_at(move, time, normal) <= 0 or scene.gap_at(time, lowered(short)) > 0)
          and (difference.gap_at(move, time, normal) < 0 or scene.gap_at(time, lowered(short)) >= 0)
          and agree(along(normal, move), terms2.along(lowered(short), scene.move))
      }
    }
  } by {
    gap_is_lowered(difference, scene, time, upright(normal))
    length_is_ignored(scene_of(difference, move), time, upright(normal), short)
  }
}
