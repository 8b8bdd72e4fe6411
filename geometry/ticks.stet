// When two hulls meet on a move that's made in a whole number of equal ticks.

part proofs/ticks

import ./collision { Encounter }
import ./collision2
import ./collision3
import ./difference { Shift2, Shift3 }
import ./points { Point2, Point3, Safe2, Safe3 }
import ./scene2 { Scene2 }
import ./scene3 { Scene3 }
import ./terms2 { Direction2 }
import ./terms3 { Direction3 }
import ./times { Time }

// The velocity times the count, or none if a coordinate of that is beyond the limit.
pub fn whole_move2(velocity: Point2, count: Int) -> Shift2? {
  Shift2.of(Point2 { x: try velocity.x.checked_mul(count), y: try velocity.y.checked_mul(count) })
}

pub fn whole_move3(velocity: Point3, count: Int) -> Shift3? {
  Shift3.of(Point3 {
    x: try velocity.x.checked_mul(count),
    y: try velocity.y.checked_mul(count),
    z: try velocity.z.checked_mul(count),
  })
}

// Sweeps the whole move at once, and returns the first tick by which the hulls have met.
pub fn first_tick2(
  first: [Safe2],
  second: [Safe2],
  offset: Shift2,
  move: Shift2,
  count: Int,
  velocity: ProofOnly<Point2>,
) -> Int? {
  spec scene = Scene2 { first, second, offset, move: velocity }

  proved require count >= 0
  proved require move.x == velocity.x * count, move.y == velocity.y * count

  claim scene.has_first_tick(count, result)

  encounter = collision2.sweep(first, second, offset, move)
  tick = encounter.map(found => tick_of(found, count))
  proof tick_is_first2(scene, count, move, encounter, tick)
  tick
}

pub fn first_tick3(
  first: [Safe3],
  second: [Safe3],
  offset: Shift3,
  move: Shift3,
  count: Int,
  velocity: ProofOnly<Point3>,
) -> Int? {
  spec scene = Scene3 { first, second, offset, move: velocity }

  proved require count >= 0
  proved require move.x == velocity.x * count,
    move.y == velocity.y * count,
    move.z == velocity.z * count

  claim scene.has_first_tick(count, result)

  encounter = collision3.sweep(first, second, offset, move)
  tick = encounter.map(found => tick_of(found, count))
  proof tick_is_first3(scene, count, move, encounter, tick)
  tick
}

// The first tick that isn't before an encounter begins. It may be over by then, but it still
// counts, or a fast hull could pass through a thin one unnoticed.
fn tick_of<Point>(encounter: Encounter<Point>, count: Int) -> Int {
  proved require encounter.has_sound_times(), count >= 0
  claim never panics
  claim is_rounded_up(result, encounter.first.time(), count)

  first = encounter.first
  Int(i128(count).mul_div(first.numerator, first.denominator, :ceiling) else never)
}
