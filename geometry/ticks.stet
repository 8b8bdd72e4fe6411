// When two hulls meet on a move that's made in a whole number of equal ticks.

part proofs/ticks

import ./collision { Encounter }
import ./difference { Shift2, Shift3 }
import ./points { Point2, Point3 }
import ./scene2 { Scene2 }
import ./scene3 { Scene3 }
import ./terms2 { Direction2 }
import ./terms3 { Direction3 }
import ./times { Time }

// The velocity times the count, or none if a coordinate of that is beyond the limit.
pub fn whole_move2(velocity: Point2, count: Int) -> Shift2? {
  Shift2.of(Point2 { x: try velocity.x.checked_mul(count), y: try velocity.y.checked_mul(count) })
}

pub fn whole_move3(velocity: Point3, count: Int) -> Shift3? {
  Shift3.of(Point3 {
    x: try velocity.x.checked_mul(count),
    y: try velocity.y.checked_mul(count),
    z: try velocity.z.checked_mul(count),
  })
}

// The first tick that isn't before an encounter begins. It may be over by then, but it still
// counts, or a fast hull could pass through a thin one unnoticed.
pub fn tick_of<Point>(encounter: Encounter<Point>, count: Int) -> Int {
  proved require encounter.has_sound_times(), count >= 0
  claim never panics
  claim is_rounded_up(result, encounter.first.time(), count)

  first = encounter.first
  Int(i128(count).mul_div(first.numerator, first.denominator, :ceiling) else never)
}
