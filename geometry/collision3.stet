// How two hulls meet in space.

import ./collision { Contact, Encounter, find_contact, find_encounter }
import ./difference { Difference, Normal, Shift3, origin }
import ./points { Point3, Safe3 }
import ./proofs/scenes { is_multiple, space_agrees, space_keeps_directions }
import ./ratios { gcd }
import ./scene3 { Scene3 }
import ./terms3 { direction_of, zero }
import ./times { Time }

pub fn contact(first: [Safe3], second: [Safe3], offset: Shift3) -> Contact<Point3> {
  claim Scene3.still(first, second, offset).has_contact(result)

  if first.is_empty() or second.is_empty() { return :apart(none) }
  difference = Difference { first, second, offset }
  proof space_agrees(difference, origin)
  proof space_keeps_directions(difference, origin, Time.start())
  find_contact(difference).map_direction(normal => direction3(normal))
}

pub fn sweep(first: [Safe3], second: [Safe3], offset: Shift3, move: Shift3) -> Encounter<Point3>? {
  claim Scene3 { first, second, offset, move }.has_encounter(result)

  if first.is_empty() or second.is_empty() { return none }
  difference = Difference { first, second, offset }
  proof space_agrees(difference, move)
  found = try find_encounter(difference, move)
  proof space_keeps_directions(difference, move, found.first.time())
  found.map_direction(normal => direction3(normal))
}

// A face of a difference is parallel to two edges of the hulls or axes. Their cross product is at
// most 8 * 10^18, so in lowest terms, the face's normal fits in Ints.
pub fn direction3(normal: Normal) -> Point3 {
  proved require normal.direction() != zero()
  claim scene3.is_reduced(result), is_multiple(normal.direction(), direction_of(result))
  claim (result.z == 0) == (normal.z == 0)

  partial = gcd(normal.x, normal.y)
  factor = gcd(partial, normal.z)
  proof ratios.dividing_reduces(factor, partial, normal.x, normal.y, normal.z)
  short = Point3 { x: Int(normal.x / factor), y: Int(normal.y / factor), z: Int(normal.z / factor) }
  proof scenes.dividing_shortens(normal.direction(), factor, direction_of(short))
  short
}
