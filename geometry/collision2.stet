// How two hulls meet in the plane. They meet just as they would in space, if the first were a prism
// with the second halfway up it. So this lifts them into space, and lowers each direction.

import ./collision { Contact, Encounter, find_contact, find_encounter }
import ./collision3 { direction3 }
import ./difference { Difference, Normal, Padding, Shift2 }
import ./points { Point2, Point3, Safe2, Safe3 }
import ./proofs/scenes { are_lifted, is_multiple, plane_agrees, plane_keeps_directions, upright }
import ./scene2 { Scene2 }
import ./terms3 { direction_of, zero }
import ./times { Time }

pub fn contact(first: [Safe2], second: [Safe2], offset: Shift2) -> Contact<Point2> {
  spec scene = Scene2.still(first, second, offset)

  claim scene.has_contact(result)

  if first.is_empty() or second.is_empty() { return :apart(none) }
  (a, b) = (lifted_all(first), lifted_all(second))
  difference = Difference { first: a, second: b, offset: lifted(offset), padding: prism }
  proof plane_agrees(difference, scene)
  proof plane_keeps_directions(difference, scene, Time.start())
  find_contact(difference).map_direction(normal => direction2(normal))
}

pub fn sweep(first: [Safe2], second: [Safe2], offset: Shift2, move: Shift2) -> Encounter<Point2>? {
  spec scene = Scene2 { first, second, offset, move }

  claim scene.has_encounter(result)

  if first.is_empty() or second.is_empty() { return none }
  (a, b) = (lifted_all(first), lifted_all(second))
  difference = Difference { first: a, second: b, offset: lifted(offset), padding: prism }
  proof plane_agrees(difference, scene)
  found = try find_encounter(difference, lifted(move))
  proof plane_keeps_directions(difference, scene, found.first.time())
  found.map_direction(normal => direction2(normal))
}

// It stretches the first hull up and down into a prism.
const prism: Padding = Point3 { x: 0, y: 0, z: 1 }

pub fn lifted(point: Point2) -> Point3 { Point3 { x: point.x, y: point.y, z: 0 } }

fn lifted_all(points: [Safe2]) -> List<Safe3> {
  claim are_lifted(result, points)

  points.map(point => lifted(point))
}

// A plane that parts the prism from the second hull still does when it's stood upright.
fn direction2(normal: Normal) -> Point2 {
  proved require upright(normal.direction()) != zero()
  claim scene2.is_reduced(result),
    is_multiple(upright(normal.direction()), direction_of(lifted(result)))

  direction = direction3(Normal { ..normal, z: 0 })
  Point2 { x: direction.x, y: direction.y }
}
