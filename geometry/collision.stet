// How two hulls meet, worked out from where a line crosses their difference.

part proofs/collision

import ./crossing { Crossing, time_at }
import ./difference { Difference, Normal, Padding, Shift, is_within, max_shift, origin }
import ./points { Point2, Point3, Safe2, Safe3 }
import ./portal { Course, Missed }
import ./proofs/meeting { compares_to_clipped, crossing_is_exact, is_clipped }
import ./proofs/scenes {
  are_lifted, is_multiple, plane_agrees, plane_keeps_directions, space_agrees,
  space_keeps_directions, upright,
}
import ./ratios { Fraction, gcd, reduced }
import ./scene2 { Scene2 }
import ./scene3 { Scene3 }
import ./terms3 { Direction3, along, direction_of, zero }
import ./times { Time }

// Each direction points from the first hull toward the second.
pub type Contact<Point> =
  | apart(Point?)  // There's no direction if a hull is empty.
  | touching(Point)
  | overlapping

// The part of a move during which two hulls share a point.
pub data Encounter<Point> {
  // Both are from 0 to 1, and the hulls meet at both.
  first: Fraction,
  last: Fraction,
  // It's false if they only ever touch.
  overlaps: Bool,
  // It shows that they touch at the first time, and points against the move. It's none if they
  // already meet at time 0.
  direction: Point?,
}

// Whether the times are in lowest terms and in order, and there's a direction just after time 0.
internal spec fn Encounter.has_sound_times(self) -> Bool {
  @first.is_reduced()
    and @last.is_reduced()
    and @first.time().is_on_move()
    and @last.time().is_on_move()
    and not @last.time().is_before(@first.time())
    and (@direction is none) == (@first.numerator == 0)
}

internal spec fn Encounter.includes(self, time: Time) -> Bool {
  not time.is_before(@first.time()) and not @last.time().is_before(time)
}

// Hulls in the plane meet just as they would in space, if the first were a prism with the second
// halfway up it.
const prism: Padding = Point3 { x: 0, y: 0, z: 1 }

pub fn lifted(point: Point2) -> Point3 { Point3 { x: point.x, y: point.y, z: 0 } }

fn lifted_all(points: [Safe2]) -> List<Safe3> {
  claim are_lifted(result, points)

  points.map(point => lifted(point))
}

pub type Shift2 = Point2 where is_within(lifted(it), max_shift)

pub fn contact2(first: [Safe2], second: [Safe2], offset: Shift2) -> Contact<Point2> {
  spec scene = Scene2.still(first, second, offset)

  claim scene.has_contact(result)

  if first.is_empty() or second.is_empty() { return :apart(none) }
  (a, b) = (lifted_all(first), lifted_all(second))
  difference = Difference { first: a, second: b, offset: lifted(offset), padding: prism }
  proof plane_agrees(difference, scene)
  proof plane_keeps_directions(difference, scene, Time.start())
  match find_contact(difference) {
    :apart(normal) => :apart(normal.map(found => direction2(found)))
    :touching(normal) => :touching(direction2(normal))
    :overlapping => :overlapping
  }
}

pub fn contact3(first: [Safe3], second: [Safe3], offset: Shift) -> Contact<Point3> {
  claim Scene3.still(first, second, offset).has_contact(result)

  if first.is_empty() or second.is_empty() { return :apart(none) }
  difference = Difference { first, second, offset }
  proof space_agrees(difference, origin)
  proof space_keeps_directions(difference, origin, Time.start())
  match find_contact(difference) {
    :apart(normal) => :apart(normal.map(found => direction3(found)))
    :touching(normal) => :touching(direction3(normal))
    :overlapping => :overlapping
  }
}

pub fn sweep2(first: [Safe2], second: [Safe2], offset: Shift2, move: Shift2) -> Encounter<Point2>? {
  spec scene = Scene2 { first, second, offset, move }

  claim scene.has_encounter(result)

  if first.is_empty() or second.is_empty() { return none }
  (a, b) = (lifted_all(first), lifted_all(second))
  difference = Difference { first: a, second: b, offset: lifted(offset), padding: prism }
  proof plane_agrees(difference, scene)
  found = try find_encounter(difference, lifted(move))
  proof plane_keeps_directions(difference, scene, found.first.time())
  Encounter {
    first: found.first,
    last: found.last,
    overlaps: found.overlaps,
    direction: found.direction.map(normal => direction2(normal)),
  }
}

pub fn sweep3(first: [Safe3], second: [Safe3], offset: Shift, move: Shift) -> Encounter<Point3>? {
  claim Scene3 { first, second, offset, move }.has_encounter(result)

  if first.is_empty() or second.is_empty() { return none }
  difference = Difference { first, second, offset }
  proof space_agrees(difference, move)
  found = try find_encounter(difference, move)
  proof space_keeps_directions(difference, move, found.first.time())
  Encounter {
    first: found.first,
    last: found.last,
    overlaps: found.overlaps,
    direction: found.direction.map(normal => direction3(normal)),
  }
}

// Any line through the origin would do. Along an axis, the normals that are beside it stay small.
const sideways: Course = Point3 { x: 1, y: 0, z: 0 }

fn find_contact(difference: Difference) -> Contact<Normal> {
  claim is_contact(result, difference)

  found = crossing.find(difference, sideways) catch Missed { normal } { return :apart(normal) }
  proof crossing_is_exact(found, difference, sideways, Time.start())
  proof has_not_moved(difference, sideways, Time.start())
  nearest = if found.entry.height() < found.exit.height() { found.entry } else { found.exit }
  if nearest.height() < 0 { return :apart(nearest.normal) }
  if nearest.height() == 0 { return :touching(nearest.normal) }
  if found.graze is some(normal) { :touching(normal) } else { :overlapping }
}

const start = Fraction { numerator: 0, denominator: 1 }
const end = Fraction { numerator: 1, denominator: 1 }

// The hulls meet whenever the part of the move that's been made is a point of their difference.
fn find_encounter(difference: Difference, move: Shift) -> Encounter<Normal>? {
  claim is_encounter(result, difference, move)

  if move == origin {
    contact = find_contact(difference)
    proof contact_lasts(contact, difference)
    if contact is :apart(_) { return none }
    return Encounter { first: start, last: end, overlaps: contact is :overlapping, direction: none }
  }

  found = crossing.find(difference, move) catch Missed { normal } {
    proof miss_is_none(difference, move, normal.direction())
    return none
  }

  // The line meets each wall at the time distance / speed.
  (entry_distance, entry_speed) = (-found.entry.height(), -found.entry.normal.reach(move))
  (exit_distance, exit_speed) = (found.exit.height(), found.exit.normal.reach(move))
  if entry_distance > entry_speed or exit_distance < 0 {
    proof out_of_time_is_none(found, difference, move)
    return none
  }

  starts_apart = entry_distance > 0
  first = if starts_apart { reduced(entry_distance, entry_speed) } else { start }
  last = if exit_distance < exit_speed { reduced(exit_distance, exit_speed) } else { end }
  answer = Encounter {
    first,
    last,
    overlaps: found.graze is none and first != last,
    direction: if starts_apart { found.entry.normal } else { none },
  }

  proof ratios.one_is_coprime(0)
  proof clipped_is_encounter(answer, found, difference, move)
  answer
}

// A plane that parts the prism from the second hull still does when it's stood upright.
fn direction2(normal: Normal) -> Point2 {
  proved require upright(normal.direction()) != zero()
  claim scene2.is_reduced(result),
    is_multiple(upright(normal.direction()), direction_of(lifted(result)))

  direction = direction3(Normal { ..normal, z: 0 })
  Point2 { x: direction.x, y: direction.y }
}

// A face of a difference is parallel to two edges of the hulls or axes. Their cross product is at
// most 8 * 10^18, so in lowest terms, the face's normal fits in Ints.
fn direction3(normal: Normal) -> Point3 {
  proved require normal.direction() != zero()
  claim scene3.is_reduced(result), is_multiple(normal.direction(), direction_of(result))
  claim (result.z == 0) == (normal.z == 0)

  partial = gcd(normal.x, normal.y)
  factor = gcd(partial, normal.z)
  proof ratios.dividing_reduces(factor, partial, normal.x, normal.y, normal.z)
  short = Point3 { x: Int(normal.x / factor), y: Int(normal.y / factor), z: Int(normal.z / factor) }
  proof scenes.dividing_shortens(normal.direction(), factor, direction_of(short))
  short
}
