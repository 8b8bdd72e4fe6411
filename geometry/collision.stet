// How two hulls meet, worked out from where a line crosses their difference. Each direction here is
// a Normal, which collision2 and collision3 turn into a point of their own kind.

part proofs/collision

import ./crossing { Crossing, time_at }
import ./difference { Difference, Normal, Shift3, origin }
import ./points { Point3 }
import ./portal { Course, Missed }
import ./proofs/meeting { compares_to_clipped, crossing_is_exact, is_clipped }
import ./ratios { Fraction, reduced }
import ./terms3 { Direction3, along, zero }
import ./times { Time }

// Each direction points from the first hull toward the second.
pub type Contact<Point> =
  | apart(Point?)  // There's no direction if a hull is empty.
  | touching(Point)
  | overlapping

// The same contact, with any direction converted.
internal fn Contact.map_direction<Point, Other>(
  self,
  convert: pure fn(Point) -> Other,
) -> Contact<Other> {
  match self {
    :apart(direction) => :apart(direction.map(convert))
    :touching(direction) => :touching(convert(direction))
    :overlapping => :overlapping
  }
}

// The part of a move during which two hulls share a point.
pub data Encounter<Point> {
  // Both are from 0 to 1, and the hulls meet at both.
  first: Fraction,
  last: Fraction,
  // It's false if they only ever touch.
  overlaps: Bool,
  // It shows that they touch at the first time, and points against the move. It's none if they
  // already meet at time 0.
  direction: Point?,
}

// The same encounter, with any direction converted.
internal fn Encounter.map_direction<Point, Other>(
  self,
  convert: pure fn(Point) -> Other,
) -> Encounter<Other> {
  Encounter { first: @first, last: @last, overlaps: @overlaps, direction: @direction.map(convert) }
}

// Whether the times are in lowest terms and in order, and there's a direction just after time 0.
internal spec fn Encounter.has_sound_times(self) -> Bool {
  @first.is_reduced()
    and @last.is_reduced()
    and @first.time().is_on_move()
    and @last.time().is_on_move()
    and not @last.time().is_before(@first.time())
    and (@direction is none) == (@first.numerator == 0)
}

internal spec fn Encounter.includes(self, time: Time) -> Bool {
  not time.is_before(@first.time()) and not @last.time().is_before(time)
}

// Any line through the origin would do. Along an axis, the normals that are beside it stay small.
const sideways: Course = Point3 { x: 1, y: 0, z: 0 }

pub fn find_contact(difference: Difference) -> Contact<Normal> {
  claim is_contact(result, difference)

  found = crossing.find(difference, sideways) catch Missed { normal } { return :apart(normal) }
  proof crossing_is_exact(found, difference, sideways, Time.start())
  proof has_not_moved(difference, sideways, Time.start())
  nearest = if found.entry.height() < found.exit.height() { found.entry } else { found.exit }
  if nearest.height() < 0 { return :apart(nearest.normal) }
  if nearest.height() == 0 { return :touching(nearest.normal) }
  if found.graze is some(normal) { :touching(normal) } else { :overlapping }
}

const start = Fraction { numerator: 0, denominator: 1 }
const end = Fraction { numerator: 1, denominator: 1 }

// The hulls meet whenever the part of the move that's been made is a point of their difference.
pub fn find_encounter(difference: Difference, move: Shift3) -> Encounter<Normal>? {
  claim is_encounter(result, difference, move)

  if move == origin {
    contact = find_contact(difference)
    proof contact_lasts(contact, difference)
    if contact is :apart(_) { return none }
    return Encounter { first: start, last: end, overlaps: contact is :overlapping, direction: none }
  }

  found = crossing.find(difference, move) catch Missed { normal } {
    proof miss_is_none(difference, move, normal.direction())
    return none
  }

  // The line meets each wall at the time distance / speed.
  (entry_distance, entry_speed) = (-found.entry.height(), -found.entry.normal.reach(move))
  (exit_distance, exit_speed) = (found.exit.height(), found.exit.normal.reach(move))
  if entry_distance > entry_speed or exit_distance < 0 {
    proof out_of_time_is_none(found, difference, move)
    return none
  }

  starts_apart = entry_distance > 0
  first = if starts_apart { reduced(entry_distance, entry_speed) } else { start }
  last = if exit_distance < exit_speed { reduced(exit_distance, exit_speed) } else { end }
  answer = Encounter {
    first,
    last,
    overlaps: found.graze is none and first != last,
    direction: if starts_apart { found.entry.normal } else { none },
  }

  proof ratios.one_is_coprime(0)
  proof clipped_is_encounter(answer, found, difference, move)
  answer
}
