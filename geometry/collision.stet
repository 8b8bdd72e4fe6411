// How two hulls meet, worked out from where a line crosses their difference.

import ./crossing
import ./difference { Difference, Normal, Shift }
import ./points { Point3, Safe3 }
import ./portal { Course, Missed }
import ./ratios { gcd }

// Each direction points from the first hull toward the second.
pub type Contact<Point> =
  | apart(Point?)  // There's no direction if a hull is empty.
  | touching(Point)
  | overlapping

pub fn contact3(first: [Safe3], second: [Safe3], offset: Shift) -> Contact<Point3> {
  if first.is_empty() or second.is_empty() { return :apart(none) }
  match find_contact(Difference { first, second, offset }) {
    :apart(normal) => :apart(normal.map(found => direction3(found)))
    :touching(normal) => :touching(direction3(normal))
    :overlapping => :overlapping
  }
}

// Any line through the origin would do. Along an axis, the normals that are beside it stay small.
const sideways: Course = Point3 { x: 1, y: 0, z: 0 }

fn find_contact(difference: Difference) -> Contact<Normal> {
  found = crossing.find(difference, sideways) catch Missed { normal } { return :apart(normal) }
  nearest = if found.entry.height() < found.exit.height() { found.entry } else { found.exit }
  if nearest.height() < 0 { return :apart(nearest.normal) }
  if nearest.height() == 0 { return :touching(nearest.normal) }
  if found.graze is some(normal) { :touching(normal) } else { :overlapping }
}

// A face of a difference is parallel to two edges of the hulls or axes. Their cross product is at
// most 8 * 10^18, so in lowest terms, the face's normal fits in Ints.
fn direction3(normal: Normal) -> Point3 {
  factor = gcd(gcd(normal.x, normal.y), normal.z)
  Point3 { x: Int(normal.x / factor), y: Int(normal.y / factor), z: Int(normal.z / factor) }
}
