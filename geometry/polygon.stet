// Wraps points that fill a plane in space, by finding the outline of their shadow.

part proofs/polygon

import ./mesh { Site }
import ./ordering { are_distinct, are_in_bounds, is_rotation, points_at }
import ./outline
import ./points { Point2, Point3, Safe2, Safe3, is_first, pick }
import ./proofs/plane
import ./proofs/shadows { View, front_view }
import ./surface { Surface }
import ./terms2
import ./terms3 { is_ascending }

// A flat polygon has two faces, back to back.
pub fn wrap(points: [Safe3], normal: Point3) -> Surface {
  proved require points.size > 0, front_view(normal).is_level(points, points[0])
  claim result.fits(points), result.faces.size == 2, result.wraps(points)
  claim result.faces[0].is_rim_of(pick(points, result.corners))

  seen = points.map(point => shadow(point, normal))
  indexes = outline.corner_indexes(seen)
  sites = indexes.map(index => Site { point: points[index], index })
  front = List.filled_by(indexes.size, vertex => vertex)
  spec ring = pick(points, indexes)
  prove pick(ring, front) == ring, pick(ring, front.reversed()) == ring.reversed()
  surface = ordering.surface_of(sites, [front, front.reversed()], proof_only(points))

  prove seen == front_view(normal).show_all(points)
  prove pick(seen, indexes) == front_view(normal).show_all(ring)
  prove points_at(sites) == ring

  // Each corner came from a site, and so from the outline.
  prove every index in surface.corners { indexes.has(index) }

  // Points with different shadows are different, so the corners were sorted with no ties.
  prove are_distinct(ring)

  // The faces were sorted, so the first may be either the front or the back.
  prove is_rotation(surface.ring(points, 0), ring)
    or is_rotation(surface.ring(points, 0), ring.reversed())
  proof polygon_wraps(surface, front_view(normal), indexes, points)
  proof polygon_has_rim(surface, front_view(normal), indexes, points)
  surface
}

// Drops a coordinate, along an axis that crosses the plane with this normal. The points of that
// plane stay distinct, and keep their outline.
pub fn shadow(point: Safe3, normal: Point3) -> Safe2 {
  claim result == front_view(normal).show(point)

  if normal.z != 0 { return Point2 { x: point.x, y: point.y } }
  if normal.y != 0 { return Point2 { x: point.x, y: point.z } }
  Point2 { x: point.y, y: point.z }
}
