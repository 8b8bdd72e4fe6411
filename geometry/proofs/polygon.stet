// Why the outline of the points' shadow gives their hull, and a face that goes all around it.

part of polygon

proof fn rotation_keeps_items(turned: [Point3], ring: [Point3]) {
  require is_rotation(turned, ring)
  claim turned.size == ring.size, every point in ring { turned.has(point) }
}

proof fn polygon_wraps(surface: Surface, view: View, indexes: [Int], points: [Point3]) {
  require points.size > 0, view.is_level(points, points[0])
  require every index in indexes { is_first(view.show_all(points), index) }
  require terms2.is_hull_of(view.show_all(pick(points, indexes)), view.show_all(points))
  require surface.fits(points), surface.faces.size > 0, is_ascending(pick(points, surface.corners))
  require every index in surface.corners { indexes.has(index) }
  require is_rotation(surface.ring(points, 0), pick(points, indexes))
    or is_rotation(surface.ring(points, 0), pick(points, indexes).reversed())
  claim surface.wraps(points)

  ring = pick(points, indexes)
  rotation_keeps_items(
    surface.ring(points, 0),
    if is_rotation(surface.ring(points, 0), ring) { ring } else { ring.reversed() },
  )
  shadows.hull_as_shadow(view, pick(points, surface.corners), ring, points)
}

proof fn rotation_is_polygon(view: View, turned: [Point3], ring: [Point3]) {
  require view.sees_polygon(ring), is_rotation(turned, ring)
  claim view.sees_polygon(turned)

  seen_from = if terms2.is_convex(view.show_all(ring)) { view } else { view.other_side() }
  seen = seen_from.show_all(ring)
  prove every start in 0..ring.size {
    turned != ring[start..] + ring[..start] or terms2.is_convex(seen_from.show_all(turned))
  } by {
    plane.rotation_is_convex(seen_from.show_all(turned), seen, start)
  }
}

proof fn polygon_has_rim(surface: Surface, view: View, indexes: [Int], points: [Point3]) {
  require points.size > 0, view.is_level(points, points[0]), not view.is_mirrored
  require are_in_bounds(indexes, points.size),
    terms2.is_convex(view.show_all(pick(points, indexes)))
  require surface.fits(points), surface.faces.size > 0
  require every index in surface.corners { indexes.has(index) }
  require is_rotation(surface.ring(points, 0), pick(points, indexes))
    or is_rotation(surface.ring(points, 0), pick(points, indexes).reversed())
  claim surface.faces[0].is_rim_of(pick(points, surface.corners))

  (front, turned) = (pick(points, indexes), surface.ring(points, 0))
  ring = if is_rotation(turned, front) { front } else { front.reversed() }
  shadows.reversal_is_convex(view, front)
  prove every point in ring { points.has(point) }
  rotation_is_polygon(view, turned, ring)
  shadows.own_normal_sees_polygon(view, turned)
  prove every corner in pick(points, surface.corners) { front.has(corner) }
}
