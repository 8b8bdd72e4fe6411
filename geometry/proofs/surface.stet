// What the proofs about corners and faces need.

part of surface

spec fn are_marked(vertices: [Int], marks: [Bool]) -> Bool {
  every vertex in vertices { 0 <= vertex < marks.size and marks[vertex] }
}

spec fn are_below(positions: [Int], size: Int) -> Bool {
  every at in positions { 0 <= at < size }
}

spec fn are_distinct<T: Exact + Equal>(items: [T]) -> Bool {
  every j in 0..items.size {
    every i in 0..j { items[i] != items[j] }
  }
}

spec fn points_at(sites: [Site]) -> [Point3] { sites.map(site => site.point) }

spec fn is_rotation<T: Exact + Equal>(turned: [T], ring: [T]) -> Bool {
  opaque
  any start in 0..ring.size { turned == ring[start..] + ring[..start] }
}

proof fn picking_keeps_rotation(points: [Point3], turned: [Int], ring: [Int]) {
  require are_below(ring, points.size), are_below(turned, points.size), is_rotation(turned, ring)
  claim is_rotation(pick(points, turned), pick(points, ring))

  picked = pick(points, ring)
  prove every start in 0..ring.size {
    turned != ring[start..] + ring[..start]
      or pick(points, turned) == picked[start..] + picked[..start]
  }
}

proof fn rotation_keeps_items(turned: [Point3], ring: [Point3]) {
  require is_rotation(turned, ring)
  claim turned.size == ring.size, every point in ring { turned.has(point) }
}

// The points around one of the faces.
spec fn Surface.ring(self, points: [Point3], face: Int) -> [Point3] {
  require @fits(points), 0 <= face < @faces.size

  pick(pick(points, @corners), @faces[face].corners)
}

spec fn front_view(normal: Point3) -> View {
  View { normal: direction_of(normal), is_mirrored: false }
}

proof fn polygon_wraps(surface: Surface, view: View, indexes: [Int], points: [Point3]) {
  require points.size > 0, view.is_level(points, points[0])
  require every index in indexes { is_first(view.show_all(points), index) }
  require terms2.is_hull_of(view.show_all(pick(points, indexes)), view.show_all(points))
  require surface.fits(points), surface.faces.size > 0, is_ascending(pick(points, surface.corners))
  require every index in surface.corners { indexes.has(index) }
  require is_rotation(surface.ring(points, 0), pick(points, indexes))
    or is_rotation(surface.ring(points, 0), pick(points, indexes).reversed())
  claim surface.wraps(points)

  ring = pick(points, indexes)
  rotation_keeps_items(
    surface.ring(points, 0),
    if is_rotation(surface.ring(points, 0), ring) { ring } else { ring.reversed() },
  )
  prove every point in ring { surface.ring(points, 0).has(point) }
  shadows.hull_as_shadow(view, pick(points, surface.corners), ring, points)
}
