// Why putting a hull's corners in order leaves each ring going around the same points.

part of ordering

spec fn are_marked(vertices: [Int], marks: [Bool]) -> Bool {
  every vertex in vertices { 0 <= vertex < marks.size and marks[vertex] }
}

pub spec fn are_in_bounds(positions: [Int], size: Int) -> Bool {
  every at in positions { 0 <= at < size }
}

pub spec fn are_distinct<T: Exact + Equal>(items: [T]) -> Bool {
  every j in 0..items.size {
    every i in 0..j { items[i] != items[j] }
  }
}

pub spec fn points_at(sites: [Site]) -> [Point3] { sites.map(site => site.point) }

pub spec fn is_rotation<T: Exact + Equal>(turned: [T], ring: [T]) -> Bool {
  opaque
  any start in 0..ring.size { turned == ring[start..] + ring[..start] }
}

proof fn picking_keeps_rotation(points: [Point3], turned: [Int], ring: [Int]) {
  require are_in_bounds(ring, points.size),
    are_in_bounds(turned, points.size),
    is_rotation(turned, ring)
  claim is_rotation(pick(points, turned), pick(points, ring))
}
