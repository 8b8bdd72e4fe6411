// Why putting a hull's corners in order leaves each ring going around the same points.

part of ordering

spec fn are_marked(vertices: [Int], marks: [Bool]) -> Bool {
  every vertex in vertices { 0 <= vertex < marks.size and marks[vertex] }
}

pub spec fn are_in_bounds(positions: [Int], size: Int) -> Bool {
  every at in positions { 0 <= at < size }
}

pub spec fn are_distinct<T: Exact + Equal>(items: [T]) -> Bool {
  every j in 0..items.size {
    every i in 0..j { items[i] != items[j] }
  }
}

pub spec fn points_at(sites: [Site]) -> [Point3] { sites.map(site => site.point) }

spec fn is_in_order(corners: [Int], vertices: [Site]) -> Bool {
  require are_in_bounds(corners, vertices.size)

  every j in 0..corners.size {
    every i in 0..j { vertices[corners[i]].point <= vertices[corners[j]].point }
  }
}

pub spec fn is_rotation<T: Exact + Equal>(turned: [T], ring: [T]) -> Bool {
  opaque
  any start in 0..ring.size { turned == ring[start..] + ring[..start] }
}

// Whether two rings go around the same points, though each has positions in its own list of sites.
spec fn is_same_ring(turned: [Int], sites: [Site], ring: [Int], vertices: [Site]) -> Bool {
  are_in_bounds(turned, sites.size)
    and are_in_bounds(ring, vertices.size)
    and is_rotation(pick(points_at(sites), turned), pick(points_at(vertices), ring))
}

proof fn ranking_keeps_ring(
  turned: [Int],
  sites: [Site],
  ring: [Int],
  vertices: [Site],
  ranks: [Int],
) {
  require ranks.size == vertices.size, are_in_bounds(ring, ranks.size)
  require every vertex in ring {
    0 <= ranks[vertex] < sites.size and sites[ranks[vertex]] == vertices[vertex]
  }

  require is_rotation(turned, pick(ranks, ring))
  claim is_same_ring(turned, sites, ring, vertices)

  prove pick(points_at(sites), pick(ranks, ring)) == pick(points_at(vertices), ring)
}

// What's known of the vertices at the corners carries over to their points.
proof fn surface_is_in_order(
  surface: Surface,
  points: [Safe3],
  corners: [Int],
  vertices: [Site],
  rings: [List<Int>],
) {
  require are_sites_of(vertices, points), are_in_bounds(corners, vertices.size)

  spec sites = pick(vertices, corners)

  require are_distinct(corners), is_in_order(corners, vertices)
  require surface.corners == sites.map(site => site.index)
  require every face in surface.faces {
    face.fits(points_at(sites))
      and any ring in rings { is_same_ring(face.corners, sites, ring, vertices) }
  }

  claim surface.fits(points)
  claim if are_distinct(points_at(vertices)) { is_ascending(pick(points, surface.corners)) }
  claim every at in 0..surface.faces.size {
    any ring in rings {
      are_in_bounds(ring, vertices.size)
        and is_rotation(surface.ring(points, at), pick(points_at(vertices), ring))
    }
  }

  prove pick(points, surface.corners) == points_at(sites)
}
