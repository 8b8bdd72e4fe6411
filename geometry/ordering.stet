// Puts a hull's corners and faces in an order that depends only on its shape.

part proofs/ordering

import ./mesh { Site, are_sites_of }
import ./points { Plane, Point3, Safe3, pick }
import ./surface { Face, Surface }
import ./terms3 { is_ascending }

// Each ring lists the vertices at one face's corners. A vertex that's in none is left out.
pub fn surface_of(
  vertices: [Site],
  take rings: List<List<Int>>,
  points: ProofOnly<[Safe3]>,
) -> Surface {
  proved require are_sites_of(vertices, points)
  claim result.fits(points), result.faces.size == old rings.size
  claim every index in result.corners {
    any site in vertices { site.index == index }
  }

  claim if are_distinct(points_at(vertices)) { is_ascending(pick(points, result.corners)) }
  claim every ring in old rings { are_in_bounds(ring, vertices.size) }
  claim every at in 0..result.faces.size {
    any ring in old rings {
      is_rotation(result.ring(points, at), pick(points_at(vertices), ring))
    }
  }

  corners = sorted_corners(vertices, rings)
  renumber_all(edit rings, corners, vertices)
  rings.sort()
  sites = corners.map(vertex => vertices[vertex])
  surface = Surface { corners: sites.map(site => site.index), faces: faces_of(rings, sites) }
  proof surface_is_in_order(surface, points, corners, vertices, old rings)
  surface
}

// Returns the vertices that are in some ring, in the order of their points.
fn sorted_corners(vertices: [Site], rings: [List<Int>]) -> List<Int> {
  claim are_in_bounds(result, vertices.size), are_distinct(result), is_in_order(result, vertices)
  claim every ring in rings {
    every vertex in ring { result.has(vertex) }
  }

  var is_corner = List.filled(vertices.size, false)
  for done, ring in rings {
    invariant every seen in rings[..done] { are_marked(seen, is_corner) }

    for vertex in ring { is_corner[vertex] = true }
  }

  var corners = List.filled_by(vertices.size, vertex => vertex)
  prove every vertex in 0..vertices.size { corners[vertex] == vertex and corners.has(vertex) }
  corners.retain(vertex => is_corner[vertex])

  // Sorting keeps these, and they're much quicker to prove before it.
  prove every vertex in 0..vertices.size { not is_corner[vertex] or corners.has(vertex) }
  prove every ring in rings {
    every vertex in ring { corners.has(vertex) }
  }

  corners.sort_by(vertex => vertices[vertex].point)
  corners
}

// Has the rings list positions in the corners, and not in the vertices.
fn renumber_all(edit rings: List<List<Int>>, corners: [Int], vertices: [Site]) {
  proved require are_in_bounds(corners, vertices.size)

  spec sites = pick(vertices, corners)

  proved require every ring in rings {
    every vertex in ring { corners.has(vertex) }
  }

  claim rings.size == old rings.size
  claim every turned in rings {
    any ring in old rings { is_same_ring(turned, sites, ring, vertices) }
  }

  ranks = ranks_of(corners, vertices.size)
  for at, edit ring in rings {
    renumber(edit ring, ranks)
    proof ranking_keeps_ring(ring, sites, (old rings)[at], vertices, ranks)
  }
}

// Returns each vertex's rank, which is its position in the corners if it's one of them.
fn ranks_of(corners: [Int], vertex_count: Size) -> List<Int> {
  proved require are_in_bounds(corners, vertex_count)
  claim result.size == vertex_count
  claim every vertex in corners {
    0 <= result[vertex] < corners.size and corners[result[vertex]] == vertex
  }

  var ranks = List.filled(vertex_count, 0)
  for rank, vertex in corners { ranks[vertex] = rank }
  ranks
}

// Replaces each vertex with its rank, and turns the ring so that the least comes first.
fn renumber(edit ring: List<Int>, ranks: [Int]) {
  proved require are_in_bounds(ring, ranks.size)
  claim is_rotation(ring, pick(ranks, old ring))

  for edit vertex in ring { vertex = ranks[vertex] }
  prove ring == pick(ranks, old ring)
  ring.rotate_left(ring.find_min_by(rank => rank) else never)
}

fn faces_of(take rings: List<List<Int>>, sites: [Site]) -> List<Face> {
  proved require every ring in rings { are_in_bounds(ring, sites.size) }

  claim result.size == old rings.size
  claim every at, face in result {
    face.corners == (old rings)[at] and face.fits(points_at(sites))
  }

  var faces = List<Face>()
  for done, ring in take rings {
    invariant faces.size == done

    plane = Plane.through(sites[ring[0]].point, sites[ring[1]].point, sites[ring[2]].point)
    faces.push(Face { corners: ring, plane })
  }

  faces
}
