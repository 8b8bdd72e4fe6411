// Joins a mesh's triangles into faces. Each face is a patch of triangles that lie in one plane.
// None of this is proved.

import ./mesh { Mesh, Side, next }
import ./points { are_in_line }

// Returns a ring for each face, which lists the vertices at its corners, counterclockwise.
pub fn rings_of(mesh: Mesh) -> List<List<Int>> {
  var rings = trace_rings(mesh)
  for edit ring in rings { drop_straight_vertices(edit ring, mesh) }
  rings
}

// Returns the vertices around each patch of triangles that lie in one plane.
fn trace_rings(mesh: Mesh) -> List<List<Int>> {
  creases = find_creases(mesh)
  var untraced = copy creases, rings = List<List<Int>>()
  for first in 0..mesh.triangles.size {
    for first_side in 0..3 {
      if not untraced[first][first_side] { continue }
      var ring = List<Int>(), at = first, side: Side = first_side
      while untraced[at][side] {
        untraced[at][side] = false
        ring.push(mesh.triangles[at].vertices[side])

        // Turn about the end of this side, through the patch, as far as the next crease.
        side = next(side)
        pivot = mesh.triangles[at].vertices[side]
        while not creases[at][side] {
          at = mesh.triangles[at].neighbors[side]
          side = mesh.triangles[at].side_from(pivot)
        }
      }

      rings.push(ring)
    }
  }

  rings
}

// Says, for each side of each triangle, whether the surface bends there.
fn find_creases(mesh: Mesh) -> List<[Bool; 3]> {
  var creases = List.filled(mesh.triangles.size, [false; 3])
  for at, triangle in mesh.triangles {
    if triangle.is_removed { continue }
    for side, across in triangle.neighbors {
      if across < at { continue }  // It was done from the other triangle.
      neighbor = mesh.triangles[across]
      back = neighbor.side_from(triangle.vertices[next(side)])
      far_vertex = neighbor.vertices[next(next(back))]
      bends = not triangle.plane.holds(mesh.vertices[far_vertex].point)
      creases[at][side] = bends
      creases[across][back] = bends
    }
  }

  creases
}

// Drops the vertices that are in the middle of an edge.
fn drop_straight_vertices(edit ring: List<Int>, mesh: Mesh) {
  if ring.size == 3 { return }
  points = ring.map(vertex => mesh.vertices[vertex].point)
  var kept = List<Int>()
  for at, vertex in ring {
    before = points[(at + points.size - 1) % points.size]
    after = points[(at + 1) % points.size]
    if not are_in_line(before, points[at], after) { kept.push(vertex) }
  }

  ring = kept
}
