// Turns a mesh, which depends on the order in which its points were added, into the hull's true
// corners and faces, which don't.

import ./mesh { Mesh, Side, next }
import ./points { Plane, are_in_line }

// A convex polygon on the surface of a hull.
pub data Face {
  // Positions in the hull's corners. They start with the least, and go counterclockwise as seen
  // from outside.
  corners: List<Int>,
  // The plane through the first three of those. Its normal points out of the hull.
  plane: Plane,
}

// Corners are given as positions in the input, in the order of their points. Faces are in the order
// of their lists of corners.
pub data Surface { corners: List<Int>, faces: List<Face> }

pub fn of_mesh(mesh: Mesh) -> Surface {
  var rings = trace_rings(mesh)
  var is_corner = List.filled(mesh.vertices.size, false)
  for edit ring in rings {
    drop_straight_vertices(edit ring, mesh)
    for vertex in ring { is_corner[vertex] = true }
  }

  var corners = List.filled_by(mesh.vertices.size, vertex => vertex)
  corners.retain(vertex => is_corner[vertex])
  corners.sort_by(vertex => mesh.vertices[vertex].point)
  var ranks = List.filled(mesh.vertices.size, 0)
  for rank, vertex in corners { ranks[vertex] = rank }
  sites = corners.map(vertex => mesh.vertices[vertex])

  for edit ring in rings {
    for edit vertex in ring { vertex = ranks[vertex] }
    ring.rotate_left(ring.find_min_by(rank => rank) else never)
  }

  rings.sort()
  var faces = List<Face>()
  for ring in take rings {
    plane = Plane.through(sites[ring[0]].point, sites[ring[1]].point, sites[ring[2]].point)
    faces.push(Face { corners: ring, plane })
  }

  Surface { corners: sites.map(site => site.index), faces }
}

// Returns the vertices around each patch of triangles that lie in one plane.
fn trace_rings(mesh: Mesh) -> List<List<Int>> {
  creases = find_creases(mesh)
  var untraced = copy creases, rings = List<List<Int>>()
  for first in 0..mesh.triangles.size {
    for first_side in 0..3 {
      if not untraced[first][first_side] { continue }
      var ring = List<Int>(), at = first, side: Side = first_side
      while untraced[at][side] {
        untraced[at][side] = false
        ring.push(mesh.triangles[at].vertices[side])

        // Turn about the end of this side, through the patch, as far as the next crease.
        side = next(side)
        pivot = mesh.triangles[at].vertices[side]
        while not creases[at][side] {
          at = mesh.triangles[at].neighbors[side]
          side = mesh.triangles[at].side_from(pivot)
        }
      }

      rings.push(ring)
    }
  }

  rings
}

// Says, for each side of each triangle, whether the surface bends there.
fn find_creases(mesh: Mesh) -> List<[Bool; 3]> {
  var creases = List.filled(mesh.triangles.size, [false; 3])
  for at, triangle in mesh.triangles {
    if triangle.is_removed { continue }
    for side, across in triangle.neighbors {
      if across < at { continue }  // It was done from the other triangle.
      neighbor = mesh.triangles[across]
      back = neighbor.side_from(triangle.vertices[next(side)])
      far_vertex = neighbor.vertices[next(next(back))]
      bends = not triangle.plane.holds(mesh.vertices[far_vertex].point)
      creases[at][side] = bends
      creases[across][back] = bends
    }
  }

  creases
}

// Drops the vertices that are in the middle of an edge.
fn drop_straight_vertices(edit ring: List<Int>, mesh: Mesh) {
  if ring.size == 3 { return }
  points = ring.map(vertex => mesh.vertices[vertex].point)
  var kept = List<Int>()
  for at, vertex in ring {
    before = points[(at + points.size - 1) % points.size]
    after = points[(at + 1) % points.size]
    if not are_in_line(before, points[at], after) { kept.push(vertex) }
  }

  ring = kept
}
