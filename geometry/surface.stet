// The corners and faces of a hull in three dimensions, written in a way that depends only on its
// shape.

part proofs/surface

import ./mesh { Mesh, Site, are_sites_of }
import ./outline
import ./patches
import ./points {
  Location, Plane, Point2, Point3, Safe2, Safe3, are_in_line, is_first, normal_of, pick, reach3,
  turn,
}
import ./proofs/plane
import ./proofs/shadows { View }
import ./proofs/space
import ./span
import ./terms2
import ./terms3 { along, direction_of, encloses, is_ascending, is_flat, is_hull_of, volume, zero }

// A convex polygon on the surface of a hull.
pub data Face {
  // Positions in the hull's corners. They start with the least, and go counterclockwise as seen
  // from outside.
  corners: List<Int>,
  // The plane through the first three of those. Its normal points out of the hull.
  plane: Plane,
}

// Whether a face has at least three of these corners, and the plane through the first three.
pub spec fn Face.fits(self, corners: [Point3]) -> Bool {
  @corners.size >= 3
    and (every at in @corners { 0 <= at < corners.size })
    and @plane.goes_through(corners[@corners[0]], corners[@corners[1]], corners[@corners[2]])
}

// It's positive if a point is on the outer side of a face, and zero if it's in the face's plane.
pub spec fn Face.height(self, corners: [Point3], point: Point3) -> Int {
  require @fits(corners)

  volume(corners[@corners[0]], corners[@corners[1]], corners[@corners[2]], point)
}

// Whether a face is a convex polygon that has all of the corners.
internal spec fn Face.is_rim_of(self, corners: [Point3]) -> Bool {
  opaque
  @fits(corners)
    and front_view(@plane.normal).sees_polygon(pick(corners, @corners))
    and every corner in corners { pick(corners, @corners).has(corner) }
}

// What locate relies on. A flat hull's faces are complete, but of a solid's it knows only that each
// is in the plane of its corners.
pub spec fn is_locatable(corners: [Point3], faces: [Face]) -> Bool {
  (every face in faces { face.fits(corners) })
    and (faces.size > 2 or is_ascending(corners))
    and (faces.size > 2 or corners.size < 3 or (faces.size == 2 and faces[0].is_rim_of(corners)))
}

// Corners are given as positions in the input, in the order of their points. Faces are in the order
// of their lists of corners.
pub data Surface { corners: List<Int>, faces: List<Face> }

pub spec fn Surface.fits(self, points: [Point3]) -> Bool {
  (every index in @corners { 0 <= index < points.size })
    and every face in @faces { face.fits(pick(points, @corners)) }
}

// Whether the corners are those of the points' convex hull, in order, each the first of its kind.
pub spec fn Surface.wraps(self, points: [Point3]) -> Bool {
  (every index in @corners { is_first(points, index) })
    and is_hull_of(pick(points, @corners), points)
    and is_ascending(pick(points, @corners))
}

// Of equal points, it chooses the first.
pub fn of(points: [Safe3]) -> Surface {
  claim result.fits(points)
  claim is_locatable(pick(points, result.corners), result.faces)
  claim (result.faces.size <= 2) == is_flat(points)
  claim is_flat(pick(points, result.corners)) == is_flat(points)
  claim if is_flat(points) { result.wraps(points) }

  filled = span.of(points)
  proof span.only_space_is_not_flat(filled, points)
  surface = match filled {
    :nothing => Surface { corners: [], faces: [] }
    :point(a) => Surface { corners: [a], faces: [] }
    :line(a, b) => Surface { corners: [a, b], faces: [] }
    :plane(a, b, c) => of_polygon(points, normal_of(points[a], points[b], points[c]))
    :space(a, b, c, d) => of_solid(points, [a, b, c, d])
  }

  proof if filled is :point(a) {
    space.ends_are_the_hull(pick(points, [a]), points[a], points[a], points)
  }

  proof if filled is :line(a, b) {
    space.ends_are_the_hull(pick(points, [a, b]), points[a], points[b], points)
  }

  proof if is_flat(points) { space.fewer_are_flat(points, pick(points, surface.corners)) }
  surface
}

// The mesh isn't proved, so this checks that it gave a solid. Each of span's four points is the
// least of the farthest by some measure, and so has to be a corner.
fn of_solid(points: [Safe3], seed: [Int; 4]) -> Surface {
  proved require span.Span.space(seed[0], seed[1], seed[2], seed[3]).describes(points)
  claim result.fits(points), result.faces.size >= 4, not is_flat(pick(points, result.corners))

  surface = of_mesh(mesh.wrap(points, seed), proof_only(points))
  if surface.faces.size < 4 or not seed.all(index => surface.corners.has(index)) {
    panic("a solid keeps the corners of the tetrahedron that it grew from")
  }

  proof space.tetrahedron_is_not_flat(
    pick(points, surface.corners),
    points[seed[0]],
    points[seed[1]],
    points[seed[2]],
    points[seed[3]],
  )
  surface
}

// A flat polygon has two faces, back to back.
fn of_polygon(points: [Safe3], normal: Point3) -> Surface {
  proved require points.size > 0, front_view(normal).is_level(points, points[0])
  claim result.fits(points), result.faces.size == 2, result.wraps(points)
  claim result.faces[0].is_rim_of(pick(points, result.corners))

  seen = points.map(point => shadow(point, normal))
  indexes = outline.corner_indexes(seen)
  sites = indexes.map(index => Site { point: points[index], index })
  front = List.filled_by(indexes.size, vertex => vertex)
  spec ring = pick(points, indexes)
  prove pick(ring, front) == ring, pick(ring, front.reversed()) == ring.reversed()
  surface = of_rings(sites, [front, front.reversed()], proof_only(points))

  prove seen == front_view(normal).show_all(points)
  prove pick(seen, indexes) == front_view(normal).show_all(ring)
  prove points_at(sites) == ring

  // Each corner came from a site, and so from the outline.
  prove every index in surface.corners { indexes.has(index) }

  // Points with different shadows are different, so the corners were sorted with no ties.
  prove are_distinct(ring)

  // The faces were sorted, so the first may be either the front or the back.
  prove is_rotation(surface.ring(points, 0), ring)
    or is_rotation(surface.ring(points, 0), ring.reversed())
  proof polygon_wraps(surface, front_view(normal), indexes, points)
  proof polygon_has_rim(surface, front_view(normal), indexes, points)
  surface
}

// Drops a coordinate, along an axis that crosses the plane with this normal. The points of that
// plane stay distinct, and keep their outline.
fn shadow(point: Safe3, normal: Point3) -> Safe2 {
  claim result == front_view(normal).show(point)

  if normal.z != 0 { return Point2 { x: point.x, y: point.y } }
  if normal.y != 0 { return Point2 { x: point.x, y: point.z } }
  Point2 { x: point.y, y: point.z }
}

fn of_mesh(mesh: Mesh, points: ProofOnly<[Safe3]>) -> Surface {
  proved require are_sites_of(mesh.vertices, points)
  claim result.fits(points)

  of_rings(mesh.vertices, patches.rings_of(mesh), points)
}

// Each ring lists the vertices at one face's corners. A vertex that's in none is left out.
fn of_rings(vertices: [Site], take rings: List<List<Int>>, points: ProofOnly<[Safe3]>) -> Surface {
  proved require are_sites_of(vertices, points)
  claim result.fits(points), result.faces.size == old rings.size
  claim every index in result.corners {
    any site in vertices { site.index == index }
  }

  claim if are_distinct(points_at(vertices)) { is_ascending(pick(points, result.corners)) }
  claim every ring in old rings { are_below(ring, vertices.size) }
  claim every at in 0..result.faces.size {
    any ring in old rings {
      is_rotation(result.ring(points, at), pick(points_at(vertices), ring))
    }
  }

  corners = sorted_corners(vertices, rings)
  var ranks = List.filled(vertices.size, 0)
  for rank, vertex in corners {
    invariant ranks.size == vertices.size
    invariant every seen in corners[..rank] {
      0 <= ranks[seen] < rank and corners[ranks[seen]] == seen
    }

    ranks[vertex] = rank
  }

  sites = corners.map(vertex => vertices[vertex])
  for at, edit ring in rings {
    invariant rings.size == old rings.size
    invariant every i in 0..at { is_rotation(rings[i], pick(ranks, (old rings)[i])) }
    invariant every i in at..rings.size { rings[i] == (old rings)[i] }

    renumber(edit ring, ranks)
  }

  prove every ring in rings { are_below(ring, sites.size) }

  prove every at in 0..rings.size {
    is_rotation(pick(points_at(sites), rings[at]), pick(points_at(vertices), (old rings)[at]))
  } by {
    prove pick(points_at(sites), pick(ranks, (old rings)[at]))
      == pick(points_at(vertices), (old rings)[at])
    picking_keeps_rotation(points_at(sites), rings[at], pick(ranks, (old rings)[at]))
  }

  rings.sort()
  prove every turned in rings {
    any ring in old rings {
      is_rotation(pick(points_at(sites), turned), pick(points_at(vertices), ring))
    }
  }

  indexes = sites.map(site => site.index)
  prove pick(points, indexes) == points_at(sites)
  Surface { corners: indexes, faces: faces_of(rings, sites) }
}

// Returns the vertices that are in some ring, in the order of their points.
fn sorted_corners(vertices: [Site], rings: [List<Int>]) -> List<Int> {
  claim are_below(result, vertices.size), are_distinct(result)
  claim every j in 0..result.size {
    every i in 0..j { vertices[result[i]].point <= vertices[result[j]].point }
  }

  claim every ring in rings {
    every vertex in ring { result.has(vertex) }
  }

  var is_corner = List.filled(vertices.size, false)
  for done, ring in rings {
    invariant every seen in rings[..done] { are_marked(seen, is_corner) }

    for vertex in ring { is_corner[vertex] = true }
  }

  var corners = List.filled_by(vertices.size, vertex => vertex)
  prove every vertex in 0..vertices.size { corners[vertex] == vertex and corners.has(vertex) }
  corners.retain(vertex => is_corner[vertex])

  // Sorting keeps these, and they're much quicker to prove before it.
  prove every vertex in 0..vertices.size { not is_corner[vertex] or corners.has(vertex) }
  prove every ring in rings {
    every vertex in ring { corners.has(vertex) }
  }

  corners.sort_by(vertex => vertices[vertex].point)
  corners
}

// Replaces each vertex with its rank, and turns the ring so that the least comes first.
fn renumber(edit ring: List<Int>, ranks: [Int]) {
  proved require are_below(ring, ranks.size)
  claim is_rotation(ring, pick(ranks, old ring))

  for edit vertex in ring { vertex = ranks[vertex] }
  prove ring == pick(ranks, old ring)
  ring.rotate_left(ring.find_min_by(rank => rank) else never)
}

fn faces_of(take rings: List<List<Int>>, sites: [Site]) -> List<Face> {
  proved require every ring in rings { are_below(ring, sites.size) }

  claim result.size == old rings.size
  claim every at, face in result {
    face.corners == (old rings)[at] and face.fits(points_at(sites))
  }

  var faces = List<Face>()
  for done, ring in take rings {
    invariant faces.size == done

    plane = Plane.through(sites[ring[0]].point, sites[ring[1]].point, sites[ring[2]].point)
    faces.push(Face { corners: ring, plane })
  }

  faces
}

pub fn locate(corners: [Safe3], faces: [Face], point: Safe3) -> Location {
  proved require is_locatable(corners, faces)
  claim if faces.size <= 2 {
    result == if encloses(corners, point) { :on } else { :outside }
  }

  claim if faces.size > 2 {
    (result == :outside) == (any face in faces { face.height(corners, point) > 0 })
      and (result == :inside) == every face in faces { face.height(corners, point) < 0 }
  }

  if faces.size > 2 { return locate_in_solid(faces, point) }
  proof if 1 <= corners.size <= 2 {
    space.enclosed_by_ends(corners, corners[0], corners[corners.size - 1], point)
  }

  is_on = match corners {
    [] => false
    [only] => point == only
    [start, end] => are_in_line(start, end, point) and start <= point <= end
    else => is_on_face(corners, faces[0], point)
  }

  if is_on { :on } else { :outside }
}

fn locate_in_solid(faces: [Face], point: Safe3) -> Location {
  claim (result == :outside) == faces.any(face => point.is_above(face.plane))
  claim (result == :inside)
    == every face in faces { reach3(face.plane.normal, point) < face.plane.offset }

  var touches = false
  for face in faces {
    reach = reach3(face.plane.normal, point)
    if reach > face.plane.offset { return :outside }
    if reach == face.plane.offset { touches = true }
  }

  if touches { :on } else { :inside }
}

// The face's shadow may go either way round, but only a point outside it is to the left of one edge
// and to the right of another.
fn is_on_face(corners: [Safe3], face: Face, point: Safe3) -> Bool {
  proved require face.fits(corners), face.is_rim_of(corners)
  claim result == encloses(corners, point)

  proof enclosed_by_rim(corners, face, point)
  if not face.plane.holds(point) { return false }
  normal = face.plane.normal
  var start = shadow(corners[face.corners[face.corners.size - 1]], normal)
  var is_left = false, is_right = false
  spec ring = front_view(normal).show_all(pick(corners, face.corners))
  spec seen = front_view(normal).show(point)
  for at, corner in face.corners {
    invariant start == ring[terms2.preceding(at, ring.size)]
    invariant is_left == any edge in 0..ring.size {
      terms2.following(edge, ring.size) < at and terms2.side_of(ring, edge, seen) > 0
    }

    invariant is_right == any edge in 0..ring.size {
      terms2.following(edge, ring.size) < at and terms2.side_of(ring, edge, seen) < 0
    }

    end = shadow(corners[corner], normal)
    side = turn(start, end, shadow(point, normal))
    if side > 0 { is_left = true } else if side < 0 { is_right = true }
    start = end
  }

  not (is_left and is_right)
}
