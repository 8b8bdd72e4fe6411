// The corners and faces of a hull in three dimensions. How they're found depends on how many
// dimensions the points fill, but how they're written depends only on the hull's shape.

import ./locating { is_locatable }
import ./mesh { Mesh, are_sites_of }
import ./ordering
import ./patches
import ./points { Plane, Point3, Safe3, is_first, normal_of, pick }
import ./polygon
import ./proofs/shadows { front_view }
import ./proofs/space
import ./span
import ./terms3 { is_ascending, is_flat, is_hull_of, volume }

// A convex polygon on the surface of a hull.
pub data Face {
  // Positions in the hull's corners. They start with the least, and go counterclockwise as seen
  // from outside.
  corners: List<Int>,
  // The plane through the first three of those. Its normal points out of the hull.
  plane: Plane,
}

// A solid has at least four faces. A flat polygon has two, and anything less has none.
pub fn is_solid(faces: [Face]) -> Bool { faces.size > 2 }

// Whether a face has at least three of these corners, and the plane through the first three.
pub spec fn Face.fits(self, corners: [Point3]) -> Bool {
  @corners.size >= 3
    and (every at in @corners { 0 <= at < corners.size })
    and @plane.goes_through(corners[@corners[0]], corners[@corners[1]], corners[@corners[2]])
}

// It's positive if a point is on the outer side of a face, and zero if it's in the face's plane.
pub spec fn Face.height(self, corners: [Point3], point: Point3) -> Int {
  require @fits(corners)

  volume(corners[@corners[0]], corners[@corners[1]], corners[@corners[2]], point)
}

// Whether a face is a convex polygon that has all of the corners.
internal spec fn Face.is_rim_of(self, corners: [Point3]) -> Bool {
  opaque
  @fits(corners)
    and front_view(@plane.normal).sees_polygon(pick(corners, @corners))
    and every corner in corners { pick(corners, @corners).has(corner) }
}

// Corners are given as positions in the input, in the order of their points. Faces are in the order
// of their lists of corners.
pub data Surface { corners: List<Int>, faces: List<Face> }

pub spec fn Surface.fits(self, points: [Point3]) -> Bool {
  (every index in @corners { 0 <= index < points.size })
    and every face in @faces { face.fits(pick(points, @corners)) }
}

// The points around one of the faces.
pub spec fn Surface.ring(self, points: [Point3], face: Int) -> [Point3] {
  require @fits(points), 0 <= face < @faces.size

  pick(pick(points, @corners), @faces[face].corners)
}

// Whether the corners are those of the points' convex hull, in order, each the first of its kind.
pub spec fn Surface.wraps(self, points: [Point3]) -> Bool {
  (every index in @corners { is_first(points, index) })
    and is_hull_of(pick(points, @corners), points)
    and is_ascending(pick(points, @corners))
}

// Of equal points, it chooses the first.
pub fn of(points: [Safe3]) -> Surface {
  claim result.fits(points)
  claim is_locatable(pick(points, result.corners), result.faces)
  claim is_solid(result.faces) == not is_flat(points)
  claim is_flat(pick(points, result.corners)) == is_flat(points)
  claim if is_flat(points) { result.wraps(points) }

  filled = span.of(points)
  proof span.only_space_is_not_flat(filled, points)
  surface = match filled {
    :nothing => Surface { corners: [], faces: [] }
    :point(a) => Surface { corners: [a], faces: [] }
    :line(a, b) => Surface { corners: [a, b], faces: [] }
    :plane(a, b, c) => polygon.wrap(points, normal_of(points[a], points[b], points[c]))
    :space(a, b, c, d) => of_solid(points, [a, b, c, d])
  }

  proof if filled is :point(a) {
    space.ends_are_the_hull(pick(points, [a]), points[a], points[a], points)
  }

  proof if filled is :line(a, b) {
    space.ends_are_the_hull(pick(points, [a, b]), points[a], points[b], points)
  }

  proof if is_flat(points) { space.fewer_are_flat(points, pick(points, surface.corners)) }
  surface
}

// The mesh isn't proved, so this checks that it gave a solid. Each of span's four points is the
// least of the farthest by some measure, and so has to be a corner.
fn of_solid(points: [Safe3], seed: [Int; 4]) -> Surface {
  proved require span.Span.space(seed[0], seed[1], seed[2], seed[3]).describes(points)
  claim result.fits(points), result.faces.size >= 4, not is_flat(pick(points, result.corners))

  surface = of_mesh(mesh.wrap(points, seed), proof_only(points))
  if surface.faces.size < 4 or not seed.all(index => surface.corners.has(index)) {
    panic("a solid keeps the corners of the tetrahedron that it grew from")
  }

  proof space.tetrahedron_is_not_flat(
    pick(points, surface.corners),
    points[seed[0]],
    points[seed[1]],
    points[seed[2]],
    points[seed[3]],
  )
  surface
}

fn of_mesh(mesh: Mesh, points: ProofOnly<[Safe3]>) -> Surface {
  proved require are_sites_of(mesh.vertices, points)
  claim result.fits(points)

  ordering.surface_of(mesh.vertices, patches.rings_of(mesh), points)
}
