// Says where a point is in relation to a hull in space, given its corners and faces.

part proofs/locating

import ./points { Location, Point3, Safe3, are_in_line, pick, reach3, turn }
import ./polygon { shadow }
import ./proofs/shadows { front_view }
import ./proofs/space
import ./surface { Face, is_solid }
import ./terms2
import ./terms3 { along, encloses, is_ascending }

// What locate relies on. A flat hull's faces are complete, but of a solid's it knows only that each
// is in the plane of its corners.
pub spec fn is_locatable(corners: [Point3], faces: [Face]) -> Bool {
  (every face in faces { face.fits(corners) })
    and (is_solid(faces) or is_ascending(corners))
    and (is_solid(faces) or corners.size < 3 or (faces.size == 2 and faces[0].is_rim_of(corners)))
}

pub fn locate(corners: [Safe3], faces: [Face], point: Safe3) -> Location {
  proved require is_locatable(corners, faces)
  claim if not is_solid(faces) {
    result == if encloses(corners, point) { :on } else { :outside }
  }

  claim if is_solid(faces) {
    (result == :outside) == (any face in faces { face.height(corners, point) > 0 })
      and (result == :inside) == every face in faces { face.height(corners, point) < 0 }
  }

  if is_solid(faces) { return locate_in_solid(faces, point) }
  proof if 1 <= corners.size <= 2 {
    space.enclosed_by_ends(corners, corners[0], corners[corners.size - 1], point)
  }

  is_on = match corners {
    [] => false
    [only] => point == only
    [start, end] => are_in_line(start, end, point) and start <= point <= end
    else => is_on_face(corners, faces[0], point)
  }

  if is_on { :on } else { :outside }
}

fn locate_in_solid(faces: [Face], point: Safe3) -> Location {
  claim (result == :outside) == faces.any(face => point.is_above(face.plane))
  claim (result == :inside)
    == every face in faces { reach3(face.plane.normal, point) < face.plane.offset }

  var touches = false
  for face in faces {
    reach = reach3(face.plane.normal, point)
    if reach > face.plane.offset { return :outside }
    if reach == face.plane.offset { touches = true }
  }

  if touches { :on } else { :inside }
}

// The face's shadow may go either way round, but only a point outside it is to the left of one edge
// and to the right of another.
fn is_on_face(corners: [Safe3], face: Face, point: Safe3) -> Bool {
  proved require face.fits(corners), face.is_rim_of(corners)
  claim result == encloses(corners, point)

  proof enclosed_by_rim(corners, face, point)
  if not face.plane.holds(point) { return false }
  normal = face.plane.normal
  var start = shadow(corners[face.corners[face.corners.size - 1]], normal)
  var is_left = false, is_right = false
  spec ring = front_view(normal).show_all(pick(corners, face.corners))
  spec seen = front_view(normal).show(point)
  for at, corner in face.corners {
    invariant start == ring[terms2.preceding(at, ring.size)]
    invariant is_left == any edge in 0..ring.size {
      terms2.following(edge, ring.size) < at and terms2.side_of(ring, edge, seen) > 0
    }

    invariant is_right == any edge in 0..ring.size {
      terms2.following(edge, ring.size) < at and terms2.side_of(ring, edge, seen) < 0
    }

    end = shadow(corners[corner], normal)
    side = turn(start, end, shadow(point, normal))
    if side > 0 { is_left = true } else if side < 0 { is_right = true }
    start = end
  }

  not (is_left and is_right)
}
