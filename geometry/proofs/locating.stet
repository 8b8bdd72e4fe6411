// Why one face is enough to say whether a point is on a flat polygon.

part of locating

proof fn enclosed_by_rim(corners: [Point3], face: Face, point: Point3) {
  require face.fits(corners), face.is_rim_of(corners)

  view = front_view(face.plane.normal)
  claim encloses(corners, point)
    == (along(view.normal, point) == face.plane.offset
      and not terms2.straddles(view.show_all(pick(corners, face.corners)), view.show(point)))

  ring = pick(corners, face.corners)
  shadows.enclosed_by_polygon(view, ring, point)
  if encloses(ring, point) { space.fewer_enclose_less(corners, ring, point) }
}
