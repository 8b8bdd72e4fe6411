// Why a point that isn't above the triangle that faces it isn't above any other of that sector.

part of cone

// It's positive if a, b and c go counterclockwise as seen from the tip. So it's negative if c is
// above the triangle from a to b to the tip.
spec fn orientation(tip: Point3, a: Point3, b: Point3, c: Point3) -> Int { -volume(a, b, tip, c) }

spec fn are_planes_of(planes: [Plane], tip: Point3, rim: [Point3]) -> Bool {
  planes.size == rim.size - 1
    and every at, plane in planes { plane.goes_through(rim[at], rim[at + 1], tip) }
}

// Whether the triangles on either side of a vertex of the rim can both be in the sector.
spec fn is_joint(tip: Point3, rim: [Point3], hub: Point3, first: Int, at: Int) -> Bool {
  0 <= first < at < rim.size - 1
    and orientation(tip, rim[at - 1], rim[at], hub) > 0
    and orientation(tip, rim[at], rim[at + 1], hub) > 0
    and orientation(tip, hub, rim[first], rim[at]) > 0
    and orientation(tip, rim[at - 1], rim[at], rim[at + 1]) >= 0
}

spec fn Sector.fits(self, tip: Point3, rim: [Point3]) -> Bool {
  0 <= @first <= @last < rim.size - 1
    and every at in @first + 1..=@last { is_joint(tip, rim, @hub, @first, at) }
}

// Whether each of the first few triangles is in some sector.
spec fn cover(sectors: [Sector], count: Int) -> Bool {
  every at in 0..count {
    any sector in sectors { sector.first <= at <= sector.last }
  }
}

// Whether a point is below or on a triangle's plane.
spec fn is_under(tip: Point3, rim: [Point3], at: Int, point: Point3) -> Bool {
  0 <= at < rim.size - 1 and orientation(tip, rim[at], rim[at + 1], point) >= 0
}

// The same, for every triangle from the first to the last.
spec fn is_under_run(tip: Point3, rim: [Point3], first: Int, last: Int, point: Point3) -> Bool {
  every at in first..=last { is_under(tip, rim, at, point) }
}

proof fn orientation_rotates(tip: Point3, a: Point3, b: Point3, c: Point3) {
  claim orientation(tip, a, b, c) == orientation(tip, b, c, a),
    orientation(tip, a, b, c) == orientation(tip, c, a, b)
}

// The Plücker relation, between the orientations that four points have about a pivot.
proof fn orientations_balance(
  tip: Point3,
  pivot: Point3,
  a: Point3,
  b: Point3,
  c: Point3,
  d: Point3,
) {
  claim orientation(tip, pivot, a, c) * orientation(tip, pivot, b, d)
      - orientation(tip, pivot, a, b) * orientation(tip, pivot, c, d)
    == orientation(tip, pivot, a, d) * orientation(tip, pivot, b, c)

  orientation_is_determinant(tip, pivot, a, b)
  orientation_is_determinant(tip, pivot, a, c)
  orientation_is_determinant(tip, pivot, a, d)
  orientation_is_determinant(tip, pivot, b, c)
  orientation_is_determinant(tip, pivot, b, d)
  orientation_is_determinant(tip, pivot, c, d)
  determinants_balance(ray(pivot, tip), ray(a, tip), ray(b, tip), ray(c, tip), ray(d, tip))
}

spec fn ray(from: Point3, to: Point3) -> Direction3 {
  Direction3 { x: to.x - from.x, y: to.y - from.y, z: to.z - from.z }
}

spec fn determinant(a: Direction3, b: Direction3, c: Direction3) -> Int {
  opaque
  a.x * (b.y * c.z - b.z * c.y) + a.y * (b.z * c.x - b.x * c.z) + a.z * (b.x * c.y - b.y * c.x)
}

proof fn orientation_is_determinant(tip: Point3, a: Point3, b: Point3, c: Point3) {
  claim orientation(tip, a, b, c) == determinant(ray(a, tip), ray(b, tip), ray(c, tip))
}

proof fn determinants_balance(
  o: Direction3,
  a: Direction3,
  b: Direction3,
  c: Direction3,
  d: Direction3,
) {
  claim determinant(o, a, c) * determinant(o, b, d) - determinant(o, a, b) * determinant(o, c, d)
    == determinant(o, a, d) * determinant(o, b, c)
}

// Two triangles meet at b. A point that's under the one on its side of the spoke is under both.
proof fn across_joint(tip: Point3, hub: Point3, a: Point3, b: Point3, c: Point3, p: Point3) {
  require orientation(tip, a, b, hub) > 0,
    orientation(tip, b, c, hub) > 0,
    orientation(tip, a, b, c) >= 0
  claim if orientation(tip, hub, b, p) <= 0 and orientation(tip, a, b, p) >= 0 {
    orientation(tip, b, c, p) >= 0
  }

  claim if orientation(tip, hub, b, p) >= 0 and orientation(tip, b, c, p) >= 0 {
    orientation(tip, a, b, p) >= 0
  }

  orientation_rotates(tip, a, b, hub)
  orientation_rotates(tip, a, b, c)
  orientations_balance(tip, b, c, p, hub, a)

  // So the point's side of the spoke says which triangle it's deeper below, compared with the hub.
  prove orientation(tip, a, b, p) * orientation(tip, b, c, hub)
      - orientation(tip, b, c, p) * orientation(tip, a, b, hub)
    == orientation(tip, a, b, c) * orientation(tip, hub, b, p)
}

// Within half a turn of the start, the spokes through a and then b pass a point at most once.
proof fn across_triangle(tip: Point3, hub: Point3, start: Point3, a: Point3, b: Point3, p: Point3) {
  require orientation(tip, hub, start, a) > 0,
    orientation(tip, hub, start, b) > 0,
    orientation(tip, a, b, hub) > 0

  spec (side, past_a, past_b) =
    (orientation(tip, hub, start, p), orientation(tip, hub, a, p), orientation(tip, hub, b, p))
  claim if side >= 0 { has_no_lower_sign(past_a, past_b) }
  claim if side <= 0 { has_no_lower_sign(past_b, past_a) }

  orientation_rotates(tip, a, b, hub)
  orientations_balance(tip, hub, start, a, b, p)
}

spec fn has_no_lower_sign(x: Int, y: Int) -> Bool { (y < 0 or x >= 0) and (y <= 0 or x > 0) }

// Going outward from the triangle that faces the point, every spoke is on the same side of it.
proof fn facing_decides(sector: Sector, tip: Point3, rim: [Point3], p: Point3, facing: Int) {
  require sector.fits(tip, rim), sector.first <= facing <= sector.last
  require orientation(tip, sector.hub, rim[sector.first], p) >= 0
  require orientation(tip, sector.hub, rim[facing], p) >= 0
  require facing == sector.last or orientation(tip, sector.hub, rim[facing + 1], p) <= 0
  claim if is_under(tip, rim, facing, p) { is_under_run(tip, rim, sector.first, sector.last, p) }

  if is_under(tip, rim, facing, p) {
    under_earlier(sector, tip, rim, p, facing)
    under_later(sector, tip, rim, p, facing)
  }
}

proof fn under_earlier(sector: Sector, tip: Point3, rim: [Point3], p: Point3, at: Int) {
  require sector.fits(tip, rim), sector.first <= at <= sector.last, is_under(tip, rim, at, p)
  require orientation(tip, sector.hub, rim[sector.first], p) >= 0,
    orientation(tip, sector.hub, rim[at], p) >= 0
  claim is_under_run(tip, rim, sector.first, at, p)
  decreases at

  if at == sector.first { return }
  across_joint(tip, sector.hub, rim[at - 1], rim[at], rim[at + 1], p)
  if at - 1 > sector.first {
    across_triangle(tip, sector.hub, rim[sector.first], rim[at - 1], rim[at], p)
  }

  under_earlier(sector, tip, rim, p, at - 1)
}

proof fn under_later(sector: Sector, tip: Point3, rim: [Point3], p: Point3, at: Int) {
  require sector.fits(tip, rim), sector.first <= at <= sector.last, is_under(tip, rim, at, p)
  require orientation(tip, sector.hub, rim[sector.first], p) >= 0
  require at == sector.last or orientation(tip, sector.hub, rim[at + 1], p) <= 0
  claim is_under_run(tip, rim, at, sector.last, p)
  decreases sector.last - at

  if at == sector.last { return }
  across_joint(tip, sector.hub, rim[at], rim[at + 1], rim[at + 2], p)
  if at + 1 < sector.last {
    across_triangle(tip, sector.hub, rim[sector.first], rim[at + 1], rim[at + 2], p)
  }

  under_later(sector, tip, rim, p, at + 1)
}

// For a point in the other half of the wheel, the first triangle vouches for those up to the spoke
// that's opposite the point, and the last for those after it.
proof fn ends_decide(sector: Sector, tip: Point3, rim: [Point3], p: Point3, from: Int) {
  require sector.fits(tip, rim), sector.first <= from <= sector.last
  require orientation(tip, sector.hub, rim[sector.first], p) <= 0
  claim if is_under(tip, rim, sector.last, p)
      and (is_under(tip, rim, from, p)
        or (from > sector.first and orientation(tip, sector.hub, rim[from], p) >= 0)) {
    is_under_run(tip, rim, from, sector.last, p)
  }

  decreases sector.last - from

  if from == sector.last { return }
  across_joint(tip, sector.hub, rim[from], rim[from + 1], rim[from + 2], p)
  if from > sector.first {
    across_triangle(tip, sector.hub, rim[sector.first], rim[from], rim[from + 1], p)
  }

  ends_decide(sector, tip, rim, p, from + 1)
}
