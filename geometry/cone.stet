// A cone of triangles about one tip. In logarithmic time, it finds a triangle that a point is
// above, or tells that there's none.
//
// Think of a line from the tip through the inside of the cone, as the axis of a wheel. Its spokes
// are the planes from there to each edge. Compared with the axis, a point is highest above the
// triangle whose spokes it's between, and gets steadily lower toward the far side of the wheel.

part proofs/cone

import ./points { Plane, Point3, Safe3, reach3 }
import ./terms3 { Direction3, volume }

// Triangle i goes from rim[i] to rim[i + 1] to the tip, so a closed rim ends where it starts.
pub type Cone {
  tip: Safe3,
  rim: List<Safe3>,
  pub readonly planes: List<Plane>,
  sectors: List<Sector>,
}
  claim are_planes_of(@planes, @tip, @rim)
  claim every sector in @sectors { sector.fits(@tip, @rim) }
  claim cover(@sectors, @planes.size)

// A convex run of triangles, whose spokes are within half a turn and so can be searched in order.
// Its axis goes through the hub, which is strictly below them all.
data Sector { first: Int, last: Int, hub: Safe3 }

// The hubs are the corners of any tetrahedron within the cone. They only affect the speed, and so
// does the cone's being convex, since a sector ends wherever it couldn't be searched any farther.
pub fn Cone.new(tip: Safe3, take rim: List<Safe3>, hubs: [Safe3]) -> Cone {
  require not rim.is_empty(), not hubs.is_empty()

  planes = List.filled_by(rim.size - 1, at => Plane.through(rim[at], rim[at + 1], tip))
  var sectors = List<Sector>(), first = 0
  while first < planes.size {
    invariant 0 <= first <= planes.size, cover(sectors, first)

    hub = hubs.min_by(each => reach3(planes[first].normal, each)) else never
    opening = Plane.through(hub, rim[first], tip)
    var last = first
    while last + 1 < planes.size
        and hub.is_below(planes[last])
        and hub.is_below(planes[last + 1])
        and rim[last + 1].is_below(opening)
        and not rim[last + 2].is_above(planes[last]) {
      invariant Sector { first, last, hub }.fits(tip, rim)

      last += 1
    }

    sectors.push(Sector { first, last, hub })
    first = last + 1
  }

  Cone { tip, rim, planes, sectors }
}

// Returns the position of a triangle that the point is above, if there is one.
pub fn Cone.find_visible(self, point: Safe3) -> Int? {
  claim if result is some(found) { 0 <= found < @planes.size and point.is_above(@planes[found]) }
  claim if result is none {
    every plane in @planes { not point.is_above(plane) }
  }

  for done, sector in @sectors {
    invariant every seen in @sectors[..done] {
      is_under_run(@tip, @rim, seen.first, seen.last, point)
    }

    facing = @find_facing(sector, point)
    if point.is_above(@planes[facing]) { return facing }
  }

  none
}

// If the point is above any of the sector's triangles, it's above this one.
fn Cone.find_facing(self, sector: Sector, point: Safe3) -> Int {
  proved require sector.fits(@tip, @rim)
  claim sector.first <= result <= sector.last
  claim point.is_above(@planes[result])
    or is_under_run(@tip, @rim, sector.first, sector.last, point)

  Sector { first, last, hub } = sector
  spoke = Plane.through(hub, point, @tip)
  prove every vertex in @rim {
    orientation(@tip, hub, vertex, point) == volume(hub, point, @tip, vertex)
  }

  // A point in the other half of the wheel is highest above one of the ends.
  if @rim[first].is_below(spoke) {
    proof ends_decide(sector, @tip, @rim, point, first)
    return if point.is_above(@planes[first]) { first } else { last }
  }

  facing = first + (last - first).partition_point(step => @rim[first + step + 1].is_above(spoke))
  proof facing_decides(sector, @tip, @rim, point, facing)
  facing
}
