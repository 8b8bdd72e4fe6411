// Why quickhull in the plane is right. It keeps a chain of needed points, with no point to the
// right of any link, and the sites of each call are exactly the points to the right of its edge.

part of outline

spec fn is_site(points: [Point2], site: Site) -> Bool {
  0 <= site.index < points.size and points[site.index] == site.point
}

spec fn has_index(sites: [Site], index: Int) -> Bool {
  any site in sites { site.index == index }
}

// Whether the sites are points of the input, and include all that are to the right of an edge.
spec fn has_all_outside(sites: [Site], points: [Safe2], start: Point2, end: Point2) -> Bool {
  (every site in sites { is_site(points, site) })
    and every index, point in points { area(start, end, point) >= 0 or has_index(sites, index) }
}

spec fn are_outside(sites: [Site], start: Point2, end: Point2) -> Bool {
  every site in sites { area(start, end, site.point) < 0 }
}

// Gathering the sites outside one edge leaves behind those that are outside another.
proof fn rest_has_all_outside(
  sites: [Site],
  rest: [Site],
  points: [Safe2],
  start: Point2,
  apex: Point2,
  end: Point2,
) {
  require has_all_outside(sites, points, apex, end), splits(points, start, apex, end)
  require every site in rest { is_site(points, site) }
  require every site in sites { area(start, apex, site.point) < 0 or rest.has(site) }
  claim has_all_outside(rest, points, apex, end)
}

spec fn supports(points: [Point2], start: Point2, end: Point2) -> Bool {
  every point in points { area(start, end, point) >= 0 }
}

spec fn is_corner(points: [Point2], index: Int) -> Bool {
  is_first(points, index) and is_needed(points, points[index])
}

// Whether the corners are a stretch of the outline.
spec fn is_chain(corners: [Int], points: [Point2]) -> Bool {
  corners.size > 0
    and (every index in corners { is_corner(points, index) })
    and (every j in 0..corners.size {
      every i in 0..j { points[corners[i]] != points[corners[j]] }
    })
    and every at in 1..corners.size {
      supports(points, points[corners[at - 1]], points[corners[at]])
    }
}

spec fn tip(corners: [Int], points: [Point2]) -> Point2 {
  require is_chain(corners, points)

  points[corners[corners.size - 1]]
}

proof fn chain_grows(corners: [Int], points: [Point2], next: Int) {
  require is_corner(points, next), is_chain(corners, points)
  require supports(points, tip(corners, points), points[next])
  require every index in corners { points[index] != points[next] }
  claim is_chain(corners + [next], points)
}

// Whether a site is the one that find_apex should choose.
spec fn is_apex(sites: [Site], start: Point2, end: Point2, apex: Site) -> Bool {
  every site in sites {
    area(start, end, apex.point) < area(start, end, site.point)
      or (area(start, end, apex.point) == area(start, end, site.point)
        and (apex.point < site.point or (apex.point == site.point and apex.index <= site.index)))
  }
}

proof fn apex_is_corner(sites: [Site], points: [Safe2], start: Point2, end: Point2, apex: Site) {
  require has_all_outside(sites, points, start, end), are_outside(sites, start, end)
  require sites.has(apex), is_apex(sites, start, end, apex)
  claim is_corner(points, apex.index)

  d = outward(start, end)

  least_of_farthest_is_needed(points, d, apex.point)
}

// The points outside the two new edges were outside the old one, and none is outside both. Any
// other point would surround one of the triangle's vertices.
spec fn splits(points: [Point2], start: Point2, apex: Point2, end: Point2) -> Bool {
  every point in points {
    (area(start, apex, point) >= 0 or area(apex, end, point) >= 0)
      and (area(start, end, point) < 0
        or (area(start, apex, point) >= 0 and area(apex, end, point) >= 0))
  }
}

proof fn apex_splits(points: [Point2], start: Point2, apex: Point2, end: Point2) {
  require points.has(start), points.has(apex), points.has(end), area(start, end, apex) < 0
  require is_needed(points, start), is_needed(points, apex), is_needed(points, end)
  claim splits(points, start, apex, end)

  prove every point in points {
    (area(start, apex, point) >= 0 or area(apex, end, point) >= 0)
      and (area(start, end, point) < 0
        or (area(start, apex, point) >= 0 and area(apex, end, point) >= 0))
  } by {
    area_turns(start, apex, end)
    area_turns(start, apex, point)
    area_turns(apex, end, point)
    if point != apex { needed_is_not_surrounded(points, apex, end, start, point) }
    if point != end { needed_is_not_surrounded(points, end, start, apex, point) }
  }
}

proof fn closed_chain_is_outline(indexes: [Int], points: [Point2]) {
  require is_chain(indexes, points), indexes.size >= 2
  require supports(points, tip(indexes, points), points[indexes[0]])
  require every point in points { points[indexes[0]] <= point }
  require indexes.size > 2 or every point in points { point <= points[indexes[1]] }
  claim is_outline(pick(points, indexes)), is_hull_of(pick(points, indexes), points)

  corners = pick(points, indexes)
  prove every corner in corners { points.has(corner) and is_needed(points, corner) }
  prove every edge in 0..corners.size {
    supports(points, corners[edge], corners[following(edge, corners.size)])
  }

  prove every edge in 0..corners.size {
    every at in 0..corners.size {
      at == edge or at == following(edge, corners.size) or side_of(corners, edge, corners[at]) > 0
    }
  } by {
    needed_are_not_in_line(
      points,
      corners[edge],
      corners[following(edge, corners.size)],
      corners[at],
    )
  }

  prove every point in points { encloses(corners, point) } by {
    if corners.size == 2 {
      segment_encloses(corners, corners[0], point, corners[1])
    } else {
      fenced_is_enclosed(corners, point)
    }
  }

  is_hull_if_it_encloses(corners, points)
}
