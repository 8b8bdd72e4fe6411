// Convex outlines in the plane. An outline is a list of corners that goes counterclockwise from
// the least one. It may have none, one or two.

part proofs/outline

import ./points { Location, Point2, Safe2, is_first, pick, turn }
import ./proofs/plane {
  area_turns, enclosed_by_few, fenced_is_enclosed, greatest_is_needed, is_hull_if_it_encloses,
  least_of_farthest_is_needed, needed_are_not_in_line, needed_is_not_surrounded, outside_an_edge,
  outward, segment_encloses, within_wedge,
}
import ./terms2 {
  Direction2, area, encloses, following, is_hull_of, is_needed, is_outline, side_of, surrounds,
}

// A point, and its position in the input.
data Site { point: Safe2, index: Int }

// Finds the outline of the points by quickhull, and returns its corners as positions in the input.
// Of equal points, it chooses the first.
pub fn corner_indexes(points: [Safe2]) -> List<Int> {
  claim every index in result { is_first(points, index) }
  claim is_outline(pick(points, result)), is_hull_of(pick(points, result), points)

  first = points.find_min_by(point => point) else return []
  var last = first
  for index, point in points {
    invariant is_first(points, last), every seen in points[..index] { seen <= points[last] }

    if point > points[last] { last = index }
  }

  proof least_of_farthest_is_needed(points, Direction2 { x: 0, y: 0 }, points[first])
  proof greatest_is_needed(points, points[last])
  prove is_corner(points, first), is_corner(points, last)
  if last == first { return [first] }

  prove every point in points {
    area(points[last], points[first], point) == -area(points[first], points[last], point)
  }

  proof area_turns(points[first], points[last], points[first])
  proof area_turns(points[first], points[last], points[last])
  var sites = List.filled_by(points.size, index => Site { point: points[index], index })
  var corners: List<Int> = [first]
  below = gather_outside(edit sites, points[first], points[last], proof_only(points))
  prove has_all_outside(sites[below..], points, points[last], points[first])
  add_corners_between(
    edit sites[..below],
    points[first],
    points[last],
    edit corners,
    proof_only(points),
  )
  proof chain_grows(corners, points, last)
  corners.push(last)
  above =
    below + gather_outside(edit sites[below..], points[last], points[first], proof_only(points))
  add_corners_between(
    edit sites[below..above],
    points[last],
    points[first],
    edit corners,
    proof_only(points),
  )
  proof closed_chain_is_outline(corners, points)
  corners
}

// Adds the corners that come between start and end, given the sites that are outside that edge.
//
// The sites lie in a triangle on the edge, and each level of calls has one that's at most a quarter
// of the size. So with integer coordinates, the calls go only a few dozen deep.
fn add_corners_between(
  edit sites: [Site],
  start: Safe2,
  end: Safe2,
  edit corners: List<Int>,
  points: ProofOnly<[Safe2]>,
) {
  proved require has_all_outside(sites, points, start, end), are_outside(sites, start, end)
  proved require is_chain(corners, points), tip(corners, points) == start
  proved require points.has(end), is_needed(points, end)
  proved require every index in corners { area(start, end, points[index]) >= 0 }
  claim is_chain(corners, points), supports(points, tip(corners, points), end)
  claim (old corners).is_prefix_of(corners)
  claim every at in old corners.size..corners.size { area(start, end, points[corners[at]]) < 0 }
  decreases sites.size

  if sites.is_empty() { return }
  sites.swap(0, find_apex(sites, start, end))
  apex = sites[0]
  proof apex_is_corner(old sites, points, start, end, apex)
  proof apex_splits(points, start, apex.point, end)
  proof area_turns(start, apex.point, apex.point)
  proof area_turns(apex.point, end, apex.point)
  prove has_all_outside(sites, points, start, end)
  spec others = sites[1..]
  before = 1 + gather_outside(edit sites[1..], start, apex.point, points)
  proof rest_has_all_outside(others, sites[1..][before - 1..], points, start, apex.point, end)
  after = before + gather_outside(edit sites[before..], apex.point, end, points)

  // allow(deep-input): the coordinate limit keeps it shallow, as explained above.
  add_corners_between(edit sites[1..before], start, apex.point, edit corners, points)
  prove every index in corners {
    points[index] != apex.point and area(apex.point, end, points[index]) >= 0
  }

  proof chain_grows(corners, points, apex.index)
  corners.push(apex.index)
  add_corners_between(edit sites[before..after], apex.point, end, edit corners, points)
}

// Finds the site that's farthest outside an edge. Those that tie are in line, and the least of them
// is at one end of that line, so it's a corner.
fn find_apex(sites: [Site], start: Safe2, end: Safe2) -> Int {
  require not sites.is_empty()
  claim 0 <= result < sites.size
  claim is_apex(sites, start, end, sites[result])

  var best = 0, best_turn = turn(start, end, sites[0].point)
  for at, site in sites {
    invariant 0 <= best < sites.size and best_turn == area(start, end, sites[best].point)

    // The best so far beats every site that has been seen.
    invariant is_apex(sites[..at], start, end, sites[best])

    this_turn = turn(start, end, site.point)
    if this_turn > best_turn { continue }
    if this_turn < best_turn or (site.point, site.index) < (sites[best].point, sites[best].index) {
      (best, best_turn) = (at, this_turn)
    }
  }

  best
}

// Moves the sites that are strictly to the right of an edge to the front, and counts them.
fn gather_outside(edit sites: [Site], start: Safe2, end: Safe2, points: ProofOnly<[Safe2]>) -> Int {
  proved require has_all_outside(sites, points, start, end)
  claim 0 <= result <= sites.size
  claim has_all_outside(sites[..result], points, start, end),
    are_outside(sites[..result], start, end)
  claim every site in sites { is_site(points, site) }
  claim every site in old sites {
    area(start, end, site.point) < 0 or sites[result..].has(site)
  }

  var count = 0
  for at in 0..sites.size {
    invariant 0 <= count <= at, is_permutation(sites, old sites)
    invariant every i in 0..at { (area(start, end, sites[i].point) < 0) == (i < count) }

    // Swapping every site is faster than a branch that can't be predicted.
    is_outside = turn(start, end, sites[at].point) < 0
    sites.swap(count, at)
    count += Int(is_outside)
  }

  count
}

pub fn locate(corners: [Safe2], point: Safe2) -> Location {
  proved require is_outline(corners)
  claim (result != :outside) == encloses(corners, point)
  claim (result == :inside) == surrounds(corners, point)

  proof if corners.size <= 2 { enclosed_by_few(corners, point) }
  match corners {
    [] => :outside
    [only] => if point == only { :on } else { :outside }
    [start, end] => if turn(start, end, point) == 0 and start <= point <= end {
      :on
    } else {
      :outside
    }
    else => locate_in_polygon(corners, point)
  }
}

// The diagonals from the first corner cut a polygon into wedges. A binary search finds the one that
// the point is in, and then only that wedge's edge matters.
fn locate_in_polygon(corners: [Safe2], point: Safe2) -> Location {
  require corners.size >= 3
  proved require is_outline(corners)
  claim (result != :outside) == encloses(corners, point)
  claim (result == :inside) == surrounds(corners, point)

  hub = corners[0]
  last = corners.size - 1
  at_hub = min(turn(hub, corners[1], point), turn(corners[last], hub, point))
  prove at_hub == min(side_of(corners, 0, point), side_of(corners, last, point))
  proof if at_hub < 0 {
    outside_an_edge(corners, if side_of(corners, 0, point) < 0 { 0 } else { last }, point)
  }

  if at_hub < 0 { return :outside }

  wedge = 1 + corners[2..last].partition_point(corner => turn(hub, corner, point) >= 0)
  at_edge = turn(corners[wedge], corners[wedge + 1], point)
  proof if at_edge < 0 {
    outside_an_edge(corners, wedge, point)
  } else {
    within_wedge(corners, wedge, point)
    fenced_is_enclosed(corners, point)
  }

  if at_edge < 0 { :outside } else if at_edge == 0 or at_hub == 0 { :on } else { :inside }
}
