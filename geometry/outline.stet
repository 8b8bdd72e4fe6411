// Convex outlines in the plane. An outline is a list of corners that goes counterclockwise from
// the least one. It may have none, one or two.

import ./points { Location, Safe2, turn }

// A point, and its position in the input.
data Site { point: Safe2, index: Int }

// Finds the outline of the points by quickhull, and returns its corners as positions in the input.
// Of equal points, it chooses the first.
pub fn corner_indexes(points: [Safe2]) -> List<Int> {
  first = points.find_min_by(point => point) else return []
  var last = first
  for index, point in points {
    if point > points[last] { last = index }
  }

  if last == first { return [first] }

  var sites = List.filled_by(points.size, index => Site { point: points[index], index })
  var corners: List<Int> = [first]
  below = gather_outside(edit sites, points[first], points[last])
  add_corners_between(edit sites[..below], points[first], points[last], edit corners)
  corners.push(last)
  above = below + gather_outside(edit sites[below..], points[last], points[first])
  add_corners_between(edit sites[below..above], points[last], points[first], edit corners)
  corners
}

// Adds the corners that come between start and end, given the sites that are outside that edge.
//
// The sites lie in a triangle on the edge, and each level of calls has one that's at most a quarter
// of the size. So with integer coordinates, the calls go only a few dozen deep.
fn add_corners_between(edit sites: [Site], start: Safe2, end: Safe2, edit corners: List<Int>) {
  decreases sites.size

  if sites.is_empty() { return }
  sites.swap(0, find_apex(sites, start, end))
  apex = sites[0]
  before = 1 + gather_outside(edit sites[1..], start, apex.point)
  after = before + gather_outside(edit sites[before..], apex.point, end)

  // allow(deep-input): the coordinate limit keeps it shallow, as explained above.
  add_corners_between(edit sites[1..before], start, apex.point, edit corners)
  corners.push(apex.index)
  add_corners_between(edit sites[before..after], apex.point, end, edit corners)
}

// Finds the site that's farthest outside an edge. Those that tie are in line, and the least of them
// is at one end of that line, so it's a corner.
fn find_apex(sites: [Site], start: Safe2, end: Safe2) -> Int {
  require not sites.is_empty()
  claim 0 <= result < sites.size

  var best = 0, best_turn = turn(start, end, sites[0].point)
  for at, site in sites {
    this_turn = turn(start, end, site.point)
    if this_turn > best_turn { continue }
    if this_turn < best_turn or (site.point, site.index) < (sites[best].point, sites[best].index) {
      (best, best_turn) = (at, this_turn)
    }
  }

  best
}

// Moves the sites that are strictly to the right of an edge to the front, and counts them.
fn gather_outside(edit sites: [Site], start: Safe2, end: Safe2) -> Int {
  claim 0 <= result <= sites.size

  var count = 0
  for at in 0..sites.size {
    // Swapping every site is faster than a branch that can't be predicted.
    is_outside = turn(start, end, sites[at].point) < 0
    sites.swap(count, at)
    count += Int(is_outside)
  }

  count
}

pub fn locate(corners: [Safe2], point: Safe2) -> Location {
  match corners {
    [] => :outside
    [only] => if point == only { :on } else { :outside }
    [start, end] => if turn(start, end, point) == 0 and start <= point <= end {
      :on
    } else {
      :outside
    }
    else => locate_in_polygon(corners, point)
  }
}

// The diagonals from the first corner cut a polygon into wedges. A binary search finds the one that
// the point is in, and then only that wedge's edge matters.
fn locate_in_polygon(corners: [Safe2], point: Safe2) -> Location {
  require corners.size >= 3

  hub = corners[0]
  last = corners.size - 1
  at_hub = min(turn(hub, corners[1], point), turn(corners[last], hub, point))
  if at_hub < 0 { return :outside }

  wedge = 1 + corners[2..last].partition_point(corner => turn(hub, corner, point) >= 0)
  at_edge = turn(corners[wedge], corners[wedge + 1], point)
  if at_edge < 0 { :outside } else if at_edge == 0 or at_hub == 0 { :on } else { :inside }
}
