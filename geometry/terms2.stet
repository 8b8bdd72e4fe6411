// The words that claims about hulls in the plane are written in. None of this is ever run, and it
// shares no arithmetic with the code that it describes.

import ./points { Point2 }

// Its parts have no limit, so directions are as fine as any proof needs.
pub spec data Direction2 { x: Int, y: Int }

pub spec fn along(direction: Direction2, point: Point2) -> Int {
  direction.x * point.x + direction.y * point.y
}

// Whether a point is farther in a direction than all of the points are.
pub spec fn is_beyond(points: [Point2], direction: Direction2, point: Point2) -> Bool {
  every other in points { along(direction, other) < along(direction, point) }
}

// Whether a point is in the convex hull of the points, which means that no line separates them.
pub spec fn encloses(points: [Point2], point: Point2) -> Bool {
  opaque
  every direction: Direction2 { not is_beyond(points, direction, point) }
}

// Whether a point is farther in a direction than any different one of the points is.
pub spec fn leads(points: [Point2], direction: Direction2, point: Point2) -> Bool {
  every other in points {
    other == point or along(direction, other) < along(direction, point)
  }
}

// Whether the hull of the points would lose this one if it were dropped.
pub spec fn is_needed(points: [Point2], point: Point2) -> Bool {
  opaque
  any direction: Direction2 { leads(points, direction, point) }
}

// Twice the signed area of a triangle. It's positive if c is to the left of the line from a to b.
pub spec fn area(a: Point2, b: Point2, c: Point2) -> Int {
  opaque
  a.x * (b.y - c.y) + b.x * (c.y - a.y) + c.x * (a.y - b.y)
}

// The position that follows this one in a ring.
pub spec fn following(at: Int, size: Int) -> Int {
  if at + 1 < size { at + 1 } else { 0 }
}

pub spec fn preceding(at: Int, size: Int) -> Int {
  if at > 0 { at - 1 } else { size - 1 }
}

// Where a point is in relation to the edge that starts at a corner. It's positive on the left.
pub spec fn side_of(corners: [Point2], edge: Int, point: Point2) -> Int {
  require 0 <= edge < corners.size

  area(corners[edge], corners[following(edge, corners.size)], point)
}

// Whether a point is strictly to the left of every edge of a polygon.
pub spec fn surrounds(corners: [Point2], point: Point2) -> Bool {
  corners.size >= 3 and every edge in 0..corners.size { side_of(corners, edge, point) > 0 }
}

// Whether the corners go counterclockwise around a convex shape, with no three in line.
pub spec fn is_convex(corners: [Point2]) -> Bool {
  every edge in 0..corners.size {
    every at in 0..corners.size {
      at == edge or at == following(edge, corners.size) or side_of(corners, edge, corners[at]) > 0
    }
  }
}

// Whether the corners are convex and distinct, and start with the least.
pub spec fn is_outline(corners: [Point2]) -> Bool {
  (every corner in corners { corners[0] <= corner })
    and (every j in 0..corners.size {
      every i in 0..j { corners[i] != corners[j] }
    })
    and is_convex(corners)
}

// Whether the corners are exactly the points that are needed, and hold all the others.
pub spec fn is_hull_of(corners: [Point2], points: [Point2]) -> Bool {
  (every point in points { encloses(corners, point) })
    and (every corner in corners { points.has(corner) and is_needed(points, corner) })
    and every point in points { corners.has(point) or not is_needed(points, point) }
}

// Whether a point is to the left of one edge and to the right of another.
pub spec fn straddles(corners: [Point2], point: Point2) -> Bool {
  (any edge in 0..corners.size { side_of(corners, edge, point) > 0 })
    and any edge in 0..corners.size { side_of(corners, edge, point) < 0 }
}

pub spec fn direction_of(point: Point2) -> Direction2 { Direction2 { x: point.x, y: point.y } }

pub spec fn zero() -> Direction2 { Direction2 { x: 0, y: 0 } }

pub spec fn opposite(direction: Direction2) -> Direction2 {
  Direction2 { x: -direction.x, y: -direction.y }
}

// How far the farthest of the points is. No point of their hull is farther.
pub spec fn extent(points: [Point2], direction: Direction2) -> Int {
  opaque

  claim every point in points { along(direction, point) <= result }
  claim points.size == 0 or any point in points { along(direction, point) == result }

  last = points.last() else return 0
  if points.size == 1 { return along(direction, last) }
  max(extent(points[..points.size - 1], direction), along(direction, last))
}

// How far all of the shifted second hull is beyond all of the first. Neither may be empty.
pub spec fn gap(first: [Point2], second: [Point2], offset: Point2, direction: Direction2) -> Int {
  along(direction, offset) - extent(second, opposite(direction)) - extent(first, direction)
}
