// Exact convex hulls of integer points, in two or three dimensions.
//
// Points may repeat, or lie in a line or a plane. A hull is always written the same way, so two
// hulls are == exactly when they have the same shape and the same tags.

pub module

import ./geometry/collision
import ./geometry/collision2
import ./geometry/collision3
import ./geometry/difference { Shift2, Shift3 }
import ./geometry/locating
import ./geometry/outline
import ./geometry/points as geometry { Safe2, Safe3 }
import ./geometry/proofs/plane
import ./geometry/proofs/space
import ./geometry/ratios
import ./geometry/scene2 { Scene2 }
import ./geometry/scene3 { Scene3 }
import ./geometry/surface
import ./geometry/terms2
import ./geometry/terms3
import ./geometry/ticks

// A hull's coordinates go from -max_coordinate to max_coordinate, which is 1,000,000,000.
pub const max_coordinate = geometry.max_coordinate

// An offset's or a move's coordinates go from -max_shift to max_shift, which is 2,000,000,000.
pub const max_shift = difference.max_shift

pub type Point2 = geometry.Point2
pub type Point3 = geometry.Point3
pub type Plane = geometry.Plane
pub type Face = surface.Face

// :inside, :on or :outside. A hull with no area, or in 3D no volume, has no inside.
pub type Location = geometry.Location

// How two hulls meet:
// - :apart(direction) if they share no point. Along the direction, all of the second is strictly
//   farther than all of the first. It's none if either is empty.
// - :touching(direction) if they share a point, but shifts as tiny as you like could part them.
//   Along the direction, all of the second is at least as far as all of the first.
// - :overlapping if they'd still share a point after every tiny enough shift.
pub type Contact<Point> = collision.Contact<Point>

// When two hulls meet on a move: { first, last, overlaps, direction }. Each time is a Fraction,
// which is { numerator, denominator } in lowest terms.
pub type Encounter<Point> = collision.Encounter<Point>
pub type Fraction = ratios.Fraction

// A point with the caller's own data. A hull that was built without tags has () for each.
pub data Tagged<Point, Tag> { point: Point, tag: Tag }

// The points without their tags, for claims.
pub spec fn points_of<Point: Copy, Tag>(items: [Tagged<Point, Tag>]) -> [Point] {
  items.map(item => item.point)
}

// Whether each corner is one of the items, tag and all, and the first of them to have its point.
pub spec fn are_first_of<Point: Equal, Tag>(
  corners: [Tagged<Point, Tag>],
  items: [Tagged<Point, Tag>],
) -> Bool {
  every corner in corners {
    any at, item in items {
      identical(item, corner) and every earlier in 0..at { items[earlier].point != corner.point }
    }
  }
}

// Only a hull in 3D can be a solid.
pub type Shape = empty | point | segment | polygon | solid

table flat_shape(corner_count: Size) -> Shape {
  0    => :empty
  1    => :point
  2    => :segment
  else => :polygon
}

// The point at this position in the input is the first with a coordinate beyond the limit.
pub data OutOfRange { index: Int }

OutOfRange is Shown {
  fn text(self) -> Text {
    "point {@index} has a coordinate that isn't from {-max_coordinate} to {max_coordinate}"
  }
}

// Which argument has a coordinate beyond max_shift. If both do, it's the offset.
pub type TooFar = offset | move

TooFar is Shown {
  fn text(self) -> Text {
    "the {@name} has a coordinate that isn't from {-max_shift} to {max_shift}"
  }
}

// A count of ticks was below zero.
pub data NegativeCount {}

NegativeCount is Shown {
  fn text(self) -> Text { "the count of ticks is negative" }
}

// A convex hull in the plane: nothing, a point, a segment or a polygon.
pub type Hull2<Tag: Owned + Copy = ()> {
  // They go counterclockwise from the least, by x and then y.
  pub readonly corners: List<Tagged<Point2, Tag>>,
  // The same points without their tags, which is what queries read.
  points: List<Safe2>,
}
  claim points_of(@corners) == @points
  claim terms2.is_outline(@points)

Hull2 is Equal

// Returns the hull of points that have no tags.
pub fn hull2(points: [Point2]) -> Hull2 fails OutOfRange {
  claim fails == points.any(point => not point.is_in_range())
  claim if succeeds { terms2.is_hull_of(points_of(result.corners), points) }
  claim if succeeds {
    every point in points { result.contains(point) }
  }

  claim if fails OutOfRange { index } {
    index == points.find_where(point => not point.is_in_range())
  }

  items = points.map(point => Tagged { point, tag: () })
  tagged_hull2(items)
}

// Returns the hull of tagged points. A point that's repeated keeps its first tag.
pub fn tagged_hull2<Tag: Owned + Copy>(items: [Tagged<Point2, Tag>]) -> Hull2<Tag>
    fails OutOfRange {
  claim fails == items.any(item => not item.point.is_in_range())
  claim if fails OutOfRange { index } {
    index == items.find_where(item => not item.point.is_in_range())
  }

  claim if succeeds { are_first_of(result.corners, items) }
  claim if succeeds {
    terms2.is_hull_of(points_of(result.corners), points_of(items))
  }

  claim if succeeds {
    every item in items { result.contains(item.point) }
  }

  if items.find_where(item => not item.point.is_in_range()) is some(index) {
    fail OutOfRange { index }
  }

  wrap2(items, items.map(item => item.point))
}

fn wrap2<Tag: Owned + Copy>(items: [Tagged<Point2, Tag>], points: [Safe2]) -> Hull2<Tag> {
  proved require points.size == items.size
  proved require every at, item in items { item.point == points[at] }
  claim are_first_of(result.corners, items)
  claim terms2.is_hull_of(points_of(result.corners), points_of(items))

  indexes = outline.corner_indexes(points)
  prove points_of(indexes.map(at => items[at])) == geometry.pick(points, indexes)
  Hull2 { corners: indexes.map(at => items[at]), points: indexes.map(at => points[at]) }
}

pub fn Hull2.shape(self) -> Shape {
  claim (result == :empty) == (@corners.size == 0), (result == :point) == (@corners.size == 1)
  claim (result == :segment) == (@corners.size == 2), (result == :polygon) == (@corners.size >= 3)

  flat_shape(@corners.size)
}

// Says where any point is, even one beyond the limit. It takes logarithmic time.
pub fn Hull2.locate(self, point: Point2) -> Location {
  claim (result != :outside) == terms2.encloses(points_of(@corners), point)
  claim (result == :inside) == terms2.surrounds(points_of(@corners), point)

  proof if not point.is_in_range() {
    plane.enclosed_is_in_range(@points, point)
    plane.surrounded_is_enclosed(@points, point)
  }

  if point.is_in_range() { outline.locate(@points, point) } else { :outside }
}

// Whether a point is inside or on the hull.
pub fn Hull2.contains(self, point: Point2) -> Bool {
  claim result == terms2.encloses(points_of(@corners), point)

  @locate(point) != :outside
}

// Returns the corner that's farthest in a direction, or none if the hull is empty. The direction
// can have any length. Of corners that tie, it returns the least, by x and then y.
pub fn Hull2.farthest(self, direction: Point2) -> Tagged<Point2, Tag>? {
  claim (result is none) == @corners.is_empty()
  claim if result is some(best) {
    any corner in @corners { identical(corner, best) }
  }

  claim if result is some(best) {
    every corner in @corners {
      lead = direction.x * (best.point.x - corner.point.x)
        + direction.y * (best.point.y - corner.point.y)
      lead > 0 or (lead == 0 and best.point <= corner.point)
    }
  }

  @corners[try geometry.find_farthest(@points, point => geometry.reach2(direction, point))]
}

// Returns the hull of both hulls' points together. A corner of both keeps this hull's tag.
pub fn Hull2.merge(self, other: Hull2<Tag>) -> Hull2<Tag> {
  claim are_first_of(result.corners, @corners + other.corners)
  claim terms2.is_hull_of(points_of(result.corners), points_of(@corners + other.corners))

  wrap2(@corners + other.corners, @points + other.points)
}

// Says how this hull meets another, which counts as shifted by the offset.
pub fn Hull2.contact<Tag: Owned + Copy, OtherTag: Owned + Copy>(
  self,
  other: Hull2<OtherTag>,
  offset: Point2,
) -> Contact<Point2> fails TooFar {
  spec scene = Scene2.still(points_of(@corners), points_of(other.corners), offset)

  claim if scene2.is_shift(offset) { succeeds and scene.has_contact(result) } else { fails :offset }

  collision2.contact(@points, other.points, Shift2.of(offset) else fail TooFar.offset)
}

// Says when another hull meets this one, as it goes in a straight line from the offset at time 0 to
// the offset plus the move at time 1. It returns none if they're apart throughout.
pub fn Hull2.sweep<Tag: Owned + Copy, OtherTag: Owned + Copy>(
  self,
  other: Hull2<OtherTag>,
  offset: Point2,
  move: Point2,
) -> Encounter<Point2>? fails TooFar {
  spec scene = Scene2 { first: points_of(@corners), second: points_of(other.corners), offset, move }

  claim (fails :offset) == not scene2.is_shift(offset)
  claim (fails :move) == (scene2.is_shift(offset) and not scene2.is_shift(move))
  claim if succeeds { scene.has_encounter(result) }

  safe_offset = Shift2.of(offset) else fail TooFar.offset
  safe_move = Shift2.of(move) else fail TooFar.move
  collision2.sweep(@points, other.points, safe_offset, safe_move)
}

// Returns the first tick, from 0 to the count, by which another hull has met this one, or none if
// they're apart throughout. At tick k, the other is at the offset plus k times the velocity. If
// they meet only between two ticks, it returns the later one, so nothing passes through unnoticed.
pub fn Hull2.first_tick<Tag: Owned + Copy, OtherTag: Owned + Copy>(
  self,
  other: Hull2<OtherTag>,
  offset: Point2,
  velocity: Point2,
  count: Int,
) -> Int? fails TooFar | NegativeCount {
  spec scene = Scene2 {
    first: points_of(@corners),
    second: points_of(other.corners),
    offset,
    move: velocity,
  }

  claim if not scene2.is_shift(offset) {
    fails TooFar.offset
  } else if count < 0 {
    fails NegativeCount {}
  } else if not scene2.is_move(velocity, count) {
    fails TooFar.move
  } else {
    succeeds and scene.has_first_tick(count, result)
  }

  safe_offset = Shift2.of(offset) else fail TooFar.offset
  if count < 0 { fail NegativeCount {} }
  move = ticks.whole_move2(velocity, count) else fail TooFar.move
  ticks.first_tick2(@points, other.points, safe_offset, move, count, proof_only(velocity))
}

// A convex hull in space: nothing, a point, a segment, a flat polygon or a solid.
pub type Hull3<Tag: Owned + Copy = ()> {
  // They're in ascending order, by x, then y, then z.
  pub readonly corners: List<Tagged<Point3, Tag>>,
  // No two faces of a solid are in one plane. A flat polygon has two, back to back, and anything
  // less has none.
  pub readonly faces: List<Face>,
  // The corners without their tags, which is what queries read.
  points: List<Safe3>,
}
  claim points_of(@corners) == @points
  claim locating.is_locatable(@points, @faces)
  claim surface.is_solid(@faces) == not terms3.is_flat(@points)

Hull3 is Equal

// What's proved of the corners of a hull in space. Flat points get exactly their convex hull, but
// of any others this says only that they get a solid.
pub spec fn is_hull3_of(corners: [Point3], points: [Point3]) -> Bool {
  if terms3.is_flat(points) {
    terms3.is_flat(corners) and terms3.is_hull_of(corners, points) and terms3.is_ascending(corners)
  } else {
    not terms3.is_flat(corners)
  }
}

// Returns the hull of points that have no tags.
pub fn hull3(points: [Point3]) -> Hull3 fails OutOfRange {
  claim fails == points.any(point => not point.is_in_range())

  // is_hull3_of says this only of flat points, so it's claimed here for solids too.
  claim if succeeds {
    every corner in result.corners { points.has(corner.point) }
  }

  claim if fails OutOfRange { index } {
    index == points.find_where(point => not point.is_in_range())
  }

  claim if succeeds { is_hull3_of(points_of(result.corners), points) }
  claim if succeeds { result.corners.is_empty() == points.is_empty() }
  claim if succeeds and terms3.is_flat(points) {
    every point in points { result.contains(point) }
  }

  items = points.map(point => Tagged { point, tag: () })
  tagged_hull3(items)
}

// Returns the hull of tagged points. A point that's repeated keeps its first tag.
pub fn tagged_hull3<Tag: Owned + Copy>(items: [Tagged<Point3, Tag>]) -> Hull3<Tag>
    fails OutOfRange {
  claim fails == items.any(item => not item.point.is_in_range())
  claim if fails OutOfRange { index } {
    index == items.find_where(item => not item.point.is_in_range())
  }

  claim if succeeds { is_hull3_of(points_of(result.corners), points_of(items)) }
  claim if succeeds and result.shape() != :solid { are_first_of(result.corners, items) }
  claim if succeeds {
    every corner in result.corners {
      any item in items { identical(item, corner) }
    }
  }

  if items.find_where(item => not item.point.is_in_range()) is some(index) {
    fail OutOfRange { index }
  }

  wrap3(items, items.map(item => item.point))
}

fn wrap3<Tag: Owned + Copy>(items: [Tagged<Point3, Tag>], points: [Safe3]) -> Hull3<Tag> {
  proved require points.size == items.size
  proved require every at, item in items { item.point == points[at] }
  claim is_hull3_of(points_of(result.corners), points_of(items))
  claim if result.shape() != :solid { are_first_of(result.corners, items) }

  found = surface.of(points)
  prove points_of(items) == points
  prove points_of(found.corners.map(at => items[at])) == geometry.pick(points, found.corners)
  prove found.corners.map(at => points[at]) == geometry.pick(points, found.corners)
  Hull3 {
    corners: found.corners.map(at => items[at]),
    points: found.corners.map(at => points[at]),
    faces: take found.faces,
  }
}

pub fn Hull3.shape(self) -> Shape {
  spec is_flat = terms3.is_flat(points_of(@corners))

  claim (result == :solid) == not is_flat
  claim if is_flat {
    (result == :empty) == (@corners.size == 0)
      and (result == :point) == (@corners.size == 1)
      and (result == :segment) == (@corners.size == 2)
  }

  if surface.is_solid(@faces) { :solid } else { flat_shape(@corners.size) }
}

// The triangles that join a ring's first corner to each of the edges among its first few.
pub spec fn fan(ring: [Int], count: Int) -> [[Int; 3]] {
  require count <= ring.size
  claim result.size == max(count - 2, 0)

  if count < 3 {
    []
  } else {
    fan(ring, count - 1) + [[ring[0], ring[count - 2], ring[count - 1]]]
  }
}

// Cuts the faces into triangles, for drawing. Like a face, each is positions in the corners that go
// counterclockwise as seen from outside.
pub fn Hull3.triangles(self) -> List<[Int; 3]> {
  claim result == @faces.flat_map(face => fan(face.corners, face.corners.size))

  var triangles = List<[Int; 3]>()
  for done, face in @faces {
    invariant triangles == @faces[..done].flat_map(each => fan(each.corners, each.corners.size))

    spec before = triangles
    for at in 2..face.corners.size {
      invariant triangles == before + fan(face.corners, at)

      triangles.push([face.corners[0], face.corners[at - 1], face.corners[at]])
    }
  }

  triangles
}

// Says where any point is, even one beyond the limit. It may look at every face.
pub fn Hull3.locate(self, point: Point3) -> Location {
  spec corners = points_of(@corners)

  claim if not point.is_in_range() { result == :outside }
  claim if @shape() != :solid {
    result == if terms3.encloses(corners, point) { :on } else { :outside }
  }

  claim if point.is_in_range() and @shape() == :solid {
    (result == :outside) == (any face in @faces { face.height(corners, point) > 0 })
      and (result == :inside) == every face in @faces { face.height(corners, point) < 0 }
  }

  proof if not point.is_in_range() { space.enclosed_is_in_range(@points, point) }
  if point.is_in_range() { locating.locate(@points, @faces, point) } else { :outside }
}

// Whether a point is inside or on the hull.
pub fn Hull3.contains(self, point: Point3) -> Bool {
  claim if @shape() != :solid { result == terms3.encloses(points_of(@corners), point) }
  claim if @shape() == :solid {
    result
      == (point.is_in_range()
        and every face in @faces { face.height(points_of(@corners), point) <= 0 })
  }

  @locate(point) != :outside
}

// Returns the corner that's farthest in a direction, or none if the hull is empty. The direction
// can have any length. Of corners that tie, it returns the least, by x, then y, then z.
pub fn Hull3.farthest(self, direction: Point3) -> Tagged<Point3, Tag>? {
  claim (result is none) == @corners.is_empty()
  claim if result is some(best) {
    any corner in @corners { identical(corner, best) }
  }

  claim if result is some(best) {
    every corner in @corners {
      lead = direction.x * (best.point.x - corner.point.x)
        + direction.y * (best.point.y - corner.point.y)
        + direction.z * (best.point.z - corner.point.z)
      lead > 0 or (lead == 0 and best.point <= corner.point)
    }
  }

  @corners[try geometry.find_farthest(@points, point => geometry.reach3(direction, point))]
}

// Returns the hull of both hulls' points together. A corner of both keeps this hull's tag.
pub fn Hull3.merge(self, other: Hull3<Tag>) -> Hull3<Tag> {
  claim is_hull3_of(points_of(result.corners), points_of(@corners + other.corners))
  claim if result.shape() != :solid { are_first_of(result.corners, @corners + other.corners) }
  claim every corner in result.corners {
    any before in @corners + other.corners { identical(before, corner) }
  }

  wrap3(@corners + other.corners, @points + other.points)
}

// Says how this hull meets another, which counts as shifted by the offset.
pub fn Hull3.contact<Tag: Owned + Copy, OtherTag: Owned + Copy>(
  self,
  other: Hull3<OtherTag>,
  offset: Point3,
) -> Contact<Point3> fails TooFar {
  spec scene = Scene3.still(points_of(@corners), points_of(other.corners), offset)

  claim if scene3.is_shift(offset) { succeeds and scene.has_contact(result) } else { fails :offset }

  collision3.contact(@points, other.points, Shift3.of(offset) else fail TooFar.offset)
}

// Says when another hull meets this one, as it goes in a straight line from the offset at time 0 to
// the offset plus the move at time 1. It returns none if they're apart throughout.
pub fn Hull3.sweep<Tag: Owned + Copy, OtherTag: Owned + Copy>(
  self,
  other: Hull3<OtherTag>,
  offset: Point3,
  move: Point3,
) -> Encounter<Point3>? fails TooFar {
  spec scene = Scene3 { first: points_of(@corners), second: points_of(other.corners), offset, move }

  claim (fails :offset) == not scene3.is_shift(offset)
  claim (fails :move) == (scene3.is_shift(offset) and not scene3.is_shift(move))
  claim if succeeds { scene.has_encounter(result) }

  safe_offset = Shift3.of(offset) else fail TooFar.offset
  safe_move = Shift3.of(move) else fail TooFar.move
  collision3.sweep(@points, other.points, safe_offset, safe_move)
}

// Returns the first tick, from 0 to the count, by which another hull has met this one, or none if
// they're apart throughout. At tick k, the other is at the offset plus k times the velocity. If
// they meet only between two ticks, it returns the later one, so nothing passes through unnoticed.
pub fn Hull3.first_tick<Tag: Owned + Copy, OtherTag: Owned + Copy>(
  self,
  other: Hull3<OtherTag>,
  offset: Point3,
  velocity: Point3,
  count: Int,
) -> Int? fails TooFar | NegativeCount {
  spec scene = Scene3 {
    first: points_of(@corners),
    second: points_of(other.corners),
    offset,
    move: velocity,
  }

  claim if not scene3.is_shift(offset) {
    fails TooFar.offset
  } else if count < 0 {
    fails NegativeCount {}
  } else if not scene3.is_move(velocity, count) {
    fails TooFar.move
  } else {
    succeeds and scene.has_first_tick(count, result)
  }

  safe_offset = Shift3.of(offset) else fail TooFar.offset
  if count < 0 { fail NegativeCount {} }
  move = ticks.whole_move3(velocity, count) else fail TooFar.move
  ticks.first_tick3(@points, other.points, safe_offset, move, count, proof_only(velocity))
}
