import convex {
  Contact, Encounter, Hull2, NegativeCount, Point2, Point3, Tagged, TooFar, hull2, max_coordinate,
  max_shift,
}
import random
import ../support/shorthand { location_of, minus, xy, xyz }
import ../support/spreads { Spread }
import ./collision_model as model
import ./scenes { Scene, describe }

const far = max_coordinate
const zero = xy(0, 0)

fn box(low: Point2, high: Point2) -> Hull2 {
  hull2([low, xy(high.x, low.y), high, xy(low.x, high.y)])
}

// Scenes are written with three coordinates.
fn down(point: Point3) -> Point2 { xy(point.x, point.y) }

fn up(point: Point2) -> Point3 { xyz(point.x, point.y, 0) }

fn contact_in(scene: Scene) -> Contact<Point3> {
  match hull2(scene.first.map(down)).contact(hull2(scene.second.map(down)), down(scene.offset)) {
    :apart(direction) => :apart(direction.map(up))
    :touching(direction) => :touching(up(direction))
    :overlapping => :overlapping
  }
}

fn sweep_in(scene: Scene) -> Encounter<Point3>? {
  (first, second) = (hull2(scene.first.map(down)), hull2(scene.second.map(down)))
  found = try first.sweep(second, down(scene.offset), down(scene.move))
  Encounter {
    first: found.first,
    last: found.last,
    overlaps: found.overlaps,
    direction: found.direction.map(up),
  }
}

test "a square is apart from, touches or overlaps itself" {
  square = box(zero, xy(4, 4))
  expect square.contact(square, xy(5, 0)) is :apart(some(_))
  expect square.contact(square, xy(4, 0)) == :touching(xy(1, 0))
  expect square.contact(square, xy(4, 4)) is :touching(direction)
    and min(direction.x, direction.y) >= 0
    and direction.x.gcd(direction.y) == 1
  expect square.contact(square, xy(3, 3)) == :overlapping
  expect square.contact(square, zero) == :overlapping
}

test "segments that cross overlap, though they share no whole point" {
  expect hull2([zero, xy(1, 1)]).contact(hull2([xy(0, 1), xy(1, 0)]), zero) == :overlapping
}

test "an empty hull is apart from everything, with no direction" {
  other = each(hull2([]), box(zero, xy(4, 4)))
  expect other.contact(hull2([]), zero) == :apart(none)
  expect hull2([]).contact(other, zero) == :apart(none)
}

test "the largest square can be shifted until it only touches itself" {
  square = box(xy(-far, -far), xy(far, far))
  expect square.contact(square, xy(0, -max_shift)) == :touching(xy(0, -1))
  expect square.contact(square, xy(max_shift - 1, 1 - max_shift)) == :overlapping
}

test "an offset beyond the limit is refused, even with an empty hull" {
  hull = each(hull2([]), hull2([zero]))
  bad = each(max_shift + 1, -max_shift - 1, Int.max_value(), Int.min_value())
  expect hull.contact(hull, each(xy(bad, 0), xy(0, bad))) fails :offset
}

test "scattered hulls meet as in the model" (seed: Int) {
  var rng = random.new(seed)
  for spread in Spread.all {
    var scene = Scene.draw_2d(edit rng, spread)

    // The last offset puts two of their points together.
    for offset in [scene.offset, up(zero), minus(scene.first[0], scene.second[0])] {
      scene.offset = offset
      model.check_contact(scene, contact_in(scene))
    }
  }
}

test "a hull meets a point as that point is located" (seed: Int) {
  var rng = random.new(seed)
  dot = convex.tagged_hull2([Tagged { point: zero, tag: Text("dot") }])
  for spread in Spread.all {
    scene = Scene.draw_2d(edit rng, spread)
    hull = hull2((scene.first + scene.second[1..]).map(down))
    for point in [down(scene.second[0]), down(scene.first[0]), down(scene.offset), zero] {
      expect location_of(hull.contact(dot, point)) == hull.locate(point)
      expect location_of(dot.contact(hull, xy(-point.x, -point.y))) == hull.locate(point)
    }
  }
}

test "a crate on a floor slides, rests, lifts off or sinks, with no direction" {
  (move, expected) = each(
    (xy(10, 0), "0/1 to 1/1, only touching"),
    (zero, "0/1 to 1/1, only touching"),
    (xy(0, 8), "0/1 to 0/1, only touching"),
    (xy(0, -10), "0/1 to 1/2, overlapping"),
  )

  found = box(xy(-50, -1), xy(50, 0)).sweep(box(zero, xy(4, 4)), zero, move)
  expect describe(found) == expected and found?.direction is none
}

test "a crate lands just as its move ends" {
  found = box(xy(-50, -1), xy(50, 0)).sweep(box(zero, xy(4, 4)), xy(0, 3), xy(6, -3))
  expect describe(found) == "1/1 to 1/1, only touching" and found?.direction == xy(0, 1)
}

test "no move meets an empty hull" {
  other = each(hull2([]), box(zero, xy(4, 4)))
  move = each(zero, xy(1, 2))
  expect other.sweep(hull2([]), zero, move) is none and hull2([]).sweep(other, zero, move) is none
}

test "a move beyond the limit is refused, and the offset is named first" {
  hull = each(hull2([]), hull2([zero]))
  part = each(max_shift + 1, -max_shift - 1, Int.max_value(), Int.min_value())
  bad = each(xy(part, 0), xy(0, part))
  expect hull.sweep(hull, zero, bad) fails :move
  expect hull.sweep(hull, bad, zero) fails :offset
  expect hull.sweep(hull, bad, bad) fails :offset
}

test "scattered hulls meet on a move as in the model" (seed: Int) {
  var rng = random.new(seed)
  for spread in Spread.all {
    for scene in Scene.draw_2d(edit rng, spread).variations() {
      model.check_sweep(scene, sweep_in(scene))
    }
  }
}

test "a square reaches itself on a tick, if the count goes that far" {
  square = box(zero, xy(4, 4))
  expect square.first_tick(square, xy(10, 0), xy(-2, 0), each(10, 3)) == 3
  expect square.first_tick(square, xy(10, 0), xy(-2, 0), 2) is none
  expect square.first_tick(square, xy(10, 0), xy(-4, 0), 10) == 2
  expect square.first_tick(square, xy(10, 0), xy(1, 0), 10) is none
}

test "hulls that start together meet on tick 0, and still ones can wait for any count" {
  square = box(zero, xy(4, 4))
  expect square.first_tick(square, xy(4, 0), xy(1, 0), each(0, 5)) == 0
  expect square.first_tick(square, xy(3, 3), zero, 9_000_000_000_000_000_000) == 0
  expect square.first_tick(square, xy(5, 0), zero, 9_000_000_000_000_000_000) is none
}

test "the longest move can be made a unit at a time" {
  (square, point, start) = (box(zero, xy(4, 4)), hull2([zero]), xy(2_000_000_000, 0))
  expect square.first_tick(point, start, xy(-1, 0), 2_000_000_000) == 1_999_999_996
  expect square.first_tick(point, start, xy(-1, 0), 2_000_000_001) fails TooFar.move
}

test "an empty hull meets nothing on any tick, but its arguments are still checked" {
  (square, empty, huge) = (box(zero, xy(4, 4)), hull2([]), 9_000_000_000_000_000_000)
  expect square.first_tick(empty, zero, xy(1, 0), 5) is none
  expect empty.first_tick(square, zero, xy(1, 0), 5) is none
  expect square.first_tick(empty, zero, xy(1, 0), -1) fails NegativeCount {}
  expect square.first_tick(empty, xy(2_000_000_001, 0), xy(1, 0), -1) fails TooFar.offset
  expect square.first_tick(empty, zero, xy(huge, 0), 0) is none
  expect square.first_tick(empty, zero, xy(huge, 0), -1) fails NegativeCount {}
  expect square.first_tick(empty, zero, xy(huge, 0), huge) fails TooFar.move
}

test "a move that would wrap around to zero is refused" {
  velocity = each(xy(1 << 32, 0), xy(0, -(1 << 32)))
  expect hull2([zero]).first_tick(hull2([zero]), zero, velocity, 1 << 32) fails TooFar.move
}

test "a shot that jumps a square or clips its corner between two ticks lands on the later one" {
  (square, shot) = (box(zero, xy(4, 4)), hull2([zero]))
  expect square.contact(shot, each(xy(-1, 2), xy(9, 2), xy(3, 5), xy(5, 3))) is :apart(_)
  expect square.first_tick(shot, xy(-11, 2), xy(10, 0), 5) == 2
  expect square.first_tick(shot, xy(3, 5), xy(2, -2), 5) == 1
  expect square.first_tick(shot, xy(4, 5), xy(2, -2), 5) is none
  expect square.first_tick(shot, xy(-1, 2), xy(3, 3), 5) == 1
}

test "a shot that crosses a segment between two ticks lands on the later one" {
  (wall, shot) = (hull2([xy(10, -5), xy(10, 5)]), hull2([zero]))
  expect wall.first_tick(shot, zero, xy(3, 0), 10) == 4
  expect wall.first_tick(shot, zero, xy(3, 0), 3) is none
}

test "a tick may lie beyond the limit on offsets" {
  (first, second) = (hull2([xy(far, 0)]), hull2([xy(-far, 0)]))
  expect first.first_tick(second, xy(1_999_999_999, 0), xy(2, 0), 1) == 1
  expect first.contact(second, xy(2_000_000_001, 0)) fails :offset
}

test "segments on one line only touch" {
  (long, short) = (hull2([zero, xy(4, 0)]), hull2([zero, xy(2, 0)]))
  expect long.contact(short, xy(1, 0)) is :touching(_)
  expect describe(long.sweep(short, xy(10, 0), xy(-20, 0))) == "3/10 to 3/5, only touching"
  expect long.first_tick(short, xy(10, 0), xy(-4, 0), 5) == 2
}

const triangle_corners: List<Point2> = [zero, xy(6, 0), xy(0, 6)]
const square_corners: List<Point2> = [zero, xy(2, 0), xy(2, 2), xy(0, 2)]

// The second hull comes at the first along a diagonal, from the side that the sign gives.
fn check_diagonal<A: Owned + Copy, B: Owned + Copy>(first: Hull2<A>, second: Hull2<B>, sign: Int) {
  start = xy(7 * sign, 7 * sign)
  expect first.contact(second, xy(3 * sign, 3 * sign)) == :touching(xy(sign, sign))
  found = first.sweep(second, start, xy(-12 * sign, -12 * sign))
  expect describe(found) == "1/3 to 3/4, overlapping" and found?.direction == xy(sign, sign)
  expect first.first_tick(second, start, xy(-3 * sign, -3 * sign), 4) == 2
}

test "a square meets a triangle's long side, whatever the order and tags of their points" {
  check_diagonal(hull2(triangle_corners), hull2(square_corners), 1)

  triangle =
    convex.tagged_hull2(triangle_corners.reversed().map(point => Tagged { point, tag: point.x }))
  square =
    convex.tagged_hull2(square_corners.reversed().map(point => Tagged { point, tag: Text("a") }))
  check_diagonal(triangle, square, 1)
}

test "swapping the hulls and negating the move reverses only the directions" {
  check_diagonal(hull2(square_corners), hull2(triangle_corners), -1)
}

test "scattered hulls meet on the same tick as in the model" (seed: Int) {
  var rng = random.new(seed)
  for spread in Spread.all {
    for scene in Scene.draw_2d(edit rng, spread).variations() {
      (first, second) = (hull2(scene.first.map(down)), hull2(scene.second.map(down)))
      for pace in scene.paces() {
        tick = first.first_tick(second, down(scene.offset), down(pace.velocity), pace.count)
        model.check_tick(scene, pace, tick)
      }
    }
  }
}
