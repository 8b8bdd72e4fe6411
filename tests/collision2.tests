import convex { Contact, Hull2, Location, Point2, Point3, Tagged, hull2, max_coordinate, max_shift }
import random
import ./scenes { Scene, Spread, minus, xyz }

const far = max_coordinate
const zero = xy(0, 0)

fn xy(x: Int, y: Int) -> Point2 { Point2 { x, y } }

fn box(low: Point2, high: Point2) -> Hull2 {
  hull2([low, xy(high.x, low.y), high, xy(low.x, high.y)])
}

// Scenes are written with three coordinates.
fn down(point: Point3) -> Point2 { xy(point.x, point.y) }

fn up(point: Point2) -> Point3 { xyz(point.x, point.y, 0) }

fn contact_in(scene: Scene) -> Contact<Point3> {
  match hull2(scene.first.map(down)).contact(hull2(scene.second.map(down)), down(scene.offset)) {
    :apart(direction) => :apart(direction.map(up))
    :touching(direction) => :touching(up(direction))
    :overlapping => :overlapping
  }
}

fn location_of(contact: Contact<Point2>) -> Location {
  match contact {
    :apart(_) => :outside
    :touching(_) => :on
    :overlapping => :inside
  }
}

test "a square is apart from, touches or overlaps itself" {
  square = box(zero, xy(4, 4))
  expect square.contact(square, xy(5, 0)) is :apart(some(_))
  expect square.contact(square, xy(4, 0)) == :touching(xy(1, 0))
  expect square.contact(square, xy(4, 4)) is :touching(direction)
    and min(direction.x, direction.y) >= 0
    and direction.x.gcd(direction.y) == 1
  expect square.contact(square, xy(3, 3)) == :overlapping
  expect square.contact(square, zero) == :overlapping
}

test "segments that cross overlap, though they share no whole point" {
  expect hull2([zero, xy(1, 1)]).contact(hull2([xy(0, 1), xy(1, 0)]), zero) == :overlapping
}

test "an empty hull is apart from everything, with no direction" {
  other = each(hull2([]), box(zero, xy(4, 4)))
  expect other.contact(hull2([]), zero) == :apart(none)
  expect hull2([]).contact(other, zero) == :apart(none)
}

test "the largest square can be shifted until it only touches itself" {
  square = box(xy(-far, -far), xy(far, far))
  expect square.contact(square, xy(0, -max_shift)) == :touching(xy(0, -1))
  expect square.contact(square, xy(max_shift - 1, 1 - max_shift)) == :overlapping
}

test "an offset beyond the limit is refused, even with an empty hull" {
  hull = each(hull2([]), hull2([zero]))
  bad = each(max_shift + 1, -max_shift - 1, Int.max_value(), Int.min_value())
  expect hull.contact(hull, each(xy(bad, 0), xy(0, bad))) fails :offset
}

test "scattered hulls meet as in the model" (seed: Int) {
  var rng = random.new(seed)
  for spread in Spread.all {
    var scene = Scene.draw_2d(edit rng, spread)

    // The last offset puts two of their points together.
    for offset in [scene.offset, up(zero), minus(scene.first[0], scene.second[0])] {
      scene.offset = offset
      scene.check_contact(contact_in(scene))
    }
  }
}

test "a hull meets a point as that point is located" (seed: Int) {
  var rng = random.new(seed)
  dot = convex.tagged_hull2([Tagged { point: zero, tag: Text("dot") }])
  for spread in Spread.all {
    scene = Scene.draw_2d(edit rng, spread)
    hull = hull2((scene.first + scene.second[1..]).map(down))
    for point in [down(scene.second[0]), down(scene.first[0]), down(scene.offset), zero] {
      expect location_of(hull.contact(dot, point)) == hull.locate(point)
      expect location_of(dot.contact(hull, xy(-point.x, -point.y))) == hull.locate(point)
    }
  }
}
