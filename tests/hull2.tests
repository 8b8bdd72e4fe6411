import convex { OutOfRange, Point2, Tagged, max_coordinate, hull2, tagged_hull2 }
import random
import ../support/shorthand { numbered, xy }
import ./model2 as model

const far = max_coordinate

// A few values make points repeat and line up. The second set makes them only just fail to.
const scales = [[-3, -2, -1, 0, 1, 2, 3], [-far, 1 - far, -1, 0, 1, far - 1, far]]

fn scatter(edit rng: random.Rng, count: Int, values: [Int]) -> List<Point2> {
  List.filled_by(count, _ => xy(values[rng.below(values.size)], values[rng.below(values.size)]))
}

fn corners_of(points: [Point2]) -> List<Point2> {
  hull2(points).corners.map(corner => corner.point)
}

fn check_corners(points: [Point2]) {
  found = tagged_hull2(numbered(points)).corners
  ring = found.map(corner => corner.point)
  expect ring.sorted() == model.corners(points)
  expect found.all(corner => points.find(corner.point) == corner.tag)
  expect ring.first() == ring.min()
  for i, a in ring {
    b = ring[(i + 1) % ring.size]
    expect points.all(p => model.area(a, b, p) >= 0)
  }
}

test "a hull may be empty, a point, a segment or a polygon" {
  expect corners_of([]).is_empty()
  expect corners_of([xy(4, 5), xy(4, 5)]) == [xy(4, 5)]
  expect corners_of([xy(1, 1), xy(3, 3), xy(0, 0), xy(2, 2)]) == [xy(0, 0), xy(3, 3)]
  expect corners_of([xy(2, 2), xy(1, 1), xy(0, 2), xy(1, 0), xy(2, 0), xy(0, 0)])
    == [xy(0, 0), xy(2, 0), xy(2, 2), xy(0, 2)]
}

test "of three points that tie for farthest, the middle one isn't a corner" {
  expect corners_of([xy(0, 0), xy(9, 0), xy(4, 5), xy(3, 5), xy(5, 5)])
    == [xy(0, 0), xy(9, 0), xy(5, 5), xy(3, 5)]
}

test "every part of a small grid has the model's corners" {
  for mask in 0..1 << 12 {
    cells = List.filled_by(12, cell => cell).filter(cell => ((mask >> cell) & 1) == 1)
    check_corners(cells.map(cell => xy(cell % 4, cell / 4)))
  }
}

test "scattered points have the model's corners" (seed: Int) {
  var rng = random.new(seed)
  for values in scales {
    for count in 0..16 { check_corners(scatter(edit rng, count, values)) }
  }
}

test "input order never changes the shape" (seed: Int) {
  var rng = random.new(seed)
  for values in scales {
    var points = scatter(edit rng, rng.below(60), values)
    before = hull2(points)
    rng.shuffle(edit points)
    expect hull2(points) == before
  }
}

test "a coordinate beyond the limit is refused" {
  bad = each(far + 1, -far - 1, Int.max_value(), Int.min_value())
  point = each(xy(bad, 0), xy(0, bad))
  expect hull2([xy(far, -far), point, point]) fails OutOfRange { index: 1 }
}

test "tagged points are refused as untagged ones are" {
  points = [xy(0, 0), xy(far, -far), xy(0, -far - 1), xy(far + 1, 0)]
  expect tagged_hull2(numbered(points)) fails OutOfRange { index: 2 }
  expect hull2(points) fails OutOfRange { index: 2 }
}

expect "{OutOfRange { index: 3 }}"
  == "point 3 has a coordinate that isn't from -1000000000 to 1000000000"

test "a point is inside, on or outside a triangle" {
  hull = hull2([xy(0, 0), xy(4, 0), xy(0, 4)])
  expect hull.locate(xy(1, 1)) == :inside and hull.contains(xy(1, 1))
  expect hull.locate(xy(2, 2)) == :on and hull.contains(xy(2, 2))
  expect hull.locate(xy(5, 0)) == :outside and not hull.contains(xy(5, 0))
}

test "a billionth of a unit is enough to be off an edge" {
  hull = hull2([xy(-far, -far), xy(far, far - 1), xy(-far, far)])
  expect hull.locate(xy(far - 1, far - 2)) == :outside
  expect hull.locate(xy(1 - far, 1 - far)) == :inside
}

test "a point beyond the limit is outside the largest hull" {
  hull = hull2([xy(-far, -far), xy(far, -far), xy(far, far), xy(-far, far)])
  bad = each(far + 1, -far - 1, Int.max_value(), Int.min_value())
  expect hull.locate(each(xy(bad, 0), xy(0, bad))) == :outside
}

test "points are located as in the model, and no input is outside" (seed: Int) {
  var rng = random.new(seed)
  for values in scales {
    for count in 0..12 {
      points = scatter(edit rng, count, values)
      hull = hull2(points)
      expect points.all(point => hull.contains(point))
      for x in values {
        for y in values {
          expect hull.locate(xy(x, y)) == model.locate(points, xy(x, y))
        }
      }
    }
  }
}

test "the search finds the right edge among many" {
  hull = hull2(List.filled_by(201, i => xy(2 * (i - 100), 2 * (i - 100) * (i - 100))))
  expect hull.corners.size == 201
  for i in -99..99 {
    middle = xy(2 * i + 1, i * i + (i + 1) * (i + 1))
    expect hull.locate(middle) == :on
    expect hull.locate(xy(middle.x, middle.y + 1)) == :inside
    expect hull.locate(xy(middle.x, middle.y - 1)) == :outside
  }
}

test "the farthest corner comes with its tag, and a tie goes to the least" {
  hull = tagged_hull2(numbered([xy(2, 2), xy(0, 2), xy(2, 0), xy(0, 0), xy(1, 1)]))
  expect hull.farthest(xy(1, 1)) == Tagged { point: xy(2, 2), tag: 0 }
  expect hull.farthest(xy(0, 1))?.tag == 1
  expect hull.farthest(xy(0, 0))?.tag == 3
  expect hull2([]).farthest(xy(1, 0)) is none
}

test "no input is farther than the farthest corner" (seed: Int, direction: Point2) {
  var rng = random.new(seed)
  for values in scales {
    points = scatter(edit rng, 1 + rng.below(30), values)
    best = points.sorted().min_by(p => -(i128(p.x) * direction.x + i128(p.y) * direction.y))
    expect hull2(points).farthest(direction)?.point == best
  }
}

test "merging gives the hull of both sets together, tags and all" (seed: Int) {
  var rng = random.new(seed)
  for values in scales {
    items = numbered(scatter(edit rng, rng.below(20), values))
    for cut in 0..=items.size {
      expect tagged_hull2(items[..cut]).merge(tagged_hull2(items[cut..])) == tagged_hull2(items)
    }
  }
}

test "only the corners' tags count toward equality" {
  items = numbered([xy(0, 0), xy(4, 0), xy(0, 4), xy(1, 1)])
  var new_inner = copy items, new_corner = copy items
  new_inner[3].tag = 9
  new_corner[2].tag = 9
  expect tagged_hull2(new_inner) == tagged_hull2(items)
  expect tagged_hull2(new_corner) != tagged_hull2(each(items, new_inner))
}

test "a hull says what shape it is" {
  points = [xy(0, 0), xy(2, 0), xy(1, 0), xy(0, 1)]
  expect [0, 1, 2, 3, 4].map(count => hull2(points[..count]).shape())
    == [:empty, :point, :segment, :segment, :polygon]
}
