import convex { Contact, Hull3, Location, Point3, Tagged, TooFar, hull3, max_coordinate, max_shift }
import random
import ./scenes { Scene, Spread, minus, xyz }

const far = max_coordinate
const zero = xyz(0, 0, 0)

fn box(low: Point3, high: Point3) -> Hull3 {
  hull3(List.filled_by(8, at => {
    xyz([low.x, high.x][at % 2], [low.y, high.y][at / 2 % 2], [low.z, high.z][at / 4])
  }))
}

fn location_of(contact: Contact<Point3>) -> Location {
  match contact {
    :apart(_) => :outside
    :touching(_) => :on
    :overlapping => :inside
  }
}

test "crossed planks overlap, though no corner of one is in the other" {
  along = box(xyz(-10, -1, 0), xyz(10, 1, 2))
  across = box(xyz(-1, -10, 0), xyz(1, 10, 2))
  expect not along.corners.any(corner => across.contains(corner.point))
  expect not across.corners.any(corner => along.contains(corner.point))
  expect along.contact(across, zero) == :overlapping
  expect along.contact(across, xyz(0, 0, 2)) == :touching(xyz(0, 0, 1))
  expect along.contact(across, xyz(0, 0, 3)) is :apart(some(_))
}

test "flat hulls overlap only if they aren't in one plane" {
  rising = hull3([zero, xyz(1, 1, 0)])
  expect rising.contact(hull3([xyz(0, 1, 0), xyz(1, 0, 0)]), zero) is :touching(direction)
    and [xyz(0, 0, 1), xyz(0, 0, -1)].has(direction)

  triangle = hull3([zero, xyz(4, 0, 0), xyz(0, 4, 0)])
  expect triangle.contact(triangle, zero) is :touching(_)
  expect triangle.contact(hull3([xyz(1, 1, -1), xyz(1, 1, 1)]), zero) == :overlapping
}

test "an empty hull is apart from everything, with no direction" {
  other = each(hull3([]), hull3([zero, xyz(4, 0, 0), xyz(0, 4, 0)]))
  expect other.contact(hull3([]), zero) == :apart(none)
  expect hull3([]).contact(other, zero) == :apart(none)
}

test "the largest cube can be shifted until it only touches itself" {
  cube = box(xyz(-far, -far, -far), xyz(far, far, far))
  expect cube.contact(cube, xyz(2_000_000_000, 0, 0)) == :touching(xyz(1, 0, 0))
  expect cube.contact(cube, xyz(1_999_999_999, 0, 0)) == :overlapping
  expect cube.contact(cube, xyz(2_000_000_001, 0, 0)) fails :offset
}

test "an offset beyond the limit is refused, even with an empty hull" {
  hull = each(hull3([]), hull3([zero]))
  bad = each(max_shift + 1, -max_shift - 1, Int.max_value(), Int.min_value())
  expect hull.contact(hull, each(xyz(bad, 0, 0), xyz(0, bad, 0), xyz(0, 0, bad))) fails :offset
}

expect "{TooFar.offset}" == "the offset has a coordinate that isn't from -2000000000 to 2000000000"

test "scattered hulls meet as in the model" (seed: Int) {
  var rng = random.new(seed)
  for spread in Spread.all {
    var scene = Scene.draw(edit rng, spread)
    (first, second) = (hull3(scene.first), hull3(scene.second))

    // The last offset puts two of their points together.
    for offset in [scene.offset, zero, minus(scene.first[0], scene.second[0])] {
      scene.offset = offset
      scene.check_contact(first.contact(second, offset))
    }
  }
}

test "a hull meets a point as that point is located" (seed: Int) {
  var rng = random.new(seed)
  for spread in Spread.all {
    scene = Scene.draw(edit rng, spread)
    hull = hull3(scene.first + scene.second[1..])
    for point in [scene.second[0], scene.first[0], scene.offset, zero] {
      expect location_of(hull.contact(hull3([zero]), point)) == hull.locate(point)
      expect location_of(hull3([zero]).contact(hull, minus(zero, point))) == hull.locate(point)
    }
  }
}

test "the answer depends only on the shapes, and not on their tags or order" (seed: Int) {
  var rng = random.new(seed)
  for spread in Spread.all {
    scene = Scene.draw(edit rng, spread)
    first = convex.tagged_hull3(scene.first.reversed().map(point => Tagged { point, tag: 7 }))
    second =
      convex.tagged_hull3(scene.second.sorted().map(point => Tagged { point, tag: Text("a") }))
    expect first.contact(second, scene.offset)
      == hull3(scene.first).contact(hull3(scene.second), scene.offset)
  }
}
