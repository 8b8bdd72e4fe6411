import convex { Hull3, NegativeCount, Point3, Tagged, TooFar, hull3, max_coordinate, max_shift }
import random
import ../support/shorthand { location_of, minus, xyz }
import ../support/spreads { Spread }
import ./collision_model as model
import ./scenes { Scene, describe }

const far = max_coordinate
const zero = xyz(0, 0, 0)

fn box(low: Point3, high: Point3) -> Hull3 {
  hull3(List.filled_by(8, at => {
    xyz([low.x, high.x][at % 2], [low.y, high.y][at / 2 % 2], [low.z, high.z][at / 4])
  }))
}

test "crossed planks overlap, though no corner of one is in the other" {
  along = box(xyz(-10, -1, 0), xyz(10, 1, 2))
  across = box(xyz(-1, -10, 0), xyz(1, 10, 2))
  expect not along.corners.any(corner => across.contains(corner.point))
  expect not across.corners.any(corner => along.contains(corner.point))
  expect along.contact(across, zero) == :overlapping
  expect along.contact(across, xyz(0, 0, 2)) == :touching(xyz(0, 0, 1))
  expect along.contact(across, xyz(0, 0, 3)) is :apart(some(_))
}

test "flat hulls overlap only if they aren't in one plane" {
  rising = hull3([zero, xyz(1, 1, 0)])
  expect rising.contact(hull3([xyz(0, 1, 0), xyz(1, 0, 0)]), zero) is :touching(direction)
    and [xyz(0, 0, 1), xyz(0, 0, -1)].has(direction)

  triangle = hull3([zero, xyz(4, 0, 0), xyz(0, 4, 0)])
  expect triangle.contact(triangle, zero) is :touching(_)
  expect triangle.contact(hull3([xyz(1, 1, -1), xyz(1, 1, 1)]), zero) == :overlapping
}

test "an empty hull is apart from everything, with no direction" {
  other = each(hull3([]), hull3([zero, xyz(4, 0, 0), xyz(0, 4, 0)]))
  expect other.contact(hull3([]), zero) == :apart(none)
  expect hull3([]).contact(other, zero) == :apart(none)
}

test "the largest cube can be shifted until it only touches itself" {
  cube = box(xyz(-far, -far, -far), xyz(far, far, far))
  expect cube.contact(cube, xyz(2_000_000_000, 0, 0)) == :touching(xyz(1, 0, 0))
  expect cube.contact(cube, xyz(1_999_999_999, 0, 0)) == :overlapping
  expect cube.contact(cube, xyz(2_000_000_001, 0, 0)) fails :offset
}

test "an offset beyond the limit is refused, even with an empty hull" {
  hull = each(hull3([]), hull3([zero]))
  bad = each(max_shift + 1, -max_shift - 1, Int.max_value(), Int.min_value())
  expect hull.contact(hull, each(xyz(bad, 0, 0), xyz(0, bad, 0), xyz(0, 0, bad))) fails :offset
}

expect "{TooFar.offset}" == "the offset has a coordinate that isn't from -2000000000 to 2000000000"

test "scattered hulls meet as in the model" (seed: Int) {
  var rng = random.new(seed)
  for spread in Spread.all {
    var scene = Scene.draw(edit rng, spread)
    (first, second) = (hull3(scene.first), hull3(scene.second))

    // The last offset puts two of their points together.
    for offset in [scene.offset, zero, minus(scene.first[0], scene.second[0])] {
      scene.offset = offset
      model.check_contact(scene, first.contact(second, offset))
    }
  }
}

test "a hull meets a point as that point is located" (seed: Int) {
  var rng = random.new(seed)
  for spread in Spread.all {
    scene = Scene.draw(edit rng, spread)
    hull = hull3(scene.first + scene.second[1..])
    for point in [scene.second[0], scene.first[0], scene.offset, zero] {
      expect location_of(hull.contact(hull3([zero]), point)) == hull.locate(point)
      expect location_of(hull3([zero]).contact(hull, minus(zero, point))) == hull.locate(point)
    }
  }
}

test "the answer depends only on the shapes, and not on their tags or order" (seed: Int) {
  var rng = random.new(seed)
  for spread in Spread.all {
    scene = Scene.draw(edit rng, spread)
    first = convex.tagged_hull3(scene.first.reversed().map(point => Tagged { point, tag: 7 }))
    second =
      convex.tagged_hull3(scene.second.sorted().map(point => Tagged { point, tag: Text("a") }))
    expect first.contact(second, scene.offset)
      == hull3(scene.first).contact(hull3(scene.second), scene.offset)
    expect first.sweep(second, scene.offset, scene.move)
      == hull3(scene.first).sweep(hull3(scene.second), scene.offset, scene.move)
  }
}

test "neither a box nor a point passes through a flat wall" {
  wall = box(xyz(10, -5, -5), xyz(10, 5, 5))
  crate = wall.sweep(box(zero, xyz(2, 2, 2)), zero, xyz(100, 0, 0))
  expect describe(crate) == "2/25 to 1/10, overlapping" and crate?.direction == xyz(-1, 0, 0)

  ray = wall.sweep(hull3([zero]), zero, xyz(100, 0, 0))
  expect describe(ray) == "1/10 to 1/10, only touching" and ray?.direction == xyz(-1, 0, 0)
  expect wall.sweep(hull3([zero]), zero, xyz(9, 0, 0)) is none
}

test "a colour's line to grey enters the gamut" {
  gamut = hull3([zero, xyz(255, 0, 0), xyz(0, 255, 0), xyz(0, 0, 255)])
  found = gamut.sweep(hull3([xyz(200, 200, 200)]), zero, xyz(-150, -150, -150))
  expect describe(found) == "23/30 to 1/1, overlapping" and found?.direction == xyz(1, 1, 1)
}

test "the longest ray meets the widest triangle at an exact time" {
  triangle = hull3([xyz(far, -far, 1 - far), xyz(2 - far, far, -far), xyz(-far, 4 - far, far)])
  found = triangle.sweep(hull3([xyz(far, far, far)]), zero, xyz(-2 * far, -2 * far, 1 - 2 * far))
  time = "1999999996500000003499999999/2999999996000000004499999999"
  expect describe(found) == "{time} to {time}, only touching"
  expect found?.direction
    == xyz(1_999_999_999_000_000_002, 1_999_999_998_000_000_001, 1_999_999_996_000_000_004)
}

// The segments are diagonals of the whole space, so their normal is nearly the largest Int.
test "the longest direction fits in a point, and can be given to farthest" {
  first = hull3([xyz(-far, -far, 0), xyz(far, far - 1, 1)])
  second = hull3([xyz(-far, far, 0), xyz(far - 1, -far, 0)])
  direction = first.sweep(second, xyz(0, 0, 9), xyz(0, 0, -20))?.direction else never
  expect direction == xyz(-2_000_000_000, -1_999_999_999, 7_999_999_996_000_000_001)
  expect first.farthest(direction) is not none
}

test "no move meets an empty hull" {
  other = each(hull3([]), hull3([zero, xyz(4, 0, 0), xyz(0, 4, 0)]))
  move = each(zero, xyz(1, 2, 3))
  expect other.sweep(hull3([]), zero, move) is none and hull3([]).sweep(other, zero, move) is none
}

test "a move beyond the limit is refused, and the offset is named first" {
  hull = each(hull3([]), box(xyz(-far, -far, -far), xyz(far, far, far)))
  part = each(2_000_000_001, -2_000_000_001, Int.max_value(), Int.min_value())
  bad = each(xyz(part, 0, 0), xyz(0, part, 0), xyz(0, 0, part))
  expect hull.sweep(hull, zero, bad) fails :move
  expect hull.sweep(hull, bad, zero) fails :offset
  expect hull.sweep(hull, bad, bad) fails :offset
}

expect "{TooFar.move}" == "the move has a coordinate that isn't from -2000000000 to 2000000000"

test "scattered hulls meet on a move as in the model" (seed: Int) {
  var rng = random.new(seed)
  for spread in Spread.all {
    for scene in Scene.draw(edit rng, spread).variations() {
      model.check_sweep(
        scene,
        hull3(scene.first).sweep(hull3(scene.second), scene.offset, scene.move),
      )
    }
  }
}

test "whole steps toward grey make a colour printable" {
  gamut = hull3([zero, xyz(255, 0, 0), xyz(0, 255, 0), xyz(0, 0, 255)])
  colour = hull3([xyz(200, 200, 200)])
  expect gamut.first_tick(colour, zero, xyz(-1, -1, -1), 150) == 115
  expect gamut.first_tick(colour, zero, xyz(-2, -2, -2), 75) == 58
}

test "a falling crate lands on a tick, and a level one never does" {
  (floor, crate) = (box(xyz(-50, -50, -10), xyz(50, 50, 0)), box(zero, xyz(2, 2, 2)))
  expect floor.first_tick(crate, xyz(0, 0, 10), xyz(1, 0, -3), 20) == 4
  expect floor.first_tick(crate, xyz(0, 0, 10), xyz(1, 0, 0), 20) is none
}

test "the slowest ray meets the widest solid on an exact tick" {
  solid = hull3([
    xyz(far, -far, 1 - far),
    xyz(2 - far, far, -far),
    xyz(-far, 4 - far, far),
    xyz(-far, -far, -far),
  ])

  point = hull3([xyz(far, far, far)])
  expect solid.first_tick(point, zero, xyz(-1, -1, -1), 1_999_999_999) == 1_333_333_333
}

test "a shot that crosses a flat wall between two ticks lands on the later one" {
  (wall, shot) = (box(xyz(10, -5, -5), xyz(10, 5, 5)), hull3([zero]))
  expect wall.contact(shot, each(xyz(9, 0, 0), xyz(12, 0, 0))) is :apart(_)
  expect wall.first_tick(shot, zero, xyz(3, 0, 0), each(4, 100)) == 4
  expect wall.first_tick(shot, zero, xyz(3, 0, 0), 3) is none
  expect wall.first_tick(shot, zero, xyz(max_shift, 0, 0), 1) == 1
}

test "ticks are refused for the offset, then the count, then the move" {
  hull = each(hull3([]), hull3([zero]))
  part = each(max_shift + 1, -max_shift - 1, Int.max_value(), Int.min_value())
  bad = each(xyz(part, 0, 0), xyz(0, part, 0), xyz(0, 0, part))
  for count in [Int.min_value(), -1, 0, 1] {
    expect hull.first_tick(hull, bad, bad, count) fails TooFar.offset
  }

  for count in [Int.min_value(), -1] {
    expect hull.first_tick(hull, zero, bad, count) fails NegativeCount {}
  }

  for count in [1, 2, Int.max_value()] {
    expect hull.first_tick(hull, zero, bad, count) fails TooFar.move
  }
}

test "a velocity or a count can be anything if the other is zero" {
  point = hull3([zero])
  (velocity, count) = each((xyz(Int.min_value(), 1, Int.max_value()), 0), (zero, Int.max_value()))
  expect point.first_tick(point, zero, velocity, count) == 0
  expect point.first_tick(point, xyz(0, 0, 1), velocity, count) is none
  expect point.first_tick(hull3([]), zero, velocity, count) is none
  expect hull3([]).first_tick(point, zero, velocity, count) is none
}

expect "{NegativeCount {}}" == "the count of ticks is negative"

test "scattered hulls meet on the same tick as in the model" (seed: Int) {
  var rng = random.new(seed)
  for spread in Spread.all {
    for scene in Scene.draw(edit rng, spread).variations() {
      (first, second) = (hull3(scene.first), hull3(scene.second))
      for pace in scene.paces() {
        model.check_tick(
          scene,
          pace,
          first.first_tick(second, scene.offset, pace.velocity, pace.count),
        )
      }
    }
  }
}
