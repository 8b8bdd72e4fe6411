import ../support/shorthand { xyz }

const far = points.max_coordinate

test "a wall is as far out as any corner less any other" {
  first: List<Safe3> = [xyz(0, 0, 0), xyz(4, 0, 0), xyz(0, 4, 0)]
  second: List<Safe3> = [xyz(1, 1, -1), xyz(1, 2, 1)]
  difference = Difference { first, second, offset: xyz(5, 0, 0) }
  wall = difference.wall(Normal { x: 2, y: 1, z: 0 })
  expect wall.point == xyz(-2, -1, 1) and wall.height() == -5
  expect difference.wall(Normal { x: 0, y: 1, z: -1 }).point == xyz(-6, 2, -1)
}

test "padding stretches a difference both ways" {
  point: List<Safe3> = [origin]
  difference = Difference { first: point, second: point, offset: origin, padding: xyz(0, 0, 1) }
  expect difference.wall(Normal { x: 1, y: 1, z: 1 }).point == xyz(0, 0, 1)
  expect difference.wall(Normal { x: 1, y: 1, z: -1 }).point == xyz(0, 0, -1)
}

test "the longest normal and the farthest point don't overflow" {
  side = 1 << 33
  normal = Normal.across(xyz(side, side, 0), xyz(-side, side, 0))
  expect normal == Normal { x: 0, y: 0, z: i128(1) << 67 }

  top: List<Safe3> = [xyz(0, 0, far)]
  bottom: List<Safe3> = [xyz(0, 0, -far)]
  difference = Difference { first: top, second: bottom, offset: xyz(0, 0, -max_shift) }
  expect difference.wall(normal).height() == normal.z * 4_000_000_000
}
