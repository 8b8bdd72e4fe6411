import ../support/shorthand { xy, xyz }

const far = max_coordinate

test turn {
  xy(0, 0), xy(2, 0), xy(0, 3)                     => 6
  xy(0, 0), xy(0, 3), xy(2, 0)                     => -6
  xy(0, 0), xy(1, 1), xy(5, 5)                     => 0
  xy(-far, -far), xy(far, -far), xy(far, far)      => 4_000_000_000_000_000_000
  xy(0, 0), xy(far, far - 1), xy(far - 1, far - 2) => -1  // Floats would round this to 0.
}

test "a normal follows the right-hand rule" {
  expect normal_of(xyz(0, 0, 0), xyz(1, 0, 0), xyz(0, 1, 0)) == Point3 { x: 0, y: 0, z: 1 }
  expect normal_of(xyz(0, 0, 0), xyz(0, 1, 0), xyz(0, 0, 1)) == Point3 { x: 1, y: 0, z: 0 }
  expect normal_of(xyz(0, 0, 0), xyz(0, 0, 1), xyz(1, 0, 0)) == Point3 { x: 0, y: 1, z: 0 }
}

test "a point that's one unit off a long line isn't in it" {
  expect are_in_line(xyz(-far, -far, -far), xyz(far, far, far), xyz(7, 7, 7))
  expect not are_in_line(xyz(-far, -far, -far), xyz(far, far, far), xyz(7, 7, 8))
}

test "the longest direction doesn't overflow" {
  least = Int.min_value()
  expect reach2(Point2 { x: least, y: least }, xy(-far, -far)) == i128(least) * far * -2
  expect reach3(Point3 { x: least, y: least, z: least }, xyz(far, far, far))
    == i128(least) * far * 3
}

test "a plane knows which side a point is on" {
  plane = Plane.through(xyz(far, 0, 0), xyz(0, far, 0), xyz(0, 0, far))
  over: Safe3 = xyz(far, 0, 1)
  on: Safe3 = xyz(far, -1, 1)
  under: Safe3 = xyz(far, -1, 0)
  expect over.is_above(plane) and not plane.holds(over) and not over.is_below(plane)
  expect not on.is_above(plane) and plane.holds(on) and not on.is_below(plane)
  expect not under.is_above(plane) and not plane.holds(under) and under.is_below(plane)
}
