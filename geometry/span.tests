import ../support/shorthand { xyz }

test "points that fill less than space" {
  expect of([]) == :nothing
  expect of([xyz(1, 2, 3), xyz(1, 2, 3)]) == :point(0)
  expect of([xyz(1, 1, 1), xyz(3, 3, 3), xyz(0, 0, 0), xyz(3, 3, 3)]) == :line(2, 1)
  expect of([xyz(0, 0, 0), xyz(9, 0, 9), xyz(1, 1, 1), xyz(2, 7, 2)]) == :plane(0, 1, 3)
}

test "a tetrahedron's last point is below the other three" {
  expect of([xyz(0, 0, 0), xyz(9, 0, 0), xyz(1, 5, 0), xyz(1, 1, -1)]) == :space(0, 1, 2, 3)
  expect of([xyz(0, 0, 0), xyz(9, 0, 0), xyz(1, 5, 0), xyz(1, 1, 1)]) == :space(0, 2, 1, 3)
}
