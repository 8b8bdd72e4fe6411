import ../support/shorthand { xyz }
import ./points { Safe3 }

// Looks up the z axis from a point.
fn look_up(corners: [Safe3], x: Int, y: Int) -> Crossing {
  point: List<Safe3> = [origin]
  find(Difference { first: corners, second: point, offset: xyz(x, y, 0) }, xyz(0, 0, 1))
}

fn Crossing.goes(self, from: Int, to: Int) -> Bool {
  @entry.normal.z < 0
    and @entry.height() == @entry.normal.z * from
    and @exit.normal.z > 0
    and @exit.height() == @exit.normal.z * to
}

// Each line goes through a corner, and through many edges that the search tries on its way.
test "a line enters a bowl at its floor, and leaves by its lid" {
  grid = List.filled_by(81, cell => (cell / 9 - 4, cell % 9 - 4))
  corners: List<Safe3> = grid.map(((x, y)) => xyz(x, y, x * x + y * y))
  (x, y) = (each(-4..=4), each(-4..=4))
  crossing = look_up(corners, x, y)
  expect crossing.goes(x * x + y * y, 32)
  expect (crossing.graze is not none) == (x.abs() == 4 or y.abs() == 4)
}

test "a line grazes a point, a segment or a polygon that it's in line with" {
  corners: List<Safe3> = [xyz(1, 1, 2), xyz(1, 1, 7), xyz(3, 3, 0)]
  for (count, to) in [(1, 2), (2, 7), (3, 7)] {
    crossing = look_up(corners[..count], 1, 1)
    expect crossing.goes(2, to) and crossing.graze is not none
  }

  expect look_up(corners, 3, 3).goes(0, 0)
  expect look_up(corners, 4, 4) fails Missed { .. }
}
