import ../support/shorthand { xyz }
import ./points { Safe3 }

// Looks up the z axis from a point.
fn look_up(corners: [Safe3], x: Int, y: Int) -> Hit {
  point: List<Safe3> = [origin]
  find(Difference { first: corners, second: point, offset: xyz(x, y, 0) }, xyz(0, 0, 1))
}

test "a line hits, grazes or misses an octagon as its point is inside, on or outside the shadow" {
  ring = [(1, 0), (3, 0), (4, 1), (4, 3), (3, 4), (1, 4), (0, 3), (0, 1)]
  corners: List<Safe3> = List.filled_by(8, at => xyz(2 * ring[at].0, 2 * ring[at].1, at))
  (x, y) = (each(-1..=9), each(-1..=9))
  room = min(4 - max((x - 4).abs(), (y - 4).abs()), 6 - (x - 4).abs() - (y - 4).abs())
  if room < 0 {
    expect look_up(corners, x, y) fails Missed { .. }
    return
  }

  Hit { portal: Portal { a, b, c }, graze } = look_up(corners, x, y)
  expect (graze is not none) == (room == 0)
  expect side(xyz(0, 0, 1), a, b, c) > 0
  expect [(a, b), (b, c), (c, a)].all(((start, end)) => side(xyz(0, 0, 1), start, end, origin) >= 0)
}

test "a shape that's seen edge on is flat, unless the line is beside its plane" {
  corners: List<Safe3> = [xyz(0, 0, 0), xyz(4, 4, 0), xyz(0, 0, 4)]
  expect look_up(corners, 1, 1) fails Flat { .. }
  expect look_up(corners[..1], 0, 0) fails Flat { .. }
  expect look_up(corners, 1, 2) fails Missed { .. }
}
