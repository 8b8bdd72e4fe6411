import random
import ../support/shorthand { xyz }
import ../support/spreads { near_origin }
import ./helpers { check_search }
import ./points { max_coordinate }

test "the search is right even for a tangled rim, and hubs that are anywhere" (seed: Int) {
  var rng = random.new(seed)
  for limit in [1, 3, max_coordinate] {
    [tip, a, b, c, d] = List.filled_by(5, _ => near_origin(edit rng, limit)) else never
    rim: List<Safe3> = List.filled_by(rng.between(1, 8), _ => near_origin(edit rng, limit))
    cone = Cone(tip, rim, [a, b, c, d])
    for _ in 0..50 { check_search(cone, near_origin(edit rng, limit)) }
  }
}

// Each sector is searched separately, so having many would only show as lost time.
test "a pyramid has few sectors, though its triangles share planes and every hub is on them" {
  side = List.filled_by(20, step => step - 10)
  var rim: List<Safe3> = side.map(i => xyz(i, -10, 0))
    + side.map(i => xyz(10, i, 0))
    + side.map(i => xyz(-i, 10, 0))
    + side.map(i => xyz(-10, -i, 0))
  tip = xyz(0, 0, 5)
  hubs: List<Safe3> = [rim[0], rim[20], rim[50], tip]
  rim.rotate_left(each(0..80))

  cone = Cone(tip, rim + [rim[0]], hubs)
  expect cone.sectors.size <= 5
  for x in -12..=12 {
    for y in -12..=12 { check_search(cone, xyz(x, y, 0)) }
  }
}
