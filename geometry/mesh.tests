import random
import ../support/shorthand { xyz }
import ../support/spreads { near_origin }
import ./helpers { check_search }
import ./points { are_in_line, max_coordinate }
import ./span

fn check_mesh(points: [Safe3]) {
  :space(a, b, c, d) = span.of(points) else return
  mesh = wrap(points, [a, b, c, d])
  var used = Set<Int>(), count = 0
  for at, triangle in mesh.triangles {
    if triangle.is_removed { continue }
    count += 1
    used.extend(triangle.vertices)
    [p, q, r] = triangle.vertices.map(vertex => mesh.vertices[vertex].point) else never
    expect not are_in_line(p, q, r) and triangle.plane == Plane.through(p, q, r)
    expect triangle.outside.is_empty() and not points.any(point => point.is_above(triangle.plane))
    for side in 0..3 {
      neighbor = mesh.triangles[triangle.neighbors[side]]
      back = neighbor.side_from(triangle.vertices[next(side)])
      expect not neighbor.is_removed and neighbor.neighbors[back] == at
      expect neighbor.vertices[next(back)] == triangle.vertices[side]
    }
  }

  expect count == 2 * used.size - 4  // Euler's formula, for a surface with no holes.
}

test "the mesh is closed, and no point is above any of its triangles" (seed: Int) {
  var rng = random.new(seed)
  for limit in [1, 2, 5, max_coordinate] {
    check_mesh(List.filled_by(rng.below(80), _ => near_origin(edit rng, limit)))
  }
}

test "the search of a cone finds a triangle that a point is above, if there's one" (seed: Int) {
  var rng = random.new(seed)
  points: List<Safe3> = List.filled_by(rng.between(3, 40), i => xyz(i, i * i, 0)) + [xyz(1, 2, -1)]
  :space(a, b, c, d) = span.of(points) else never
  Mesh { vertices, triangles } = wrap(points, [a, b, c, d])

  // The apex is above the whole floor, and may also be above some triangles of the underside.
  apex: Safe3 = xyz(rng.between(-9, 50), rng.between(-9, 1600), rng.between(1, 9))
  first = triangles.find_where(each => not each.is_removed and apex.is_above(each.plane)) else never
  var builder = Builder { points: proof_only(points + [apex]), vertices, triangles }
  builder.remove_visible(first, apex)
  builder.add_cone(Site { point: apex, index: points.size })

  searchable = builder.fresh_cone(apex)
  expect searchable.planes == builder.fresh.map(triangle => builder.triangles[triangle].plane)
  for _ in 0..200 {
    near = rng.choice(points + [apex]) else never
    point =
      xyz(near.x + rng.between(-2, 2), near.y + rng.between(-2, 2), near.z + rng.between(-2, 2))
    check_search(searchable, point)
  }
}
