import random
import ./points { Point3, are_in_line, max_coordinate }
import ./span

fn check_mesh(points: [Safe3]) {
  :space(a, b, c, d) = span.of(points) else return
  mesh = wrap(points, [a, b, c, d])
  var used = Set<Int>(), count = 0
  for at, triangle in mesh.triangles {
    if triangle.is_removed { continue }
    count += 1
    used.extend(triangle.vertices)
    [p, q, r] = triangle.vertices.map(vertex => mesh.vertices[vertex].point) else never
    expect not are_in_line(p, q, r) and triangle.plane == Plane.through(p, q, r)
    expect triangle.outside.is_empty() and not points.any(point => triangle.plane.is_below(point))
    for side in 0..3 {
      neighbor = mesh.triangles[triangle.neighbors[side]]
      back = neighbor.side_from(triangle.vertices[next(side)])
      expect not neighbor.is_removed and neighbor.neighbors[back] == at
      expect neighbor.vertices[next(back)] == triangle.vertices[side]
    }
  }

  expect count == 2 * used.size - 4  // Euler's formula, for a surface with no holes.
}

test "the mesh is closed, and no point is above any of its triangles" (seed: Int) {
  var rng = random.new(seed)
  for limit in [1, 2, 5, max_coordinate] {
    check_mesh(List.filled_by(rng.below(80), _ => Point3 {
      x: rng.between(-limit, limit),
      y: rng.between(-limit, limit),
      z: rng.between(-limit, limit),
    }))
  }
}
