import ../support/shorthand { xyz }

test "a cube has eight corners and six square faces, whichever points the mesh started from" {
  grid: List<Safe3> = List.filled_by(27, i => xyz(i / 9, i / 3 % 3, i % 3))

  // The second seed is three middles of edges and the middle of a face.
  seed = each([0, 6, 18, 2], [1, 3, 9, 14])
  surface = of_mesh(mesh.wrap(grid, seed), proof_only(grid))
  expect surface.corners == [0, 2, 6, 8, 18, 20, 24, 26]
  expect surface.faces.map(face => face.corners)
    == [[0, 1, 3, 2], [0, 2, 6, 4], [0, 4, 5, 1], [1, 5, 7, 3], [2, 3, 7, 6], [4, 6, 7, 5]]
  expect surface.faces[5].plane == Plane { normal: Point3 { x: 4, y: 0, z: 0 }, offset: 8 }
}

test "a vertex in the middle of an edge is dropped from a face with many corners" {
  rims: List<Safe3> = [0, 2].flat_map(z => List.filled_by(40, i => xyz(2 * i, 2 * i * i, z)))

  // The mesh starts from the middles of three edges of the floor and of one upright edge.
  points: List<Safe3> = rims + [xyz(1, 1, 0), xyz(41, 841, 0), xyz(21, 221, 0), xyz(0, 0, 1)]
  surface = of_mesh(mesh.wrap(points, [80, 81, 82, 83]), proof_only(points))
  expect surface.corners.map(index => points[index]) == rims.sorted()
  expect surface.faces.map(face => face.corners.size).sorted() == List.filled(40, 4) + [40, 40]
}
