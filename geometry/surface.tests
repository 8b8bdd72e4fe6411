fn xyz(x: Int, y: Int, z: Int) -> Safe3 { Point3 { x, y, z } }

test "a cube has eight corners and six square faces, whichever points the mesh started from" {
  grid = List.filled_by(27, i => xyz(i / 9, i / 3 % 3, i % 3))

  // The second seed is three middles of edges and the middle of a face.
  seed = each([0, 6, 18, 2], [1, 3, 9, 14])
  surface = of_mesh(mesh.wrap(grid, seed), proof_only(grid))
  expect surface.corners == [0, 2, 6, 8, 18, 20, 24, 26]
  expect surface.faces.map(face => face.corners)
    == [[0, 1, 3, 2], [0, 2, 6, 4], [0, 4, 5, 1], [1, 5, 7, 3], [2, 3, 7, 6], [4, 6, 7, 5]]
  expect surface.faces[5].plane == Plane { normal: Point3 { x: 4, y: 0, z: 0 }, offset: 8 }
}
