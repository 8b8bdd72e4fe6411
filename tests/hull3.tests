import convex { Hull3, OutOfRange, Plane, Point3, Tagged, hull3, max_coordinate, tagged_hull3 }
import random
import ../support/probes { Probe }
import ../support/shorthand { numbered, xyz }
import ../support/spreads { Spread, near_origin, scatter }
import ./model3 as model

const far = max_coordinate

fn cube(side: Int) -> List<Point3> {
  List.filled_by(side * side * side, i => xyz(i / side / side, i / side % side, i % side))
}

fn step_along(normal: Point3, p: Point3) -> Point3 {
  xyz(p.x + normal.x.sign(), p.y + normal.y.sign(), p.z + normal.z.sign())
}

fn corners_of(points: [Point3]) -> List<Point3> {
  hull3(points).corners.map(corner => corner.point)
}

fn check_against_model(points: [Point3]) {
  hull = tagged_hull3(numbered(points))
  corners = hull.corners.map(corner => corner.point)
  expect corners == model.corners(points)
  expect hull.corners.all(corner => points.find(corner.point) == corner.tag)

  faces = model.faces(corners)
  expect Set.of(hull.faces.map(face => face.corners.map(at => corners[at]).sorted())) == faces
  expect hull.faces.size == if faces.size == 1 { 2 } else { faces.size }
  expect hull.shape() == model.shape(corners)
  check_faces(hull, points)
  check_triangles(hull)
}

// Each face is a convex polygon that faces away from all the points, and together they're closed.
fn check_faces(hull: Hull3<Int>, points: [Point3]) {
  expect hull.faces.map(face => face.corners).is_sorted()
  var edges = Set<(Int, Int)>()
  for face in hull.faces {
    ring = face.corners.map(at => hull.corners[at].point)
    normal = face.plane.normal
    above = step_along(normal, ring[0])
    expect face.corners.first() == face.corners.min()
    for i, a in ring {
      j = (i + 1) % ring.size
      expect ring.all(c => c == a or c == ring[j] or model.volume(a, ring[j], c, above) > 0)
      expect not edges.has((face.corners[i], face.corners[j]))
      edges.add((face.corners[i], face.corners[j]))
    }

    for p in points {
      height =
        i128(normal.x) * p.x + i128(normal.y) * p.y + i128(normal.z) * p.z - face.plane.offset
      expect height <= 0 and height == model.volume(ring[0], ring[1], ring[2], p)
    }
  }

  expect edges.all(((a, b)) => edges.has((b, a)))
  expect hull.faces.is_empty() or hull.corners.size - edges.size / 2 + hull.faces.size == 2
}

// Each face is tiled by the triangles that face its way: when the edges that they share cancel out,
// just the face's own are left. There are no other triangles.
fn check_triangles(hull: Hull3<Int>) {
  points = hull.corners.map(corner => corner.point)
  triangles = hull.triangles()
  var used = 0
  for face in hull.faces {
    above = step_along(face.plane.normal, points[face.corners[0]])
    tiles = triangles.filter(
      tile => tile.all(corner => face.corners.has(corner))
        and model.volume(points[tile[0]], points[tile[1]], points[tile[2]], above) > 0
    )
    edges = tiles.flat_map(tile => edges_of(tile))
    expect edges.filter(((a, b)) => not edges.has((b, a))).sorted()
      == edges_of(face.corners).sorted()
    used += tiles.size
  }

  expect used == triangles.size
}

// A point in the middle of an edge or a face is on fewer than three faces, unless two of them share
// a plane. So this says that no corner of a solid could be dropped.
fn meets_in_corners(hull: Hull3<Int>) -> Bool {
  var face_counts = List.filled(hull.corners.size, 0)
  for face in hull.faces {
    [a, b, c, ..] = face.corners.map(at => hull.corners[at].point) else return false
    in_plane = hull.corners.count(corner => model.volume(a, b, c, corner.point) == 0)
    if in_plane != face.corners.size { return false }
    for corner in face.corners { face_counts[corner] += 1 }
  }

  face_counts.all(count => count >= 3)
}

fn edges_of(ring: [Int]) -> List<(Int, Int)> {
  List.filled_by(ring.size, at => (ring[at], ring[(at + 1) % ring.size]))
}

test "a hull may be empty, a point or a segment" {
  expect corners_of([]).is_empty()
  expect corners_of([xyz(4, 5, 6), xyz(4, 5, 6)]) == [xyz(4, 5, 6)]
  expect corners_of([xyz(0, 1, 1), xyz(0, 3, 3), xyz(0, 0, 0)]) == [xyz(0, 0, 0), xyz(0, 3, 3)]
}

test "a flat polygon has two faces, back to back" {
  hull = hull3([xyz(0, 0, 7), xyz(2, 2, 7), xyz(1, 1, 7), xyz(0, 2, 7), xyz(2, 0, 7)])
  expect hull.faces.map(face => face.corners) == [[0, 1, 3, 2], [0, 2, 3, 1]]
  expect hull.faces.map(face => face.plane.normal) == [xyz(0, 0, -4), xyz(0, 0, 4)]
}

test "a face's plane isn't reduced" {
  hull = tagged_hull3(numbered([xyz(6, 0, 0), xyz(0, 3, 0), xyz(0, 0, 2)]))
  expect hull.corners.map(corner => corner.tag) == [2, 1, 0]
  expect hull.faces.map(face => face.corners) == [[0, 1, 2], [0, 2, 1]]
  expect hull.faces[0].plane == Plane { normal: xyz(-6, -12, -18), offset: -36 }
  expect hull.faces[1].plane == Plane { normal: xyz(6, 12, 18), offset: 36 }
}

test "every part of a small grid has the model's corners and faces" {
  grid = cube(3).filter(p => p.x < 2 and p.y < 2 and (p.z < 2 or p.x == p.y))
  for mask in 0..1 << grid.size {
    cells = List.filled_by(grid.size, cell => cell).filter(cell => ((mask >> cell) & 1) == 1)
    check_against_model(cells.map(cell => grid[cell]))
  }
}

test "scattered points have the model's corners and faces" (seed: Int) {
  var rng = random.new(seed)
  for spread in Spread.all {
    check_against_model(scatter(edit rng, rng.below(13), spread))
  }
}

test "a larger cloud is closed in by convex faces, and needs all its corners" (seed: Int) {
  var rng = random.new(seed)
  for spread in Spread.all {
    points = scatter(edit rng, rng.below(150), spread)
    hull = tagged_hull3(numbered(points))
    check_faces(hull, points)
    check_triangles(hull)
    expect hull.corners.all(corner => points.find(corner.point) == corner.tag)

    // This is too many points for the model, so the hull itself says whether a corner is needed.
    corners = hull.corners.map(corner => corner.point)
    if rng.choice(corners) is some(dropped) {
      expect not hull3(points.filter(point => point != dropped)).contains(dropped)
    }

    expect hull.shape() != :solid or meets_in_corners(hull)
  }
}

// Each new corner of one arc sees a long run of faces along the other.
test "every point of two interlocked arcs is a corner, and keeps its first tag" {
  steps = List.filled_by(601, at => at - 300)
  arcs = steps.map(i => xyz(i, 0, i * i)) + steps.map(i => xyz(0, i, 90_001 - i * i))
  hull = tagged_hull3(numbered(arcs + arcs.reversed()))
  expect hull.corners == numbered(arcs).sorted_by(item => item.point)
  expect arcs.all(point => hull.locate(point) == :on)
  expect hull.faces.map(face => face.corners).is_sorted()
}

test "the corner where a slowing path stops keeps the first of its many tags" {
  points = Probe {}.ring_and_path(30_000)
  (stop, down) = (xyz(750_000_000, 0, -499_999_998), xyz(0, 0, -1))
  expect points.count(point => point == stop) == 289
  expect tagged_hull3(numbered(points)).farthest(down) == Tagged { point: stop, tag: 59_711 }
  expect tagged_hull3(numbered(points.reversed())).farthest(down) == Tagged { point: stop, tag: 0 }
}

test "a ring and any slowing path are closed in by just the corners that they need" (seed: Int) {
  var rng = random.new(seed)
  points = Probe.draw(edit rng).ring_and_path(rng.between(40, 120))
  hull = tagged_hull3(numbered(points + points))
  check_faces(hull, points)
  expect meets_in_corners(hull)
  expect hull.corners.all(corner => points.find(corner.point) == corner.tag)
}

test "input order never changes the shape" (seed: Int) {
  var rng = random.new(seed)
  for spread in Spread.all {
    var points = scatter(edit rng, rng.below(100), spread)
    before = hull3(points)
    rng.shuffle(edit points)
    expect hull3(points) == before
  }
}

test "a coordinate beyond the limit is refused" {
  bad = each(far + 1, -far - 1, Int.max_value(), Int.min_value())
  point = each(xyz(bad, 0, 0), xyz(0, bad, 0), xyz(0, 0, bad))
  expect hull3([xyz(far, -far, far), point, point]) fails OutOfRange { index: 1 }
}

test "tagged points are refused as untagged ones are" {
  points = [xyz(0, 0, 0), xyz(1, 1, 1), xyz(0, 0, far + 1), xyz(-far - 1, 0, 0)]
  expect tagged_hull3(numbered(points)) fails OutOfRange { index: 2 }
  expect hull3(points) fails OutOfRange { index: 2 }
}

test "a point is inside, on or outside a cube" {
  hull = hull3(cube(3))
  expect hull.locate(xyz(1, 1, 1)) == :inside and hull.contains(xyz(1, 1, 1))
  expect cube(3).count(point => hull.locate(point) == :on) == 26
  expect hull.locate(xyz(3, 2, 2)) == :outside and not hull.contains(xyz(3, 2, 2))
}

test "a flat polygon has no inside" {
  hull = hull3([xyz(0, 0, 0), xyz(4, 0, 4), xyz(0, 4, 0)])
  expect hull.locate(xyz(1, 1, 1)) == :on
  expect hull.locate(xyz(1, 1, 2)) == :outside and hull.locate(xyz(3, 3, 3)) == :outside
}

test "the thinnest and widest of solids isn't taken for a flat one" {
  base = [xyz(-far, -far, 0), xyz(far, -far, 0), xyz(0, far, 0)]
  hull = hull3(base + [xyz(0, 0, 2)])
  expect hull.locate(xyz(1, 0, 1)) == :inside and hull.locate(xyz(1, 0, 0)) == :on
  expect hull.locate(xyz(1, 0, 2)) == :outside
}

test "a point beyond the limit is outside the largest hull" {
  hull = hull3(cube(3).map(p => xyz((p.x - 1) * far, (p.y - 1) * far, (p.z - 1) * far)))
  bad = each(far + 1, -far - 1, Int.max_value(), Int.min_value())
  expect hull.locate(each(xyz(bad, 0, 0), xyz(0, bad, 0), xyz(0, 0, bad))) == :outside
}

test "points are located as in the model, and no input is outside" (seed: Int) {
  var rng = random.new(seed)
  for spread in Spread.all {
    // The last points are spread as the inputs are, so many share their line or their plane.
    count = rng.below(9)
    points = scatter(edit rng, count + 8, spread)
    hull = hull3(points[..count])
    expect points[..count].all(point => hull.contains(point))

    corners = model.corners(points[..count])
    faces = model.faces(corners)
    for point in points + scatter(edit rng, 4, :tight) {
      expect hull.locate(point) == model.locate(corners, faces, point)
    }
  }
}

test "the farthest corner comes with its tag, and a tie goes to the least" {
  hull = tagged_hull3(numbered(cube(3)))
  expect hull.farthest(xyz(1, 1, 1)) == Tagged { point: xyz(2, 2, 2), tag: 26 }
  expect hull.farthest(xyz(0, 1, 0))?.point == xyz(0, 2, 0)
  expect hull.farthest(xyz(0, 0, 0))?.point == xyz(0, 0, 0)
  expect hull3([]).farthest(xyz(1, 0, 0)) is none
}

test "no input is farther than the farthest corner" (seed: Int, direction: Point3) {
  var rng = random.new(seed)
  for spread in Spread.all {
    points = scatter(edit rng, 1 + rng.below(40), spread)
    best = points.sorted()
      .min_by(p => -(i128(p.x) * direction.x + i128(p.y) * direction.y + i128(p.z) * direction.z))
    expect hull3(points).farthest(direction)?.point == best
  }
}

test "merging gives the hull of both sets together, tags and all" (seed: Int) {
  var rng = random.new(seed)
  for spread in Spread.all {
    first = scatter(edit rng, rng.below(20), spread)
    second = scatter(edit rng, rng.below(20), Spread.all[rng.below(Spread.all.size)])
    items = numbered(first + second)
    merged = tagged_hull3(items[..first.size]).merge(tagged_hull3(items[first.size..]))
    expect merged == tagged_hull3(items)
  }
}

test "two segments merge into a solid, or into a polygon if they share a plane" {
  segment = hull3([xyz(0, 0, 0), xyz(2, 0, 0)])
  solid = segment.merge(hull3([xyz(1, -1, 1), xyz(1, 1, 1)]))
  expect solid.shape() == :solid
  expect solid.faces.map(face => face.corners) == [[0, 1, 2], [0, 2, 3], [0, 3, 1], [1, 3, 2]]

  polygon = segment.merge(hull3([xyz(1, -1, 0), xyz(1, 1, 0)]))
  expect polygon.shape() == :polygon
  expect polygon.faces.map(face => face.corners) == [[0, 1, 3, 2], [0, 2, 3, 1]]
  expect polygon.triangles() == [[0, 1, 3], [0, 3, 2], [0, 2, 3], [0, 3, 1]]
}

test "only the corners' tags count toward equality" {
  items = numbered([xyz(0, 0, 0), xyz(4, 0, 0), xyz(0, 4, 0), xyz(1, 1, 0)])
  var new_inner = copy items, new_corner = copy items
  new_inner[3].tag = 9
  new_corner[2].tag = 9
  expect tagged_hull3(new_inner) == tagged_hull3(items)
  expect tagged_hull3(new_corner) != tagged_hull3(each(items, new_inner))
}

test "a tag can own memory" {
  red = tagged_hull3([Tagged { point: xyz(0, 0, 0), tag: Text("red") }])
  blue = tagged_hull3([Tagged { point: xyz(0, 0, 9), tag: Text("blue") }])
  expect red.merge(blue).farthest(xyz(0, 0, 1))?.tag == "blue"
}

test "a hull says what shape it is" {
  points = [xyz(0, 0, 0), xyz(2, 0, 0), xyz(0, 2, 0), xyz(2, 2, 0), xyz(0, 0, 1)]
  expect [0, 1, 2, 3, 4, 5].map(count => hull3(points[..count]).shape())
    == [:empty, :point, :segment, :polygon, :polygon, :solid]
}

test "a tetrahedron is a solid, and its faces are its triangles" {
  hull = hull3([xyz(0, 0, 0), xyz(0, 0, 1), xyz(0, 1, 0), xyz(1, 0, 0)])
  expect hull.shape() == :solid
  expect hull.triangles() == [[0, 1, 2], [0, 2, 3], [0, 3, 1], [1, 3, 2]]
}

test "a polygon and a prism with many corners are covered by their triangles" {
  heights: List<Int> = each([0], [0, 5])
  points = heights.flat_map(z => List.filled_by(40, i => xyz(i, i * i, z)))
  hull = tagged_hull3(numbered(points))
  expect hull.triangles().size == 2 * points.size - 4
  check_triangles(hull)
}

test "a cube's twelve triangles face outward and enclose its volume" {
  hull = hull3(cube(4))
  triangles = hull.triangles()
  volumes = triangles.map(triangle => {
    [a, b, c] = triangle
    -model.volume(hull.corners[a].point, hull.corners[b].point, hull.corners[c].point, xyz(1, 1, 2))
  })

  expect triangles.size == 12 and volumes.all(volume => volume > 0) and volumes.sum() == 6 * 27
}

// The grid's cells are faces, so the middle of each is on the hull, and one unit lower is above
// that face and no other.
test "every one of a bowl's many faces is looked at" {
  grid = List.filled_by(21 * 21, cell => (cell / 21 - 10, cell % 21 - 10))
  hull = hull3(grid.map(((i, j)) => xyz(2 * i, 2 * j, 2 * (i * i + j * j))))
  expect hull.faces.size == 20 * 20 + 5
  for (i, j) in grid.filter(((i, j)) => i < 10 and j < 10) {
    z = i * i + (i + 1) * (i + 1) + j * j + (j + 1) * (j + 1)
    expect hull.locate(xyz(2 * i + 1, 2 * j + 1, z)) == :on
    expect hull.locate(xyz(2 * i + 1, 2 * j + 1, z + 1)) == :inside
    expect hull.locate(xyz(2 * i + 1, 2 * j + 1, z - 1)) == :outside
  }
}

test "every one of a flat polygon's many edges is looked at" {
  // Each is a plane that has to be seen along a different axis.
  tilt = each(0..3)
  hull = hull3(List.filled_by(81, i => tilted(2 * (i - 40), 2 * (i - 40) * (i - 40), tilt)))
  expect hull.corners.size == 81
  for i in -40..40 {
    middle = i * i + (i + 1) * (i + 1)
    expect hull.locate(tilted(2 * i + 1, middle, tilt)) == :on
    expect hull.locate(tilted(2 * i + 1, middle + 1, tilt)) == :on
    expect hull.locate(tilted(2 * i + 1, middle - 1, tilt)) == :outside
  }

  expect hull.locate(tilted(0, 3200, tilt)) == :on
    and hull.locate(tilted(0, 3201, tilt)) == :outside
}

fn tilted(u: Int, v: Int, tilt: Int) -> Point3 {
  [xyz(u, v, u - v), xyz(v, 2 * v, u), xyz(7, -u, v)][tilt]
}

test "a point on any face of a larger solid is on it, and one step out is outside" (seed: Int) {
  var rng = random.new(seed)
  for limit in [4, far / 3] {
    // Tripling puts the middle of any three corners on the grid.
    points = List.filled_by(60, _ => near_origin(edit rng, limit))
    hull = hull3(points.map(p => xyz(3 * p.x, 3 * p.y, 3 * p.z)))
    for face in hull.faces {
      [a, b, c, ..] = face.corners.map(at => hull.corners[at].point) else never
      middle = xyz((a.x + b.x + c.x) / 3, (a.y + b.y + c.y) / 3, (a.z + b.z + c.z) / 3)
      expect hull.locate(middle) == :on
      expect hull.locate(step_along(face.plane.normal, middle)) == :outside
    }
  }
}
