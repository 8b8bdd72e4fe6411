// Builds each of the benchmark's hulls from a large input, and checks what can be checked quickly.

import convex { Hull3, Point2, Point3 }
import ../support/arcs
import ../support/clouds { Cloud2, Cloud3 }
import ../support/rules { Broken, verify }

const count = 200_000

// With this many points, every one can be tried against every face.
const modest_count = 2_000

fn main() {
  for cloud in Cloud2.all {
    Console.print("2D {cloud}")
    check2(clouds.points2(cloud, count))
  }

  for cloud in Cloud3.all {
    Console.print("3D {cloud}")
    check3(clouds.points3(cloud, count))
    check_every_input(clouds.points3(cloud, modest_count))
  }

  Console.print("3D arcs")
  check3(arcs.half_hidden_arc(count))
  check_every_input(arcs.half_hidden_arc(modest_count))

  bowl = convex.hull3(clouds.points3(:bowl, count))
  verify(bowl.corners.size == count, "every point of a paraboloid is a corner")
}

fn check2(points: [Point2]) {
  hull = convex.hull2(points)
  verify(points.all(point => hull.contains(point)), "every input is contained")
  merged = convex.hull2(points[count / 2..]).merge(convex.hull2(points[..count / 2]))
  verify(merged == hull, "the halves merge into the whole")
}

fn check3(points: [Point3]) {
  hull = convex.hull3(points)
  for at in 0..count by count / 100 { verify(hull.contains(points[at]), "inputs are contained") }
  if hull.shape() == :solid { check_edges(hull) }
  merged = convex.hull3(points[count / 2..]).merge(convex.hull3(points[..count / 2]))
  verify(merged == hull, "the halves merge into the whole")
}

fn check_every_input(points: [Point3]) {
  hull = convex.hull3(points)
  verify(points.all(point => hull.contains(point)), "every input is contained")
}

// Each edge has a face on its other side, where the surface bends inward.
fn check_edges(hull: Hull3) {
  var corner_after = Map<(Int, Int), Int>()
  for face in hull.faces {
    ring = face.corners
    for at, start in ring {
      corner_after[(start, ring[(at + 1) % ring.size])] = ring[(at + 2) % ring.size]
    }
  }

  for face in hull.faces {
    normal = face.plane.normal
    for at, start in face.corners {
      end = face.corners[(at + 1) % face.corners.size]
      beyond = corner_after.get((end, start)) else fail Broken { rule: "the surface is closed" }
      p = hull.corners[beyond].point
      reach = i128(normal.x) * p.x + i128(normal.y) * p.y + i128(normal.z) * p.z
      verify(reach < face.plane.offset, "the surface is convex")
    }
  }

  var face_counts = List.filled(hull.corners.size, 0)
  for (start, _), _ in corner_after { face_counts[start] += 1 }
  verify(face_counts.all(faces => faces >= 3), "three faces meet at each corner")
  verify(hull.triangles().size == 2 * hull.corners.size - 4, "the triangles close the surface")
  verify(hull.corners.size - corner_after.size / 2 + hull.faces.size == 2, "Euler's formula holds")
}
