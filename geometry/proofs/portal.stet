// Why a line that's on none of six walls goes through the middle of a difference's shadow.

part of portal

// Whether a wall runs beside the line, and doesn't part it from the difference.
spec fn is_beside(difference: Difference, course: Point3, wall: Wall) -> Bool {
  difference.has_wall(wall)
    and wall.normal.direction() != zero()
    and along(wall.normal.direction(), course) == 0
    and along(wall.normal.direction(), wall.point) >= 0
}

// Whether the walls' points go counterclockwise, and the origin isn't outside their first edge.
spec fn faces_origin(difference: Difference, m: Point3, a: Wall, b: Wall, c: Wall) -> Bool {
  is_beside(difference, m, a)
    and is_beside(difference, m, b)
    and is_beside(difference, m, c)
    and winding(m, a.point, b.point) >= 0
    and area(m, a.point, b.point, c.point) > 0
}

proof fn edge_wall_is_beside(
  difference: Difference,
  m: Point3,
  wall: Wall,
  a: Point3,
  b: Point3,
  c: Point3,
) {
  require is_threaded(m, a, b, c), difference.has(b), difference.has_wall(wall)
  require wall.normal.direction() == leftward(m, b, a)
  claim is_beside(difference, m, wall)

  along_leftward(m, b, a, c)
}

// The first three walls are at a triangle's corners, and the others are beyond its edges.
proof fn walls_hem_in(difference: Difference, m: Point3, walls: [Wall; 6]) {
  spec a = walls[0].point
  spec b = walls[1].point
  spec c = walls[2].point

  require is_threaded(m, a, b, c)
  require every wall in walls {
    is_beside(difference, m, wall) and along(wall.normal.direction(), wall.point) > 0
  }

  require walls[3].normal.direction() == leftward(m, b, a)
  require walls[4].normal.direction() == leftward(m, c, b)
  require walls[5].normal.direction() == leftward(m, a, c)

  claim difference.is_pierced(m)

  lines.misses_corner(walls[0].normal.direction(), m, a, b, c)
  lines.misses_corner(walls[1].normal.direction(), m, b, c, a)
  lines.misses_corner(walls[2].normal.direction(), m, c, a, b)
  prove every d: Direction3 {
    if d != zero() and along(d, m) == 0 { difference.bound(d) > 0 }
  } by {
    if winding(m, b, c) == 0 {
      lines.is_hemmed_in(d, m, b, c, a, walls[4].point)
    } else if winding(m, c, a) == 0 {
      lines.is_hemmed_in(d, m, c, a, b, walls[5].point)
    } else {
      lines.is_hemmed_in(d, m, a, b, c, walls[3].point)
    }
  }
}
