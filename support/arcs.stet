// Pairs of arcs, some of which are hard for quickhull.

import convex { Point2, Point3, max_coordinate }
import ./clouds { around }

// Part of an ellipse that's half as wide as all of space. Its angles are in turns, and its center
// is in quarters of the coordinate limit, from -2 to 2.
pub data Arc { center: [Int; 3], start: F64, sweep: F64, squash: F64 = 1.0 }

// Two arcs at right angles. Their hull has long fans of thin faces from one to the other.
pub fn two_arcs(level: Arc, upright: Arc, count: Int) -> List<Point3> {
  level.spread(count / 2).map(p => level.moved(p.x, p.y, 0))
    + upright.spread(count / 2).map(p => upright.moved(p.x, 0, p.y))
}

// Half of a circle, and a shorter arc that's partly behind it.
pub fn half_hidden_arc(count: Int) -> List<Point3> {
  level = Arc { center: [1, 2, 0], start: 0.5, sweep: 0.3 }
  upright = Arc { center: [2, 1, 1], start: 0.0, sweep: 0.5 }
  two_arcs(level, upright, count)
}

fn Arc.spread(self, count: Int) -> List<Point2> {
  List.filled_by(count, i => {
    turns = @start + @sweep * F64(i) / F64(count)
    Point2 { x: around(turns, 0.5).x, y: around(turns, 0.5 * @squash).y }
  })
}

fn Arc.moved(self, x: Int, y: Int, z: Int) -> Point3 {
  quarter = max_coordinate / 4
  Point3 { x: x + @center[0] * quarter, y: y + @center[1] * quarter, z: z + @center[2] * quarter }
}
