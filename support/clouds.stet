// Large inputs of the kinds that are easy and hard for quickhull.

import convex { Point2, Point3, max_coordinate }
import math { tau }
import random

pub type Cloud2 = square | disk | circle | line
pub type Cloud3 = cube | ball | sphere | grid | bowl | cylinder | cone | disk

pub fn points2(cloud: Cloud2, count: Int) -> List<Point2> {
  var rng = random.new(1)
  List.filled_by(count, _ => {
    u = rng.float()
    v = rng.float()
    match cloud {
      :square => Point2 { x: scaled(2.0 * u - 1.0), y: scaled(2.0 * v - 1.0) }
      :disk => around(u, v.sqrt())
      :circle => around(u, 1.0)
      :line => Point2 { x: scaled(u), y: -scaled(u) }
    }
  })
}

pub fn points3(cloud: Cloud3, count: Int) -> List<Point3> {
  var rng = random.new(1)
  cube_side = F64(count).cbrt().ceil().to_int() else never
  square_side = count.isqrt() + 1
  List.filled_by(count, i => {
    u = rng.float()
    v = 2.0 * rng.float() - 1.0
    w = rng.float()
    match cloud {
      :cube => Point3 { x: scaled(2.0 * u - 1.0), y: scaled(v), z: scaled(2.0 * w - 1.0) }
      :ball => lifted(around(u, w.cbrt() * (1.0 - v * v).sqrt()), w.cbrt() * v)
      :sphere => lifted(around(u, (1.0 - v * v).sqrt()), v)
      :grid => Point3 {
        x: i % cube_side,
        y: i / cube_side % cube_side,
        z: i / cube_side / cube_side,
      }
      :bowl => {
        (x, y) = (i % square_side, i / square_side)
        Point3 { x, y, z: x * x + y * y }
      }
      :cylinder => lifted(around(u, 1.0), if v < 0.0 { -1.0 } else { 1.0 })
      :cone => if i == 0 { lifted(around(u, 0.0), 1.0) } else { lifted(around(u, 1.0), 0.0) }
      :disk => lifted(around(u, w.sqrt()), 0.5)
    }
  })
}

fn scaled(fraction: F64) -> Int { (fraction * F64(max_coordinate)).round().to_int() else never }

// The radius is a fraction of the coordinate limit.
pub fn around(turns: F64, radius: F64) -> Point2 {
  Point2 { x: scaled(radius * (turns * tau).cos()), y: scaled(radius * (turns * tau).sin()) }
}

fn lifted(point: Point2, height: F64) -> Point3 {
  Point3 { x: point.x, y: point.y, z: scaled(height) }
}
