// A ring, and the log of a probe that slows to a stop, so that its later points crowd and repeat.

import convex { Point3 }
import math { tau }

const radius = 500_000_000.0

// The ring and the path each have n points.
pub fn ring_and_path(n: Int) -> List<Point3> {
  ring = List.filled_by(n, i => {
    a = tau * F64(i) / F64(n)
    rounded(a.cos(), a.sin(), 0.0)
  })

  path = List.filled_by(n, i => {
    t = 2.0 * (-20.0 * F64(i) / F64(n)).exp()
    rounded(0.5 + t.cos(), 0.0, t.sin() - 1.0)
  })

  ring + path
}

fn rounded(x: F64, y: F64, z: F64) -> Point3 { Point3 { x: scaled(x), y: scaled(y), z: scaled(z) } }

fn scaled(radii: F64) -> Int { (radius * radii).round().to_int() else never }
