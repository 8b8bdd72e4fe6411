// A ring, and the log of a probe that slows to a stop, so that its later points crowd and repeat.

import convex { Point3 }
import math { tau }
import random

const ring_radius = 500_000_000.0

// The ring is level, and centered on the origin. The probe goes along a circle, which is upright
// unless it leans. Lengths are in radii of the ring, and angles are in radians.
pub data Probe {
  center: [F64; 3] = [0.5, 0.0, -1.0],
  radius: F64 = 1.0,
  lean: F64 = 0.0,
  stop: F64 = 0.0,      // The angle that it's heading for.
  sweep: F64 = 2.0,     // How far from there it starts.
  braking: F64 = 20.0,  // What's left of the sweep shrinks by a factor of e this many times.
  grain: Int = 1,       // Every coordinate is rounded to a multiple of this.
}

// A probe that's placed anywhere, and may barely slow down or stop almost at once.
pub fn Probe.draw(edit rng: random.Rng) -> Probe {
  Probe {
    center: [signed(edit rng), signed(edit rng), signed(edit rng)],
    radius: [1.0, 1.0, 0.1, 0.000_001][rng.below(4)],
    lean: if rng.below(2) == 0 { 0.0 } else { tau * rng.float() },
    stop: tau * rng.float(),
    sweep: tau * signed(edit rng),
    braking: (6.0 * rng.float()).exp(),
    grain: [1, 1, 1, 1_000][rng.below(4)],
  }
}

// The ring's n points, and then the path's.
pub fn Probe.ring_and_path(self, n: Int) -> List<Point3> {
  ring = List.filled_by(n, i => {
    a = tau * F64(i) / F64(n)
    @rounded(a.cos(), a.sin(), 0.0)
  })

  [x, y, z] = @center
  path = List.filled_by(n, i => {
    t = @stop + @sweep * (-@braking * F64(i) / F64(n)).exp()
    rise = @radius * t.sin()
    @rounded(x + @radius * t.cos(), y + rise * @lean.sin(), z + rise * @lean.cos())
  })

  ring + path
}

fn Probe.rounded(self, x: F64, y: F64, z: F64) -> Point3 {
  Point3 { x: @scaled(x), y: @scaled(y), z: @scaled(z) }
}

fn Probe.scaled(self, radii: F64) -> Int {
  grains = (ring_radius * radii / F64(@grain)).round().to_int() else never
  grains * @grain
}

fn signed(edit rng: random.Rng) -> F64 { 2.0 * rng.float() - 1.0 }
