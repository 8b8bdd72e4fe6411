// Times hard shapes against a sphere, where every point is a corner.

import convex { Point3 }
import ./clouds

// A shape may take this many times as long as a sphere of as many points.
const allowance = 2

pub data TooSlow { shape: Text, time: Duration, limit: Duration }

// It has the latest time for a sphere of each size.
pub data Pace { sphere_times: Map<Int, Duration> = Map() }

// The machine may have been busy, so a shape that seems slow is timed again, beside the sphere.
pub fn Pace.check(edit self, shape: Str, points: [Point3]) {
  edit sphere_time = @sphere_times.get_or_insert(points.size, 0s)
  for tries in 1..=3 {
    time = time_to_wrap(points)
    if time <= sphere_time * allowance { return }
    if tries == 3 { fail TooSlow { shape, time, limit: sphere_time * allowance } }
    sphere_time = time_to_wrap(clouds.points3(:sphere, points.size))
  }
}

fn time_to_wrap(points: [Point3]) -> Duration {
  start = Clock.monotonic()
  hull = convex.hull3(points)
  if hull.corners.is_empty() { panic("this only keeps the hull from being optimized away") }
  Clock.monotonic() - start
}
