// Checks that hard shapes take little longer than a sphere, where every point is a corner.

import convex { Point3 }
import ../bench/clouds

const count = 100_000

// A shape may take this many times as long as a sphere of as many points.
const allowance = 5

fn main() -> u8 {
  sphere = clouds.points3(:sphere, count)
  points = clouds.half_hidden_arc(count)
  time = time_to_wrap(points)
  usual = time_to_wrap(sphere)
  Console.print("a half-hidden arc took {time}, and a sphere {usual}")
  if time <= usual * allowance { 0 } else { 1 }
}

fn time_to_wrap(points: [Point3]) -> Duration {
  start = Clock.monotonic()
  hull = convex.hull3(points)
  if hull.corners.is_empty() { panic("this only keeps the hull from being optimized away") }
  Clock.monotonic() - start
}
