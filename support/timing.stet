// Times hard shapes against a sphere, where every point is a corner.

import convex { Point3 }
import random
import ../support/clouds
import ../support/probes { Probe }

// A shape may take this many times as long as a sphere of as many points.
const allowance = 2

pub data SlowerThanSphere { shape: Text, time: Duration, limit: Duration }

// It has the latest time for a sphere of each size.
pub data Timer { sphere_times: Map<Int, Duration> = Map() }

// The machine may have been busy, so a shape that seems slow is timed again, beside the sphere.
pub fn Timer.check(edit self, shape: Str, points: [Point3]) {
  edit sphere_time = @sphere_times.get_or_insert(points.size, 0s)
  for tries in 1..=3 {
    time = time_to_wrap(points)
    if time <= sphere_time * allowance { return }
    if tries == 3 {
      fail SlowerThanSphere { shape, time, limit: sphere_time * allowance }
    }

    sphere_time = time_to_wrap(clouds.points3(:sphere, points.size))
  }
}

// Draws rings and slowing paths, each of this many points. Some are repeated whole, or shuffled.
pub fn Timer.check_probes(edit self, count: Int, draws: Int) {
  var rng = random.new(count)
  for _ in 0..draws {
    probe = Probe.draw(edit rng)
    copies = [1, 1, 2, 10][rng.below(4)]
    once = probe.ring_and_path(count / copies / 2)
    var points = List.filled_by(count, at => once[at % once.size])
    if rng.below(2) == 0 { rng.shuffle(edit points) }
    @check("{count} points in {copies} of {probe}", points)
  }
}

fn time_to_wrap(points: [Point3]) -> Duration {
  start = Clock.monotonic()
  hull = convex.hull3(points)
  if hull.corners.is_empty() { panic("this only keeps the hull from being optimized away") }
  Clock.monotonic() - start
}
