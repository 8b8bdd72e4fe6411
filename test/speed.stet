// Checks that hard shapes take little longer than a sphere, where every point is a corner.

import convex { Point3 }
import random
import ../bench/clouds { Arc }

const count = 100_000

// A shape may take this many times as long as a sphere of as many points.
const allowance = 2

// Few pairs of arcs are hard, so draws start from these, as well as from nothing. In the first, one
// corner hides a long fan of faces. In the others, many corners in a row each do.
const hard_pairs = [
  (
    Arc { center: [0, 0, 2], start: 0.25, sweep: 0.3, squash: 0.01 },
    Arc { center: [-2, -2, 0], start: 0.25, sweep: 0.3 },
  ),
  (
    Arc { center: [2, 2, 1], start: 0.25, sweep: 1.0 },
    Arc { center: [2, 2, 2], start: 0.5, sweep: 0.3 },
  ),
  (
    Arc { center: [1, -1, -2], start: 0.0, sweep: 0.3 },
    Arc { center: [-2, 0, -1], start: 0.25, sweep: 1.0 },
  ),
]

data TooSlow { shape: Text, limit: Duration }

fn main() {
  var pace = Pace { sphere: clouds.points3(:sphere, count) }
  var rng = random.new(1)
  for _ in 0..10 {
    for (level, upright) in hard_pairs {
      pace.check_arcs(nudged(level, edit rng), nudged(upright, edit rng))
    }
  }

  for _ in 0..30 { pace.check_arcs(any_arc(edit rng), any_arc(edit rng)) }
  pace.check("a half-hidden arc", clouds.half_hidden_arc(count))
}

fn nudged(arc: Arc, edit rng: random.Rng) -> Arc {
  Arc {
    ..arc,
    start: arc.start + 0.02 * (rng.float() - 0.5),
    sweep: arc.sweep * (1.0 - 0.1 * rng.float()),
  }
}

fn any_arc(edit rng: random.Rng) -> Arc {
  Arc {
    center: [rng.between(-2, 2), rng.between(-2, 2), rng.between(-2, 2)],
    start: rng.float(),
    sweep: rng.float(),
    squash: [0.01, 1.0, 1.0][rng.below(3)],
  }
}

type Pace { sphere: List<Point3>, sphere_time: Duration = 0s }

fn Pace.check_arcs(edit self, level: Arc, upright: Arc) {
  @check("{level} with {upright}", clouds.two_arcs(level, upright, count))
}

// The machine may have been busy, so a shape that seems slow is timed again, beside the sphere.
fn Pace.check(edit self, shape: Str, points: [Point3]) {
  for _ in 0..3 {
    if time_to_wrap(points) <= @sphere_time * allowance { return }
    @sphere_time = time_to_wrap(@sphere)
  }

  fail TooSlow { shape, limit: @sphere_time * allowance }
}

fn time_to_wrap(points: [Point3]) -> Duration {
  start = Clock.monotonic()
  hull = convex.hull3(points)
  if hull.corners.is_empty() { panic("this only keeps the hull from being optimized away") }
  Clock.monotonic() - start
}
