// Checks that hard shapes take little longer than a sphere, where every point is a corner.

import random
import ../support/arcs { Arc }
import ../support/probes { Probe }
import ../support/timing { Timer }

const count = 100_000

// Few pairs of arcs are hard, so draws start from these, as well as from nothing. In the first, one
// corner hides a long fan of faces. In the others, many corners in a row each do.
const hard_pairs = [
  (
    Arc { center: [0, 0, 2], start: 0.25, sweep: 0.3, squash: 0.01 },
    Arc { center: [-2, -2, 0], start: 0.25, sweep: 0.3 },
  ),
  (
    Arc { center: [2, 2, 1], start: 0.25, sweep: 1.0 },
    Arc { center: [2, 2, 2], start: 0.5, sweep: 0.3 },
  ),
  (
    Arc { center: [1, -1, -2], start: 0.0, sweep: 0.3 },
    Arc { center: [-2, 0, -1], start: 0.25, sweep: 1.0 },
  ),
]

fn main() {
  var timer = Timer {}
  var rng = random.new(1)
  for _ in 0..10 {
    for (level, upright) in hard_pairs {
      check_arcs(edit timer, nudged(level, edit rng), nudged(upright, edit rng))
    }
  }

  for _ in 0..30 { check_arcs(edit timer, any_arc(edit rng), any_arc(edit rng)) }
  timer.check("a half-hidden arc", arcs.half_hidden_arc(count))
  timer.check("a ring and a slowing path", Probe {}.ring_and_path(30_000))
  timer.check_probes(20_000, draws: 100)
  timer.check_probes(count, draws: 30)
}

fn nudged(arc: Arc, edit rng: random.Rng) -> Arc {
  Arc {
    ..arc,
    start: arc.start + 0.02 * (rng.float() - 0.5),
    sweep: arc.sweep * (1.0 - 0.1 * rng.float()),
  }
}

fn any_arc(edit rng: random.Rng) -> Arc {
  Arc {
    center: [rng.between(-2, 2), rng.between(-2, 2), rng.between(-2, 2)],
    start: rng.float(),
    sweep: rng.float(),
    squash: [0.01, 1.0, 1.0][rng.below(3)],
  }
}

fn check_arcs(edit timer: Timer, level: Arc, upright: Arc) {
  timer.check("{level} with {upright}", arcs.two_arcs(level, upright, count))
}
