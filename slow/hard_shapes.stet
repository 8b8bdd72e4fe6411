// Fails unless rings with slowing paths or a thin ellipse, of up to about a million points, are
// wrapped rightly and in time.

import convex { Hull3, Point3, hull3 }
import random
import ../support/arcs { Arc }
import ../support/probes { Probe }
import ../support/rules { verify }
import ../support/shorthand { numbered }
import ../support/timing { Timer }

fn main() {
  var timer = Timer {}
  check_merged(edit timer, 500_000)
  check_rearranged(edit timer, 507_000)
  check_repeated(edit timer, 30_000)
  timer.check_probes(1_000_000, draws: 40)

  // Points crowd at the ends of a thin ellipse, much as they do where a path stops.
  thin = Arc { center: [-1, 1, 1], start: 0.5, sweep: 0.5, squash: 0.01 }
  ring = Arc { center: [2, -1, -1], start: 0.75, sweep: 1.0 }
  timer.check("a ring and a thin ellipse", arcs.two_arcs(thin, ring, 1_000_000))
}

fn check_merged(edit timer: Timer, n: Int) {
  points = Probe {}.ring_and_path(n)
  timer.check("a ring and a path", points)
  verify(hull3(points) == hull3(points[..n]).merge(hull3(points[n..])), "the two merge into it")
}

fn check_rearranged(edit timer: Timer, n: Int) {
  points = Probe {}.ring_and_path(n)
  distinct = Set.of(points).keys()
  var shuffled = copy points, rng = random.new(1)
  rng.shuffle(edit shuffled)

  timer.check("as given", points)
  timer.check("shuffled", shuffled)
  timer.check("without repeats", distinct)
  hull = hull3(points)
  verify(hull3(shuffled) == hull and hull3(distinct) == hull, "order and repeats change nothing")
}

fn check_repeated(edit timer: Timer, n: Int) {
  points = Probe {}.ring_and_path(n)
  repeated = List.filled_by(10 * points.size, at => points[at % points.size])
  timer.check("ten times over", repeated)
  verify(numbered_hull(repeated) == numbered_hull(points), "each corner keeps its first tag")
}

fn numbered_hull(points: [Point3]) -> Hull3<Int> { convex.tagged_hull3(numbered(points)) }
