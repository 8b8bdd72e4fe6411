// Times building each kind of hull, beside sorting the same points. Its one argument is how many
// points to use, which is a million if it's left out.

import convex
import ../support/arcs { half_hidden_arc }
import ../support/clouds { Cloud2, Cloud3 }
import ../support/probes { Probe }

fn main() -> u8 {
  count = requested_count() else {
    Log.line("usage: bench [COUNT]")
    return 2
  }

  for cloud in Cloud2.all {
    points = clouds.points2(cloud, count)
    report("2D {cloud}", points, () => convex.hull2(points).corners.size)
  }

  for cloud in Cloud3.all {
    points = clouds.points3(cloud, count)
    report("3D {cloud}", points, () => convex.hull3(points).corners.size)
  }

  arcs = half_hidden_arc(count)
  report("3D arcs", arcs, () => convex.hull3(arcs).corners.size)
  probe = Probe {}.ring_and_path(count / 2)
  report("3D probe", probe, () => convex.hull3(probe).corners.size)
  0
}

fn requested_count() -> Size? {
  match Env.args() {
    [] => 1_000_000
    [word] => Size.of(try word.to_int())
    else => none
  }
}

fn report<P: Ordered + Copy, E>(name: Str, points: [P], count_corners: fn() -> Int fails E)
    fails E {
  start = Clock.monotonic()
  corners = count_corners()
  built = Clock.monotonic()
  sorted = points.sorted()
  end = Clock.monotonic()
  if not sorted.is_sorted() { panic("this only keeps the sort from being optimized away") }
  Console.print(
    "{name.pad_end(12)} {"{corners}".pad_start(8)} corners in {"{(built - start).ms()}".pad_start(5)} ms, sorted in {(end - built).ms()} ms"
  )
}
