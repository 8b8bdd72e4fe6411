// Times both collision questions on pairs of hulls that have about as many corners as points.

import convex
import ../support/clouds { Cloud3 }
import ../support/moves { Move, moves2, moves3 }

const move_count = 200

fn main() {
  for count in [50, 5_000] {
    circle = clouds.points2(:circle, 2 * count)
    (a, b) = (convex.hull2(circle[..count]), convex.hull2(circle[count..]))
    moves = moves2(move_count)
    report("2D circle, contact", count, moves, each => a.contact(b, each.offset) is :overlapping)
    report("2D circle, sweep", count, moves, each => a.sweep(b, each.offset, each.move) is not none)

    for cloud in [Cloud3.sphere, :cylinder, :cone] { time3(cloud, count) }
  }
}

fn time3(cloud: Cloud3, count: Int) {
  points = clouds.points3(cloud, 2 * count)
  (a, b) = (convex.hull3(points[..count]), convex.hull3(points[count..]))
  moves = moves3(move_count)
  report("3D {cloud}, contact", count, moves, each => a.contact(b, each.offset) is :overlapping)
  report("3D {cloud}, sweep", count, moves, each => a.sweep(b, each.offset, each.move) is not none)
}

fn report<P, E>(name: Str, count: Int, moves: [Move<P>], collides: fn(Move<P>) -> Bool fails E)
    fails E {
  var times = List<Duration>(), hits = 0
  for move in moves {
    start = Clock.monotonic()
    if collides(move) { hits += 1 }
    times.push(Clock.monotonic() - start)
  }

  times.sort()
  Console.print(
    "{name.pad_end(22)} {count} points: {hits} of {moves.size} collide, median {times[times.size / 2].micros()} us, slowest {times[times.size - 1].micros()} us"
  )
}
