// Pairs of hulls to try, and moves to try them on.

import convex { Encounter, Point3 }
import random
import ../support/shorthand { minus, xyz }
import ../support/spreads { Sampler, Spread }

// Neither list is empty. In 2D, every z is zero.
pub data Scene {
  first: List<Point3>,
  second: List<Point3>,
  offset: Point3,
  move: Point3,
  is_2d: Bool = false,
}

pub fn Scene.draw(edit rng: random.Rng, spread: Spread) -> Scene {
  // Through the origin, a plane or a line has the offset and the move in it too.
  sampler = Sampler(edit rng, spread, xyz(0, 0, 0))
  Scene {
    first: List.filled_by(rng.between(1, 5), _ => sampler.draw(edit rng)),
    second: List.filled_by(rng.between(1, 5), _ => sampler.draw(edit rng)),
    offset: minus(sampler.draw(edit rng), sampler.draw(edit rng)),
    move: minus(sampler.draw(edit rng), sampler.draw(edit rng)),
  }
}

pub fn Scene.draw_2d(edit rng: random.Rng, spread: Spread) -> Scene {
  scene = Scene.draw(edit rng, spread)
  Scene {
    first: scene.first.map(flattened),
    second: scene.second.map(flattened),
    offset: flattened(scene.offset),
    move: flattened(scene.move),
    is_2d: true,
  }
}

// The same hulls on other moves, which stand still, or start, end or pass where two of their points
// are together.
pub fn Scene.variations(self) -> List<Scene> {
  together = minus(@first[0], @second[0])
  scenes: List<Scene> = [
    self,
    Scene { ..self, move: xyz(0, 0, 0) },
    Scene { ..self, offset: together },
    Scene { ..self, offset: minus(together, @move) },
    Scene { ..self, offset: minus(together, xyz(@move.x / 2, @move.y / 2, @move.z / 2)) },
  ]

  scenes.filter(scene => {
    [scene.offset.x, scene.offset.y, scene.offset.z].all(part => part.abs() <= 2_000_000_000)
  })
}

fn flattened(point: Point3) -> Point3 { xyz(point.x, point.y, 0) }

// A move that's made in ticks.
pub data Pace { velocity: Point3, count: Int }

// Ways to make about the same move in ticks. The last one goes on as far as the limit allows.
pub fn Scene.paces(self) -> List<Pace> {
  longest = max(max(@move.x.abs(), @move.y.abs()), @move.z.abs())
  var paces: List<Pace> = [Pace { velocity: @move, count: 0 }]
  for count in [1, 2, 3, 7, 1_000_003, max(longest, 1)] {
    paces.push(Pace { velocity: xyz(@move.x / count, @move.y / count, @move.z / count), count })
  }

  if longest > 0 {
    paces.push(Pace { velocity: @move, count: 2_000_000_000 / longest })
  }

  paces
}

pub fn describe<Point>(encounter: Encounter<Point>?) -> Text {
  found = encounter else return "none"
  "{found.first} to {found.last}, {if found.overlaps { "overlapping" } else { "only touching" }}"
}
