// Small random inputs, of the kinds that exact arithmetic is most likely to get wrong. A new case
// of Spread is tried by the tests of hulls in space, and by those of collisions.

import convex { Point3, max_coordinate }
import random
import ./shorthand { xyz }

// Most of these make points repeat, line up or share a plane, so that corners, edges and faces meet
// exactly. The extremes make them only just fail to.
pub type Spread = tight | loose | extremes | anywhere | flat | straight

// A source of points. Flat ones all share its plane, and straight ones its line.
pub type Sampler { spread: Spread, anchor: Point3, u: Point3, v: Point3 }

// The plane and the line both go through the anchor.
pub fn Sampler.new(edit rng: random.Rng, spread: Spread, anchor: Point3) -> Sampler {
  Sampler { spread, anchor, u: near_origin(edit rng, 1), v: near_origin(edit rng, 2) }
}

pub fn Sampler.draw(self, edit rng: random.Rng) -> Point3 {
  (s, t) = (rng.between(-2, 2), rng.between(-2, 2))
  match @spread {
    :tight => near_origin(edit rng, 1)
    :loose => near_origin(edit rng, 3)
    :extremes => xyz(extreme(edit rng), extreme(edit rng), extreme(edit rng))
    :anywhere => near_origin(edit rng, max_coordinate)
    :flat => @in_plane(s, t)
    :straight => @in_plane(0, t)
  }
}

fn Sampler.in_plane(self, s: Int, t: Int) -> Point3 {
  xyz(
    @anchor.x + s * @u.x + t * @v.x,
    @anchor.y + s * @u.y + t * @v.y,
    @anchor.z + s * @u.z + t * @v.z,
  )
}

// The points of one hull. Their plane or line needn't go through the origin.
pub fn scatter(edit rng: random.Rng, count: Int, spread: Spread) -> List<Point3> {
  anchor = near_origin(edit rng, 1)
  sampler = Sampler(edit rng, spread, anchor)
  List.filled_by(count, _ => sampler.draw(edit rng))
}

pub fn near_origin(edit rng: random.Rng, limit: Int) -> Point3 {
  xyz(rng.between(-limit, limit), rng.between(-limit, limit), rng.between(-limit, limit))
}

fn extreme(edit rng: random.Rng) -> Int {
  [-max_coordinate, 1 - max_coordinate, 0, max_coordinate - 1, max_coordinate][rng.below(5)]
}
