// Offsets and moves for two hulls that each fill the coordinates. Round ones collide on more than
// half of these moves, which is the slow case.

import convex { Point2, Point3, max_shift }
import random

pub data Move<Point> { offset: Point, move: Point }

pub fn moves2(count: Int) -> List<Move<Point2>> {
  var rng = random.new(2)
  List.filled_by(count, _ => Move { offset: shift2(edit rng), move: shift2(edit rng) })
}

pub fn moves3(count: Int) -> List<Move<Point3>> {
  var rng = random.new(2)
  List.filled_by(count, _ => Move { offset: shift3(edit rng), move: shift3(edit rng) })
}

fn shift2(edit rng: random.Rng) -> Point2 { Point2 { x: shift(edit rng), y: shift(edit rng) } }

fn shift3(edit rng: random.Rng) -> Point3 {
  Point3 { x: shift(edit rng), y: shift(edit rng), z: shift(edit rng) }
}

fn shift(edit rng: random.Rng) -> Int { rng.between(-max_shift, max_shift) }
