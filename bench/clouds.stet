// Large inputs of the kinds that are easy and hard for quickhull.

import convex { Point2, Point3, max_coordinate, max_shift }
import math { tau }
import random

pub type Cloud2 = square | disk | circle | line
pub type Cloud3 = cube | ball | sphere | grid | bowl | cylinder | cone | disk

pub fn points2(cloud: Cloud2, count: Int) -> List<Point2> {
  var rng = random.new(1)
  List.filled_by(count, _ => {
    u = rng.float()
    v = rng.float()
    match cloud {
      :square => Point2 { x: scaled(2.0 * u - 1.0), y: scaled(2.0 * v - 1.0) }
      :disk => around(u, v.sqrt())
      :circle => around(u, 1.0)
      :line => Point2 { x: scaled(u), y: -scaled(u) }
    }
  })
}

pub fn points3(cloud: Cloud3, count: Int) -> List<Point3> {
  var rng = random.new(1)
  cube_side = F64(count).cbrt().ceil().to_int() else never
  square_side = count.isqrt() + 1
  List.filled_by(count, i => {
    u = rng.float()
    v = 2.0 * rng.float() - 1.0
    w = rng.float()
    match cloud {
      :cube => Point3 { x: scaled(2.0 * u - 1.0), y: scaled(v), z: scaled(2.0 * w - 1.0) }
      :ball => lifted(around(u, w.cbrt() * (1.0 - v * v).sqrt()), w.cbrt() * v)
      :sphere => lifted(around(u, (1.0 - v * v).sqrt()), v)
      :grid => Point3 {
        x: i % cube_side,
        y: i / cube_side % cube_side,
        z: i / cube_side / cube_side,
      }
      :bowl => {
        (x, y) = (i % square_side, i / square_side)
        Point3 { x, y, z: x * x + y * y }
      }
      :cylinder => lifted(around(u, 1.0), if v < 0.0 { -1.0 } else { 1.0 })
      :cone => if i == 0 { lifted(around(u, 0.0), 1.0) } else { lifted(around(u, 1.0), 0.0) }
      :disk => lifted(around(u, w.sqrt()), 0.5)
    }
  })
}

// Part of an ellipse that's half as wide as all of space. Its angles are in turns, and its center
// is in quarters of the coordinate limit, from -2 to 2.
pub data Arc { center: [Int; 3], start: F64, sweep: F64, squash: F64 = 1.0 }

// Two arcs at right angles. Their hull has long fans of thin faces from one to the other.
pub fn two_arcs(level: Arc, upright: Arc, count: Int) -> List<Point3> {
  level.spread(count / 2).map(p => level.moved(p.x, p.y, 0))
    + upright.spread(count / 2).map(p => upright.moved(p.x, 0, p.y))
}

// Half of a circle, and a shorter arc that's partly behind it.
pub fn half_hidden_arc(count: Int) -> List<Point3> {
  level = Arc { center: [1, 2, 0], start: 0.5, sweep: 0.3 }
  upright = Arc { center: [2, 1, 1], start: 0.0, sweep: 0.5 }
  two_arcs(level, upright, count)
}

fn Arc.spread(self, count: Int) -> List<Point2> {
  List.filled_by(count, i => {
    turns = @start + @sweep * F64(i) / F64(count)
    Point2 { x: around(turns, 0.5).x, y: around(turns, 0.5 * @squash).y }
  })
}

fn Arc.moved(self, x: Int, y: Int, z: Int) -> Point3 {
  quarter = max_coordinate / 4
  Point3 { x: x + @center[0] * quarter, y: y + @center[1] * quarter, z: z + @center[2] * quarter }
}

// Offsets and moves for two hulls that each fill the coordinates. Round ones collide on more than
// half of these moves, which is the slow case.
pub data Move<Point> { offset: Point, move: Point }

pub fn moves2(count: Int) -> List<Move<Point2>> {
  var rng = random.new(2)
  List.filled_by(count, _ => Move { offset: shift2(edit rng), move: shift2(edit rng) })
}

pub fn moves3(count: Int) -> List<Move<Point3>> {
  var rng = random.new(2)
  List.filled_by(count, _ => Move { offset: shift3(edit rng), move: shift3(edit rng) })
}

fn shift2(edit rng: random.Rng) -> Point2 { Point2 { x: shift(edit rng), y: shift(edit rng) } }

fn shift3(edit rng: random.Rng) -> Point3 {
  Point3 { x: shift(edit rng), y: shift(edit rng), z: shift(edit rng) }
}

fn shift(edit rng: random.Rng) -> Int { rng.between(-max_shift, max_shift) }

fn scaled(fraction: F64) -> Int { (fraction * F64(max_coordinate)).round().to_int() else never }

fn around(turns: F64, radius: F64) -> Point2 {
  Point2 { x: scaled(radius * (turns * tau).cos()), y: scaled(radius * (turns * tau).sin()) }
}

fn lifted(point: Point2, height: F64) -> Point3 {
  Point3 { x: point.x, y: point.y, z: scaled(height) }
}
