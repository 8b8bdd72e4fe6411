// What the spec says of how two hulls meet, worked out by brute force. It uses none of the
// package's arithmetic.

import big { Integer }
import convex { Contact, Encounter, Fraction, Point3 }
import ../support/shorthand { minus, xyz }
import ./scenes { Pace, Scene }

fn dot(a: Point3, b: Point3) -> i128 { i128(a.x) * b.x + i128(a.y) * b.y + i128(a.z) * b.z }

fn cross(a: Point3, b: Point3) -> Point3 {
  xyz(a.y * b.z - a.z * b.y, a.z * b.x - a.x * b.z, a.x * b.y - a.y * b.x)
}

// If any direction shows that the hulls are apart or touch, then one that's at right angles to two
// of their edges or the axes does. This counts every pair of a hull's points as an edge.
fn Scene.directions(self) -> List<Point3> {
  var edges: List<Point3> = [xyz(1, 0, 0), xyz(0, 1, 0), xyz(0, 0, 1)]
  for points in [@first, @second] {
    for at, a in points { edges.append(points[..at].map(b => minus(a, b))) }
  }

  edges
    .flat_map(u => edges.map(v => cross(u, v)))
    .filter(direction => direction != xyz(0, 0, 0) and (direction.z == 0 or not @is_2d))
}

// How far all of the shifted second hull is beyond all of the first.
fn Scene.gap(self, direction: Point3) -> i128 {
  front = @first.map(point => dot(direction, point)).max() else never
  back = @second.map(point => dot(direction, point)).min() else never
  back + dot(direction, @offset) - front
}

fn is_reduced(direction: Point3) -> Bool { direction.x.gcd(direction.y).gcd(direction.z) == 1 }

pub fn check_contact(scene: Scene, contact: Contact<Point3>) {
  widest = scene.directions().map(direction => scene.gap(direction)).max() else never
  match contact {
    :apart(found) =>
      expect found is some(direction) and is_reduced(direction) and scene.gap(direction) > 0
    :touching(direction) =>
      expect widest == 0 and is_reduced(direction) and scene.gap(direction) == 0
    :overlapping => expect widest < 0
  }
}

// A time that needn't be in lowest terms. Its denominator is positive.
data Time { numerator: i128, denominator: i128 }

fn Time.of(fraction: Fraction) -> Time {
  (numerator, denominator) = (fraction.numerator, fraction.denominator)
  factor = Integer.from_i128(numerator).magnitude.gcd(Integer.from_i128(denominator).magnitude)
  expect denominator > 0 and factor.to_u64() == 1
  Time { numerator, denominator }
}

fn Time.compare(self, other: Time) -> Int {
  product(@numerator, other.denominator).compare(product(other.numerator, @denominator))
}

fn product(a: i128, b: i128) -> Integer { Integer.from_i128(a).mul(Integer.from_i128(b)) }

// The sign of the gap at some time.
fn Scene.gap_at(self, direction: Point3, time: Time) -> Int {
  product(@gap(direction), time.denominator)
    .add(product(dot(direction, @move), time.numerator))
    .sign()
}

// The hulls meet while there's no gap in any direction.
fn Scene.meeting_times(self) -> (Time, Time)? {
  var first = Time { numerator: 0, denominator: 1 }, last = Time { numerator: 1, denominator: 1 }
  for direction in @directions() {
    (gap, speed) = (@gap(direction), dot(direction, @move))
    if gap > 0 and gap + speed > 0 { return none }
    if gap > 0 {
      closes = Time { numerator: gap, denominator: -speed }
      if closes.compare(first) > 0 { first = closes }
    } else if gap + speed > 0 {
      opens = Time { numerator: -gap, denominator: speed }
      if opens.compare(last) < 0 { last = opens }
    }
  }

  if first.compare(last) <= 0 { (first, last) } else { none }
}

pub fn check_sweep(scene: Scene, encounter: Encounter<Point3>?) {
  times = scene.meeting_times()
  expect (encounter is none) == (times is none)
  found = encounter else return
  (first, last) = times else return
  expect Time.of(found.first).compare(first) == 0 and Time.of(found.last).compare(last) == 0

  // If they ever overlap, then they do at all times between the first and the last, such as this.
  between = Time {
    numerator: first.numerator + last.numerator,
    denominator: first.denominator + last.denominator,
  }

  expect found.overlaps == scene.directions().all(direction => scene.gap_at(direction, between) < 0)
  expect (found.direction is none) == (first.numerator == 0)
  if found.direction is some(direction) {
    expect is_reduced(direction)
      and scene.gap_at(direction, first) == 0
      and dot(direction, scene.move) < 0
  }
}

fn Pace.after(self, ticks: Int) -> Point3 {
  xyz(@velocity.x * ticks, @velocity.y * ticks, @velocity.z * ticks)
}

// Whether they meet at any time up to a tick. The pace stands in for the scene's own move.
fn Scene.has_met_by(self, pace: Pace, tick: Int) -> Bool {
  tick >= 0 and Scene { ..self, move: pace.after(tick) }.meeting_times() is not none
}

pub fn check_tick(scene: Scene, pace: Pace, answer: Int?) {
  expect (answer is not none) == scene.has_met_by(pace, pace.count)
  if answer is some(tick) {
    expect tick <= pace.count
      and scene.has_met_by(pace, tick)
      and not scene.has_met_by(pace, tick - 1)
  }

  // If they share a point at some tick, then asking about each in turn finds the same one.
  directions = scene.directions()
  for tick in 0..=min(pace.count, 7) {
    if directions.all(direction => scene.gap(direction) + dot(direction, pace.after(tick)) <= 0) {
      expect answer == tick
      break
    }
  }
}
