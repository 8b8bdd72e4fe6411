// The words that claims about collisions in the plane are written in. None of this is ever run, and
// it shares no arithmetic with the code that it describes.

import ./collision { Contact, Encounter }
import ./points { Point2 }
import ./ratios { are_coprime }
import ./terms2 { Direction2, along, direction_of, gap, zero }
import ./times { Time }

pub spec fn is_shift(point: Point2) -> Bool {
  every part in [point.x, point.y] { -2_000_000_000 <= part <= 2_000_000_000 }
}

// Whether the move that a velocity makes in this many ticks is within the limit.
pub spec fn is_move(velocity: Point2, count: Int) -> Bool {
  every part in [velocity.x, velocity.y] { -2_000_000_000 <= part * count <= 2_000_000_000 }
}

// The corners of two hulls, and where the second one starts and goes.
pub spec data Scene2 { first: List<Point2>, second: List<Point2>, offset: Point2, move: Point2 }

pub spec fn Scene2.still(first: [Point2], second: [Point2], offset: Point2) -> Scene2 {
  Scene2 { first, second, offset, move: Point2 { x: 0, y: 0 } }
}

pub spec fn Scene2.is_empty(self) -> Bool { @first.size == 0 or @second.size == 0 }

// How far all of the second hull is beyond all of the first, multiplied by the time's denominator.
pub spec fn Scene2.gap_at(self, time: Time, d: Direction2) -> Int {
  time.denominator * gap(@first, @second, @offset, d) + time.numerator * along(d, @move)
}

// Hulls share a point unless some line separates them.
pub spec fn Scene2.meets_at(self, time: Time) -> Bool {
  opaque
  not @is_empty() and every d: Direction2 { @gap_at(time, d) <= 0 }
}

// They overlap if it would take more than a tiny shift to part them, in whichever direction.
pub spec fn Scene2.overlaps_at(self, time: Time) -> Bool {
  opaque
  not @is_empty() and every d: Direction2 { d == zero() or @gap_at(time, d) < 0 }
}

pub spec fn is_reduced(direction: Point2) -> Bool {
  direction_of(direction) != zero() and are_coprime(direction.x, direction.y, 0)
}

pub spec fn Scene2.has_contact(self, contact: Contact<Point2>) -> Bool {
  match contact {
    :apart(none) => @is_empty()
    :apart(some(direction)) => not @is_empty()
      and is_reduced(direction)
      and @gap_at(Time.start(), direction_of(direction)) > 0
    :touching(direction) => @meets_at(Time.start())
      and is_reduced(direction)
      and @gap_at(Time.start(), direction_of(direction)) >= 0
    :overlapping => @meets_at(Time.start()) and @overlaps_at(Time.start())
  }
}

pub spec fn Scene2.has_encounter(self, encounter: Encounter<Point2>?) -> Bool {
  found = encounter else return every time: Time { not (time.is_on_move() and @meets_at(time)) }
  found.has_sound_times()
    and (every time: Time {
      if time.is_on_move() { @meets_at(time) == found.includes(time) }
    })
    and found.overlaps == (any time: Time { time.is_on_move() and @overlaps_at(time) })
    and if found.direction is some(direction) {
      is_reduced(direction)
        and @gap_at(found.first.time(), direction_of(direction)) >= 0
        and along(direction_of(direction), @move) < 0
    }
}

// Whether they share a point at any time up to this tick, even between two ticks.
pub spec fn Scene2.has_met_by(self, tick: Int) -> Bool {
  any time: Time { time.is_by(tick) and @meets_at(time) }
}

// It's the first tick by which they've met. If they share a point on any tick, they do on that one.
pub spec fn Scene2.has_first_tick(self, count: Int, answer: Int?) -> Bool {
  tick = answer else return not @has_met_by(count)
  0 <= tick <= count
    and @has_met_by(tick)
    and not @has_met_by(tick - 1)
    and every other in 0..=count {
      if @meets_at(Time.at(other)) { tick <= other and @meets_at(Time.at(tick)) }
    }
}
