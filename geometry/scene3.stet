// The words that claims about collisions in space are written in. None of this is ever run, and it
// shares no arithmetic with the code that it describes.

import ./collision { Contact, Encounter }
import ./points { Point3 }
import ./ratios { are_coprime }
import ./terms3 { Direction3, along, direction_of, gap, zero }
import ./times { Time }

pub spec fn is_shift(point: Point3) -> Bool {
  every part in [point.x, point.y, point.z] { -2_000_000_000 <= part <= 2_000_000_000 }
}

// Whether the move that a velocity makes in this many ticks is within the limit.
pub spec fn is_move(velocity: Point3, count: Int) -> Bool {
  every part in [velocity.x, velocity.y, velocity.z] {
    -2_000_000_000 <= part * count <= 2_000_000_000
  }
}

// The corners of two hulls, and where the second one starts and goes.
pub spec data Scene3 { first: List<Point3>, second: List<Point3>, offset: Point3, move: Point3 }

pub spec fn Scene3.still(first: [Point3], second: [Point3], offset: Point3) -> Scene3 {
  Scene3 { first, second, offset, move: Point3 { x: 0, y: 0, z: 0 } }
}

pub spec fn Scene3.is_empty(self) -> Bool { @first.size == 0 or @second.size == 0 }

// How far all of the second hull is beyond all of the first, multiplied by the time's denominator.
pub spec fn Scene3.gap_at(self, time: Time, d: Direction3) -> Int {
  time.denominator * gap(@first, @second, @offset, d) + time.numerator * along(d, @move)
}

// Hulls share a point unless some plane separates them.
pub spec fn Scene3.meets_at(self, time: Time) -> Bool {
  opaque
  not @is_empty() and every d: Direction3 { @gap_at(time, d) <= 0 }
}

// They overlap if it would take more than a tiny shift to part them, in whichever direction.
pub spec fn Scene3.overlaps_at(self, time: Time) -> Bool {
  opaque
  not @is_empty() and every d: Direction3 { d == zero() or @gap_at(time, d) < 0 }
}

pub spec fn is_reduced(direction: Point3) -> Bool {
  direction_of(direction) != zero() and are_coprime(direction.x, direction.y, direction.z)
}

pub spec fn Scene3.has_contact(self, contact: Contact<Point3>) -> Bool {
  match contact {
    :apart(none) => @is_empty()
    :apart(some(direction)) => not @is_empty()
      and is_reduced(direction)
      and @gap_at(Time.start(), direction_of(direction)) > 0
    :touching(direction) => @meets_at(Time.start())
      and is_reduced(direction)
      and @gap_at(Time.start(), direction_of(direction)) >= 0
    :overlapping => @meets_at(Time.start()) and @overlaps_at(Time.start())
  }
}

pub spec fn Scene3.has_encounter(self, encounter: Encounter<Point3>?) -> Bool {
  found = encounter else return every time: Time { not (time.is_on_move() and @meets_at(time)) }
  found.has_sound_times()
    and (every time: Time {
      if time.is_on_move() { @meets_at(time) == found.includes(time) }
    })
    and found.overlaps == (any time: Time { time.is_on_move() and @overlaps_at(time) })
    and if found.direction is some(direction) {
      is_reduced(direction)
        and @gap_at(found.first.time(), direction_of(direction)) >= 0
        and along(direction_of(direction), @move) < 0
    }
}

// Whether they share a point at any time up to this tick, even between two ticks.
pub spec fn Scene3.has_met_by(self, tick: Int) -> Bool {
  any time: Time { time.is_by(tick) and @meets_at(time) }
}

// It's the first tick by which they've met. If they share a point on any tick, they do on that one.
pub spec fn Scene3.has_first_tick(self, count: Int, answer: Int?) -> Bool {
  tick = answer else return not @has_met_by(count)
  0 <= tick <= count
    and @has_met_by(tick)
    and not @has_met_by(tick - 1)
    and every other in 0..=count {
      if @meets_at(Time.at(other)) { tick <= other and @meets_at(Time.at(tick)) }
    }
}
