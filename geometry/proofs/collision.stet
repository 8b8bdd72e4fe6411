// Why the answers that are read from a crossing are right for the difference.

part of collision

// Whether the origin is outside, on or inside the difference, as a contact says.
pub spec fn is_contact(contact: Contact<Normal>, difference: Difference) -> Bool {
  match contact {
    :apart(found) => found is some(normal) and difference.bound(normal.direction()) < 0
    :touching(normal) => normal.direction() != zero()
      and difference.bound(normal.direction()) <= 0
      and difference.holds(origin, Time.start())
    :overlapping =>
      difference.holds(origin, Time.start()) and difference.surrounds(origin, Time.start())
  }
}

pub spec fn is_encounter(
  encounter: Encounter<Normal>?,
  difference: Difference,
  move: Point3,
) -> Bool {
  found = encounter
    else return every time: Time { not (time.is_on_move() and difference.holds(move, time)) }
  found.has_sound_times()
    and (every time: Time {
      if time.is_on_move() { difference.holds(move, time) == found.includes(time) }
    })
    and found.overlaps
      == (any time: Time { time.is_on_move() and difference.surrounds(move, time) })
    and if found.direction is some(normal) {
      difference.gap_at(move, found.first.time(), normal.direction()) >= 0
        and along(normal.direction(), move) < 0
    }
}

// At time 0, or with no move, the hulls are where they started.
proof fn has_not_moved(difference: Difference, move: Point3, time: Time) {
  require time.denominator > 0, time.numerator == 0 or move == origin
  claim difference.holds(move, time) == difference.holds(origin, Time.start())
  claim difference.surrounds(move, time) == difference.surrounds(origin, Time.start())
}

proof fn contact_lasts(contact: Contact<Normal>, difference: Difference) {
  spec whole = Encounter<Normal> {
    first: start,
    last: end,
    overlaps: contact is :overlapping,
    direction: none,
  }

  require is_contact(contact, difference)

  claim is_encounter(if contact is :apart(_) { none } else { whole }, difference, origin)

  ratios.one_is_coprime(0)
}

proof fn miss_is_none(difference: Difference, move: Point3, normal: Direction3) {
  require portal.misses(difference, move, normal)
  claim is_encounter(none, difference, move)
}

proof fn out_of_time_is_none(found: Crossing, difference: Difference, move: Point3) {
  spec entry = time_at(found.entry, move)
  spec exit = time_at(found.exit, move)

  require found.fits(difference, move), Time.end().is_before(entry) or exit.is_before(Time.start())

  claim is_encounter(none, difference, move)

  prove every time: Time {
    if time.is_on_move() { not difference.holds(move, time) }
  } by {
    crossing_is_exact(found, difference, move, time)
  }
}

proof fn clipped_is_encounter(
  answer: Encounter<Normal>,
  found: Crossing,
  difference: Difference,
  move: Point3,
) {
  spec entry = time_at(found.entry, move)
  spec exit = time_at(found.exit, move)
  spec first = answer.first.time()
  spec last = answer.last.time()

  require found.fits(difference, move),
    not Time.end().is_before(entry),
    not exit.is_before(Time.start())
  require answer.first.is_reduced(), answer.last.is_reduced(), is_clipped(first, last, entry, exit)
  require answer.overlaps == (found.graze is none and answer.first != answer.last)
  require answer.direction == if Time.start().is_before(entry) { found.entry.normal } else { none }

  claim is_encounter(answer, difference, move)

  crossing_is_exact(found, difference, move, entry)
  meeting.clipped_is_in_order(first, last, entry, exit)
  ratios.reduced_is_unique(answer.first, answer.last)
  prove every time: Time {
    if time.is_on_move() {
      difference.holds(move, time) == answer.includes(time)
        and (answer.overlaps or not difference.surrounds(move, time))
    }
  } by {
    crossing_is_exact(found, difference, move, time)
    compares_to_clipped(first, last, entry, exit, time)
  }

  if answer.overlaps {
    between = Time {
      numerator: first.numerator + last.numerator,
      denominator: first.denominator + last.denominator,
    }

    crossing_is_exact(found, difference, move, between)
    compares_to_clipped(first, last, entry, exit, between)
  }

  if Time.start().is_before(entry) {
    meeting.touches_at_entry(found.entry, difference, move, first)
  }
}
