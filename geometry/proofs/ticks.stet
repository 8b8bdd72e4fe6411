// Why rounding up the first time of the whole move gives the first tick.

part of ticks

// The same moment as a fraction of the whole move, but counted in ticks.
spec fn in_ticks(time: Time, count: Int) -> Time {
  Time { numerator: time.numerator * count, denominator: time.denominator }
}

// The other way around. With no ticks, the move is zero and any fraction of it would do.
spec fn on_move(time: Time, count: Int) -> Time {
  if count == 0 { Time.start() } else { Time { ..time, denominator: time.denominator * count } }
}

spec fn is_rounded_up(tick: Int, time: Time, count: Int) -> Bool {
  (tick - 1) * time.denominator < time.numerator * count <= tick * time.denominator
}

// How the tick compares with any time that's by the count.
proof fn compares_to_tick(first: Time, tick: Int, count: Int, time: Time) {
  spec fraction = on_move(time, count)

  require first.is_on_move(), count >= 0, is_rounded_up(tick, first, count), time.is_by(count)

  claim fraction.is_on_move(), 0 <= tick <= count
  claim if not fraction.is_before(first) { not time.is_by(tick - 1) }
}

// The scene goes by one tick's move, and the whole one by all of them.
proof fn meets_alike2(scene: Scene2, count: Int, move: Point2, time: Time, fraction: Time) {
  spec whole = Scene2 { ..scene, move }

  require move.x == scene.move.x * count, move.y == scene.move.y * count
  require time.denominator > 0, fraction.denominator > 0, time.equals(in_ticks(fraction, count))

  claim scene.meets_at(time) == whole.meets_at(fraction)

  prove every d: Direction2 {
    (scene.gap_at(time, d) > 0) == (whole.gap_at(fraction, d) > 0)
  } by {
    prove fraction.denominator * scene.gap_at(time, d)
      == time.denominator * whole.gap_at(fraction, d)
  }
}

proof fn tick_is_first2(
  scene: Scene2,
  count: Int,
  move: Point2,
  encounter: Encounter<Point2>?,
  answer: Int?,
) {
  spec whole = Scene2 { ..scene, move }

  require count >= 0, move.x == scene.move.x * count, move.y == scene.move.y * count
  require whole.has_encounter(encounter), (answer is none) == (encounter is none)
  require if encounter is some(found) and answer is some(tick) {
    is_rounded_up(tick, found.first.time(), count)
  }

  claim scene.has_first_tick(count, answer)

  prove every time: Time {
    if time.is_by(count) {
      on_move(time, count).is_on_move()
        and scene.meets_at(time) == whole.meets_at(on_move(time, count))
    }
  } by {
    meets_alike2(scene, count, move, time, on_move(time, count))
  }

  if encounter is some(found) and answer is some(tick) {
    first = found.first.time()
    compares_to_tick(first, tick, count, Time.start())
    meets_alike2(scene, count, move, in_ticks(first, count), first)
    prove in_ticks(first, count).is_by(tick) and scene.meets_at(in_ticks(first, count))
    prove every time: Time {
      if time.is_by(tick - 1) { not scene.meets_at(time) }
    } by {
      compares_to_tick(first, tick, count, time)
    }

    prove every other in 0..tick { not scene.meets_at(Time.at(other)) }

    // They meet for one unbroken stretch, so if it lasts until any tick, it includes this one.
    prove every other in tick..=count {
      if scene.meets_at(Time.at(other)) { scene.meets_at(Time.at(tick)) }
    } by {
      meets_alike2(scene, count, move, Time.at(other), on_move(Time.at(other), count))
      meets_alike2(scene, count, move, Time.at(tick), on_move(Time.at(tick), count))
    }
  }
}

// The scene goes by one tick's move, and the whole one by all of them.
proof fn meets_alike3(scene: Scene3, count: Int, move: Point3, time: Time, fraction: Time) {
  spec whole = Scene3 { ..scene, move }

  require move.x == scene.move.x * count,
    move.y == scene.move.y * count,
    move.z == scene.move.z * count
  require time.denominator > 0, fraction.denominator > 0, time.equals(in_ticks(fraction, count))

  claim scene.meets_at(time) == whole.meets_at(fraction)

  prove every d: Direction3 {
    (scene.gap_at(time, d) > 0) == (whole.gap_at(fraction, d) > 0)
  } by {
    prove fraction.denominator * scene.gap_at(time, d)
      == time.denominator * whole.gap_at(fraction, d)
  }
}

proof fn tick_is_first3(
  scene: Scene3,
  count: Int,
  move: Point3,
  encounter: Encounter<Point3>?,
  answer: Int?,
) {
  spec whole = Scene3 { ..scene, move }

  require count >= 0,
    move.x == scene.move.x * count,
    move.y == scene.move.y * count,
    move.z == scene.move.z * count
  require whole.has_encounter(encounter), (answer is none) == (encounter is none)
  require if encounter is some(found) and answer is some(tick) {
    is_rounded_up(tick, found.first.time(), count)
  }

  claim scene.has_first_tick(count, answer)

  prove every time: Time {
    if time.is_by(count) {
      on_move(time, count).is_on_move()
        and scene.meets_at(time) == whole.meets_at(on_move(time, count))
    }
  } by {
    meets_alike3(scene, count, move, time, on_move(time, count))
  }

  if encounter is some(found) and answer is some(tick) {
    first = found.first.time()
    compares_to_tick(first, tick, count, Time.start())
    meets_alike3(scene, count, move, in_ticks(first, count), first)
    prove in_ticks(first, count).is_by(tick) and scene.meets_at(in_ticks(first, count))
    prove every time: Time {
      if time.is_by(tick - 1) { not scene.meets_at(time) }
    } by {
      compares_to_tick(first, tick, count, time)
    }

    prove every other in 0..tick { not scene.meets_at(Time.at(other)) }

    // They meet for one unbroken stretch, so if it lasts until any tick, it includes this one.
    prove every other in tick..=count {
      if scene.meets_at(Time.at(other)) { scene.meets_at(Time.at(tick)) }
    } by {
      meets_alike3(scene, count, move, Time.at(other), on_move(Time.at(other), count))
      meets_alike3(scene, count, move, Time.at(tick), on_move(Time.at(tick), count))
    }
  }
}
