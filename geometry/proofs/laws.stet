// How the words for collisions relate to those for one point, and for hulls that stand still.

import ../points { Point2, Point3 }
import ../scene2 { Scene2 }
import ../scene3 { Scene3 }
import ../terms2 { Direction2 }
import ../terms3 { Direction3 }
import ../times { Time }
import ./plane

pub proof fn meets_one_point2(scene: Scene2, point: Point2) {
  require terms2.is_outline(scene.first), scene.second.size == 1
  require point.x == scene.second[0].x + scene.offset.x,
    point.y == scene.second[0].y + scene.offset.y
  claim scene.meets_at(Time.start()) == terms2.encloses(scene.first, point)
  claim scene.overlaps_at(Time.start()) == terms2.surrounds(scene.first, point)

  if scene.is_empty() { return }

  prove every d: Direction2 {
    scene.gap_at(Time.start(), d) == terms2.along(d, point) - terms2.extent(scene.first, d)
  }

  plane.surrounded_is_deep(scene.first, point)
}

pub proof fn meets_one_point3(scene: Scene3, point: Point3) {
  require scene.second.size == 1, point.x == scene.second[0].x + scene.offset.x
  require point.y == scene.second[0].y + scene.offset.y,
    point.z == scene.second[0].z + scene.offset.z
  claim scene.meets_at(Time.start()) == terms3.encloses(scene.first, point)
  claim if terms3.is_flat(scene.first) { not scene.overlaps_at(Time.start()) }

  if scene.is_empty() { return }

  prove every d: Direction3 {
    scene.gap_at(Time.start(), d) == terms3.along(d, point) - terms3.extent(scene.first, d)
  }

  prove every d: Direction3 {
    if terms3.is_normal_to(scene.first, d) { not scene.overlaps_at(Time.start()) }
  } by {
    prove scene.gap_at(Time.start(), d) + scene.gap_at(Time.start(), terms3.opposite(d)) == 0
  }
}

pub proof fn stopping_changes_nothing2(scene: Scene2, time: Time, stop: Point2) {
  spec stopped = Scene2.still(scene.first, scene.second, stop)

  require time.denominator > 0
  require time.denominator * (stop.x - scene.offset.x) == time.numerator * scene.move.x
  require time.denominator * (stop.y - scene.offset.y) == time.numerator * scene.move.y

  claim scene.meets_at(time) == stopped.meets_at(Time.start())
  claim scene.overlaps_at(time) == stopped.overlaps_at(Time.start())

  prove every d: Direction2 {
    (scene.gap_at(time, d) > 0) == (stopped.gap_at(Time.start(), d) > 0)
      and (scene.gap_at(time, d) < 0) == (stopped.gap_at(Time.start(), d) < 0)
  }
}

pub proof fn stopping_changes_nothing3(scene: Scene3, time: Time, stop: Point3) {
  spec stopped = Scene3.still(scene.first, scene.second, stop)

  require time.denominator > 0
  require time.denominator * (stop.x - scene.offset.x) == time.numerator * scene.move.x
  require time.denominator * (stop.y - scene.offset.y) == time.numerator * scene.move.y
  require time.denominator * (stop.z - scene.offset.z) == time.numerator * scene.move.z

  claim scene.meets_at(time) == stopped.meets_at(Time.start())
  claim scene.overlaps_at(time) == stopped.overlaps_at(Time.start())

  prove every d: Direction3 {
    (scene.gap_at(time, d) > 0) == (stopped.gap_at(Time.start(), d) > 0)
      and (scene.gap_at(time, d) < 0) == (stopped.gap_at(Time.start(), d) < 0)
  }
}
