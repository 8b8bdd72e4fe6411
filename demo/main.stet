// Two uses of the package: a printer's reachable colours in 3D, and a game's collision shape in 2D.

import convex { Hull2, Point2, Point3, Tagged }

fn main() {
  show_gamut()
  show_collision_shape()
}

// A swatch is a colour that the printer was seen to print, as red, green and blue.
fn swatch(name: Str, red: Int, green: Int, blue: Int) -> Tagged<Point3, Text> {
  Tagged { point: Point3 { x: red, y: green, z: blue }, tag: name }
}

fn show_gamut() {
  gamut = convex.tagged_hull3([
    swatch("paper", 250, 250, 245),
    swatch("cyan", 0, 160, 225),
    swatch("magenta", 225, 0, 125),
    swatch("yellow", 255, 235, 0),
    swatch("black", 30, 30, 30),
    swatch("gray", 140, 140, 135),
  ])

  names = gamut.corners.map(corner => corner.tag).join(", ")
  Console.print("The gamut is a {gamut.shape()} with {gamut.faces.size} faces: {names}.")

  pumpkin = Point3 { x: 235, y: 125, z: 25 }
  Console.print("Pumpkin is {gamut.locate(pumpkin)} it.")

  // A one-point hull on a move is a ray.
  to_gray = Point3 { x: 140 - pumpkin.x, y: 140 - pumpkin.y, z: 135 - pumpkin.z }
  if gamut.sweep(convex.hull3([pumpkin]), Point3 { x: 0, y: 0, z: 0 }, to_gray) is some(found) {
    Console.print("It comes into reach {found.first} of the way to gray.")
  }

  (start, step) = (Point3 { x: 0, y: 0, z: 0 }, Point3 { x: -6, y: 1, z: 7 })
  if gamut.first_tick(convex.hull3([pumpkin]), start, step, 15) is some(steps) {
    Console.print("That takes {steps} whole steps of ({step.x}, {step.y}, {step.z}).")
  }

  wider = gamut.merge(convex.tagged_hull3([swatch("orange", 255, 120, 0)]))
  Console.print("With an orange ink, pumpkin is {wider.locate(pumpkin)} it.")

  if wider.farthest(Point3 { x: 2, y: -1, z: -1 }) is some(reddest) {
    Console.print("The reddest swatch is {reddest.tag}.")
  }
}

const sprite = [
  "..###..........",
  "...####........",
  "....#########..",
  "...####........",
  "..###..........",
]

fn show_collision_shape() {
  var pixels = List<Point2>()
  for y, row in sprite {
    for x, pixel in row.bytes {
      if pixel == '#' { pixels.push(Point2 { x, y }) }
    }
  }

  hull = convex.hull2(pixels)
  Console.print("\nThe ship's {pixels.size} pixels have {hull.corners.size} corners:")
  for y, row in sprite {
    var line = ""
    for x in 0..row.size {
      line.add(match hull.locate(Point2 { x, y }) {
        :inside => "+"
        :on => "o"
        :outside => "."
      })
    }

    Console.print("{row}   {line}")
  }

  show_collisions(hull)
}

// The wall is built once, at x = 20, and the ship is placed by an offset.
fn show_collisions(ship: Hull2) {
  wall = convex.hull2([Point2 { x: 20, y: -50 }, Point2 { x: 20, y: 50 }])
  Console.print("")
  for x in [7, 8, 9] {
    verb = match wall.contact(ship, Point2 { x, y: 0 }) {
      :apart(_) => "is clear of"
      :touching(_) => "touches"
      :overlapping => "overlaps"
    }

    Console.print("At x = {x}, the ship {verb} the wall.")
  }

  // It's clear of the wall at both ends of this move.
  if wall.sweep(ship, Point2 { x: 0, y: 0 }, Point2 { x: 100, y: 10 }) is some(hit) {
    Console.print("At full speed, it's in the wall from time {hit.first} to {hit.last}.")
    if hit.direction is some(away) { Console.print("It bounces off along ({away.x}, {away.y}).") }
  }

  // At the higher speed, it jumps the wall between two ticks, and that's a hit too.
  for speed in [3, 100] {
    velocity = Point2 { x: speed, y: 0 }
    if wall.first_tick(ship, Point2 { x: 0, y: 0 }, velocity, 60) is some(tick) {
      Console.print("At {speed} pixels a tick, it hits on tick {tick}.")
    }
  }
}
