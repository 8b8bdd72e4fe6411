// Two uses of the package: a printer's reachable colours in 3D, and a game's collision shape in 2D.

import convex { Point2, Point3, Tagged }

fn main() {
  show_gamut()
  show_collision_shape()
}

// A swatch is a colour that the printer was seen to print, as red, green and blue.
fn swatch(name: Str, red: Int, green: Int, blue: Int) -> Tagged<Point3, Text> {
  Tagged { point: Point3 { x: red, y: green, z: blue }, tag: name }
}

fn show_gamut() {
  gamut = convex.tagged_hull3([
    swatch("paper", 250, 250, 245),
    swatch("cyan", 0, 160, 225),
    swatch("magenta", 225, 0, 125),
    swatch("yellow", 255, 235, 0),
    swatch("black", 30, 30, 30),
    swatch("gray", 140, 140, 135),
  ])

  names = gamut.corners.map(corner => corner.tag).join(", ")
  Console.print("The gamut is a {gamut.shape()} with {gamut.faces.size} faces: {names}.")

  pumpkin = Point3 { x: 235, y: 125, z: 25 }
  Console.print("Pumpkin is {gamut.locate(pumpkin)} it.")

  wider = gamut.merge(convex.tagged_hull3([swatch("orange", 255, 120, 0)]))
  Console.print("With an orange ink, pumpkin is {wider.locate(pumpkin)} it.")

  if wider.farthest(Point3 { x: 2, y: -1, z: -1 }) is some(reddest) {
    Console.print("The reddest swatch is {reddest.tag}.")
  }
}

const sprite = [
  "..###..........",
  "...####........",
  "....#########..",
  "...####........",
  "..###..........",
]

fn show_collision_shape() {
  var pixels = List<Point2>()
  for y, row in sprite {
    for x, pixel in row.bytes {
      if pixel == '#' { pixels.push(Point2 { x, y }) }
    }
  }

  hull = convex.hull2(pixels)
  Console.print("\nThe ship's {pixels.size} pixels have {hull.corners.size} corners:")
  for y, row in sprite {
    var line = ""
    for x in 0..row.size {
      line.add(match hull.locate(Point2 { x, y }) {
        :inside => "+"
        :on => "o"
        :outside => "."
      })
    }

    Console.print("{row}   {line}")
  }
}
