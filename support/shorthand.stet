// Short ways to write a test's points and answers.

import convex { Contact, Location, Point2, Point3, Tagged }

pub fn xy(x: Int, y: Int) -> Point2 { Point2 { x, y } }

pub fn xyz(x: Int, y: Int, z: Int) -> Point3 { Point3 { x, y, z } }

pub fn minus(a: Point3, b: Point3) -> Point3 { xyz(a.x - b.x, a.y - b.y, a.z - b.z) }

// Tags each point with its position.
pub fn numbered<Point: Owned + Copy>(points: [Point]) -> List<Tagged<Point, Int>> {
  List.filled_by(points.size, at => Tagged { point: points[at], tag: at })
}

// Where a point would be, if a hull met it in this way.
pub fn location_of<Point>(contact: Contact<Point>) -> Location {
  match contact {
    :apart(_) => :outside
    :touching(_) => :on
    :overlapping => :inside
  }
}
