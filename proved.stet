// A generic function is proved only for the types that the package gives it, and "a corner keeps
// its own tag" says nothing when every tag is (). These calls have it proved for real tags too.

import ./convex { Hull2, Hull3, Point2, Point3, Tagged }

pub fn numbered_hull2(items: [Tagged<Point2, Int>]) -> Hull2<Int> { convex.tagged_hull2(items) }

pub fn numbered_hull3(items: [Tagged<Point3, Int>]) -> Hull3<Int> { convex.tagged_hull3(items) }

pub fn merged2(a: Hull2<Int>, b: Hull2<Int>) -> Hull2<Int> { a.merge(b) }

pub fn merged3(a: Hull3<Int>, b: Hull3<Int>) -> Hull3<Int> { a.merge(b) }
