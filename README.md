# convex
Exact convex hulls of integer points in two or three dimensions, as a Stet package. It uses quickhull with no floats and no tolerances. Points may repeat, line up or share a plane, and a hull may be empty, a point, a segment, a flat polygon or a solid. It also tells whether two hulls collide, and when on a move or on which tick.

Add it to your project with `stet add PATH/TO/THIS/FOLDER geometry/convex`, and then:

```stet
import geometry/convex { Point2, Point3, Tagged }

fn main() {
  triangle = convex.hull2([
    Point2 { x: 0, y: 0 },
    Point2 { x: 4, y: 0 },
    Point2 { x: 0, y: 4 },
    Point2 { x: 1, y: 1 },
  ])

  Console.print("{triangle.corners.size}")  // 3
  Console.print("{triangle.locate(Point2 { x: 2, y: 2 })}")  // on

  // A point can carry a tag of your own type, which stays with it if it's a corner.
  floor = convex.tagged_hull3([
    Tagged { point: Point3 { x: 0, y: 0, z: 0 }, tag: Text("door") },
    Tagged { point: Point3 { x: 9, y: 0, z: 0 }, tag: Text("left") },
    Tagged { point: Point3 { x: 0, y: 9, z: 0 }, tag: Text("right") },
  ])

  pole = convex.tagged_hull3([Tagged { point: Point3 { x: 2, y: 2, z: 5 }, tag: Text("top") }])
  tent = floor.merge(pole)
  Console.print("{floor.shape()}, then {tent.shape()}")  // polygon, then solid
  if tent.farthest(Point3 { x: 0, y: 0, z: 1 }) is some(corner) { Console.print(corner.tag) }  // top

  // The second hull counts as shifted by an offset, so a moving shape is only built once.
  if triangle.contact(triangle, Point2 { x: 2, y: 2 }) is :touching(direction) {
    Console.print("{direction.x}, {direction.y}")  // 1, 1
  }

  if triangle.sweep(triangle, Point2 { x: 10, y: 0 }, Point2 { x: -20, y: 0 }) is some(hit) {
    Console.print("{hit.first} to {hit.last}")  // 3/10 to 7/10
  }

  velocity = Point2 { x: -2, y: 0 }
  if triangle.first_tick(triangle, Point2 { x: 10, y: 0 }, velocity, 10) is some(tick) {
    Console.print("{tick}")  // 3
  }
}
```

demo/main.stet is a longer example, with a printer's colours and a game's ship that hits a wall.

## Calls
| Call | What it gives |
|-|-|
| `hull2(points)`, `hull3(points)` | A `Hull2` or a `Hull3`. It fails with `OutOfRange { index }` if a coordinate is beyond ±1,000,000,000 (`max_coordinate`). |
| `tagged_hull2(items)`, `tagged_hull3(items)` | The same, from `Tagged { point, tag }` items. A repeated point keeps its first tag. |
| `hull.corners` | The corners, with their tags. In 2D they go counterclockwise (with y up) from the least. In 3D they're sorted by x, then y, then z. |
| `hull.shape()` | `:empty`, `:point`, `:segment`, `:polygon` or `:solid`. |
| `hull.locate(point)` | `:inside`, `:on` or `:outside`, for any point at all. Only a polygon in 2D and a solid in 3D have an inside. |
| `hull.contains(point)` | Whether the point is inside or on the hull. |
| `hull.farthest(direction)` | The farthest corner, or none if the hull is empty. The direction can have any length. A tie goes to the least corner, by x, then y, then z. |
| `hull.merge(other)` | The hull of both. A corner of both keeps `hull`'s tag. |
| `hull.contact(other, offset)` | How the two meet, with `other` shifted by `offset`: `:apart(direction)`, `:touching(direction)` or `:overlapping`. |
| `hull.sweep(other, offset, move)` | When they meet, as `other` goes from `offset` to `offset + move`: an `Encounter`, or none if they're apart throughout. |
| `hull.first_tick(other, offset, velocity, count)` | The first tick, from 0 to `count`, by which they've met, as `other` goes from `offset` by `velocity` each tick. It's none if they're apart throughout. |
| `hull.faces` (3D) | Whole convex polygons, so a cube has six. A flat polygon has two, back to back. |
| `hull.triangles()` (3D) | The faces cut into triangles, for drawing. |

A face's `corners`, like a triangle's, are positions in `hull.corners` that go counterclockwise as seen from outside. Its `plane` has an outward integer `normal`, which isn't of unit length, and an `offset`. Every point `p` of the hull has `normal · p <= offset`. That product needs an i128.

Two hulls are `==` exactly when they have the same shape and tags.

## Collisions
`contact` and `sweep` take two hulls of the same dimension and of any shape, whose tags may be of different types. They fail with `TooFar.offset` or `TooFar.move` if a coordinate of that argument is beyond ±2,000,000,000 (`max_shift`), even if a hull is empty. If both are, it's `:offset`. Everything else is answered exactly, even where the shifted hull passes `max_coordinate`.

| `contact` gives | When | Along the direction |
|-|-|-|
| `:apart(direction)` | They share no point, whole-numbered or not. An empty hull is apart from everything, and then the direction is none. | All of the second is strictly farther than all of the first. |
| `:touching(direction)` | They share a point, but shifts as tiny as you like could part them. | All of the second is at least as far as all of the first. |
| `:overlapping` | They'd still share a point after every tiny enough shift. | |

So flat hulls that cross can overlap, but two in one plane in 3D can only touch.

In `sweep`, the second hull travels steadily in a straight line from time 0 to time 1. The move may be zero, and a one-point hull serves as a ray.

| An `Encounter` has | Which is |
|-|-|
| `first`, `last` | The first and last times, from 0 to 1 inclusive, at which they share a point. Each is a `Fraction { numerator, denominator }` of i128s in lowest terms, with a positive denominator. It prints as `2/25`. |
| `overlaps` | Whether they overlap at any time on the move. It's false for a crate that slides along a floor. |
| `direction` | A direction to bounce off, or none if `first` is 0. It shows that they touch at `first`, and its dot product with the move is negative. |

A direction is a nonzero `Point2` or `Point3` with no common factor, so you can give it to `farthest`. In 3D its coordinates can reach 8 × 10^18, so a dot product with it needs an i128. Where several would do, the same shapes, offset and move always give the same one.

### Ticks
`first_tick` takes two hulls and an offset in the same way. The second hull moves steadily in a straight line, so at tick k it's at `offset` plus k times `velocity`. The answer is the first tick, from 0 to `count` inclusive, by which they've met, on that tick or on the way to it. Touching counts. It's none if they never meet on the way, as with an empty hull.

**Nothing passes through between two ticks.** If the hulls meet only between two ticks, as when a fast shot crosses a thin wall or clips a corner, the answer is the later of the two, though they're apart again by then. If you need them to share a point on the tick itself, as a printer does for its colour, ask `contact` at that tick's offset. If it says they're apart, or refuses that offset as too far, they share a point on no tick up to `count`.

It fails with the first of these that applies, even if a hull is empty. The velocity and the count may be zero, and have no other limit.
1. `TooFar.offset`, if a coordinate of the offset is beyond ±2,000,000,000.
2. `NegativeCount`, if the count is negative.
3. `TooFar.move`, if a coordinate of the velocity times the count is beyond ±2,000,000,000.

## Speed
These times are from bench/main.stet, for a million points on one core. Sorting the same points takes about 60 ms.

| Points | Corners | Time |
|-|-:|-:|
| 2D, filling a disk | 329 | 40 ms |
| 2D, on a circle | 258,764 | 120 ms |
| 3D, filling a cube | 285 | 120 ms |
| 3D, filling a ball | 4,454 | 160 ms |
| 3D, on two arcs at right angles | 145,892 | 0.8 s |
| 3D, on a ring and a path that slows to a stop | 179,278 | 0.8 s |
| 3D, on the rims of a cylinder | 419,988 | 1.8 s |
| 3D, on a sphere | 1,000,000 | 4.4 s |

In 3D, building can take quadratic time, and no bound on it is proved. The slowest that's known for a million points is the sphere, which takes from 4 to 6 s. About 1,100 placements of rings, arcs, thin ellipses and slowing paths, many with points that crowd and repeat, took at most 2.7 s at that size. Thousands of smaller ones took at most about 1.6 times as long as a sphere of as many points. Building a solid needs about 700 bytes for each corner.

`locate` takes logarithmic time in 2D, and in 3D may look at every face, or at every edge of a flat polygon. `farthest` looks at every corner.

`contact` and `sweep` look at every corner of both hulls, typically a few dozen times. These are the median and the slowest of 200 calls, from an optimized build of bench/collisions.stet. `stet run` is about four times slower. No bound is proved.

| Hulls | Corners each | `contact` | `sweep` |
|-|-:|-:|-:|
| 2D, two circles | 50 | 0.018 ms, 0.03 ms | 0.019 ms, 0.03 ms |
| 3D, two spheres | 50 | 0.016 ms, 0.03 ms | 0.017 ms, 0.05 ms |
| 2D, two circles | about 5,000 | 2.2 ms, 4.5 ms | 2.6 ms, 5.0 ms |
| 3D, two spheres | 5,000 | 3.0 ms, 4.6 ms | 2.5 ms, 4.2 ms |

With a million corners each, the slowest call that was seen took 1.2 s.

`first_tick` is one `sweep` and a division, so it takes about as long, whatever the count.

## What's proved
The proofs cover the answers in 2D, the corners and queries of flat hulls in 3D, and collisions. **They stop short of building a solid:** that it has the right corners, and that its faces wrap your points, is only tested. So is the way that any face points, even a flat polygon's.

They're about calls that return, so they don't rule out a panic or an endless loop, and they say nothing about speed.

"The hull" here is the mathematical one. A point is in it when no line or plane separates it from the corners, and a point can't be dropped when some direction has it strictly farther than all the others (geometry/terms2.stet and terms3.stet).

For every hull:
- It's refused exactly when some coordinate is beyond ±1,000,000,000, and `OutOfRange` names the first such point.
- The cross and dot products behind every decision are exact and can't overflow, for any accepted points and any direction.
- Every corner is one of your points, with a tag that you gave that point. Every corner of a merged hull is a corner of one of the two.
- `farthest` returns a corner unless there are none. No other corner is farther, and ties go to the least.
- `shape` says "solid" exactly when the corners don't share a plane, and otherwise goes by how many there are.
- In 3D, each face has at least three corners, and its plane is the one through its first three. `triangles` is exactly each face in turn, cut into a fan from its first corner.

In 2D, and in 3D when the points share a plane (in a merge, the points of both hulls together):
- Every input is inside or on its hull.
- The corners are exactly the distinct points that can't be dropped, in the order given above. A repeated point keeps its first tag, and in a merge the first hull's.
- `locate` and `contains` are exact, for any point at all.
- No input is farther than `farthest`'s corner.
- Input order doesn't change the corners' points, and merging gives the same ones as building from both sets.

For a solid:
- `locate` agrees with the faces, so it's right if they are. A point within the limit is outside exactly when it's above some face's plane, and inside exactly when it's below them all. One beyond the limit is outside.

Collisions are proved for hulls of any shape, taking each to be the hull of its `corners`. Two hulls share a point when no line or plane passes between them without touching either. They overlap when none has them on opposite sides, even if it may touch them (geometry/scene2.stet and scene3.stet).
- An offset or a move is refused exactly when it's beyond the limit, and the refusal names the right one.
- `contact` says "apart" exactly when they share no point, and "overlapping" exactly when they overlap.
- `sweep` gives none exactly when they're apart at every fraction of the move. Otherwise they share a point at just the times from `first` to `last`, those are in lowest terms, and `overlaps` is right.
- There's a direction exactly when described above. It's nonzero, has no common factor and shows what it says.
- If `contact` finds that they meet or overlap at some stop along a move, then so does `sweep`.
- `first_tick` refuses exactly as listed above. It gives none exactly when they never meet up to the count, even between ticks, which is when `sweep` gives none for the whole move.
- Otherwise it gives the first tick by which they've met, so they're apart at every earlier tick. They may be apart on that tick too, but only if they share a point on no tick up to the count.
- If `contact` finds that they meet on some tick up to the count, `first_tick` gives that tick or an earlier one.
- A hull is apart from, touches or overlaps a one-point hull exactly when `locate` says that the point is outside, on or inside it. For a solid, that agreement is only tested, since `locate` goes by the faces.

The proofs about tags are checked with Int tags, and those about collisions with untagged hulls. A project that imports the package proves some of this again, which takes about a minute the first time.

## What's checked at run time
- Points that don't share a plane get a solid, with at least four faces and four corners that don't share one. That's checked on every call, and a failure would panic.
- Before quickhull searches a large cone of new triangles, it checks that they go in order around their tip. A failure would panic. Given that, the search is proved to miss none that a point is above (geometry/cone.stet).
- A collision's direction fits in Ints, and its search always has a next step. Both are checked on every call, and a failure would panic. The comments in geometry/collision.stet and crossing.stet say why they hold.
- Many indexes inside the algorithms are checked too, so a bad one would panic.

## What's only tested
Quickhull for solids isn't proved, and nor is joining its triangles into faces. These are tested on repeated, collinear, coplanar and extreme points, against brute-force models (tests/) where there's an answer to compare:
- Every input is inside or on its solid, and the corners are exactly the points that can't be dropped, sorted, each with its first tag.
- The faces are the right ones, sorted, convex, facing outward and closed. That includes a flat polygon's two. The triangles cover them exactly.
- So `locate` is right for a solid, and no input is farther than `farthest`'s corner.
- Input order doesn't change a solid or any hull's faces, and merging gives the hull of both sets, tags and all.

That `contact`, `sweep` and `first_tick` always finish is only tested too, and so is that reordering or retagging the points changes no answer. tests/ compares them with a brute-force model. test/collisions.stet compares `contact` with `locate` on the hull of all differences of points, and tries hulls of 50,000 points. test/budget.sh checks that round hulls usually take under 0.1 ms at 50 corners and 20 ms at 5,000, and that `first_tick` with a count of 2,000,000,000 takes at most twice as long as `sweep`.

test/large.stet checks hulls of 200,000 points, though in 3D it locates only a hundred of each one's inputs, and every input of hulls of 2,000. test/speed.stet checks that pairs of arcs, and rings with slowing paths, take at most twice as long as a sphere, at up to 100,000 points.

The gate doesn't run the scripts in slow/. slow/hard_shapes.sh times rings and paths of about a million points in the same way, and slow/importer.sh checks that a project that adds the package can prove it.
