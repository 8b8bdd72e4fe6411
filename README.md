# convex
This Stet package wraps integer points in their convex hull, in two or three dimensions. A convex hull is the smallest shape without dents that holds all of the points. You can then ask whether a point is inside it, find its farthest corner in a direction, merge it with another, or ask whether and when two hulls collide.

It's for programs that can't afford a rounding error. A game can build its collision shapes with it, and a printer driver can bound the colours that it's able to print. It uses quickhull with no floats and no tolerances, so points may repeat, line up or share a plane.

## Wrap points, and ask where a point is
Make a project, and add the package to it.

```sh
stet new shapes tool empty
cd shapes
stet add PATH/TO/THIS/FOLDER geometry/convex
```

Put this in src/main.stet.

```stet
import geometry/convex { Point2 }

fn main() {
  hull = convex.hull2([
    Point2 { x: 0, y: 0 },
    Point2 { x: 4, y: 0 },
    Point2 { x: 0, y: 4 },
    Point2 { x: 1, y: 1 },
  ])

  Console.print("The hull is a {hull.shape()} with {hull.corners.size} corners.")
  for x in [1, 2, 3] { Console.print("({x}, 2) is {hull.locate(Point2 { x, y: 2 })} it.") }
}
```

Then `stet run` prints this.

```text
The hull is a polygon with 3 corners.
(1, 2) is inside it.
(2, 2) is on it.
(3, 2) is outside it.
```

In three dimensions, use `hull3` and `Point3` in the same way. demo/main.stet is a longer example, with a printer's colours and a game's ship that hits a wall.

**A coordinate can be at most ±1,000,000,000** (`max_coordinate`). Otherwise building fails with `OutOfRange { index }`, which names the first point that's beyond the limit.

| Call | What it gives |
|-|-|
| `hull2(points)`, `hull3(points)` | A `Hull2` or a `Hull3`. |
| `tagged_hull2(items)`, `tagged_hull3(items)` | The same, from `Tagged { point, tag }` items, where the tag is your own data. A repeated point keeps its first tag. |
| `hull.corners` | The corners, with their tags. In 2D they go counterclockwise (with y up) from the least. In 3D they're sorted by x, then y, then z. |
| `hull.shape()` | `:empty`, `:point`, `:segment`, `:polygon` or `:solid`. |
| `hull.locate(point)` | `:inside`, `:on` or `:outside`, for any point at all. Only a polygon in 2D and a solid in 3D have an inside. |
| `hull.contains(point)` | Whether the point is inside or on the hull. |
| `hull.farthest(direction)` | The farthest corner, or none if the hull is empty. The direction can have any length. A tie goes to the least corner, by x, then y, then z. |
| `hull.merge(other)` | The hull of both. A corner of both keeps `hull`'s tag. |
| `hull.faces` (3D) | Whole convex polygons, so a cube has six. A flat polygon has two, back to back. |
| `hull.triangles()` (3D) | The faces cut into triangles, for drawing. |

A face's `corners`, like a triangle's, are positions in `hull.corners` that go counterclockwise as seen from outside. Its `plane` has an outward integer `normal` and an `offset`, and every point `p` of the hull has `normal · p <= offset`. That product needs an i128.

Two hulls are `==` exactly when they have the same shape and their corners have the same tags.

## Collisions
You can ask three questions about two hulls of the same dimension, whatever their shapes and tags. The second hull counts as shifted by an offset, so a moving shape is only built once. Add these lines to the end of `main` above, to slide a copy of the triangle toward it.

```stet
  if hull.contact(hull, Point2 { x: 2, y: 2 }) is :touching(direction) {
    Console.print("They touch along ({direction.x}, {direction.y}).")
  }

  start = Point2 { x: 10, y: 0 }
  if hull.sweep(hull, start, Point2 { x: -20, y: 0 }) is some(hit) {
    Console.print("They meet from time {hit.first} to {hit.last}.")
  }

  if hull.first_tick(hull, start, Point2 { x: -2, y: 0 }, 10) is some(tick) {
    Console.print("They meet on tick {tick}.")
  }
```

It then also prints this.

```text
They touch along (1, 1).
They meet from time 3/10 to 7/10.
They meet on tick 3.
```

**`hull.contact(other, offset)`** says how they meet.

| It gives | When | Along the direction |
|-|-|-|
| `:apart(direction)` | They share no point, whole-numbered or not. An empty hull is apart from everything, and then the direction is none. | All of the second is strictly farther than all of the first. |
| `:touching(direction)` | They share a point, but shifts as tiny as you like could part them. | All of the second is at least as far as all of the first. |
| `:overlapping` | They'd still share a point after every tiny enough shift. | |

So flat hulls that cross can overlap, but two in one plane in 3D can only touch.

**`hull.sweep(other, offset, move)`** says when they meet, as the second goes steadily from `offset` at time 0 to `offset + move` at time 1. It gives an `Encounter`, or none if they're apart throughout. The move may be zero, and a one-point hull serves as a ray.

| An `Encounter` has | Which is |
|-|-|
| `first`, `last` | The first and last times at which they share a point. Each is a `Fraction { numerator, denominator }` of i128s in lowest terms, with a positive denominator. |
| `overlaps` | Whether they overlap at any time on the move. It's false for a crate that slides along a floor. |
| `direction` | A direction to bounce off, or none if `first` is 0. It shows that they touch at `first`, and its dot product with the move is negative. |

A direction is a nonzero point whose coordinates have no common factor, and you can give it to `farthest`. In 3D they can reach 8 × 10^18, so a dot product with it needs an i128. Where several directions would do, the same shapes, offset and move always give the same one.

**`hull.first_tick(other, offset, velocity, count)`** is for a move that's made in steps, so that at tick k the second hull is at `offset` plus k times `velocity`. It gives the first tick, from 0 to `count` inclusive, by which they've touched or overlapped, or none if they're apart throughout.

**The hulls may be apart on the tick that you're given.** If they meet only between two ticks, as when a fast shot crosses a thin wall or clips a corner, the answer is the later tick, so that nothing passes through unnoticed. If you need them to share a point on the tick itself, as a printer does for its colour, ask `contact` at that tick's offset. If it says they're apart, or refuses that offset as too far, they share a point on no tick up to `count`.

**A coordinate of an offset or a move can be at most ±2,000,000,000** (`max_shift`). The shifted hull may pass `max_coordinate`. Each call fails with the first of these that applies, even if a hull is empty.
1. It fails with `TooFar.offset` if the offset is beyond the limit.
2. It fails with `NegativeCount` if the count of ticks is negative.
3. It fails with `TooFar.move` if the move is beyond the limit. For `first_tick`, the move is the velocity times the count. Either may be zero, and neither has a limit of its own.

## What's proved, and what's only tested
Hulls in 2D are proved right, and so are the corners and queries of flat hulls in 3D. Collisions are proved right for every shape, given each hull's corners. **Building a solid is only tested,** so no proof says that it has the right corners or that its faces wrap your points. The proofs are about calls that return, so they don't rule out a panic or an endless loop, and they say nothing about speed.

These are proved of every hull:
- Points are refused exactly when one is beyond the limit, and the first such point is named. The cross and dot products behind every decision are exact and can't overflow.
- Every corner is one of your points, with a tag that you gave that point.
- `farthest` and `shape` are right for the hull's corners. In 3D, each face's plane goes through its first three corners, and `triangles` cuts each face into a fan.
- `contact`, `sweep` and `first_tick` refuse and answer just as described above, directions included. If `contact` finds that the hulls meet at some stop along a move, then so does `sweep`. If it finds that on some tick up to the count, `first_tick` gives that tick or an earlier one.

These are proved in 2D, and in 3D when all of the points share a plane. For a solid they're only tested:
- Every input is inside or on its hull, and none is farther than `farthest`'s corner.
- The corners are exactly the distinct points that can't be dropped, in the order given above, each with its first tag.
- Input order doesn't change the corners' points, and merging gives the same ones as building from both sets.
- `locate` and `contains` are exact, and agree with `contact` on a one-point hull. For a solid, they're proved to agree with its faces, so they're right if those are.

These are only tested, for any shape:
- The faces are the right ones, and are sorted, convex, closed and facing outward, whatever the input's order.
- Collision calls always finish, and reordering or retagging the points changes none of their answers.

A few things are checked on every call, and a failure would panic. Points that don't share a plane must get a solid, quickhull's new triangles must be in order before they're searched, and a collision's search must have a next step and give a direction that fits in Ints. Many indexes are checked too.

The tests compare the package with brute-force models on repeated, collinear, coplanar and extreme points. Scripts also check hulls of 200,000 points, and the speed of building and of collisions. AGENTS.md says where each kind of check is.

The claims are in convex.stet and proved.stet. Those about tags are proved with Int tags, and those about collisions with untagged hulls. A project that imports the package proves some of them again, which takes about a minute the first time.

## Speed
These times are from an optimized build of bench/main.stet, for a million points on one core. Sorting the same points takes about 60 ms.

| Points | Corners | Time |
|-|-:|-:|
| 2D, filling a disk | 329 | 40 ms |
| 2D, on a circle | 258,764 | 120 ms |
| 3D, filling a ball | 4,454 | 160 ms |
| 3D, on a ring and a path that slows to a stop | 179,278 | 0.8 s |
| 3D, on the rims of a cylinder | 419,988 | 1.8 s |
| 3D, on a sphere | 1,000,000 | 4.4 s |

In 3D, building can take quadratic time. **The slowest known input is the sphere,** which takes from 4 to 6 s for a million points. Building a solid needs about 700 bytes for each corner.

`locate` takes logarithmic time in 2D. In 3D it may look at every face, or at every edge of a flat polygon. `farthest` looks at every corner.

`contact` and `sweep` look at every corner of both hulls, typically a few dozen times. In bench/collisions.stet, round hulls usually take about 0.02 ms with 50 corners each, and 3 ms with 5,000. With a million corners each, the slowest known call takes 1.2 s. `first_tick` takes about as long as `sweep`, whatever the count. These three calls are about four times slower under `stet run`, which doesn't optimize.
