# Reviews

## 2027-01-06, at 3e52fd1
**No bug was found.** One known gap is for the owner to decide.

### For the owner
`first_tick` can give a tick on which the hulls are apart. This is deliberate, and is the open question in NOTES.md. It happens when they meet only between two ticks. TICKET.md asks for none there, but the earlier rule 9 says that no move passes through a hull unnoticed.

| First hull | Second hull, offset | Velocity, count | The ticket's answer | The program's |
|-|-|-|-|-|
| The segment from (10, -5) to (10, 5) | The point (0, 0), at (0, 0) | (3, 0), 10 | None, since the point is at x = 9 and then 12 | 4 |
| The square from (0, 0) to (4, 4) | The point (0, 0), at (-1, 2) | (3, 3), 5 | None, since it clips a corner on its way to (2, 5) | 1 |

`contact` says "apart" on both of those ticks. A game probably wants the hit. But the answer looks like any other, so a printer driver whose steps cut across an edge of its gamut would take an unprintable colour for a printable one, unless it asks `contact` too, as README.md advises. Steps that end inside the gamut are safe.

### What was tried
All of it went through a separate project that imports the package, and answers were checked by an independent model in exact arithmetic.
- **Solids, whose building isn't proved.** 10,000 pairs of point sets, of up to 250 points, were built, merged and shuffled. They had grids, repeats, lines, planes, points one unit off a plane, and coordinates at the limit. Corners, first tags, faces, triangles and `locate` on solids were all right.
- **Collisions.** 96,000 scenes in 2D and 3D, most aimed corner at corner, with flat hulls and the longest moves. `contact` and `sweep` were exact, directions included, and nothing panicked or hung. `first_tick` differed from the ticket only as above.
- **Limits.** The least Int as a coordinate, direction, offset, velocity and count, a move that would wrap to zero, and a count of 9 × 10^18. The refusals and their messages were right. README.md's example and the demo ran as described.
- **Speed.** Twenty shapes of a million points, such as cones, capped cylinders and helixes, took at most 6.4 s. Of 1,400 mixes of arcs and disks at 100,000 points, the eight slowest were tried at a million. The worst took 8.7 s, and was the thin ellipse and circle that README.md names. Collisions between seven such shapes of 100,000 points averaged under 70 ms.
