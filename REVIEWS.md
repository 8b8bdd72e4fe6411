# Reviews

## 2027-01-06, at 3e52fd1
**No bug was found.** One known gap is for the owner to decide.

### For the owner
`first_tick` can give a tick on which the hulls are apart. This is deliberate, and is the open question in NOTES.md. It happens when they meet only between two ticks. TICKET.md asks for none there, but the earlier rule 9 says that no move passes through a hull unnoticed.

| First hull | Second hull, offset | Velocity, count | The ticket's answer | The program's |
|-|-|-|-|-|
| The segment from (10, -5) to (10, 5) | The point (0, 0), at (0, 0) | (3, 0), 10 | None, since the point is at x = 9 and then 12 | 4 |
| The square from (0, 0) to (4, 4) | The point (0, 0), at (-1, 2) | (3, 3), 5 | None, since it clips a corner on its way to (2, 5) | 1 |

`contact` says "apart" on both of those ticks. A game probably wants the hit. But the answer looks like any other, so a printer driver whose steps cut across an edge of its gamut would take an unprintable colour for a printable one, unless it asks `contact` too, as README.md advises. Steps that end inside the gamut are safe.

### What was tried
All of it went through a separate project that imports the package, and answers were checked by an independent model in exact arithmetic.
- **Solids, whose building isn't proved.** 10,000 pairs of point sets, of up to 250 points, were built, merged and shuffled. They had grids, repeats, lines, planes, points one unit off a plane, and coordinates at the limit. Corners, first tags, faces, triangles and `locate` on solids were all right.
- **Collisions.** 96,000 scenes in 2D and 3D, most aimed corner at corner, with flat hulls and the longest moves. `contact` and `sweep` were exact, directions included, and nothing panicked or hung. `first_tick` differed from the ticket only as above.
- **Limits.** The least Int as a coordinate, direction, offset, velocity and count, a move that would wrap to zero, and a count of 9 × 10^18. The refusals and their messages were right. README.md's example and the demo ran as described.
- **Speed.** Twenty shapes of a million points, such as cones, capped cylinders and helixes, took at most 6.4 s. Of 1,400 mixes of arcs and disks at 100,000 points, the eight slowest were tried at a million. The worst took 8.7 s, and was the thin ellipse and circle that README.md names. Collisions between seven such shapes of 100,000 points averaged under 70 ms.

## 2027-01-06, a second review, at 6283637
**No bug was found.** One more known gap is for the owner to decide.

### For the owner
**A solid of a million points can take two minutes to build,** where the slowest in README.md takes 11 s. It isn't counted as a bug, since SPEC.md allows quadratic time, and the ticket on collisions accepted "today's building times". But the worst that was known then was 11 s. Is this acceptable too? If so, README.md should give these times.

The input is a ring, and a path that slows to a stop, so that its later points crowd together and repeat, as the log of a moving probe would. With R = 500,000,000, i from 0 to n - 1, and each coordinate rounded to the nearest, give `hull3` all of the ring and then all of the path:
- The ring has (R cos a, R sin a, 0), where a = 2π × i / n.
- The path has (R (0.5 + cos t), 0, R (sin t - 1)), where t = 2 exp(-20 × i / n).

| n | Points | Time | Distinct points | Time for just those, which gives an equal hull |
|-:|-:|-:|-:|-:|
| 500,000 | 1,000,000 | 56 s | 789,915 | 5.7 s |
| 501,000 | 1,002,000 | 1.8 s | 791,445 | 0.7 s |
| 507,000 | 1,014,000 | 96 s | 800,621 | 10 s |

Those are from an optimized build that ran alone. Nearly the same input can be fifty times slower, so a user can't tell from a trial run. The times below were taken four at once.
- That placement was the slowest of 540 at 60,000 points. Of 100 picked from them at random and tried at a million points, the median took 0.8 s, five took over 11 s, and the worst took 99 s.
- Another such shape, found by a search, took from 8 s to 136 s at about a million points. At exactly a million it took 107 s, or 96 s shuffled, or 0.45 s without its repeats.

### What was tried
All of it went through separate projects that import the package.
- **Larger solids.** 3,000 sets of about 8,000 points mixed knots, spirals, noisy plates, terrain and Lab gamuts, on coarse grids, rotated, or sheared into slivers. An independent exact check of the 2,446 solids put every input against every face, and checked corners, first tags, order and closure. For all 3,000, merging 30 pieces in turn and rebuilding from the corners gave an equal hull, and reversing the input gave the same faces.
- **Collisions of such shapes.** 40,000 scenes in 3D, with 1,000 points a hull, were built to touch at a known time. Every touch was found, every direction showed what it should, and swapping the hulls changed no verdict or time.
- **An importer's own tags.** Records with text and lists, variants, optionals, and floats including NaN stayed with their corners through building and merging. Hulls with unlike tags collided correctly, and that program passed `stet release`.
- **Other targets.** On 5,000 scenes in 2D and 3D, most with coordinates at the limits, builds for JavaScript and WebAssembly printed just what the native one did.
- **Speed.** 2,500 of the mixed shapes at 100,000 points each took under 0.5 s. The slow case above came from a search that kept changing two arcs toward a longer time.
