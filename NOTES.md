# Notes

## Open questions
- **Is the middle of a flat hull "inside" or "on" it?** The spec doesn't say. Here it's "on": only a polygon in 2D and a solid in 3D have an inside.
- **Which tag does a repeated point keep?** The first in the input, and in a merge the first hull's. So input order can change a tag, though never the shape.
- **How slow may a solid with many corners be?** The spec says that building usually costs about a sort, and can be quadratic. A filled shape costs a few sorts, but a million points on a sphere cost about a hundred, and a few shapes are still quadratic (README.md has the times). Ruling those out would mean dropping points on the word of a binary search that's only tested. Here, a point is dropped only after every new triangle has been tried.

## Rules that must always hold
1. Every point that I put in lies inside or on its hull.
2. The corners are exactly my distinct points that can't be dropped without shrinking the hull, each with its own tag.
3. The order of my points never changes the shape.
4. Merging two hulls gives the hull of both sets of points together.
5. "Inside", "on" and "outside" are exact, even one unit from a face and even when the hull is flat.
6. No point of mine is farther in a direction than the corner that I'm given.
7. A coordinate that's too large is refused, and no other is. Nothing ever overflows.

## Other rules
- A zero direction makes every corner tie, so `farthest` returns the least.
- A face's corners start with its least, and faces are sorted by their lists of corners.
- A face's normal is the cross product at its first three corners, and isn't reduced.
- In 3D, an empty hull, a point and a segment have no faces and no triangles.
