# Notes

## Open questions
None.

## Rules that must always hold
1. Every point that I put in lies inside or on its hull.
2. The corners are exactly my distinct points that can't be dropped without shrinking the hull, each with its own tag.
3. The order of my points never changes the shape.
4. Merging two hulls gives the hull of both sets of points together.
5. "Inside", "on" and "outside" are exact, even one unit from a face and even when the hull is flat.
6. No point of mine is farther in a direction than the corner that I'm given.
7. A coordinate that's too large is refused, and no other is. Nothing ever overflows.
8. Two hulls are called apart exactly when they share no point, and every direction that I'm given shows what it says.
9. No move passes through a hull unnoticed, however thin the hull or long the move.
10. A hull is apart from, touches or overlaps a one-point hull exactly when that point is outside, on or inside it.
11. The hulls are apart at every tick before the one that I'm given.
12. However large the count of ticks, asking for the tick takes about as long as asking once when they meet on a move.
13. Hulls that meet only between two ticks get the later one, though they're apart again by then. Rule 9 has no exception.
14. A ring and a slowing path take at most twice as long to wrap as a sphere of as many points, wherever they're placed and however they crowd or repeat.

## Other rules
- A zero direction makes every corner tie, so `farthest` returns the least.
- A face's corners start with its least, and faces are sorted by their lists of corners.
- A face's normal is the cross product at its first three corners, and isn't reduced.
- In 3D, an empty hull, a point and a segment have no faces and no triangles.
