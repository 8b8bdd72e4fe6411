# Notes

## Rules that must always hold
1. Every point that I put in lies inside or on its hull, and none is farther in a direction than the corner that I'm given.
2. The corners are exactly my distinct points that can't be dropped without shrinking the hull, each with its own tag.
3. The order of my points never changes the shape, and merging two hulls gives the hull of both sets of points together.
4. "Inside", "on" and "outside" are exact, even one unit from a face and even when the hull is flat. A hull overlaps, touches or is apart from a one-point hull exactly when that point is inside, on or outside it.
5. A coordinate that's too large is refused, and no other is. Nothing ever overflows.
6. Two hulls are called apart exactly when they share no point, and every direction that I'm given shows what it says.
7. No move passes through a hull unnoticed, however thin the hull or long the move. The hulls are apart at every tick before the one that I'm given, and hulls that meet only between two ticks get the later one, though they're apart again by then.
8. However large the count of ticks, asking for the tick takes about as long as asking once when they meet on a move.
9. A ring and a slowing path take at most twice as long to wrap as a sphere of as many points, wherever they're placed and however they crowd or repeat.

## Other rules
- A zero direction makes every corner tie, so `farthest` returns the least.
- A face's corners start with its least, and faces are sorted by their lists of corners.
- A face's normal is the cross product at its first three corners, and isn't reduced.
- In 3D, an empty hull, a point and a segment have no faces and no triangles.
