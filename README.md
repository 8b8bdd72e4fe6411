# convex
Exact convex hulls of integer points in two or three dimensions, as a Stet package.
