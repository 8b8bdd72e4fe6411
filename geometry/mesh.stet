// Quickhull in three dimensions. It starts with a tetrahedron, and adds the point that's farthest
// above some triangle until no point is above any.
//
// The result is a closed surface of triangles, none of them of zero area. Several may lie in one
// plane, and a vertex may have ended up in the middle of a face or an edge of the hull.

import random
import ./cone { Cone }
import ./points { Plane, Safe3, find_farthest, reach3 }

// A point, and its position in the input.
pub data Site { point: Safe3, index: Int }

// So of equal points, find_farthest chooses the first in the input.
Site is Ordered

pub spec fn are_sites_of(sites: [Site], points: [Safe3]) -> Bool {
  every site in sites {
    0 <= site.index < points.size and points[site.index] == site.point
  }
}

// A triangle's side goes from the vertex with the same number to the next one.
pub type Side = Int where 0 <= it < 3

pub fn next(side: Side) -> Side {
  if side == 2 { 0 } else { side + 1 }
}

pub data Triangle {
  vertices: [Int; 3],   // Counterclockwise, as seen from outside.
  neighbors: [Int; 3],  // The triangle across each side.
  plane: Plane,
  outside: List<Site> = [],  // Points above it. Each point that's left is in one such list.
  is_removed: Bool = false,
}

pub fn Triangle.side_from(self, vertex: Int) -> Side {
  @vertices.find(vertex) else panic("neighboring triangles share two vertices")
}

pub data Mesh { vertices: List<Site>, triangles: List<Triangle> }

// The vertices and neighbors of a tetrahedron's triangles, if vertex 3 is below the first.
const tetrahedron = [
  ([0, 1, 2], [1, 2, 3]),
  ([1, 0, 3], [0, 3, 2]),
  ([2, 1, 3], [0, 1, 3]),
  ([0, 2, 3], [0, 2, 1]),
]

// Wraps the points, given the positions of four whose last is below the plane through the others.
pub fn wrap(points: [Safe3], seed: [Int; 4]) -> Mesh {
  claim are_sites_of(result.vertices, points)

  var builder = Builder {
    points: proof_only(points),
    vertices: seed.map(index => Site { point: points[index], index }),
  }

  for (vertices, neighbors) in tetrahedron { _ = builder.add_triangle(vertices, neighbors) }
  for index, point in points { builder.assign(Site { point, index }, none) }
  builder.queue_fresh()

  // Taking the triangles in any regular order can add a curve's points one after another, and then
  // each rebuilds the same long fan of triangles. The hull doesn't depend on the order.
  var rng = random.new(0)
  while not builder.pending.is_empty() {
    builder.raise(builder.pending.swap_remove(rng.below(builder.pending.size)))
  }

  Mesh { vertices: take builder.vertices, triangles: take builder.triangles }
}

// A side of a removed triangle whose neighbor stays.
data HorizonEdge { start: Int, end: Int, neighbor: Int }

type Builder {
  points: ProofOnly<List<Safe3>>,
  vertices: List<Site>,
  triangles: List<Triangle> = [],
  vacant: List<Int> = [],   // Removed triangles, whose places can be used again.
  pending: List<Int> = [],  // It has every triangle with points outside, and may have others.
  // The rest describe the step that's under way, and are kept here to reuse their memory.
  visible: List<Int> = [],
  horizon: List<HorizonEdge> = [],
  orphans: List<List<Site>> = [],
  fresh: List<Int> = [],
  fresh_from: List<Int> = [],  // For each vertex on the horizon, the triangle that starts there.
}
  claim are_sites_of(@vertices, @points)
  claim every triangle in @triangles { are_sites_of(triangle.outside, @points) }
  claim every sites in @orphans { are_sites_of(sites, @points) }

// Makes a vertex of the point that's farthest above a triangle, if any is above it.
fn Builder.raise(edit self, triangle: Int) {
  normal = @triangles[triangle].plane.normal
  at = find_farthest(@triangles[triangle].outside, site => reach3(normal, site.point)) else return
  apex = @triangles[triangle].outside[at]
  @remove_visible(triangle, apex.point)
  @add_cone(apex)

  // A point that was above a removed triangle is now either above a fresh one or within the hull.
  searchable = if @is_worth_searching() { some(@fresh_cone(apex.point)) } else { none }
  while @orphans.pop() is some(sites) {
    for site in sites { @assign(site, searchable) }
  }

  @queue_fresh()
}

// Removes the triangles that the apex is strictly above, and finds the horizon around them. With
// exact arithmetic they form one patch with no holes, so a flood from any of them finds them all.
fn Builder.remove_visible(edit self, first: Int, apex: Safe3) {
  @horizon.clear()
  @remove(first)
  while @visible.pop() is some(triangle) {
    vertices = @triangles[triangle].vertices
    neighbors = @triangles[triangle].neighbors
    for side, neighbor in neighbors {
      if @triangles[neighbor].is_removed { continue }
      if apex.is_above(@triangles[neighbor].plane) {
        @remove(neighbor)
      } else {
        @horizon.push(HorizonEdge { start: vertices[side], end: vertices[next(side)], neighbor })
      }
    }
  }
}

fn Builder.remove(edit self, triangle: Int) {
  edit removed = @triangles[triangle]
  removed.is_removed = true
  if not removed.outside.is_empty() { @orphans.push(removed.outside.take()) }
  @visible.push(triangle)
  @vacant.push(triangle)
}

// Closes the hole with a triangle from each edge of the horizon to the apex.
fn Builder.add_cone(edit self, apex: Site) {
  proved require are_sites_of([apex], @points)

  tip = @vertices.size
  @vertices.push(apex)
  @fresh_from.grow_to(tip, 0)
  for at in 0..@horizon.size {
    HorizonEdge { start, end, neighbor } = @horizon[at]

    // Its other two neighbors are set below, once they all exist.
    triangle = @add_triangle([start, end, tip], [neighbor; 3])
    edit kept = @triangles[neighbor]
    kept.neighbors[kept.side_from(end)] = triangle
    @fresh_from[start] = triangle
  }

  // Going once around the tip links the fresh triangles, and lists them in that order.
  var current = @fresh[0]
  for edit listed in @fresh {
    following = @fresh_from[@triangles[current].vertices[1]]
    @triangles[current].neighbors[1] = following
    @triangles[following].neighbors[2] = current
    (listed, current) = (current, following)
  }
}

fn Builder.add_triangle(edit self, vertices: [Int; 3], neighbors: [Int; 3]) -> Int {
  [a, b, c] = vertices
  plane = Plane.through(@vertices[a].point, @vertices[b].point, @vertices[c].point)
  triangle = Triangle { vertices, neighbors, plane }
  place = @vacant.pop() else @triangles.size
  if place < @triangles.size { @triangles[place] = triangle } else { @triangles.push(triangle) }
  @fresh.push(place)
  place
}

// With so few fresh triangles, or so few points to give them, it's quicker to try each pair.
const few = 16

fn Builder.is_worth_searching(self) -> Bool {
  @fresh.size > few and @orphans.sum(sites => sites.size) > few
}

// Whether these are the planes of the fresh triangles, in order.
spec fn Builder.has_fresh(self, planes: [Plane]) -> Bool {
  planes.size == @fresh.size and every at, triangle in @fresh {
    0 <= triangle < @triangles.size and @triangles[triangle].plane == planes[at]
  }
}

fn Builder.fresh_cone(self, apex: Safe3) -> Cone {
  claim @has_fresh(result.planes)

  starts = @fresh.map(triangle => @vertices[@triangles[triangle].vertices[0]].point)
  seed = @vertices[..4].map(site => site.point)
  built = Cone(apex, starts + [starts[0]], seed)
  if built.planes != @fresh.map(triangle => @triangles[triangle].plane) {
    panic("the fresh triangles are listed in order around the apex")
  }

  built
}

// Gives a point to a fresh triangle that it's above, or else drops it.
fn Builder.assign(edit self, site: Site, searchable: Cone?) {
  proved require are_sites_of([site], @points)
  proved require if searchable is some(fresh) { @has_fresh(fresh.planes) }
  claim if searchable is some(fresh) { @has_fresh(fresh.planes) }

  // However many triangles are fresh, a point that's above one of them is kept.
  claim (any triangle in @fresh {
    @triangles.get(triangle) is some(owner) and owner.outside.has(site)
  }) or every triangle in @fresh { not site.point.is_above(@triangles[triangle].plane) }

  if searchable is some(fresh) {
    if fresh.find_visible(site.point) is some(at) { @triangles[@fresh[at]].outside.push(site) }
    return
  }

  for triangle in @fresh {
    if site.point.is_above(@triangles[triangle].plane) {
      @triangles[triangle].outside.push(site)
      return
    }
  }
}

fn Builder.queue_fresh(edit self) {
  claim every triangle in old @fresh {
    @triangles[triangle].outside.is_empty() or @pending.has(triangle)
  }

  for triangle in @fresh {
    if not @triangles[triangle].outside.is_empty() { @pending.push(triangle) }
  }

  @fresh.clear()
}
