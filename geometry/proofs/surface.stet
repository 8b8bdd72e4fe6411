// What the proofs about corners and faces need.

part of surface

spec fn are_marked(vertices: [Int], marks: [Bool]) -> Bool {
  every vertex in vertices { 0 <= vertex < marks.size and marks[vertex] }
}

spec fn is_rotation(turned: [Int], ring: [Int]) -> Bool {
  any start in 0..ring.size { turned == ring[start..] + ring[..start] }
}
