// What the tests of cones and of meshes share.

import ./cone { Cone }
import ./points { Safe3 }

pub fn check_search(cone: Cone, point: Safe3) {
  match cone.find_below(point) {
    some(found) => expect cone.planes[found].is_below(point)
    none => expect not cone.planes.any(plane => plane.is_below(point))
  }
}
