// What the tests of cones and of meshes share.

import ./cone { Cone }
import ./points { Safe3 }

pub fn check_search(cone: Cone, point: Safe3) {
  match cone.find_visible(point) {
    some(found) => expect point.is_above(cone.planes[found])
    none => expect not cone.planes.any(plane => point.is_above(plane))
  }
}
