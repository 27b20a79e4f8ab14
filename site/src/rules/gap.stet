// How far apart two pieces lie. A shape is the corners of a convex polygon, in either direction.
import ./plane { Vec }

// The distance from outline to outline, which is zero for shapes that overlap.
pub fn gap_between(a: [Vec], b: [Vec]) -> F64 {
  if not is_parted_along_a_side(a, b) and not is_parted_along_a_side(b, a) { return 0.0 }
  min(nearest_corner(a, b), nearest_corner(b, a))
}

// Whether a line can pass between the two, in the direction of one of the sides of `shape`. A very
// short side may point anywhere, so this measures both shapes whole.
fn is_parted_along_a_side(shape: [Vec], other: [Vec]) -> Bool {
  for k, from in shape {
    side = shape[(k + 1) % shape.size] - from
    ((low, high), (other_low, other_high)) =
      (extent_across(shape, side), extent_across(other, side))
    if high < other_low or other_high < low { return true }
  }

  false
}

fn extent_across(shape: [Vec], line: Vec) -> (F64, F64) {
  var low = F64.infinity(), high = -F64.infinity()
  for corner in shape {
    (low, high) = (min(low, line.cross(corner)), max(high, line.cross(corner)))
  }

  (low, high)
}

// The least distance from one of the corners to a side of the shape.
fn nearest_corner(corners: [Vec], shape: [Vec]) -> F64 {
  var nearest = F64.infinity()
  for k, from in shape {
    side = shape[(k + 1) % shape.size] - from
    (along, length) = (side.normalize_or_zero(), side.length())
    for corner in corners {
      foot = from + along * along.dot(corner - from).clamp(0.0, length)
      nearest = min(nearest, (corner - foot).length())
    }
  }

  nearest
}
