// Plain geometry on the griddle, for tests. It shares nothing with the outlines or the pile, so
// that it can judge them. A shape is a list of the corners of a convex polygon, in either
// direction.
import ../rules/plane { Vec, vec }

pub fn area_of(shape: [Vec]) -> F64 {
  var doubled = 0.0
  for k, corner in shape { doubled += corner.cross(shape[(k + 1) % shape.size]) }
  doubled.abs() / 2.0
}

// The part of a shape that's on the right of the line through these two places.
pub fn clip(shape: [Vec], from: Vec, to: Vec) -> List<Vec> {
  var kept = List<Vec>()
  for k, corner in shape {
    next = shape[(k + 1) % shape.size]
    (here, there) = ((to - from).cross(corner - from), (to - from).cross(next - from))
    if here > 0.0 { kept.push(corner) }
    if (here > 0.0) != (there > 0.0) { kept.push(corner.mix(next, here / (here - there))) }
  }

  kept
}

// A place is inside if an odd number of sides pass above it.
pub fn contains(shape: [Vec], place: Vec) -> Bool {
  var is_inside = false
  for k, corner in shape {
    next = shape[(k + 1) % shape.size]
    if (corner.x <= place.x) == (next.x <= place.x) { continue }
    if corner.mix(next, (place.x - corner.x) / (next.x - corner.x)).y < place.y {
      is_inside = not is_inside
    }
  }

  is_inside
}

// The least distance between a place in one shape and a place in the other.
pub fn distance_between(a: [Vec], b: [Vec]) -> F64 {
  if contains(a, b[0]) or contains(b, a[0]) { return 0.0 }
  var least = F64.infinity()
  for i, p in a {
    for j, r in b {
      (q, s) = (a[(i + 1) % a.size], b[(j + 1) % b.size])
      if are_either_side(p, q, r, s) and are_either_side(r, s, p, q) { return 0.0 }
      least = min(least, min(distance_to_side(p, r, s), distance_to_side(r, p, q)))
    }
  }

  least
}

fn are_either_side(a: Vec, b: Vec, from: Vec, to: Vec) -> Bool {
  (to - from).cross(a - from) * (to - from).cross(b - from) < 0.0
}

fn distance_to_side(place: Vec, from: Vec, to: Vec) -> F64 {
  if (place - from).dot(to - from) <= 0.0 { return (place - from).length() }
  if (place - to).dot(from - to) <= 0.0 { return (place - to).length() }
  (to - from).cross(place - from).abs() / (to - from).length()
}

test "a triangle is measured, clipped and searched" {
  triangle = [vec(0, 0), vec(0, 6), vec(8, 0)]
  expect area_of(triangle) == 24.0 and area_of(clip(triangle, vec(0, 3), vec(1, 3))) == 6.0
  expect contains(triangle, vec(3, 3)) and not contains(triangle, vec(5, 3))
}

// Play leaves such sides, which rounding may point anywhere.
test "a very short side doesn't hide the rest of a shape" {
  expect contains([vec(0, 0), vec(0, 6), vec(8, 0.01), vec(8.01, 0.01)], vec(1, 1))
}
