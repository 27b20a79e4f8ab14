import random { Rng }
import ../kitchen/polygons { distance_between }
import ./plane { direction, vec }

fn box(left: F64, top: F64, right: F64, bottom: F64) -> List<Vec> {
  [vec(left, top), vec(right, top), vec(right, bottom), vec(left, bottom)]
}

test "a gap runs from side to side, or from corner to corner" {
  expect gap_between(box(0, 0, 10, 10), box(14, 2, 20, 8)) == 4.0
  expect gap_between(box(0, 0, 10, 10), box(13, 14, 20, 20)) == 5.0
}

test "there's no gap between shapes that touch, cross or lie one inside the other" {
  other = each(box(50, 0, 70, 10), box(20, -50, 30, 50), box(20, 4, 22, 6))
  expect gap_between(box(0, 0, 50, 10), other) == 0.0
  expect gap_between(other, box(0, 0, 50, 10)) == 0.0
}

// Rounding a cut can leave a corner twice, or a tiny side that points anywhere.
test "a very short side neither opens a gap nor closes one" {
  shape = [vec(0, 0), vec(40, 0), vec(40, 0), vec(40, 40), vec(39.99, 39.99), vec(0, 40)]
  expect gap_between(shape, box(25, 5, 30, 10)) == 0.0
  expect gap_between(shape, box(45, -5, 50, 5)) == 5.0
}

// Some points of an ellipse, which is as likely to be upside down as not.
fn any_shape(edit rng: Rng) -> List<Vec> {
  (at, along) = (vec(rng.float(), rng.float()) * 70.0, direction(rng.float() * 6.28))
  size = vec(3.0 + rng.float() * 50.0, (rng.float() - 0.5) * 60.0)
  angles = List.filled_by(rng.between(3, 16), _ => rng.float() * 6.28).sorted_by(angle => angle)
  angles.map(angle => at + (direction(angle) * size).rotate(along))
}

test "the gap agrees with the referee's own geometry" (seed: u64) {
  var rng = random.new(seed)
  for _ in 0..20 {
    (a, b) = (any_shape(edit rng), any_shape(edit rng))
    expect gap_between(a, b).is_near(distance_between(a, b), 1e-6)
  }
}
