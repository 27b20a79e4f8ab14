// These run the food's shader on the CPU, to see where it paints and how dark.
import ../rules/body { Body }
import ../rules/plane { Vec, vec }
import ../rules/samples { edge_at, fried, rectangle, square_at, wetted }
import ./scene { sample_scene }

fn paint_at(piece: Piece, place: Vec) -> Rgba? {
  var food = Morsels()
  food.add(piece, piece.body.placement())
  morsel = food.morsels.first_where(each => not each.is_shadow) else panic("it isn't drawn")
  offset = place.to_f32() - morsel.at
  if offset.max_abs_component() > morsel.radius { return none }

  (outside, outward) = morsel.nearest_side(offset, food.sides)
  color = try morsel.color(offset, outside, outward, sample_scene())
  if color.a > 0.5 { color } else { none }
}

// Its edge is drawn rough, and its thickness shows on the cook's side, which adds up to 3 mm.
test "a cut piece is drawn where the blades find it" (tenths: u8, down: Face) {
  roti = rectangle(:roti, vec(90, 50), Body { at: vec(20, -10), heading: F64(tenths) / 10.0, down })
  (first, second) = roti.cut(edge_at(28)) else panic("it wasn't cut")
  for part in [first, second] {
    corners = part.corners()
    for k, corner in corners {
      next = corners[(k + 1) % corners.size]
      if (next - corner).length() < 20.0 { continue }  // A corner's rounding may hide a short side.
      (middle, across) =
        (corner.mix(next, 0.5), (next - corner).perpendicular().normalize_or_zero())
      outward = across * across.dot(middle - part.body.at).sign()
      expect paint_at(part, middle - outward * 0.1) is not none
      expect paint_at(part, middle + outward * 3.0) is none
    }
  }
}

test "a burnt face is seen only when it's up" {
  for (front_seconds, back_seconds, burnt_face) in [(90, 0, Face.front), (0, 90, Face.back)] {
    var roti = fried(square_at(:roti, 40, 0, 0), front_seconds, back_seconds)
    roti.body.down = burnt_face
    expect paint_at(roti, vec(0, 0)) is some(pale) and pale.r > 0.5
    roti.body.down = opposite(burnt_face)
    expect paint_at(roti, vec(0, 0)) is some(charred) and charred.r < 0.1
  }
}

// The colors of a roti's face, away from its edge, from the darkest up.
fn face_of(roti: Piece) -> List<Rgba> {
  places = List.filled_by(900, k => vec(F64(k % 30), F64(k / 30)) - 15.0)
  places.filter_map(place => paint_at(roti, place)).sorted_by(color => color.b)
}

test "a wet face glistens and keeps its color, where a browned one is darker and dull" {
  raw = square_at(:roti, 40, 0, 0)
  (dry, browned) = (face_of(raw), face_of(fried(raw, 20, 20)))
  wet = face_of(wetted(raw, each(320, 1280, 3200)))
  expect wet[450].b.is_near(dry[450].b, 0.03) and browned[450].b < dry[450].b / 2
  expect wet[899].b > 0.95 and dry[899].b < 0.8 and browned[899].b < 0.8
}
