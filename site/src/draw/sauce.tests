// These run the puddles' shader on the CPU, to see where it paints.
import ../rules/plane { Vec, vec }
import ../rules/samples { puddle_at }
import ./scene { sample_scene }

fn paint_at(depths: [F32], place: Vec, flame: F32 = 0) -> Rgba? {
  paint = try color(place.to_f32(), depths, sample_scene(time: 3, flame: flame))
  if paint.a > 0.5 { paint } else { none }
}

// Its outline is drawn rounded, so it may be most of a cell from that of the cells.
test "a puddle is drawn where the pieces find it" {
  lying = puddle_at(vec(100, -50))
  depths = depths_of(lying)
  for x in 0..200 by 3 {
    for y in -150..50 by 3 {
      place = vec(F64(x), F64(y))
      wet = [vec(8, 8), vec(8, -8), vec(-8, 8), vec(-8, -8)].count(
        step => lying.cover(place + step)
      )
      if wet == 4 { expect paint_at(depths, place) is not none }
      if wet == 0 and not lying.cover(place) { expect paint_at(depths, place) is none }
    }
  }
}

test "a puddle in a corner isn't drawn over the rim" {
  depths = depths_of(puddle_at(vec(290, 200)))
  expect paint_at(depths, vec(284, 194)) is not none and paint_at(depths, vec(288, 198)) is none
}

test "a puddle shines, and bubbles only over heat" {
  (middle, is_hot) = each((vec(0, 0), true), (vec(275, 185), false))
  depths = depths_of(puddle_at(middle))
  places = List.filled_by(400, k => middle + vec(F64(k % 20), F64(k / 20)) - 10.0)
  expect places.any(place => paint_at(depths, place, flame: 1.9) != paint_at(depths, place))
    == is_hot
  if is_hot {
    expect List
      .filled_by(1600, k => vec(F64(k % 40), F64(k / 40)) * 2.5 - 50.0)
      .any(place => paint_at(depths, place) is some(paint) and paint.b > 0.4)
  }
}
