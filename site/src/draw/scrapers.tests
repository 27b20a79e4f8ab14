// These run the scraper's shader on the CPU, to see where it paints.
import ../rules/plane { Vec, vec }
import ./scene { sample_scene }

fn is_painted(scraper: Scraper, place: Vec) -> Bool {
  scraper.color(place.to_f32(), sample_scene()) is some(color) and color.a > 0.5
}

test "the edge that cuts is the one that's drawn" (x: i8, y: i8, tenths: i8, is_far_side: Bool) {
  lean = if is_far_side { -1.0 } else { 1.0 }
  pose = Pose { at: vec(F64(x) * 2.0, F64(y) * 1.5), angle: F64(tenths) / 10.0, lean }
  (edge, scraper) = (pose.edge(), seen(pose, black, false))
  toward_grip = scraper.back.to_f64().normalize_or_zero()

  // The steel begins at the edge's line.
  for share in [0.02, 0.5, 0.98] {
    expect is_painted(scraper, edge.from.mix(edge.to, share) + toward_grip * 0.1)
    expect not is_painted(scraper, edge.from.mix(edge.to, share) - toward_grip * 0.1)
  }

  // It ends at each tip, which is measured just above its rounded corner.
  for tip in [edge.from, edge.to] {
    outward = (tip - pose.at).normalize_or_zero()
    expect is_painted(scraper, tip + toward_grip * 2.0 - outward * 0.1)
    expect not is_painted(scraper, tip + toward_grip * 2.0 + outward * 0.1)
  }
}
