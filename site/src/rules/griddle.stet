// The steel plate, and the heat that the burner under its middle gives it.
import ./plane { Axes, Vec, ease, vec }

pub const half_width = 290.0
pub const half_depth = 200.0
pub const corner_radius = 13.0
pub const rim_width = 9.0

// Food stays this far inside the rim, which is enough to clear the steel's rounded corners.
const clearance = 4.0

// The browning that a face gains in one tick.
pub type Heat = Int where 0 <= it <= 200

pub table Flame | label: Str | heat: Heat {
  off           | "Off"      | 0
  low           | "Low"      | 50
  medium        | "Medium"   | 100
  high          | "High"     | 190
}

// The burner's heat fades out between these two, in halves of the griddle's size.
pub const hot_radius = 0.4
pub const cold_radius = 1.2

pub fn heat_at(at: Vec, flame: Flame) -> Heat {
  claim result <= flame.heat

  // Rule 3: the middle has all of the flame's heat, and there's none in the corners or with the
  // flame off.
  claim if flame == :off { result == 0 }
  claim if at.x.abs() <= 75.0 and at.y.abs() <= 50.0 { result == flame.heat }
  claim if 255.0 <= at.x.abs() <= half_width and 175.0 <= at.y.abs() <= half_depth { result == 0 }

  from_middle = (at / vec(half_width, half_depth)).length()
  (F64(flame.heat) * ease(cold_radius, hot_radius, from_middle)).to_int_clamped(0, flame.heat)
}

// Whether a place is over the steel or its rim.
pub fn covers(at: Vec) -> Bool {
  // Rule 6: the steel is 580 by 400 mm, and its rim is 9 mm wide. The figures are spelled out on
  // purpose, so that these claims check the constants above.
  claim if result { at.x.abs() <= 299.0 and at.y.abs() <= 209.0 }
  claim if at.x.abs() <= 290.0 and at.y.abs() <= 200.0 { result }

  // The four rounded corners have their centers at the corners of a smaller box.
  (x, y) = (at.x.abs() - (half_width - corner_radius), at.y.abs() - (half_depth - corner_radius))
  reach = corner_radius + rim_width
  x <= reach and y <= reach and (x <= 0.0 or y <= 0.0 or x * x + y * y <= reach * reach)
}

// The nearest place that's at least `margin` inside the rim.
pub fn keep_inside(at: Vec, margin: F64) -> Vec {
  corner = vec(half_width - margin, half_depth - margin)
  at.min(corner).max(corner * -1.0)
}

// The nearest place for the center of a shape whose corners are at these offsets along its axes.
pub fn fit_inside(at: Vec, axes: Axes, offsets: [Vec]) -> Vec {
  claim holds_all(result, axes, offsets)

  var low = Vec.zero(), high = Vec.zero()
  for k, offset in offsets {
    invariant if is_small(axes, offsets) {
      is_small_box(low, high)
        and every seen in offsets[..k] { is_between(low, axes.turn(seen), high) }
    }

    turned = axes.turn(offset)
    low = low.min(turned)
    high = high.max(turned)
  }

  fit_box(at, low, high)
}

fn fit_box(at: Vec, low: Vec, high: Vec) -> Vec {
  claim if is_small_box(low, high) and not result.x.is_nan() and not result.y.is_nan() {
    every offset: Vec {
      if is_between(low, offset, high) { is_on_steel(result + offset) }
    }
  }

  corner = vec(half_width - clearance, half_depth - clearance)
  at.min(corner - high).max(corner * -1.0 - low)
}

// Whether every corner of a shape is over the steel. This leaves out a shape that's too large for
// the griddle, and one whose place isn't a number.
pub spec fn holds_all(at: Vec, axes: Axes, offsets: [Vec]) -> Bool {
  if is_small(axes, offsets) and not at.x.is_nan() and not at.y.is_nan() {
    every offset in offsets { is_on_steel(at + axes.turn(offset)) }
  }
}

spec fn is_small(axes: Axes, offsets: [Vec]) -> Bool {
  every offset in offsets {
    is_between(vec(-190, -190), axes.turn(offset), vec(190, 190))
  }
}

spec fn is_small_box(low: Vec, high: Vec) -> Bool {
  is_between(vec(-190, -190), low, vec(0, 0)) and is_between(vec(0, 0), high, vec(190, 190))
}

spec fn is_between(low: Vec, at: Vec, high: Vec) -> Bool {
  low.x <= at.x <= high.x and low.y <= at.y <= high.y
}

// A rounded corner comes in from the rim by less than 0.3 of its radius.
spec fn is_on_steel(at: Vec) -> Bool {
  at.x.abs() <= half_width - 0.3 * corner_radius and at.y.abs() <= half_depth - 0.3 * corner_radius
}

expect heat_at(vec(0, 0), :medium) == 100
expect 30 < heat_at(vec(230, 0), :medium) < 70
expect heat_at(vec(-270, 180), :high) == 0
expect keep_inside(vec(900, -900), 10) == vec(280, -190)

test "a shape is moved no farther than its corners need" {
  (upright, wedge) = (Axes { along: vec(1, 0), facing: 1 }, [vec(30, 5), vec(-10, 5), vec(-10, -8)])
  expect fit_inside(vec(900, -900), upright, wedge) == vec(256, -188)
  expect fit_inside(vec(250, 190), upright, wedge) == vec(250, 190)
}
