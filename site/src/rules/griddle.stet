// The steel plate, and the heat that the burner under its middle gives it.
import ./plane { Vec, ease, vec }

pub const half_width = 290.0
pub const half_depth = 200.0

// The browning that a face gains in one tick.
pub type Heat = Int where 0 <= it <= 200

pub table Flame | label: Str | heat: Heat {
  off           | "Off"      | 0
  low           | "Low"      | 50
  medium        | "Medium"   | 100
  high          | "High"     | 190
}

// The burner's heat fades out between these two, in halves of the griddle's size.
pub const hot_radius = 0.4
pub const cold_radius = 1.2

pub fn heat_at(at: Vec, flame: Flame) -> Heat {
  claim result <= flame.heat

  from_middle = (at / vec(half_width, half_depth)).length()
  (F64(flame.heat) * ease(cold_radius, hot_radius, from_middle)).to_int_clamped(0, flame.heat)
}

// The nearest place that's at least `margin` inside the rim.
pub fn keep_inside(at: Vec, margin: F64) -> Vec {
  corner = vec(half_width - margin, half_depth - margin)
  at.min(corner).max(corner * -1.0)
}

expect heat_at(vec(0, 0), :medium) == 100
expect 30 < heat_at(vec(230, 0), :medium) < 70
expect heat_at(vec(-270, 180), :high) == 0
expect keep_inside(vec(900, -900), 10) == vec(280, -190)
