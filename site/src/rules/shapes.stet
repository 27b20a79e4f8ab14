// Makes and measures outlines in millimeters.
import math { tau }
import ./outline { Outline, Point, farthest, units_per_mm }
import ./plane { Vec, direction, vec }

pub fn to_point(at: Vec) -> Point {
  scaled = (at * F64(units_per_mm)).map(F64.round)
  Point {
    x: scaled.x.to_int_clamped(-farthest, farthest),
    y: scaled.y.to_int_clamped(-farthest, farthest),
  }
}

fn to_mm(point: Point) -> Vec { vec(F64(point.x), F64(point.y)) / F64(units_per_mm) }

// An ellipse if `squareness` is 2.0, and ever closer to a rectangle above that.
pub fn oval(half_size: Vec, squareness: F64) -> Outline {
  Outline {
    corners: List.filled_by(16, k => {
      around = direction((F64(k) + 0.5) * tau / 16.0)
      to_point(around.map(part => part.abs().pow(2.0 / squareness) * part.sign()) * half_size)
    }),
  }
}

// The point on which the shape would balance.
fn center_of(shape: Outline) -> Vec {
  var sum = Vec.zero(), doubled_area = 0.0
  for corner in 0..shape.corners.size {
    side = shape.side(corner)
    (from, to) = (to_mm(side.from), to_mm(side.to))
    sum += (from + to) * from.cross(to)
    doubled_area += from.cross(to)
  }

  sum / (3.0 * doubled_area)
}

// An outline's measurements, which are needed on every tick. `offsets` has its corners as seen from
// its center, and `reach` is the distance to the farthest.
pub data Figure { center: Vec, offsets: List<Vec>, reach: F64 }

pub fn figure_of(shape: Outline) -> Figure {
  center = center_of(shape)
  offsets = shape.corners.map(corner => to_mm(corner) - center)
  Figure { center, reach: offsets.map(offset => offset.length()).max() else 0.0, offsets }
}
