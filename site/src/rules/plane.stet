// Places on the counter are in millimeters from the middle of the griddle, with y toward the cook.
import vectors

pub type Vec = vectors.Vec2<F64>

pub const ticks_per_second = 60
pub const tick_seconds = 1.0 / 60.0

pub fn vec(x: F64, y: F64) -> Vec { vectors.vec2(x, y) }

pub fn direction(angle: F64) -> Vec { vec(angle.cos(), angle.sin()) }

// About 137.5 degrees. Points that are each turned by this from the last don't line up, so they
// cover a circle evenly, as a sunflower's seeds do.
pub const golden_angle = 2.4

// A shape's own axes. Its x axis runs `along`, and its y axis is scaled by `facing`.
pub data Axes { along: Vec, facing: F64 }

pub fn Axes.turn(self, offset: Vec) -> Vec { vec(offset.x, offset.y * @facing).rotate(@along) }

// Eases from 0.0 to 1.0 as x goes from `from` to `to`, which may be the smaller of the two.
pub fn ease(from: F64, to: F64, x: F64) -> F64 {
  t = ((x - from) / (to - from)).clamp(0.0, 1.0)
  t * t * (3.0 - 2.0 * t)
}
