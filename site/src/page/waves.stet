// The stall's sounds, worked out sample by sample.
import math { tau }
import random

pub const sample_rate = 44_100

// A steel plate's overtones aren't whole multiples of its pitch, which is what makes it clang.
const overtones = [1.0, 1.59, 2.31, 3.37, 4.83, 6.11]

pub fn clang(pitch: F64) -> List<F32> {
  var rng = random.new(1), samples = List<F32>()
  for k in 0..sample_rate / 3 {
    time = F64(k) / F64(sample_rate)
    ring = overtones.sum(
      ratio => (tau * pitch * ratio * time).sin() * (-time * (16.0 + 5.0 * ratio)).exp()
    )
    thud = (tau * 170.0 * time).sin() * (-time * 45.0).exp()
    click = (rng.float() * 2.0 - 1.0) * (-time * 170.0).exp()
    samples.push(F32(ring * 0.07 + thud * 0.2 + click * 0.35))
  }

  samples
}

// Two seconds of hiss with crackles in it, to be played in a loop.
pub fn hiss() -> List<F32> {
  var rng = random.new(2), samples = List<F32>(), crackle = 0.0
  for _ in 0..sample_rate * 2 {
    crackle = if rng.chance(0.002) { rng.float().powi(3) } else { crackle * 0.985 }
    samples.push(F32((rng.float() * 2.0 - 1.0) * (0.15 + crackle * 0.85)))
  }

  samples
}

test "the sounds can be heard and don't clip, and a clang dies away" {
  for samples in [clang(820), hiss()] {
    expect samples.all(sample => sample.abs() <= 1.0) and samples.any(sample => sample > 0.3)
  }

  expect clang(820)[14_000..].all(sample => sample.abs() < 0.001)
}
