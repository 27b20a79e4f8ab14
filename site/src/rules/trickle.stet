// Gravy is counted in whole milligrams, and often moves by less than one in a tick.
import ./plane { ticks_per_second }

// The rounding moves on by this many thousandths in each tick. It shares no factor with 1000, so
// each rounding comes up once in 1000 ticks, and it's near the golden section, so even a few ticks
// have a fair spread.
const rounding_step = 617

// The milligrams that are due in this tick. Each tick rounds differently, so that over many of them
// they come to the rate.
pub fn trickle(micrograms_a_second: Size, tick: Size) -> Size {
  claim if micrograms_a_second == 0 { result == 0 }

  (micrograms_a_second / ticks_per_second + tick * rounding_step % 1000) / 1000
}

test "a trickle keeps to its rate, however slow" {
  (rate, in_1000_ticks) = each((0, 0), (60, 1), (12_000, 200), (90_000, 1500))
  expect List.filled_by(1000, tick => trickle(rate, tick + 77)).sum() == in_1000_ticks
}
