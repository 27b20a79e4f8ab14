// Where a piece is, which way up it lies, and how it slides and flies.
import math { pi }
import ./griddle
import ./plane { Axes, Vec, direction, tick_seconds, ticks_per_second, vec }

// This is far weaker than real gravity, so that the eye can follow a toss.
const gravity = 2600.0

// The share of its speed that a sliding piece keeps for another tick.
const glide = 0.84

// A piece can slump for this long after it's thrown or scraped. With no limit, one that's caught
// between two heaps would shuffle for ever, and walk whatever lies on it along.
pub const settling_ticks = 4 * ticks_per_second

pub type Face = front | back

pub table opposite(face: Face) -> Face {
  :front => :back
  :back  => :front
}

// A piece lands on its other face after an odd number of half turns. A shorter flight could turn it
// over without anyone seeing it leave the steel.
pub data Flight { seconds: F64, half_turns: Int, elapsed: F64 = 0.0 } where seconds >= 0.1

// What holds a piece up. On the `heap`, it lies on other pieces and not on the steel.
pub type Support = steel | heap | air(Flight)

// `at` is where the piece's center is. `heading` is its angle, and `spin` is in radians a second.
// `loose_ticks` is how much longer it can slump, which counts down while it isn't in the air.
pub data Body {
  at: Vec,
  heading: F64 = 0.0,
  down: Face = :back,
  support: Support = :steel,
  velocity: Vec = Vec.zero(),
  spin: F64 = 0.0,
  loose_ticks: Size = settling_ticks,
}

pub fn Body.is_flying(self) -> Bool { @support is :air(_) }

// Whether the two have the same face down, on the same support.
pub spec fn Body.lies_like(self, other: Body) -> Bool {
  @down == other.down and identical(@support, other.support)
}

pub spec fn Body.is_placed_like(self, other: Body) -> Bool {
  identical(@at, other.at)
    and identical(@axes(), other.axes())
    and @down == other.down
    and @is_flying() == other.is_flying()
}

// All that a scraper or the glue may do to a body: slide it, spin it, or begin a flight.
pub spec fn Body.is_nudged_from(self, before: Body) -> Bool {
  @lies_like(before)
    or (@down == before.down
      and not before.is_flying()
      and @support is :air(flight)
      and flight.elapsed == 0.0)
}

pub fn Body.height(self) -> F64 {
  :air(flight) = @support else return 0.0
  gravity / 2.0 * flight.elapsed * (flight.seconds - flight.elapsed)
}

// A piece turns over about its own x axis, so from above its y axis is scaled by this. It's 1.0
// with the front up, 0.0 on edge, and -1.0 with the back up.
pub fn Body.facing(self) -> F64 {
  at_rest = if @down == :back { 1.0 } else { -1.0 }
  :air(flight) = @support else return at_rest
  at_rest * (pi * F64(flight.half_turns) * flight.elapsed / flight.seconds).cos()
}

// Where a piece is to be seen.
pub data Placement { at: Vec, heading: F64, facing: F64, height: F64 }

pub fn Body.placement(self) -> Placement {
  Placement { at: @at, heading: @heading, facing: @facing(), height: @height() }
}

// Converts an offset from the piece's center, along its own axes, to a place on the griddle.
pub fn Body.to_griddle(self, offset: Vec) -> Vec { @at + @axes().turn(offset) }

pub fn Body.axes(self) -> Axes { Axes { along: direction(@heading), facing: @facing() } }

// The reverse of `to_griddle`, for a piece that lies flat.
pub fn Body.to_offset(self, place: Vec) -> Vec {
  (place - @at).rotate(direction(-@heading)) * vec(1.0, @facing())
}

// Nothing can throw a piece that's already in the air.
pub fn Body.launch(edit self, velocity: Vec, spin: F64, flight: Flight) {
  if @is_flying() { return }
  (@velocity, @spin, @support, @loose_ticks) = (velocity, spin, :air(flight), settling_ticks)
}

// Moves on by one tick. `offsets` has the piece's corners, which bounce off the rim.
pub fn Body.advance(edit self, offsets: [Vec]) {
  claim griddle.holds_all(@at, @axes(), offsets)
  claim @has_advanced_from(old self)

  ahead = @at + @velocity * tick_seconds
  @heading += @spin * tick_seconds

  if edit @support is :air(flight) {
    flight.elapsed += tick_seconds
    if flight.elapsed >= flight.seconds { @land(flight.half_turns) }
  } else {
    @velocity *= glide
    @spin *= glide
    if @loose_ticks > 0 { @loose_ticks -= 1 }
  }

  // This comes last, since spinning or turning over can swing a corner out. A piece that's already
  // leaving the rim then carries on.
  @at = griddle.fit_inside(ahead, @axes(), offsets)
  if (ahead.x - @at.x) * @velocity.x > 0.0 { @velocity.x *= -0.4 }
  if (ahead.y - @at.y) * @velocity.y > 0.0 { @velocity.y *= -0.4 }
}

// Rule 3: a body lies as it did until its flight is over, which is never in the tick that it began.
// It only turns over as it lands.
pub spec fn Body.has_advanced_from(self, before: Body) -> Bool {
  :air(flight) = before.support else return @lies_like(before)
  if flight.elapsed + tick_seconds >= flight.seconds {
    flight.elapsed != 0.0
      and @support is :heap
      and (@down == before.down) == (flight.half_turns % 2 == 0)
  } else {
    @is_flying() and @down == before.down
  }
}

// It counts as on the heap until the pile finds that there's nothing under it.
fn Body.land(edit self, half_turns: Int) {
  if half_turns % 2 != 0 { @down = opposite(@down) }
  @support = :heap
  @velocity *= 0.6
}
