// The stall's own cook, who works the scrapers while nobody else does. He has only a grip to move,
// just as the player has.
import random { Rng }
import ../rules/griddle
import ../rules/piece { Piece }
import ../rules/plane { Vec, ease, vec }
import ./echo { beat_ticks }
import ./wrist { Grip, resting_place }

// The grip glides to `to` over this many ticks.
data Gesture { to: Vec, ticks: Int, is_pressed: Bool }

// `elapsed` is how many ticks of the plan's first gesture have passed, since it began at `from`.
pub type Cook {
  pub readonly ticks_worked: Int = 0,
  plan: List<Gesture>,
  from: Vec = resting_place,
  elapsed: Int = 0,
  rng: Rng,
}

// He waits a moment before he starts, so that the ingredients can be seen whole.
pub fn Cook.new(seed: u64) -> Cook {
  Cook {
    plan: [Gesture { to: resting_place, ticks: 70, is_pressed: false }],
    rng: random.new(seed),
  }
}

pub fn Cook.step(edit self, pieces: [Piece]) -> Grip {
  @ticks_worked += 1
  if @plan.is_empty() { @plan = next_plan(pieces, edit @rng) }
  gesture = @plan[0]
  @elapsed += 1
  at = @from.mix(gesture.to, ease(0, F64(gesture.ticks), F64(@elapsed)))
  if @elapsed == gesture.ticks {
    (@from, @elapsed) = (at, 0)
    _ = @plan.remove(0)
  }

  Grip { at, is_pressed: gesture.is_pressed }
}

fn next_plan(pieces: [Piece], edit rng: Rng) -> List<Gesture> {
  if rng.chance(0.5) {
    drum_on(choose(pieces, edit rng, piece => piece.area().powi(2)), edit rng)
  } else {
    sweep_in(choose(pieces, edit rng, piece => piece.area() * piece.body.at.length().powi(6)))
  }
}

// The place of a piece, which is likelier the more it needs attention. He keeps his leading hand on
// the right, and leaves the left to the echo.
fn choose(pieces: [Piece], edit rng: Rng, need: fn(Piece) -> F64) -> Vec {
  index = rng.weighted(pieces.map(need)) else return resting_place
  vec(pieces[index].body.at.x.abs(), pieces[index].body.at.y)
}

fn drum_on(place: Vec, edit rng: Rng) -> List<Gesture> {
  wander = vec(rng.float() * 70.0, (rng.float() - 0.5) * 120.0)
  [
    Gesture { to: place, ticks: beat_ticks, is_pressed: false },
    Gesture { to: place.mix(wander, 0.5), ticks: beat_ticks * 9, is_pressed: true },
  ]
}

// Gets behind a piece that has strayed, and tosses it onto the hot middle.
fn sweep_in(place: Vec) -> List<Gesture> {
  outward = place.normalize_or_zero()
  [
    Gesture {
      to: griddle.keep_inside(place + outward * 60.0, 0),
      ticks: beat_ticks,
      is_pressed: false,
    },
    Gesture { to: outward * 85.0, ticks: beat_ticks * 2, is_pressed: true },
    Gesture { to: outward * 150.0, ticks: beat_ticks, is_pressed: false },
  ]
}
