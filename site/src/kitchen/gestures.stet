// How the stall's cook works the scrapers. He has only a grip to move, just as the player has.
import random { Rng }
import ../rules/griddle
import ../rules/piece { Piece }
import ../rules/plane { Vec, ease, vec }
import ./echo { beat_ticks }
import ./wrist { Grip, Press, resting_place }

// The grip glides to `to` over this many ticks. Each one that's pressed is a press of its own.
data Gesture { to: Vec, ticks: Int, is_pressed: Bool }

// `elapsed` is how many ticks of the plan's first gesture have passed, since it began at `from`.
// `at` is where the hand has got to.
pub type Hand {
  plan: List<Gesture>,
  plans_made: Int = 0,
  from: Vec = resting_place,
  at: Vec = resting_place,
  elapsed: Int = 0,
  rng: Rng,
}

// He waits a moment before he starts, so that the ingredients can be seen whole.
pub fn Hand.new(seed: u64) -> Hand {
  Hand {
    plan: [Gesture { to: resting_place, ticks: 70, is_pressed: false }],
    rng: random.new(seed),
  }
}

pub fn Hand.step(edit self, pieces: [Piece]) -> Grip {
  if @plan.is_empty() { @plan = @next_plan(pieces) }
  gesture = @plan[0]
  press: Press = if not gesture.is_pressed { :up } else if @elapsed == 0 { :new } else { :held }
  @elapsed += 1
  at = @from.mix(gesture.to, ease(0, F64(gesture.ticks), F64(@elapsed)))
  if @elapsed == gesture.ticks {
    (@from, @elapsed) = (at, 0)
    _ = @plan.remove(0)
  }

  Grip { at, press, drag: at - replace(edit @at, at) }
}

// He drums on the largest pieces for a few strokes, and then brings in a stray, or spreads the food
// out if it has all come to the middle.
fn Hand.next_plan(edit self, pieces: [Piece]) -> List<Gesture> {
  @plans_made += 1
  match @plans_made % 8 {
    0 if is_heaped(pieces) => spread_out((@rng.float() - 0.5) * 140.0)
    0 | 7 => sweep_in(choose(pieces, edit @rng, straying))
    else => chop_at(choose(pieces, edit @rng, piece => piece.area().powi(3)))
  }
}

fn straying(piece: Piece) -> F64 {
  piece.area() * (piece.body.at * vec(0.7, 1)).length().powi(6)
}

fn is_heaped(pieces: [Piece]) -> Bool {
  pieces.count(piece => piece.body.at.x.abs() < 85.0) * 2 > pieces.size
}

// The place of a piece, which is likelier the more it needs attention. He keeps his leading hand on
// the right, and leaves the left to the echo.
fn choose(pieces: [Piece], edit rng: Rng, need: fn(Piece) -> F64) -> Vec {
  index = rng.weighted(pieces.map(need)) else return resting_place
  vec(pieces[index].body.at.x.abs(), pieces[index].body.at.y)
}

fn chop_at(place: Vec) -> List<Gesture> {
  [
    Gesture { to: place, ticks: 2 * beat_ticks - 3, is_pressed: false },
    Gesture { to: place, ticks: 3, is_pressed: true },
  ]
}

// Gets behind a piece that has strayed, and tosses it onto the hot middle.
fn sweep_in(place: Vec) -> List<Gesture> {
  outward = place.normalize_or_zero()
  sweep(griddle.keep_inside(place + outward * 60.0, 0), outward * vec(150, 100))
}

fn spread_out(y: F64) -> List<Gesture> { sweep(vec(-30, y), vec(60, y * 0.7)) }

fn sweep(from: Vec, to: Vec) -> List<Gesture> {
  [
    Gesture { to: from, ticks: beat_ticks, is_pressed: false },
    Gesture { to, ticks: beat_ticks * 4 / 3, is_pressed: true },
    Gesture { to, ticks: beat_ticks * 2 / 3, is_pressed: false },
  ]
}
