// The stall's own cook, who works the scrapers until the player takes them. He has only a grip to
// move, just as the player has.
import random { Rng }
import ../rules/griddle { Flame }
import ../rules/piece { Piece, smoking }
import ../rules/plane { Vec, ease, ticks_per_second, vec }
import ./echo { beat_ticks }
import ./judge { Mark }
import ./kitchen { Kitchen }
import ./ladle { ladleful }
import ./request { Request }
import ./wrist { Grip, resting_place }

// The grip glides to `to` over this many ticks.
data Gesture { to: Vec, ticks: Int, is_pressed: Bool }

// What he sees of a dish: its score apart from the gravy, and the percentage that's burnt.
data Look { score: Mark = 0, burnt: Mark = 0 }

// `elapsed` is how many ticks of the plan's first gesture have passed, since it began at `from`.
// `hand` is where it has got to. `given` is the score of the dish as he took it over.
pub type Cook {
  pub readonly ticks_worked: Int = 0,
  pub readonly finds_it_spoiling: Bool = false,
  given: Mark = 0,
  best: Look = Look {},
  plan: List<Gesture>,
  plans_made: Int = 0,
  from: Vec = resting_place,
  hand: Vec = resting_place,
  elapsed: Int = 0,
  rng: Rng,
}

// He waits a moment before he starts, so that the ingredients can be seen whole.
pub fn Cook.new(seed: u64) -> Cook {
  Cook {
    plan: [Gesture { to: resting_place, ticks: 70, is_pressed: false }],
    rng: random.new(seed),
  }
}

pub fn Cook.step(edit self, pieces: [Piece]) -> Grip {
  if @ticks_worked % (ticks_per_second / 2) == 0 { @look_over(pieces) }
  @ticks_worked += 1
  if @plan.is_empty() { @plan = @next_plan(pieces) }
  gesture = @plan[0]
  @elapsed += 1
  at = @from.mix(gesture.to, ease(0, F64(gesture.ticks), F64(@elapsed)))
  if @elapsed == gesture.ticks {
    (@from, @elapsed) = (at, 0)
    _ = @plan.remove(0)
  }

  Grip { at, is_pressed: gesture.is_pressed, drag: at - replace(edit @hand, at) }
}

// He drums on the largest pieces for a few strokes, and then brings in a stray, or spreads the food
// out if it has all come to the middle.
fn Cook.next_plan(edit self, pieces: [Piece]) -> List<Gesture> {
  @plans_made += 1
  match @plans_made % 8 {
    0 if is_heaped(pieces) => spread_out((@rng.float() - 0.5) * 140.0)
    0 | 7 => sweep_in(choose(pieces, edit @rng, straying))
    else => chop_at(choose(pieces, edit @rng, piece => piece.area().powi(3)))
  }
}

fn straying(piece: Piece) -> F64 {
  piece.area() * (piece.body.at * vec(0.7, 1)).length().powi(6)
}

fn is_heaped(pieces: [Piece]) -> Bool {
  pieces.count(piece => piece.body.at.x.abs() < 85.0) * 2 > pieces.size
}

// The place of a piece, which is likelier the more it needs attention. He keeps his leading hand on
// the right, and leaves the left to the echo.
fn choose(pieces: [Piece], edit rng: Rng, need: fn(Piece) -> F64) -> Vec {
  index = rng.weighted(pieces.map(need)) else return resting_place
  vec(pieces[index].body.at.x.abs(), pieces[index].body.at.y)
}

fn chop_at(place: Vec) -> List<Gesture> {
  [
    Gesture { to: place, ticks: 2 * beat_ticks - 3, is_pressed: false },
    Gesture { to: place, ticks: 3, is_pressed: true },
  ]
}

// Gets behind a piece that has strayed, and tosses it onto the hot middle.
fn sweep_in(place: Vec) -> List<Gesture> {
  outward = place.normalize_or_zero()
  sweep(griddle.keep_inside(place + outward * 60.0, 0), outward * vec(150, 100))
}

fn spread_out(y: F64) -> List<Gesture> { sweep(vec(-30, y), vec(60, y * 0.7)) }

fn sweep(from: Vec, to: Vec) -> List<Gesture> {
  [
    Gesture { to: from, ticks: beat_ticks, is_pressed: false },
    Gesture { to, ticks: beat_ticks * 4 / 3, is_pressed: true },
    Gesture { to, ticks: beat_ticks * 2 / 3, is_pressed: false },
  ]
}

// ## The heat

// This percentage of burnt food is more than a stray crumb or two.
const burning_share = 2

// How far he finds that a dish has come. One that's `done` would gain nothing from more heat.
pub type Stage = pale | coloring | done

// A dish is spoiling once its score has dropped from its best, and more of it has burnt since. The
// score alone wavers with each toss, and a raw dish can gain more by chopping than it loses.
fn Cook.look_over(edit self, pieces: [Piece]) {
  now = Look { score: judge.mark(pieces, :dry).cooking(), burnt: judge.burnt_share(pieces) }
  if @ticks_worked == 0 { @given = now.score }
  if now.score >= @best.score { @best = now }

  // He's slower to give up on a dish that's still better than he got it.
  allowance = if now.score < @given { burning_share } else { 5 }
  if now.score <= @best.score - 2 and now.burnt >= @best.burnt + allowance {
    @finds_it_spoiling = true
  }
}

pub fn Cook.stage_of(self, pieces: [Piece], browning: Mark) -> Stage {
  if browning >= 80 or @finds_it_spoiling { return :done }
  if browning <= 65 and not is_burning(pieces) { :pale } else { :coloring }
}

fn is_burning(pieces: [Piece]) -> Bool { judge.burnt_share(pieces) >= burning_share }

// A flame that's off was meant to be, and food that's about to burn needs no more heat.
pub fn may_turn_to(flame: Flame, kitchen: Kitchen) -> Bool {
  flame.heat <= kitchen.flame.heat
    or (kitchen.flame != :off and kitchen.batch.pieces.all(piece => piece.darker_face() <= smoking))
}

// ## Gravy

// What the cook can still do about the gravy.
pub type GravyJob = pour | stir | nothing

// `mark` is the dish's mark for gravy. He counts what's on the steel, since it will soak in,
// and leaves out what was tasted.
pub fn gravy_job(kitchen: Kitchen, request: Request, mark: Mark) -> GravyJob {
  claim request != :dry or result != :pour

  batch = kitchen.batch
  (held, food) = (batch.poured - batch.boiled_off - batch.tasted_gravy, batch.weight - batch.tasted)

  // He pours if a ladle would bring the dish nearer to the middle of the request's range.
  is_short = (held + ladleful / 2) * 200 < food * (request.from + request.under)

  // A ladle makes a dish worse until it's stirred in, so he doesn't top up one that's burning.
  will_do = mark >= 70 and is_burning(batch.pieces)
  if request != :dry and is_short and not will_do and kitchen.ladle.servings_left > 0 {
    return :pour
  }

  would_suit = food * request.from <= held * 100 < food * request.under
  if would_suit and mark < 90 { :stir } else { :nothing }
}
