// The ladle, and the gravy that's left in its bowl.
import ../rules/batch { Batch }
import ../rules/plane { Vec, direction, golden_angle, tick_seconds }
import ./pile { Pile }

pub const servings = 6

// In milligrams.
pub const ladleful = 25_000

// A ladleful falls as this many drops, evenly over a circle.
const drops = 100
const drop_weight = ladleful / drops
const splash_radius = 36.0

// Where the ladle was last emptied, and how long ago.
pub data Pouring { at: Vec, seconds: F64 = 0.0 }

pub type Ladle { pub readonly servings_left: Size = servings, pub readonly last: Pouring? = none }

pub fn Ladle.new() -> Ladle { Ladle {} }

// It all lands at once, so neither plating nor taking over from the cook can cut a ladleful short.
pub fn Ladle.pour(edit self, edit batch: Batch, pile: Pile) {
  // Rule 8: a ladle is exactly 25 g. That's spelled out on purpose, so that it checks `ladleful`.
  claim @servings_left == max(old @servings_left - 1, 0)
  claim batch.poured == old batch.poured + (old @servings_left - @servings_left) * 25_000
  claim batch.is_only_wetted_from(old batch)
  claim every index, piece in old batch.pieces { batch.pieces[index].gravy >= piece.gravy }

  if @servings_left == 0 { return }
  @servings_left -= 1

  // Each ladle lands on another side of the middle.
  at = direction(F64(@servings_left) * golden_angle) * 20.0
  @last = Pouring { at }
  for k in 0..drops {
    place = at + direction(F64(k) * golden_angle) * (splash_radius * (F64(k) / F64(drops)).sqrt())
    batch.drip(drop_weight, place, pile.top_at(batch.pieces, place))
  }
}

pub fn Ladle.step(edit self) {
  if edit @last is some(pouring) { pouring.seconds += tick_seconds }
}
