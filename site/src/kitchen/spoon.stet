// The tasting spoon: which piece it takes, what it has taken from this dish, and what it tells.
import ../rules/piece { Piece }
import ../rules/plane { tick_seconds, ticks_per_second }
import ./judge { Marks, is_too_big }

const tastes = 3
const telling_ticks = 4 * ticks_per_second

// A piece as it was when it was tasted, and how long ago that was.
pub data Spoonful { piece: Piece, seconds: F64 = 0.0 }

// The marks of what a taste left behind, or else that no piece would do.
pub type Finding = marked(Marks) | nothing_to_taste

// `finding` is the last taste's, for `ticks_left` more ticks.
pub type Spoon {
  pub readonly eaten: List<Spoonful> = [],
  pub readonly finding: Finding? = none,
  ticks_left: Size = 0,
}
  claim @eaten.size <= tastes

pub fn Spoon.new() -> Spoon { Spoon {} }

pub fn Spoon.tastes_left(self) -> Size { tastes - @eaten.size }

// The index of the piece that a taste would take. `order` is the pile's, from the lowest up, so the
// higher of two wins a tie.
pub fn choose(pieces: [Piece], order: [Size]) -> Size? {
  var nearest: Size? = none
  for index in order {
    piece = pieces[index]
    if is_too_big(piece) or piece.body.is_flying() { continue }
    if nearest is some(best) and remoteness(pieces[best]) < remoteness(piece) { continue }
    nearest = index
  }

  nearest
}

// The square of its center's distance from the middle of the griddle.
fn remoteness(piece: Piece) -> F64 { piece.body.at.length_squared() }

pub fn Spoon.lift(edit self, take piece: Piece) {
  require @tastes_left() > 0

  @eaten.push(Spoonful { piece })
}

pub fn Spoon.tell(edit self, finding: Finding) { (@finding, @ticks_left) = (finding, telling_ticks) }

pub fn Spoon.step(edit self) {
  for edit spoonful in @eaten { spoonful.seconds += tick_seconds }
  if @ticks_left > 0 { @ticks_left -= 1 }
  if @ticks_left == 0 { @finding = none }
}
