// The tasting spoon: which piece it takes, and what it has taken from this dish.
import ../rules/piece { Piece }
import ./judge { is_too_big }

const tastes = 3

pub type Spoon { pub readonly eaten: List<Piece> = [] }
  claim @eaten.size <= tastes

pub fn Spoon.new() -> Spoon { Spoon {} }

pub fn Spoon.tastes_left(self) -> Size { tastes - @eaten.size }

// The index of the piece that a taste would take. `order` is the pile's, from the lowest up, so the
// higher of two wins a tie.
pub fn choose(pieces: [Piece], order: [Size]) -> Size? {
  var nearest: Size? = none
  for index in order {
    piece = pieces[index]
    if is_too_big(piece) or piece.body.is_flying() { continue }
    if nearest is some(best) and remoteness(pieces[best]) < remoteness(piece) { continue }
    nearest = index
  }

  nearest
}

// The square of its center's distance from the middle of the griddle.
fn remoteness(piece: Piece) -> F64 { piece.body.at.length_squared() }

pub fn Spoon.lift(edit self, take piece: Piece) {
  require @tastes_left() > 0

  @eaten.push(piece)
}
