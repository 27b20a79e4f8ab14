// The tasting spoon: which piece it takes, what it has taken from this dish, and what it tells.
import ../rules/piece { Piece }
import ../rules/plane { tick_seconds, ticks_per_second }
import ./judge { Marks, is_too_big }

const tastes = 3
const telling_ticks = 4 * ticks_per_second

// A piece as it was when it was tasted, and how long ago that was.
pub data Spoonful { piece: Piece, seconds: F64 = 0.0 }

// The marks of what a taste left behind, or else that no piece would do.
pub type Finding = marked(Marks) | nothing_to_taste

// `finding` is the last taste's, for `ticks_left` more ticks.
pub type Spoon {
  pub readonly eaten: List<Spoonful> = [],
  pub readonly finding: Finding? = none,
  ticks_left: Size = 0,
}
  // Rule 11: a dish has three tastes at most.
  claim @eaten.size <= tastes

pub fn Spoon.new() -> Spoon { Spoon {} }

pub fn Spoon.tastes_left(self) -> Size { tastes - @eaten.size }

// The index of the piece that a taste would take. `order` is the pile's, from the lowest up, so the
// higher of two wins a tie.
pub fn choose(pieces: [Piece], order: [Size]) -> Size? {
  // Rule 10: it takes the nearest piece that will do, and none only if none will.
  claim (result is none) == every index in order { not will_do(pieces[index]) }
  claim if result is some(index) {
    any layer in 0..order.size { order[layer] == index and is_best(layer, pieces, order) }
  }

  var best: Size? = none
  for layer, index in order {
    invariant if best is some(leader) { leader < layer and is_best(leader, pieces, order[..layer]) }
    invariant (best is none) == every lower in order[..layer] { not will_do(pieces[lower]) }

    piece = pieces[index]
    if is_too_big(piece) or piece.body.is_flying() { continue }
    if best is some(leader) and not is_as_near(piece, pieces[order[leader]]) { continue }
    best = layer
  }

  order[try best]
}

// The 650 mm² is spelled out on purpose, so that it checks the judge's `is_too_big`.
spec fn will_do(piece: Piece) -> Bool { piece.area() <= 650.0 and not piece.body.is_flying() }

// Whether the piece in this layer will do, no other that would is nearer, and none above is as
// near.
spec fn is_best(layer: Size, pieces: [Piece], order: [Size]) -> Bool {
  chosen = pieces[order[layer]]
  will_do(chosen) and every other_layer, other in order {
    if will_do(pieces[other]) {
      (its, least) = (pieces[other].body.at.length_squared(), chosen.body.at.length_squared())
      not (its < least or (its == least and other_layer > layer))
    }
  }
}

fn is_as_near(piece: Piece, other: Piece) -> Bool {
  piece.body.at.length_squared() <= other.body.at.length_squared()
}

pub fn Spoon.lift(edit self, take piece: Piece) {
  require @tastes_left() > 0

  @eaten.push(Spoonful { piece })
}

pub fn Spoon.tell(edit self, finding: Finding) {
  (@finding, @ticks_left) = (finding, telling_ticks)
}

pub fn Spoon.step(edit self) {
  for edit spoonful in @eaten { spoonful.seconds += tick_seconds }
  if @ticks_left > 0 { @ticks_left -= 1 }
  if @ticks_left == 0 { @finding = none }
}
