// Marks a dish for even size, thorough mixing, browning and gravy, and finds the neglected pieces.
import ../rules/food { Food }
import ../rules/piece { Browning, Piece, burnt, golden }
import ../rules/plane { ease }
import ./request { Request }

pub type Mark = Int where 0 <= it <= 100

pub table Fault | label: Str {
  too_big       | "Too big"
  pale          | "Never browned"
  burnt         | "Burnt"
  soggy         | "Soggy"
}

// `neglected` is the percentage of the weight that has a fault. `leans_wet` means that more of the
// weight is wetter than was asked than is drier.
pub data Marks {
  size: Mark = 0,
  mixing: Mark = 0,
  browning: Mark = 0,
  gravy: Mark = 0,
  neglected: Mark = 0,
  leans_wet: Bool = false,
}

// The most that fits in a mouthful, in square millimeters.
const largest_bite = 650.0

pub fn is_too_big(piece: Piece) -> Bool { piece.area() > largest_bite }

pub fn fault_of(piece: Piece) -> Fault? {
  if piece.darker_face() >= burnt { return :burnt }
  if is_too_big(piece) { return :too_big }
  if piece.darker_face() < golden / 5 { return :pale }
  if piece.is_as_wet_as(30) { :soggy } else { none }
}

pub fn mark(pieces: [Piece], request: Request) -> Marks {
  if pieces.is_empty() { return Marks {} }
  too_dry = pieces.sum(piece => if request.finds_too_dry(piece) { piece.weight } else { 0 })
  too_wet = pieces.sum(piece => if request.finds_too_wet(piece) { piece.weight } else { 0 })
  Marks {
    size: to_mark(evenness(pieces)),
    mixing: to_mark(mixing(pieces)),
    browning: to_mark(
      average(
        pieces,
        piece => (appeal(piece.browning(:front)) + appeal(piece.browning(:back))) / 2.0,
      )
    ),
    gravy: (weight_of(pieces) - too_dry - too_wet) * 100 / weight_of(pieces),
    neglected: to_mark(share(pieces, piece => fault_of(piece) is not none)),
    leans_wet: too_wet > too_dry,
  }
}

// The percentage of the weight that's burnt.
pub fn burnt_share(pieces: [Piece]) -> Mark {
  if pieces.is_empty() { 0 } else { to_mark(share(pieces, piece => fault_of(piece) == :burnt)) }
}

// The average of the first three marks, for the part of the dish that's fit to serve.
pub fn Marks.cooking(self) -> Mark { (@size + @mixing + @browning) * (100 - @neglected) / 300 }

// The wrong gravy costs up to half of the score.
pub fn Marks.overall(self) -> Mark { @cooking() * (100 + @gravy) / 200 }

pub fn Marks.stars(self) -> Int { [15, 35, 55, 72, 85].count(needed => @overall() >= needed) }

fn to_mark(fraction: F64) -> Mark { (fraction * 100.0).round().to_int_clamped(0, 100) }

// Each piece counts by its weight, so that a slab can't hide among crumbs.
fn average(pieces: [Piece], measure: fn(Piece) -> F64) -> F64 {
  pieces.sum(piece => measure(piece) * F64(piece.weight)) / F64(weight_of(pieces))
}

fn share(pieces: [Piece], counts: fn(Piece) -> Bool) -> F64 {
  average(pieces, piece => if counts(piece) { 1.0 } else { 0.0 })
}

pub fn weight_of(pieces: [Piece]) -> Int { pieces.sum(piece => piece.weight) }

// Sizes are compared by their ratios. Slabs earn nothing, however alike they are.
fn evenness(pieces: [Piece]) -> F64 {
  typical = average(pieces, piece => piece.area().ln())
  spread = average(pieces, piece => (piece.area().ln() - typical).powi(2)).sqrt()
  share(pieces, piece => not is_too_big(piece)) * ease(1.4, 0.3, spread)
}

// A face is at its best from golden to a deep brown.
fn appeal(browning: Browning) -> F64 {
  min(F64(browning) / F64(golden), ease(F64(burnt), F64(golden) * 2.0, F64(browning)))
}

// How alike eight spoonfuls are. Even a perfect shuffle leaves them a little different.
fn mixing(pieces: [Piece]) -> F64 { ease(0.4, 0.07, unlikeness(pieces, recipe_of(pieces), 3)) }

fn recipe_of(pieces: [Piece]) -> List<F64> {
  Food.all.map(food => share(pieces, piece => piece.food == food))
}

// Halves the pieces this many times, by turns across and along the griddle. The result is the share
// of a part that would have to be swapped to match the recipe.
fn unlikeness(pieces: [Piece], recipe: [F64], halvings: Int) -> F64 {
  if halvings == 0 or pieces.size == 1 {
    var difference = 0.0
    for food, amount in recipe_of(pieces) { difference += (amount - recipe[food]).abs() }
    return difference / 2.0
  }

  in_line = pieces.sorted_by(piece => piece.body.at.component(1 - halvings % 2))
  var total = 0.0
  for half in [in_line[..pieces.size / 2], in_line[pieces.size / 2..]] {
    total += unlikeness(half, recipe, halvings - 1) * F64(weight_of(half))
  }

  total / F64(weight_of(pieces))
}
