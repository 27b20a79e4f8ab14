// Tasting in the kitchen: which piece is taken, and what becomes of the rest.
import ../playing { leave }
import ../rules/batch { Tally }
import ../rules/body { Body, Flight }
import ../rules/piece { Piece }
import ../rules/plane { vec }
import ../rules/samples { fried, rectangle, roti_at, square_at }
import ./judge
import ./kitchen { Kitchen, kitchen_with }
import ./request { Request }

fn weights_in(kitchen: Kitchen) -> List<Int> { kitchen.batch.pieces.map(piece => piece.weight) }

// The weight that one taste takes from these pieces, which are in the order of the pile.
fn taste_of(pieces: [Piece]) -> Int {
  var kitchen = kitchen_with(pieces)
  kitchen.taste(:dry)
  kitchen.batch.tasted
}

fn thrown(take piece: Piece) -> Piece {
  piece.body.launch(vec(0, 0), 0, Flight { seconds: 1, half_turns: 0, elapsed: 0.5 })
  piece
}

test "tastes take the nearest pieces that aren't too big, and one that finds none isn't used up" {
  var kitchen = kitchen_with([roti_at(4000, 0, 0), roti_at(2600, 40, 0), roti_at(1000, 0, -80)])
  kitchen.flame = :off
  for (left, tasted, tastes_left) in [(5000, 2600, 2), (4000, 3600, 1), (4000, 3600, 1)] {
    kitchen.taste(:dry)
    leave(edit kitchen, ticks: 60)
    expect (kitchen.batch.weight, weights_in(kitchen).sum()) == (7600, left)
    expect (kitchen.batch.tasted, kitchen.spoon.tastes_left()) == (tasted, tastes_left)
  }

  plate = kitchen.serve(:dry)
  expect plate.verdict.served == 0 and plate.verdict.picked == [4000, 0, 0, 0]
  expect plate.verdict.tasted == 3600 and plate.helpings.size == 1
}

test "a taste passes over a piece in the air, and takes the upper of two at one place" {
  var kitchen =
    kitchen_with([thrown(roti_at(1000, 0, 0)), roti_at(2000, 60, 0), roti_at(1500, 60, 0)])
  leave(edit kitchen, ticks: 1)
  before = kitchen.batch.pieces
  kitchen.taste(:dry)
  expect kitchen.batch.tasted == 1500 and kitchen.batch.pieces == before[..2]

  leave(edit kitchen, ticks: 10)
  expect kitchen.batch.pieces[1].browning(:back) == before[1].browning(:back) * 11
  expect before[1].browning(:back) > 0
}

test "a tie goes by the pile, and not by which piece came first" {
  var kitchen = kitchen_with([thrown(roti_at(1000, 36, 48)), roti_at(2000, -60, 0)])
  leave(edit kitchen, ticks: 60)
  kitchen.taste(:dry)
  expect weights_in(kitchen) == [2000]
}

expect taste_of([]) == 0 and taste_of([thrown(roti_at(1000, 0, 0))]) == 0
expect taste_of([roti_at(1000, 0, 59.99), roti_at(2000, 60, 0)]) == 1000
expect taste_of([rectangle(:roti, vec(31, 21), Body { at: vec(0, 0) })]) == 0  // It's 2.604 g.

test "only size rules out a piece that's lying down, whatever other fault it has" {
  expect taste_of([fried(roti_at(4000, 0, 0), 60, 60), fried(roti_at(1000, 50, 0), 60, 60)]) == 1000
  expect taste_of([roti_at(2600, 0, 0, gravy: 1300)]) == 2600
}

test "there are three tastes" {
  var kitchen = kitchen_with(List.filled_by(5, k => roti_at(1000 + k * 100, F64(k) * 30.0, 0)))
  for _ in 0..5 { kitchen.taste(:dry) }
  expect weights_in(kitchen) == [1300, 1400] and kitchen.spoon.tastes_left() == 0
}

test "a piece that lay on the tasted one comes down onto the steel, and browns" {
  var kitchen = kitchen_with([roti_at(2000, 0, 0), roti_at(1500, 1, 0)])
  leave(edit kitchen, ticks: 10)
  kitchen.taste(:dry)
  expect kitchen.batch.pieces.map(piece => (piece.weight, piece.browning(:back))) == [(1500, 0)]
  leave(edit kitchen, ticks: 10)
  expect kitchen.batch.pieces[0].browning(:back) == 1000
}

test "a tasted piece comes out of its clump alone, and the other bonds hold" {
  var kitchen = kitchen_with([
    square_at(:leek, 12, -20, 0), square_at(:leek, 14, 28, 0), square_at(:egg, 60, 0, 0),
  ])
  leave(edit kitchen, ticks: 700)
  expect kitchen.glue.bonds.size == 2
  kitchen.taste(:dry)
  leave(edit kitchen, ticks: 1)
  expect weights_in(kitchen) == [588, 18_000]
  expect kitchen.glue.bonds.map(bond => (bond.egg, bond.other)) == [(1, 0)]
}

test "a tasted piece's gravy is eaten with it, and still counts as in the food" {
  var kitchen = kitchen_with([roti_at(2000, 0, 0, gravy: 700), roti_at(1000, 50, 0, gravy: 100)])
  kitchen.flame = :off
  kitchen.taste(:dry)
  leave(edit kitchen, ticks: 60)
  expect kitchen.batch.pieces.map(piece => piece.gravy) == [100]

  verdict = kitchen.serve(:with_gravy).verdict
  expect verdict.gravy == Tally { poured: 800, in_food: 800, on_steel: 0, boiled_off: 0 }
  expect verdict.tasted == 2000 and verdict.marks.gravy == 100
}

// ## What it tells

test "a taste has the marks that plating would give just after it, however the dish cooks on" {
  request = each(Request.all)
  var kitchen = kitchen_with([
    roti_at(2000, 0, 0, gravy: 900),
    fried(roti_at(1000, 50, 0), 10, 10),
    roti_at(3000, -50, 0),
  ])
  before = judge.mark(kitchen.batch.pieces, request)
  kitchen.taste(request)
  var plated = copy kitchen
  marks = plated.serve(request).verdict.marks

  leave(edit kitchen, ticks: 239)
  expect kitchen.spoon.finding == :marked(marks)
  expect marks != before and marks != judge.mark(kitchen.batch.pieces, request)
  leave(edit kitchen, ticks: 1)
  expect kitchen.spoon.finding is none
}

test "another taste starts the four seconds again, even if it finds nothing" {
  var kitchen = kitchen_with([roti_at(1000, 0, 0), roti_at(4000, 50, 0)])
  kitchen.taste(:dry)
  leave(edit kitchen, ticks: 180)
  kitchen.taste(:dry)
  leave(edit kitchen, ticks: 239)
  expect kitchen.spoon.finding == :nothing_to_taste
  leave(edit kitchen, ticks: 1)
  expect kitchen.spoon.finding is none
}

test "asking for a fourth taste neither replaces the third's words nor prolongs them" {
  var kitchen = kitchen_with(List.filled_by(3, k => roti_at(1000, F64(k) * 30.0, 0)))
  for _ in 0..3 { kitchen.taste(:dry) }
  leave(edit kitchen, ticks: 239)
  kitchen.taste(:dry)
  expect kitchen.spoon.finding is some(:marked(_))
  leave(edit kitchen, ticks: 1)
  expect kitchen.spoon.finding is none
}
