import ../playing { hover }
import ../rules/body { Body, Flight }
import ../rules/samples { edge_at, rectangle, square_at }
import ./kitchen { kitchen_with }

fn settled(pieces: [Piece]) -> (Pile, Batch) {
  var pile = Pile(), batch = Batch()
  for index, piece in pieces {
    batch.add(piece)
    pile.put_on_top(index)
  }

  pile.settle(edit batch)
  (pile, batch)
}

fn on_steel(batch: Batch) -> List<Bool> { batch.pieces.map(piece => piece.body.support == :steel) }

expect footprint(square_at(:roti, 40, 0, 0)).size == 100
expect footprint(square_at(:roti, 40, 290, 200)).size == 25

test "a piece is off the steel if most of it lies on others" {
  (pile, batch) = settled([
    square_at(:roti, 100, 0, 0),
    square_at(:leek, 20, 0, 0),
    square_at(:leek, 20, 45, 30),
    square_at(:leek, 20, 55, -30),
    square_at(:leek, 20, 100, 0),
  ])
  expect on_steel(batch) == [true, false, false, true, true]
  expect pile.contacts.map(contact => (contact.upper, contact.lower)) == [(1, 0), (2, 0), (3, 0)]
}

test "of two stacked pieces, only the underside of the lower one browns" {
  var kitchen = kitchen_with([square_at(:roti, 60, 0, 0), square_at(:roti, 40, 0, 0)])
  hover(edit kitchen, vec(200, 0), ticks: 60)
  expect kitchen.batch.pieces.map(piece => (piece.browning(:front), piece.browning(:back)))
    == [(0, 6000), (0, 0)]
}

// In some of these places, the sliver falls between two rows of cells.
test "a sliver is off the steel just inside a roti's edge, and on it just outside" {
  edge = F64(each(0..20)) * 0.2
  for (y, is_on_steel) in [(edge - 1.6, false), (edge + 1.6, true)] {
    (pile, batch) = settled([
      square_at(:roti, 100, 0, edge - 50.0),
      rectangle(:leek, vec(30, 3), Body { at: vec(0, y) }),
    ])
    expect on_steel(batch) == [true, is_on_steel] and pile.contacts.is_empty() == is_on_steel
  }
}

test "a sliver is off the steel on another sliver, and on it under a roti" {
  (_, batch) = settled([
    rectangle(:leek, vec(80, 3.5), Body { at: vec(0, 0) }),
    rectangle(:leek, vec(30, 3), Body { at: vec(20, 0) }),
    square_at(:roti, 100, 0, 0),
  ])
  expect on_steel(batch) == [true, false, true]
}

test "both parts of a cut piece stay under what lay on it" {
  var (pile, batch) = settled([
    square_at(:roti, 100, 0, 0), square_at(:leek, 20, 25, 0), square_at(:leek, 20, -25, 0),
  ])
  for cut in batch.chop(edge_at(0)) { pile.divide(cut) }
  pile.settle(edit batch)
  expect on_steel(batch) == [true, false, false, true]
}

test "a piece that's thrown goes to the top, and lets down what lay on it" {
  var (pile, batch) = settled([square_at(:roti, 30, 0, 0), square_at(:leek, 30, 0, 0)])
  var body = batch.pieces[0].body
  body.launch(Vec.zero(), 0, Flight { seconds: 1, half_turns: 0, elapsed: 0.5 })
  batch.move(0, body)
  pile.settle(edit batch)
  expect pile.order == [1, 0] and on_steel(batch) == [false, true]
}

test "the top of a tall heap slides outward" {
  (_, batch) = settled(List.filled_by(4, k => square_at(:roti, 30, F64(k), 0)))
  expect batch.pieces[1].body.velocity.x == 0.0
  expect batch.pieces[3].body.velocity.x > 0.0
}
