import ./body { Flight }
import ./plane { direction, vec }
import ./samples { edge_at, rectangle, square, square_at, wetted }

test "the weight is shared by area, and each part stays where it lay" {
  roti = square_at(:roti, 100, 30, 0)
  (first, second) = roti.cut(edge_at(5)) else panic("it wasn't cut")
  expect (roti.weight, first.weight, second.weight) == (40_000, 10_000, 30_000)
  expect (first.body.at, second.body.at) == (vec(-7.5, 0), vec(42.5, 0))
}

// The weight and the gravy of each part of 4 g of roti.
fn quartered(gravy: Size) -> List<(Int, Int)> {
  roti = wetted(rectangle(:roti, vec(40, 25), Body { at: vec(0, 0) }), gravy)
  (first, second) = roti.cut(edge_at(-10)) else panic("it wasn't cut")
  [(first.weight, first.gravy), (second.weight, second.gravy)]
}

test "a cut shares the gravy by weight, and loses no milligram" {
  expect quartered(600) == [(1000, 150), (3000, 450)]
  expect quartered(601) == [(1000, 150), (3000, 451)]
}

test "the cut follows the blade however the piece is turned" (tenths: u8, down: Face) {
  roti = square(:roti, 80, Body { at: vec(20, -10), heading: F64(tenths) / 10.0, down })
  (first, second) = roti.cut(edge_at(33)) else panic("it wasn't cut")
  for part in [first, second] {
    gaps = part.corners().map(corner => corner.x - 33.0)
    expect gaps.count(gap => gap.abs() < 0.03) >= 2
    expect gaps.all(gap => gap < 0.03) or gaps.all(gap => gap > -0.03)
  }
}

test "a blade cuts off a crumb's weight, but no less" {
  carrot = square_at(:carrot, 20, 0, 0)
  expect carrot.cut(edge_at(6.5)) is not none
  expect carrot.cut(edge_at(6.6)) is none
}

test "a piece in the air is neither cut nor cooked" {
  flying = Body { at: vec(0, 0), support: :air(Flight { seconds: 1, half_turns: 1 }) }
  var leek = square(:leek, 40, flying)
  leek.cook(100)
  expect leek.cut(edge_at(0)) is none
  expect (leek.front, leek.back, leek.doneness) == (0, 0, 0)
}

test "each face browns while it's on the steel, and the heap only steams" {
  var roti = square_at(:roti, 40, 0, 0)
  roti.cook(100)
  roti.body.down = :front
  roti.cook(30)
  roti.body.support = :heap
  roti.cook(5)
  expect (roti.front, roti.back, roti.doneness) == (30, 100, 135)
}

// The first cut passes so near a corner that rounding leaves a dent of 0.01 mm beside it.
test "a blade whose tip only reaches a dent in a roti's side doesn't cut it" {
  roti = Piece.raw(:roti, shapes.oval(vec(52, 47), 6), Body { at: vec(0, 0) }) else panic("no roti")
  (near_corner, half) = (vec(-48.8805, -38.6515), direction(2.99) * 78.0)
  (_, dented) =
    roti.cut(Edge { from: near_corner - half, to: near_corner + half }) else panic("it wasn't cut")

  (dent, along) = (vec(-48.9001, -38.6394), vec(0.99677, -0.08026))
  expect dented.cut(Edge { from: dent - along * 155.0, to: dent + along }) is none
  expect dented.cut(Edge { from: dent - along * 20.0, to: dent + along * 136.0 }) is not none
}
