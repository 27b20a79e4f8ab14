import ./body { Face }
import ./plane { Vec, direction, vec }
import ./samples { edge_at, square, square_at }

test "a chop cuts the pieces under the blade, and leaves the rest" {
  var batch = Batch()
  batch.add(square_at(:roti, 40, 0, -50))
  batch.add(square_at(:leek, 40, 60, 0))
  batch.add(square_at(:egg, 40, 10, 50))
  batch.add(square_at(:onion, 40, 0, 150))
  expect batch.chop(edge_at(0)) == [Cut { first: 0, second: 4 }, Cut { first: 2, second: 5 }]
  expect batch.pieces.map(piece => piece.weight) == [3200, 4800, 2000, 6400, 3200, 6000]
}

test "a piece in a cold corner doesn't brown" {
  var batch = Batch()
  batch.add(square_at(:roti, 20, 0, 0))
  batch.add(square_at(:roti, 20, 275, 185))
  batch.cook(:high)
  expect batch.pieces.map(piece => piece.browning(:back)) == [190, 0]
}

fn distance_to(edge: Edge, at: Vec) -> F64 {
  span = edge.to - edge.from
  along = ((at - edge.from).dot(span) / span.length_squared()).clamp(0.0, 1.0)
  (at - edge.from - span * along).length()
}

// The proofs take the blade as it falls on a piece's own outline. This looks from the griddle's
// side, and so checks the conversion between the two.
test "every new side lies on the blade that made it" (chops: List<(i8, i8, u8)>, down: Face) {
  var batch = Batch()
  batch.add(square(:roti, 90, Body { at: vec(7, -4), heading: 0.6, down }))
  for (x, y, angle) in chops {
    (middle, half) = (vec(F64(x), F64(y)) / 2.0, direction(F64(angle)) * 75.0)
    edge = Edge { from: middle - half, to: middle + half }
    for cut in batch.chop(edge) {
      for index in [cut.first, cut.second] {
        corners = batch.pieces[index].corners()
        expect corners.count(corner => distance_to(edge, corner) < 0.03) >= 2
      }
    }
  }

  for piece in batch.pieces {
    expect piece.area().is_near(F64(piece.outline.area()) / 10_000.0, piece.area() * 0.03)
  }
}
