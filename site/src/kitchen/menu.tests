import ../rules/griddle

test "every dish is a plateful with roti and egg, laid out on the griddle" {
  var rng = random.new(1)
  batch = Dish.all[each(0..4)].lay_out(edit rng)
  expect 350_000 < batch.weight < 480_000
  expect batch.pieces.count(piece => piece.food == :roti) == 6
  expect batch.pieces.count(piece => piece.food == :egg) >= 2
  expect batch.pieces.all(piece => griddle.keep_inside(piece.body.at, 30) == piece.body.at)
  expect batch.pieces.all(piece => piece.corners().all(at => griddle.keep_inside(at, 4) == at))
}

expect Dish.egg.next() == :chicken and Dish.devilled.next() == :egg
