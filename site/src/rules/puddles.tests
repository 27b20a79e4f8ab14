import ./samples { puddle_at }

// The middle of each cell that has any gravy.
pub fn wet_places(puddles: Puddles) -> List<Vec> {
  List.filled_by(columns * rows, cell => middle_of(cell)).filter(place => puddles.cover(place))
}

// The steel is 580 by 400 mm, and its corners are rounded by 13.
test "the middle of every cell is on the steel, and in that cell" {
  for cell in 0..columns * rows {
    expect (middle_of(cell).abs() - vec(277, 187)).max(vec(0, 0)).length() < 13.0
    expect cell_at(middle_of(cell) + 4.9) == cell and cell_at(middle_of(cell) - 4.9) == cell
  }
}

test "a ladleful spreads into a round puddle, and then stays as it is" {
  var puddles = puddle_at(vec(5, 5))
  expect wet_places(puddles).all(place => (place - vec(5, 5)).length() < 80.0)
  expect wet_places(puddles).count(place => (place - vec(5, 5)).length() < 50.0) == 69

  settled = puddles.cells
  for _ in 0..600 { puddles.spread() }
  expect puddles.cells == settled and settled.sum() == 25_000
}

test "a puddle at the rim doesn't run over it, or round to the other side" {
  corner = vec(each(-290.0, 290.0), each(-200.0, 200.0))
  puddles = puddle_at(corner * 2.0)
  expect puddles.cells.sum() == 25_000
  expect wet_places(puddles).all(place => (place - corner).length() < 170.0)
}
