import ../rules/food { Food }
import ../rules/samples { edge_at, square_at }

// A leek lies on the right end of a piece that has cooked for this many ticks on medium.
fn leek_on(food: Food, ticks: Int) -> (Glue, Batch) {
  var batch = Batch(), glue = Glue()
  batch.add(square_at(food, 60, 0, 0))
  batch.add(square_at(:leek, 12, 25, 0))
  for _ in 0..ticks { batch.cook(:medium) }
  for _ in 0..2 { glue.stick(batch.pieces, [Contact { upper: 1, lower: 0 }]) }
  (glue, batch)
}

test "only egg sticks, and only while it's setting" {
  expect leek_on(:egg, 800).0.bonds == [Bond { egg: 0, other: 1, length: 25 }]
  expect leek_on(:egg, 549).0.bonds.is_empty()
  expect leek_on(:egg, 1100).0.bonds.is_empty()
  expect leek_on(:roti, 800).0.bonds.is_empty()
}

test "a glued piece drags its egg along, unless it's jerked away" {
  (x, egg_x, bonds) = each((35.0, 5.0, 1), (60.0, 0.0, 0))
  var (glue, batch) = leek_on(:egg, 800)
  batch.move(1, Body { at: vec(x, 0) })
  glue.hold(edit batch)
  expect (batch.pieces[0].body.at.x, glue.bonds.size) == (egg_x, bonds)
}

test "a glued piece knows which way its egg is" {
  (glue, batch) = leek_on(:egg, 800)
  expect glue.bearings(batch.pieces) == [vec(0, 0), vec(-1, 0)]
}

test "a clump is tossed as one" {
  var (glue, batch) = leek_on(:egg, 800)
  flight = Flight { seconds: 0.5, half_turns: 1 }
  glue.launch(edit batch, 1, vec(0, 90), 0, flight)
  glue.hold(edit batch)
  expect batch.pieces[0].body.support == :air(flight)
    and batch.pieces[0].body.velocity == vec(0, 90)
}

test "a bond follows the part of the egg that it's on, and a chop between the two severs it" {
  var (glue, batch) = leek_on(:egg, 800)
  cuts = batch.chop(edge_at(-10))
  glue.chop(batch.pieces, edge_at(-10), cuts)
  expect glue.bonds == [Bond { egg: 2, other: 1, length: 15 }]

  glue.chop(batch.pieces, edge_at(16), [])
  expect glue.bonds.is_empty()
}

// The leek ends at x = 19, and is nearer the center of the strip than that of the rest.
test "a piece stays glued when a strip is cut off its egg beside it" {
  var (glue, batch) = leek_on(:egg, 800)
  batch.move(1, Body { at: vec(13, 0) })
  cuts = batch.chop(edge_at(20))
  glue.chop(batch.pieces, edge_at(20), cuts)
  expect glue.bonds == [Bond { egg: 0, other: 1, length: 18 }]
}
