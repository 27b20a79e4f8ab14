fn run(edit body: Body, ticks: Int) {
  for _ in 0..ticks {
    body.advance([vec(-10, -10), vec(10, -10), vec(10, 10), vec(-10, 10)])
  }
}

test "a piece lands on its other face after an odd number of half turns" {
  half_turns = each(0..4)
  var body = Body { at: vec(0, 0) }
  body.launch(vec(100, 0), 0, Flight { seconds: 0.5, half_turns })
  run(edit body, 15)
  expect body.height().is_near(81.25, 0.01)

  run(edit body, 14)
  facing_in_the_air = body.facing()
  run(edit body, 2)
  expect body.support == :heap and body.height() == 0.0
  expect (body.down == :front) == (half_turns == 1 or half_turns == 3)
  expect body.facing().is_near(facing_in_the_air, 0.1)
}

test "a sliding piece comes to rest" {
  var body = Body { at: vec(0, 0), velocity: vec(300, 0) }
  run(edit body, 60)
  expect 25.0 < body.at.x < 40.0 and body.velocity.length() < 0.1
}

test "a piece bounces off the rim" {
  var body = Body { at: vec(270, 0), velocity: vec(2000, 0) }
  run(edit body, 3)
  expect body.at.x < 280.0 and body.velocity.x < 0.0
}

test "a corner that swings into the rim pushes its piece in, and doesn't turn it back" {
  var body = Body { at: vec(276, 0), velocity: vec(-6, 0), spin: 15.0 * pi }
  run(edit body, 1)
  expect body.at.x.is_near(286.0 - 200.0.sqrt(), 1e-9) and body.velocity.x < 0.0
}

test "an offset on a turned and flipped piece converts both ways" {
  body = Body { at: vec(100, 50), heading: pi / 2.0, down: :front }
  expect (body.to_griddle(vec(10, 4)) - vec(104, 60)).length() < 1e-9
  expect (body.to_offset(vec(104, 60)) - vec(10, 4)).length() < 1e-9
}
