// The scrapers in the kitchen: what a tap, a hold and a sweep do to the food.
import ../playing { Playable, hover, move_wildly, press }
import ../rules/food { Food }
import ../rules/griddle
import ../rules/piece { Piece }
import ../rules/plane { vec }
import ../rules/samples { square_at }
import ./blade { Motion, Stroke }
import ./judge
import ./kitchen { Kitchen, kitchen_with, strike }
import ./menu { Dish }

// Drags leftward from the right rim to x = 100, and lets go.
fn sweep(edit kitchen: Kitchen) {
  for tick in 0..=19 {
    press(edit kitchen, vec(290.0 - F64(tick) * 10.0, 0), ticks: 1)
  }

  hover(edit kitchen, vec(100, 0), ticks: 1)
}

test "a tap cuts under the pointer, and a beat later on the other side" {
  var kitchen = kitchen_with([
    square_at(:roti, 60, 150, 0), square_at(:onion, 60, -150, 0), square_at(:leek, 60, 0, 0),
  ])
  press(edit kitchen, vec(150, 0), ticks: 4)
  expect kitchen.batch.pieces.map(piece => piece.food) == [:roti, :onion, :leek, :roti]
  hover(edit kitchen, vec(150, 0), ticks: 11)
  expect kitchen.batch.pieces.size == 4
  hover(edit kitchen, vec(150, 0), ticks: 1)
  expect kitchen.batch.pieces.map(piece => piece.food) == [:roti, :onion, :leek, :roti, :onion]
  expect kitchen.batch.pieces[4].body.is_flying() and kitchen.batch.pieces[2].body.at == vec(0, 0)
}

// Drums for 20 seconds on a whole ingredient, which the seed lays anywhere that it fits. The
// scraper's way there sets the angle that it starts at.
fn drummed(food: Food, seed: u64) -> List<Piece> {
  var rng = random.new(seed)
  at = vec(rng.float() - 0.5, rng.float() - 0.5) * vec(440, 260)
  var kitchen = kitchen_with([menu.whole(food, at, rng.float() * 6.3)])
  hover(edit kitchen, at, ticks: 30)
  press(edit kitchen, at, seconds: 20)
  kitchen.batch.pieces
}

fn is_a_third_chopped(pieces: [Piece]) -> Bool {
  judge.weight_of(pieces.filter(piece => piece.area() <= 650.0)) * 3 >= judge.weight_of(pieces)
}

test "drumming chops a roti wherever it lies, and flips some of the pieces" (seed: u64) {
  set_time_limit(480s)
  pieces = drummed(:roti, seed)
  expect is_a_third_chopped(pieces)
  expect pieces.any(piece => piece.body.down == :front)
}

test "drumming chops every ingredient" {
  set_time_limit(480s)
  expect is_a_third_chopped(drummed(each(Food.all), each(1, 2, 3)))
}

test "a sweep carries and tosses what's in its path, and nothing else" {
  var kitchen = kitchen_with([square_at(:roti, 10, 170, 0), square_at(:roti, 10, 170, 140)])
  sweep(edit kitchen)
  (swept, spared) = (kitchen.batch.pieces[0].body, kitchen.batch.pieces[1].body)
  expect swept.is_flying() and swept.at.x < 105.0
  expect not spared.is_flying() and spared.at == vec(170, 140)
}

test "a beat later, the second scraper carries and tosses food the opposite way" {
  var kitchen = kitchen_with([square_at(:roti, 10, -170, 0)])
  sweep(edit kitchen)
  hover(edit kitchen, vec(100, 0), ticks: 11)
  expect not kitchen.batch.pieces[0].body.is_flying()
  hover(edit kitchen, vec(100, 0), ticks: 1)
  swept = kitchen.batch.pieces[0].body
  expect swept.is_flying() and swept.at.x > -105.0
  expect kitchen.motions[1].stroke is :toss(velocity) and velocity.x > 0.0
}

test "of all the strokes, only a chop cuts the piece that's under the edge" {
  stroke = each(Stroke.idle, :chop, :scrape(vec(0, 5)), :toss(vec(0, 600)))
  var kitchen = kitchen_with([square_at(:roti, 60, 0, 0)])
  strike(edit kitchen, Motion { pose: Pose { at: vec(0, 0), angle: 0 }, stroke })
  expect kitchen.batch.pieces.size == if stroke == :chop { 2 } else { 1 }
}

test "food that's scraped against the rim keeps its corners on the steel" {
  var kitchen = kitchen_with([menu.whole(:leek, vec(170, 0), 0)]), farthest = 0.0
  for tick in 0..90 {
    kitchen.play(vec(F64(tick) * 10.0, 0), tick < 35)
    for piece in kitchen.batch.pieces {
      for corner in piece.corners() { farthest = max(farthest, corner.x) }
    }
  }

  expect 285.0 < farthest < 290.0
}

test "wild play keeps all the food on the griddle, and in the pile" {
  set_time_limit(480s)
  var rng = random.new(each(0..3))
  var kitchen = Kitchen(Dish.egg.lay_out(edit rng), rng.next())
  for _ in 0..200 { move_wildly(edit kitchen, edit rng) }

  pieces = kitchen.batch.pieces
  expect pieces.size > 60
  expect pieces.all(piece => griddle.keep_inside(piece.body.at, 0) == piece.body.at)
  expect kitchen.pile.order.sorted() == List.filled_by(pieces.size, index => index)
}
