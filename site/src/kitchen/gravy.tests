// Gravy in the kitchen: how it's poured, and where it goes from there.
import ../playing { hover, leave, press }
import ../rules/batch { Tally }
import ../rules/body { Body, Flight }
import ../rules/griddle { Flame }
import ../rules/piece { Piece }
import ../rules/plane { Vec, vec }
import ../rules/puddles { middle_of, wet_places }
import ../rules/samples { roti_at, square, square_at, wetted }
import ./kitchen { Kitchen, kitchen_with, put_on }
import ./menu

fn gravy_in(kitchen: Kitchen) -> List<Int> { kitchen.batch.pieces.map(piece => piece.gravy) }

// A kitchen in which one ladle has just been poured over these pieces.
fn ladled(pieces: [Piece], flame: Flame) -> Kitchen {
  var kitchen = kitchen_with(pieces)
  kitchen.flame = flame
  kitchen.pour_gravy()
  kitchen
}

test "there are six ladles of 25 g, and each lands near the middle" {
  var kitchen = kitchen_with([])
  for expected in [25_000, 50_000, 75_000, 100_000, 125_000, 150_000, 150_000] {
    kitchen.pour_gravy()
    expect kitchen.batch.poured == expected and kitchen.batch.puddles.weight == expected
  }

  expect wet_places(kitchen.batch.puddles).all(place => place.length() < 65.0)
}

test "a ladle wets only the pieces that it lands on, and the rest makes a puddle" {
  flying = Body { at: vec(0, 0), support: :air(Flight { seconds: 1, half_turns: 0 }) }
  kitchen = ladled(
    [
      square_at(:leek, 20, 0, 0),
      square_at(:roti, 120, 0, 0),
      square_at(:leek, 20, 150, 0),
      square(:leek, 60, flying),
    ],
    :off,
  )
  expect gravy_in(kitchen) == [0, 12_500, 0, 0] and kitchen.batch.puddles.weight == 12_500
}

test "a ladle leaves a small piece no more than 50% wet" {
  kitchen = ladled([square_at(:leek, 20, 10, -10)], :off)
  expect gravy_in(kitchen) == [600] and kitchen.batch.pieces[0].weight == 1200
}

test "a ladle on bare steel is all there after five minutes with the flame off" {
  var kitchen = ladled([], :off)
  leave(edit kitchen, seconds: 300)
  expect kitchen.batch.tally()
    == Tally { poured: 25_000, in_food: 0, on_steel: 25_000, boiled_off: 0 }
}

test "plating leaves the puddles behind" {
  var kitchen = ladled([square_at(:roti, 120, 0, 0)], :off)
  puddles = kitchen.batch.puddles
  _ = kitchen.serve(:dry)
  expect kitchen.batch.puddles == puddles and puddles.weight == 12_500
}

test "on Medium, each ladle on bare steel is gone in 10 to 30 seconds, with some to spare" {
  var kitchen = kitchen_with([])
  for poured in 25_000..=150_000 by 25_000 {
    kitchen.pour_gravy()
    leave(edit kitchen, seconds: 10)
    expect kitchen.batch.puddles.weight > 5000
    leave(edit kitchen, seconds: 15)
    expect kitchen.batch.tally() == Tally { poured, in_food: 0, on_steel: 0, boiled_off: poured }
  }
}

test "a piece in a fresh puddle soaks it up and doesn't brown, and one on bare steel browns" {
  var kitchen = ladled([], :medium)
  put_on(edit kitchen, each(roti_at(2000, 15, -10), menu.whole(:roti, vec(15, -10), 0)))
  put_on(edit kitchen, roti_at(2000, -70, 45))
  leave(edit kitchen, seconds: 1)
  expect kitchen.batch.pieces.map(piece => piece.browning(:back)) == [0, 6000]
  expect gravy_in(kitchen).map(gravy => gravy > 0) == [true, false]
}

test "a piece soaks until it's 50% wet, and still doesn't brown while the puddle lasts" {
  var kitchen = ladled([roti_at(2000, 15, -10)], :off)
  leave(edit kitchen, seconds: 10)
  expect gravy_in(kitchen) == [1000]

  kitchen.flame = :medium
  leave(edit kitchen, seconds: 5)
  expect kitchen.batch.pieces[0].browning(:back) == 0 and kitchen.batch.pieces[0].doneness == 30_000
}

test "a wet piece on bare steel browns as a dry one does, and slowly dries" {
  var kitchen = kitchen_with([roti_at(2000, -40, 0, gravy: 600), roti_at(2000, 40, 0)])
  leave(edit kitchen, seconds: 30)
  expect kitchen.batch.pieces.map(piece => piece.browning(:back)) == [180_000, 180_000]
  expect 500 < gravy_in(kitchen)[0] < 570
}

test "nothing boils off a piece that's on the heap, or in a cold corner" {
  var kitchen = kitchen_with([
    roti_at(2000, 270, -183, gravy: 600),
    roti_at(2000, 0, 0),
    roti_at(2000, 0, 0, gravy: 1),
  ])
  kitchen.flame = :high
  leave(edit kitchen, seconds: 30)
  expect gravy_in(kitchen) == [600, 0, 1]
}

test "gravy passes up or down between pieces that touch, and not to one that's 50 mm away" {
  (lower, upper) = each((0, 400), (400, 0))
  var kitchen = kitchen_with([
    roti_at(2000, 0, 0, gravy: lower),
    roti_at(2000, 0, 0, gravy: upper),
    roti_at(2000, 75, 0),
  ])
  kitchen.flame = :off
  leave(edit kitchen, seconds: 10)
  expect gravy_in(kitchen) == [200, 200, 0]
}

test "gravy passes from the wetter piece, though the drier one holds more" {
  var kitchen =
    kitchen_with([wetted(square_at(:roti, 50, 0, 0), 1000), roti_at(2000, 0, 0, gravy: 800)])
  kitchen.flame = :off
  leave(edit kitchen, seconds: 10)
  expect gravy_in(kitchen) == [1500, 300]
}

// The milligrams of gravy that lie on one part of the steel.
fn lying(kitchen: Kitchen, is_there: fn(Vec) -> Bool) -> Int {
  var total = 0
  for cell, milligrams in kitchen.batch.puddles.cells {
    if is_there(middle_of(cell)) { total += milligrams }
  }

  total
}

// Drags from the far rim toward the cook, as far as `y`.
fn scrape_down(edit kitchen: Kitchen, x: F64, y: F64) {
  hover(edit kitchen, vec(x, -200), ticks: 30)
  for tick in 0..60 {
    press(edit kitchen, vec(x, min(F64(tick) * 10.0 - 200.0, y)), ticks: 1)
  }
}

test "scraping pushes a puddle along, and leaves one that it misses" {
  (x, is_pushed) = each((0.0, true), (200.0, false))
  var kitchen = ladled([], :off)
  leave(edit kitchen, seconds: 3)
  expect lying(kitchen, place => place.y > 70.0) == 0

  scrape_down(edit kitchen, x, 140)
  pushed = lying(kitchen, place => place.y > 70.0)
  expect if is_pushed { pushed > 22_000 } else { pushed == 0 }
}

test "a puddle that's scraped against the rim stays on the steel" {
  var kitchen = ladled([], :off)
  scrape_down(edit kitchen, 0, 400)
  expect lying(kitchen, place => 120.0 < place.y < 200.0) > 22_000
  expect lying(kitchen, _ => true) == 25_000
}
