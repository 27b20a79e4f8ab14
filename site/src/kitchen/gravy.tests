// Gravy in the kitchen: how it's poured, and where it goes from there.
import ../rules/batch { Tally }
import ../rules/body { Body, Flight }
import ../rules/griddle { Flame }
import ../rules/piece { Piece }
import ../rules/plane { vec }
import ../rules/puddles { wet_places }
import ../rules/samples { square, square_at }
import ./kitchen { Kitchen, hold, kitchen_with }
import ./wrist { Grip, resting_place }

fn leave(edit kitchen: Kitchen, seconds: Int) {
  hold(edit kitchen, Grip { at: resting_place }, seconds * 60)
}

fn gravy_in(kitchen: Kitchen) -> List<Int> { kitchen.batch.pieces.map(piece => piece.gravy) }

// A kitchen in which one ladle has just been poured over these pieces.
fn ladled(pieces: [Piece], flame: Flame) -> Kitchen {
  var kitchen = kitchen_with(pieces)
  kitchen.flame = flame
  kitchen.pour_gravy()
  kitchen
}

test "there are six ladles of 25 g, and each lands near the middle" {
  var kitchen = kitchen_with([])
  for expected in [25_000, 50_000, 75_000, 100_000, 125_000, 150_000, 150_000] {
    kitchen.pour_gravy()
    expect kitchen.batch.poured == expected and kitchen.batch.puddles.weight == expected
  }

  expect wet_places(kitchen.batch.puddles).all(place => place.length() < 65.0)
}

test "a ladle wets only the pieces that it lands on, and the rest makes a puddle" {
  flying = Body { at: vec(0, 0), support: :air(Flight { seconds: 1, half_turns: 0 }) }
  kitchen = ladled(
    [
      square_at(:leek, 20, 0, 0),
      square_at(:roti, 120, 0, 0),
      square_at(:leek, 20, 150, 0),
      square(:leek, 60, flying),
    ],
    :off,
  )
  expect gravy_in(kitchen) == [0, 12_500, 0, 0] and kitchen.batch.puddles.weight == 12_500
}

test "a ladle leaves a small piece no more than 50% wet" {
  kitchen = ladled([square_at(:leek, 20, 10, -10)], :off)
  expect gravy_in(kitchen) == [600] and kitchen.batch.pieces[0].weight == 1200
}

test "a ladle on bare steel is all there after five minutes with the flame off" {
  var kitchen = ladled([], :off)
  leave(edit kitchen, 300)
  expect kitchen.batch.tally()
    == Tally { poured: 25_000, in_food: 0, on_steel: 25_000, boiled_off: 0 }
}

test "plating leaves the puddles behind" {
  var kitchen = ladled([square_at(:roti, 120, 0, 0)], :off)
  puddles = kitchen.batch.puddles
  _ = kitchen.serve()
  expect kitchen.batch.puddles == puddles and puddles.weight == 12_500
}
