import ../rules/body { Body }
import ../rules/plane { vec }
import ../rules/samples { fried, rectangle, roti_at, square_at }

// Eight rows of eight golden squares.
fn grid(is_leek: fn(Int, Int) -> Bool) -> List<Piece> {
  List.filled_by(64, k => {
    food: Food = if is_leek(k % 8, k / 8) { :leek } else { :roti }
    fried(square_at(food, 12, F64(k % 8) * 15.0, F64(k / 8) * 15.0), 20, 20)
  })
}

fn checkered() -> List<Piece> { grid((x, y) => (x + y) % 2 == 0) }

// A small piece, after this long on each face.
fn roti_fried_for(front_seconds: Int, back_seconds: Int) -> Piece {
  fried(square_at(:roti, 12, 0, 0), front_seconds, back_seconds)
}

expect mark([], :dry).stars() == 0
expect Marks { size: 90, mixing: 60, browning: 30, gravy: 100, neglected: 10 }.overall() == 54

test "even, mixed and golden pieces get full marks" {
  expect mark(checkered(), :dry)
    == Marks { size: 100, mixing: 100, browning: 100, gravy: 100, neglected: 0 }
  expect mark(checkered(), :dry).stars() == 5
}

test "foods that lie apart lose only the mark for mixing" {
  apart = Marks { size: 100, mixing: 0, browning: 100, gravy: 100, neglected: 0 }
  expect mark(grid((x, _) => x < 4), :dry) == apart
  expect mark(grid((_, y) => y < 4), :dry) == apart
}

test "one slab spoils the mark for size, and is picked out" {
  marks = mark(checkered() + [fried(square_at(:roti, 52, 50, 50), 20, 20)], :dry)
  expect marks.size < 10 and marks.neglected == 25
}

test "each face earns half of the mark for browning" {
  expect mark([roti_fried_for(0, 0)], :dry).browning == 0
  expect mark([roti_fried_for(0, 20)], :dry).browning == 50
  expect mark([roti_fried_for(70, 20)], :dry).browning == 50
}

test "a piece is neglected if it's burnt, too big or was never browned" {
  expect fault_of(roti_fried_for(0, 4)) is none and fault_of(roti_fried_for(48, 20)) is none
  expect fault_of(roti_fried_for(3, 3)) == :pale
  expect fault_of(roti_fried_for(49, 0)) == :burnt
  expect fault_of(fried(square_at(:roti, 26, 0, 0), 20, 20)) == :too_big
}

test "a piece of any food is too big just above 650 square millimeters" {
  food = each(Food.all)
  fits = fried(rectangle(food, vec(26, 25), Body { at: vec(0, 0) }), 20, 20)
  too_big = fried(rectangle(food, vec(31, 21), Body { at: vec(0, 0) }), 20, 20)
  expect fault_of(fits) is none and fault_of(too_big) == :too_big
  expect mark([fits], :dry).size == 100 and mark([too_big], :dry).size == 0
}

fn stars_for(score: Mark) -> Int {
  Marks { size: score, mixing: score, browning: score, gravy: 100 }.stars()
}

test "the stars come at scores of 15, 35, 55, 72 and 85" {
  (stars, lowest, highest) =
    each((0, 0, 14), (1, 15, 34), (2, 35, 54), (3, 55, 71), (4, 72, 84), (5, 85, 100))
  for score in lowest..=highest { expect stars_for(score) == stars }
}

// Two grams of golden roti that holds this much gravy.
fn golden_roti(gravy: Size) -> Piece { fried(roti_at(2000, 0, 0, gravy: gravy), 20, 20) }

fn suited_by(piece: Piece) -> List<Request> {
  Request.all.filter(request => mark([piece], request).gravy == 100)
}

test "the requests meet at wetnesses of 5%, 15% and 30%" {
  for gravy in [0, 99] { expect suited_by(golden_roti(gravy)) == [:dry] }
  for gravy in [100, 299] { expect suited_by(golden_roti(gravy)) == [:with_gravy] }
  for gravy in [300, 599] { expect suited_by(golden_roti(gravy)) == [:extra_gravy] }
  expect suited_by(golden_roti(600)) == []
}

test "the mark for gravy is the share of the weight that suits, rounded down" {
  pieces = [golden_roti(200), golden_roti(200), golden_roti(0)]
  expect [Request.with_gravy, :dry, :extra_gravy].map(request => mark(pieces, request).gravy)
    == [66, 33, 0]

  // This slab weighs 10 g, and counts though it's picked out.
  expect mark(pieces + [square_at(:roti, 50, 0, 0)], :dry).gravy == 75
}

test "a dish leans wet only if more weight is over the request than under it" {
  expect mark([golden_roti(300), golden_roti(100)], :with_gravy).leans_wet
  expect not mark([golden_roti(300), golden_roti(99)], :with_gravy).leans_wet
  expect not mark(
    [golden_roti(900), golden_roti(900), square_at(:roti, 50, 0, 0)],
    :with_gravy,
  ).leans_wet
}

test "the mark for gravy scales the score, down to a half" {
  (gravy, score, stars) = each((100, 85, 5), (80, 76, 4), (0, 42, 2))
  marks = Marks { size: 90, mixing: 90, browning: 75, gravy }
  expect (marks.overall(), marks.stars()) == (score, stars)
}

// The score is rounded down before it's scaled, from 85.67 to 85, as well as after.
expect Marks { size: 90, mixing: 90, browning: 77, gravy: 80 }.overall() == 76
