import ../playing { leave }
import ../rules/samples { roti_at, square_at }
import ./judge
import ./kitchen { Kitchen, kitchen_with }
import ./menu { Dish }

test "in a minute, the cook has chopped, mixed and turned most of the food" {
  set_time_limit(480s)
  var rng = random.new(1)
  var kitchen = Kitchen(Dish.chicken.lay_out(edit rng), 1), cook = Cook(1)
  expect judge.mark(kitchen.batch.pieces, :dry) == judge.Marks { gravy: 100, neglected: 100 }

  for _ in 0..3600 { kitchen.step(cook.step(kitchen.batch.pieces)) }
  marks = judge.mark(kitchen.batch.pieces, :dry)
  expect kitchen.batch.pieces.size > 500 and not kitchen.glue.bonds.is_empty()
  expect marks.mixing > 80 and marks.browning > 45 and marks.neglected < 20
}

test "two ladles that are left unstirred don't wet half of a chopped dish" {
  set_time_limit(480s)
  var rng = random.new(7)
  var kitchen = Kitchen(Dish.chicken.lay_out(edit rng), 7), cook = Cook(7)
  for _ in 0..4 {
    for _ in 0..800 { kitchen.step(cook.step(kitchen.batch.pieces)) }
    var left = copy kitchen
    for _ in 0..2 { left.pour_gravy() }
    leave(edit left, seconds: 10)
    expect judge.mark(left.batch.pieces, :with_gravy).gravy < 50
  }
}

// For With gravy, a first ladle is worth pouring on more than 125 g of dry food. These slabs weigh
// 122.5 g and 129.6 g.
test "the cook pours for what a taste has left, without the piece or its gravy" {
  (width, gravy, before, after) = each((175.0, 0, true, false), (180.0, 1000, false, true))
  var kitchen = kitchen_with([square_at(:roti, width, 0, 0), roti_at(2600, 0, 0, gravy: gravy)])
  expect (gravy_job(kitchen, :with_gravy, 0) == :pour) == before
  kitchen.taste(:with_gravy)
  expect (gravy_job(kitchen, :with_gravy, 0) == :pour) == after
}
