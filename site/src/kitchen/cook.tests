import ./judge
import ./kitchen { Kitchen }
import ./menu { Dish }

test "in a minute, the cook has chopped, mixed and turned most of the food" {
  set_time_limit(480s)
  var rng = random.new(1)
  var kitchen = Kitchen(Dish.chicken.lay_out(edit rng), 1), cook = Cook(1)
  expect judge.mark(kitchen.batch.pieces, :dry) == judge.Marks { gravy: 100, neglected: 100 }

  for _ in 0..3600 { kitchen.step(cook.step(kitchen.batch.pieces)) }
  marks = judge.mark(kitchen.batch.pieces, :dry)
  expect kitchen.batch.pieces.size > 500 and not kitchen.glue.bonds.is_empty()
  expect marks.mixing > 80 and marks.browning > 45 and marks.neglected < 20
}

test "two ladles that are left unstirred don't wet half of a chopped dish" {
  set_time_limit(480s)
  var rng = random.new(7)
  var kitchen = Kitchen(Dish.chicken.lay_out(edit rng), 7), cook = Cook(7)
  for _ in 0..4 {
    for _ in 0..800 { kitchen.step(cook.step(kitchen.batch.pieces)) }
    var left = copy kitchen
    for _ in 0..2 { left.pour_gravy() }
    for _ in 0..600 { left.step(Grip { at: resting_place }) }
    expect judge.mark(left.batch.pieces, :with_gravy).gravy < 50
  }
}
