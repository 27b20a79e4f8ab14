import ./judge
import ./kitchen { Kitchen }
import ./menu { Dish }

test "in a minute, the cook has chopped, mixed and turned most of the food" {
  set_time_limit(120s)
  var rng = random.new(1)
  var kitchen = Kitchen(Dish.chicken.lay_out(edit rng), 1), cook = Cook(1)
  expect judge.mark(kitchen.batch.pieces, :dry) == judge.Marks { gravy: 100, neglected: 100 }

  for _ in 0..3600 { kitchen.step(cook.step(kitchen.batch.pieces)) }
  marks = judge.mark(kitchen.batch.pieces, :dry)
  expect kitchen.batch.pieces.size > 500 and not kitchen.glue.bonds.is_empty()
  expect marks.mixing > 80 and marks.browning > 45 and marks.neglected < 20
}
