import random
import ../playing { hover, leave, near_right_corner, press, take_the_scrapers, taken_over }
import ../rules/plane { vec }
import ../rules/samples { roti_at, square_at }
import ../world { World, change_request }
import ./kitchen { kitchen_with }
import ./menu { Dish }
import ./plate { Verdict, serving_place }

// Waits for the cook to serve, and checks on each tick that the gravy adds up.
fn next_verdict(edit world: World) -> Verdict {
  while world.is_serving { leave(edit world, ticks: 1) }
  while not world.is_serving {
    batch = world.kitchen.batch
    expect batch.poured
      == batch.pieces.sum(piece => piece.gravy) + batch.puddles.cells.sum() + batch.boiled_off
    leave(edit world, ticks: 1)
  }

  world.plate?.verdict else panic("nothing was served")
}

// What he's seen to do until he has served, each with the second of his work that it's in.
fn chores_until_served(edit world: World) -> List<(Int, Command)> {
  var chores = List<(Int, Command)>()
  while not world.is_serving {
    (flame, eggs, ladles) =
      (world.kitchen.flame, world.kitchen.eggs_left, world.kitchen.ladle.servings_left)
    leave(edit world, ticks: 1)
    second = (world.cook?.ticks_worked else panic("he has gone")).ceil_div(60)
    if world.kitchen.flame != flame { chores.push((second, :set_flame(world.kitchen.flame))) }
    if world.kitchen.eggs_left < eggs { chores.push((second, :crack_egg)) }
    if world.kitchen.ladle.servings_left < ladles { chores.push((second, :pour_gravy)) }
    if world.is_serving { chores.push((second, :serve)) }
  }

  chores
}

// The flames that he turns to among these chores, each with its second.
fn flames_in(chores: [(Int, Command)]) -> List<(Int, Flame)> {
  chores.filter_map(((second, chore)) => if chore is :set_flame(flame) {
    (second, flame)
  } else {
    none
  })
}

// ## Whole orders

test "in a minute, the cook has chopped, mixed and turned most of the food" {
  set_time_limit(480s)
  var rng = random.new(1)
  var kitchen = Kitchen(Dish.chicken.lay_out(edit rng), 1), cook = Cook(1)
  expect judge.mark(kitchen.batch.pieces, :dry) == judge.Marks { gravy: 100, neglected: 100 }

  for _ in 0..3600 { kitchen.step(cook.step(kitchen.batch.pieces)) }
  marks = judge.mark(kitchen.batch.pieces, :dry)
  expect kitchen.batch.pieces.size > 500 and not kitchen.glue.bonds.is_empty()
  expect marks.mixing > 80 and marks.browning > 45 and marks.neglected < 20
}

test "left alone, the cook serves a good dish and starts the next" {
  set_time_limit(480s)
  var world = World(1)
  while not world.is_serving { leave(edit world, seconds: 1) }
  expect 60 * 60 < world.ticks < 80 * 60
  leave(edit world, seconds: 3)
  expect world.is_serving and world.focus() == serving_place
  expect world.kitchen.batch.pieces.is_empty() and world.kitchen.eggs_left == 2
  expect world.plate is some(plate) and plate.verdict.marks.stars() >= 4

  leave(edit world, seconds: 11)
  expect world.dish == :vegetable and world.focus() == vec(0, 0) and world.kitchen.flame == :medium
}

test "on layout 2, he does each chore on time, and leaves the plate on show for 12 seconds" {
  set_time_limit(480s)
  var world = World(2)
  expect chores_until_served(edit world) == [
    (20, :pour_gravy), (22, :pour_gravy), (32, :pour_gravy), (34, :crack_egg),
    (62, :set_flame(:high)), (72, :serve),
  ]
  expect world.plate?.verdict.marks.overall() == 85

  leave(edit world, seconds: 11, ticks: 59)
  expect world.is_serving
  leave(edit world, ticks: 1)
  expect not world.is_serving and world.dish == :vegetable
}

test "the cook earns four stars on each of his first three orders, and pours nothing for Dry" {
  set_time_limit(960s)
  var world = World(each(2, 3))
  for request in [Request.with_gravy, :dry, :extra_gravy] {
    verdict = next_verdict(edit world)
    expect world.request == request and verdict.marks.stars() >= 4 and verdict.marks.gravy >= 85
    expect (verdict.gravy.poured == 0) == (request == :dry)
  }
}

test "the cook never tastes, and his first three orders end with these figures" {
  set_time_limit(960s)
  var world = World(2)
  for figures in [(4320, 85, 462_793), (9480, 87, 421_746), (14_640, 84, 436_766)] {
    verdict = next_verdict(edit world)
    expect (world.ticks, verdict.marks.overall(), verdict.served) == figures
    expect verdict.tasted == 0 and world.kitchen.spoon.tastes_left() == 3
  }
}

test "the cook carries on through three tastes of his Dry order, and the next has three more" {
  set_time_limit(960s)
  var world = World(1)
  _ = next_verdict(edit world)
  while world.is_serving { leave(edit world, ticks: 1) }
  leave(edit world, seconds: 40)
  for tastes_left in [2, 1, 0, 0] {
    (had_one, count) = (world.kitchen.spoon.tastes_left() > 0, world.kitchen.batch.pieces.size)
    world.obey(:taste)
    expect world.kitchen.spoon.tastes_left() == tastes_left and world.cook is not none
    expect world.kitchen.batch.pieces.size == if had_one { count - 1 } else { count }
    leave(edit world, seconds: 1)
  }

  put_on = world.kitchen.batch.weight
  eaten = world.kitchen.spoon.eaten.sum(spoonful => spoonful.piece.weight)
  verdict = next_verdict(edit world)
  expect world.request == :dry and verdict.marks.stars() >= 4 and verdict.tasted == eaten
  expect verdict.served + verdict.picked.sum() + verdict.tasted == put_on

  while world.is_serving { leave(edit world, ticks: 1) }
  expect world.kitchen.batch.tasted == 0 and world.kitchen.spoon.tastes_left() == 3
}

// ## The flame

fn score_of(world: World) -> Int {
  judge.mark(world.kitchen.batch.pieces, world.request).overall()
}

test "called to a good dish that's starting to burn, he serves it as good, on no more heat" {
  set_time_limit(1920s)
  var world = taken_over(u64(each(0..20)))
  leave(edit world, seconds: 20)
  world.obey(:call_cook)
  leave(edit world, seconds: 60)
  take_the_scrapers(edit world)
  given = score_of(world)
  expect world.cook is none and world.kitchen.flame == :medium and given >= 55

  world.obey(:call_cook)
  flames = flames_in(chores_until_served(edit world)).map(((_, flame)) => flame)
  expect ([Flame.medium] + flames).is_sorted_by(flame => -flame.heat)
  expect world.plate is some(plate) and plate.verdict.marks.overall() >= given - 5
}

// On these layouts the score dips for a moment, just as a few pieces burn.
test "he doesn't give up on a dish that he's still making better" {
  set_time_limit(480s)
  var world = World(each(154, 182))
  press(edit world, near_right_corner, ticks: 3)
  hover(edit world, near_right_corner, seconds: 20)
  world.obey(:call_cook)
  leave(edit world, seconds: 60)
  expect not world.is_serving and world.kitchen.flame == :medium
}

// A dish of any request, which has been neglected, worked on and neglected again, on any flame.
fn dish_left_by_player(seed: u64) -> World {
  var world = taken_over(seed), rng = random.new(seed)
  for _ in 0..rng.below(3) {
    for command in [Command.serve, :next_order] { world.obey(command) }
  }

  world.obey(:set_flame(Flame.all[rng.between(1, 3)]))
  leave(edit world, seconds: rng.below(25))
  world.obey(:call_cook)
  for _ in 0..rng.between(30, 78) {
    var later = copy world
    leave(edit later, seconds: 1)
    if later.is_serving { break }
    world = later
  }

  take_the_scrapers(edit world)
  world.obey(:set_flame(Flame.all[rng.below(4)]))
  leave(edit world, seconds: rng.below(15))
  world
}

test "whatever dish he's called to, he serves it at most five points worse" {
  set_time_limit(1920s)
  var world = dish_left_by_player(u64(each(0..24)))
  given = score_of(world)
  world.obey(:call_cook)
  expect next_verdict(edit world).marks.overall() >= given - 5
}

test "he goes to High for a dish that needs it, and to Off for one that's spoiling" {
  set_time_limit(480s)
  (neglect, last) = each((0, Flame.high), (40, Flame.off))
  var world = World(2)
  if neglect > 0 { take_the_scrapers(edit world) }
  leave(edit world, seconds: neglect)
  world.obey(:call_cook)
  expect world.kitchen.flame == :medium
  expect flames_in(chores_until_served(edit world)).map(((_, flame)) => flame) == [last]
}

test "he leaves a flame that was relit on Low until his 62nd second, and still earns four stars" {
  set_time_limit(960s)
  var world = World(u64(each(1..=10)))
  for flame in [Flame.off, :low] {
    leave(edit world, seconds: 5)
    world.obey(:set_flame(flame))
  }

  chores = chores_until_served(edit world)
  expect flames_in(chores) == [(62, :high)] and chores.last() == (80, :serve)
  expect world.plate is some(plate) and plate.verdict.marks.stars() >= 4
}

test "started on High, he cracks no egg, and goes to Low while he stirs the gravy in" {
  set_time_limit(480s)
  (layout, served_in, score) = each((2, 50, 72), (3, 54, 75))
  var world = World(u64(layout))
  world.obey(:set_flame(:high))
  chores = chores_until_served(edit world)
  expect world.kitchen.eggs_left == 3 and flames_in(chores) == [(42, :low)]
  expect chores.last() == (served_in, :serve) and world.plate?.verdict.marks.overall() == score
}

test "called to a neglected dish, he pours twice, turns the flame off and serves at once" {
  set_time_limit(960s)
  var world = taken_over(u64(each(1..=6)))
  leave(edit world, seconds: 55)
  world.obey(:call_cook)
  chores = chores_until_served(edit world)
  expect chores.map(((_, chore)) => chore) == [:pour_gravy, :pour_gravy, :set_flame(:off), :serve]
  expect chores[3].0 - chores[2].0 < 2
}

test "a flame that's lit under a spoiling dish is put out again within two ticks" {
  set_time_limit(480s)
  var world = taken_over(1), flames = List<Flame>()
  world.obey(:set_flame(:high))
  leave(edit world, seconds: 5)
  world.obey(:call_cook)
  while not world.is_serving {
    world.obey(:set_flame(:high))
    leave(edit world, ticks: 1)
    if world.cook?.finds_it_spoiling == true and not world.is_serving {
      var next = copy world
      leave(edit next, ticks: 1)
      expect next.kitchen.flame == :off
      flames.push(world.kitchen.flame)
    }
  }

  // If he's taking stock just then, it goes by way of Low.
  expect flames.has(:off) and flames.has(:low)
}

test "a flame that's turned off while he works stays off, until the next order or a fresh call" {
  set_time_limit(480s)
  var world = World(1)
  leave(edit world, seconds: 5)
  world.obey(:set_flame(:off))

  var recalled = copy world
  take_the_scrapers(edit recalled)
  recalled.obey(:call_cook)
  expect recalled.kitchen.flame == :medium

  // He's already at work, so this call is no fresh one.
  world.obey(:call_cook)
  expect world.kitchen.flame == :off
  expect flames_in(chores_until_served(edit world)).is_empty() and world.ticks <= 80 * 60
  while world.is_serving { leave(edit world, ticks: 1) }
  expect world.kitchen.flame == :medium and world.cook is not none
}

test "called with the flame off, the cook lights it at once, and leaves any other as it is" {
  (before, after) = each((Flame.off, Flame.medium), (:low, :low), (:high, :high))
  var world = taken_over(1)
  world.obey(:set_flame(before))
  world.obey(:call_cook)
  expect world.kitchen.flame == after
}

// ## Gravy

test "the cook allows for the gravy that's already in a dish" {
  set_time_limit(480s)
  (ladles, poured) = each((1, 50_000), (3, 75_000))
  var world = taken_over(1)
  for _ in 0..ladles { world.obey(:pour_gravy) }
  world.obey(:call_cook)
  leave(edit world, seconds: 24)
  expect world.kitchen.batch.poured == poured
}

// The player can't change a request. Here that's a quick way to a browned dish with no gravy.
test "the cook stirs gravy into a dish that's already browned, before he serves it" {
  set_time_limit(480s)
  var world = World(1)
  change_request(edit world, :dry)
  while judge.mark(world.kitchen.batch.pieces, :dry).browning < 79 { leave(edit world, seconds: 1) }
  take_the_scrapers(edit world)

  change_request(edit world, each(Request.with_gravy, :extra_gravy))
  world.obey(:call_cook)
  marks = next_verdict(edit world).marks
  expect marks.gravy >= 85 and marks.stars() >= 4
}

test "two ladles that are left unstirred don't wet half of a chopped dish" {
  set_time_limit(480s)
  var rng = random.new(7)
  var kitchen = Kitchen(Dish.chicken.lay_out(edit rng), 7), cook = Cook(7)
  for _ in 0..4 {
    for _ in 0..800 { kitchen.step(cook.step(kitchen.batch.pieces)) }
    var left = copy kitchen
    for _ in 0..2 { left.pour_gravy() }
    leave(edit left, seconds: 10)
    expect judge.mark(left.batch.pieces, :with_gravy).gravy < 50
  }
}

// For With gravy, a first ladle is worth pouring on more than 125 g of dry food. These slabs weigh
// 122.5 g and 129.6 g.
test "the cook pours for what a taste has left, without the piece or its gravy" {
  (width, gravy, before, after) = each((175.0, 0, true, false), (180.0, 1000, false, true))
  var kitchen = kitchen_with([square_at(:roti, width, 0, 0), roti_at(2600, 0, 0, gravy: gravy)])
  expect (gravy_job(kitchen, :with_gravy, 0) == :pour) == before
  kitchen.taste(:with_gravy)
  expect (gravy_job(kitchen, :with_gravy, 0) == :pour) == after
}
