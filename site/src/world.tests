import math
import ./kitchen/judge
import ./kitchen/kitchen { kitchen_with }
import ./page/status { status_of }
import ./playing { leave, move_wildly, press, take_the_scrapers, taken_over }
import ./rules/plane { direction }
import ./rules/samples { fried, roti_at, square_at }

// No player can do this, and only this file can reach inside a world.
pub fn change_request(edit world: World, request: Request) { world.request = request }

test "a dish that the player leaves waits for five minutes, and the cook serves it once called" {
  set_time_limit(480s)
  var world = taken_over(1)
  world.obey(:set_flame(:off))
  leave(edit world, seconds: 5)
  left = world.kitchen.batch.pieces.map(piece => (piece.weight, piece.outline))

  leave(edit world, seconds: 295)
  expect world.cook is none and world.dish == :chicken and world.plate is none
  expect world.kitchen.batch.pieces.map(piece => (piece.weight, piece.outline)) == left
  expect world.kitchen.eggs_left == 3 and world.kitchen.flame == :off

  world.obey(:call_cook)
  leave(edit world, seconds: 81)
  expect world.is_serving and world.dish == :chicken
  expect world.plate is some(plate) and plate.helpings.size > 500

  // He goes on to the next order, until the player presses again.
  leave(edit world, seconds: 15)
  expect world.dish == :vegetable and world.kitchen.batch.pieces.size > 24
  take_the_scrapers(edit world)
  expect world.cook is none
}

test "once the player has the scrapers, the cook leaves the next order alone too" {
  var world = taken_over(1)
  world.obey(:serve)
  world.obey(:next_order)
  leave(edit world, seconds: 60)
  expect world.cook is none and world.dish == :vegetable and world.kitchen.batch.pieces.size == 24
}

test "a press in the middle of the cook's sweep is a chop, and doesn't drag his blade across" {
  var world = World(1)
  while world.kitchen.motions[0].stroke is not :scrape(_) { leave(edit world, ticks: 1) }
  for _ in 0..5 {
    press(edit world, vec(-200, -150), ticks: 1)
    expect world.kitchen.motions[0].stroke is not :scrape(_)
  }

  expect world.kitchen.motions[0].stroke == :chop
}

test "a press that's already held chops afresh on a new order, or as it sends the cook away" {
  commands = each([Command.serve, :next_order][..], [Command.call_cook][..])
  var world = taken_over(1)
  leave(edit world, seconds: 1)
  press(edit world, vec(155, 0), ticks: 12)
  for command in commands { world.obey(command) }
  for _ in 0..4 { world.step(Grip { at: vec(155, 0), press: :held }) }
  motion = world.kitchen.motions[0]
  expect world.cook is none and motion.stroke == :chop and not motion.is_drummed
}

// The steel is 580 by 400 mm, with corners that are rounded by 13, and its rim is 9 mm wide.
test "a press just inside the rim's edge sends the cook away, and one outside it changes nothing" {
  angle = F64(each(0..24)) * math.tau / 24.0
  (outward, along) = (direction(angle), each(0.0, 0.7, 1.0))
  corner = vec(277.0.copysign(outward.x), 187.0.copysign(outward.y))

  // Where the edge is straight, the place goes along it too.
  inner = corner * vec(
    if outward.x.abs() < 0.01 { along } else { 1.0 },
    if outward.y.abs() < 0.01 { along } else { 1.0 },
  )

  var untouched = World(1)
  leave(edit untouched, seconds: 1)
  for distance in [0.0, 21.9, 22.1, 300.0] {
    var world = copy untouched, twin = copy untouched
    press(edit world, inner + outward * distance, ticks: 20)
    leave(edit twin, ticks: 20)
    expect (world.cook is none) == (distance < 22.0)
    if world.cook is none { continue }
    expect world.kitchen.batch == twin.kitchen.batch
      and world.kitchen.motions == twin.kitchen.motions
  }
}

test "with the cook away, a press beyond the rim chops at the nearest place on the steel" {
  var world = taken_over(1)
  leave(edit world, seconds: 1)
  press(edit world, vec(368, 146), ticks: 4)
  motion = world.kitchen.motions[0]
  expect motion.stroke == :chop and (motion.pose.at - vec(290, 146)).length() < 1e-9
}

test "the player's plate stays until the next order is asked for" {
  var world = taken_over(1)
  world.obey(:serve)
  leave(edit world, seconds: 60)
  expect world.is_serving
  world.obey(:next_order)
  expect not world.is_serving and world.cook is none
}

test "a dish can't be skipped, served twice or given an egg once it's served" {
  var world = World(1)
  world.obey(:next_order)
  expect world.dish == :chicken
  for command in [Command.serve, Command.crack_egg, Command.serve] { world.obey(command) }
  expect world.plate?.helpings.size == 24 and world.kitchen.eggs_left == 3
}

test "the requests go round, beside the dishes" {
  var world = taken_over(1), orders = List<(Dish, Request)>()
  for _ in 0..5 {
    orders.push((world.dish, world.request))
    world.obey(:serve)
    world.obey(:next_order)
  }

  expect orders == [
    (:chicken, :with_gravy), (:vegetable, :dry), (:devilled, :extra_gravy), (:egg, :with_gravy),
    (:chicken, :dry),
  ]
}

// The percentage of the roti's weight that's small enough to serve, after 20 seconds on one stack.
fn roti_chopped_by_drumming(seed: u64) -> Int {
  var world = World(seed)
  put_on = world.kitchen.batch.weight
  press(edit world, vec(155, 0), seconds: 20)
  expect judge.weight_of(world.kitchen.batch.pieces) == put_on

  roti = world.kitchen.batch.pieces.filter(piece => piece.food == :roti)
  judge.weight_of(roti.filter(piece => piece.area() <= 650.0)) * 100 / judge.weight_of(roti)
}

test "holding still on a stack of roti chops a third of all the roti in 20 seconds" {
  set_time_limit(480s)
  shares = List.filled_by(10, seed => roti_chopped_by_drumming(u64(seed))).sorted()
  expect shares[4] >= 34  // This is the lower of the middle two.
}

test "drumming in one place for a minute earns no star" {
  set_time_limit(480s)
  var world = World(1)
  at = each(vec(155, 0), vec(70, 0))
  for _ in 0..12 {
    press(edit world, at, seconds: 5)
    expect judge.mark(world.kitchen.batch.pieces, :dry).stars() == 0
  }
}

// ## Gravy

test "six ladles stay in a cold dish through a minute of play, and the next order starts afresh" {
  set_time_limit(480s)
  var world = taken_over(1), rng = random.new(1)
  world.obey(:set_flame(:off))
  for _ in 0..7 {
    world.obey(:pour_gravy)
    leave(edit world, seconds: 2)
  }

  until = world.ticks + 60 * 60
  while world.ticks < until { move_wildly(edit world, edit rng) }
  tally = world.kitchen.batch.tally()
  expect (tally.poured, tally.in_food + tally.on_steel, tally.boiled_off) == (150_000, 150_000, 0)
  expect world.kitchen.batch.weight == 442_131 and world.kitchen.batch.pieces.size > 100

  world.obey(:serve)
  leave(edit world, seconds: 5)
  expect world.plate?.verdict.gravy == tally
  world.obey(:next_order)
  expect world.kitchen.batch.puddles.cells.sum() == 0 and world.kitchen.ladle.servings_left == 6
}

test "nothing is poured once the dish is plated" {
  var world = taken_over(1)
  for command in [Command.serve, :pour_gravy] { world.obey(command) }
  expect world.kitchen.batch.poured == 0 and world.kitchen.ladle.servings_left == 6
}

// ## Tasting

test "a taste does nothing once the dish is plated" {
  var world = World(1)
  leave(edit world, seconds: 10)
  for command in [Command.taste, :serve] { world.obey(command) }
  (spoon, verdict) = (world.kitchen.spoon, world.plate?.verdict)
  world.obey(:taste)
  expect spoon.tastes_left() == 2
    and world.kitchen.spoon == spoon
    and world.plate?.verdict == verdict
}

// The hint that the page shows, after a wait.
fn hint_after(edit world: World, seconds: Int) -> Text {
  leave(edit world, seconds: seconds)
  status_of(world).hint()
}

test "for four seconds, the hint has the customer's remark on what a taste left" {
  (request, remark) = each(
    (Request.with_gravy, "“It's too dry. Where's my gravy?”"),
    (Request.dry, "“Niyamai! The best on Galle Road.”"),
  )

  // The pieces are of two sizes, and some leek lies along one side. The raw one is what's tasted.
  dish = List.filled_by(64, k => {
    (x, y) = (F64(k % 8) * 30.0 - 105.0, F64(k / 8) * 30.0 - 105.0)
    width = if (k % 8 + k / 8) % 2 == 0 { 22.2 } else { 12.0 }
    fried(square_at(if k < 11 { :leek } else { :roti }, width, x, y), 12, 13)
  })

  var world = taken_over(1)
  (world.kitchen, world.request) = (kitchen_with(dish + [roti_at(2600, 0, 0)]), request)
  world.obey(:taste)
  marks = judge.mark(world.kitchen.batch.pieces, request)
  expect (marks.size, marks.mixing, marks.browning, marks.neglected) == (90, 90, 75, 0)

  expect hint_after(edit world, 0) == remark and hint_after(edit world, 3) == remark
  expect hint_after(edit world, 2).starts_with("Tap to chop")
}
