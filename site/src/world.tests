import math
import ./kitchen/kitchen { kitchen_with }
import ./kitchen/plate { Verdict }
import ./page/status { status_of }
import ./playing {
  hover, leave, move_wildly, near_right_corner, press, take_the_scrapers, taken_over,
}
import ./rules/plane { direction }
import ./rules/samples { fried, roti_at, square_at }

test "left alone, the cook serves a good dish and starts the next" {
  set_time_limit(480s)
  var world = World(1)
  while not world.is_serving { leave(edit world, seconds: 1) }
  expect 60 * 60 < world.ticks < 80 * 60
  leave(edit world, seconds: 3)
  expect world.is_serving and world.focus() == serving_place
  expect world.kitchen.batch.pieces.is_empty() and world.kitchen.eggs_left == 2
  expect world.plate is some(plate) and plate.verdict.marks.stars() >= 4

  leave(edit world, seconds: 11)
  expect world.dish == :vegetable and world.focus() == vec(0, 0) and world.kitchen.flame == :medium
}

test "a dish that the player leaves waits for five minutes, and the cook serves it once called" {
  set_time_limit(480s)
  var world = taken_over(1)
  world.obey(:set_flame(:off))
  leave(edit world, seconds: 5)
  left = world.kitchen.batch.pieces.map(piece => (piece.weight, piece.outline))

  leave(edit world, seconds: 295)
  expect world.cook is none and world.dish == :chicken and world.plate is none
  expect world.kitchen.batch.pieces.map(piece => (piece.weight, piece.outline)) == left
  expect world.kitchen.eggs_left == 3 and world.kitchen.flame == :off

  world.obey(:call_cook)
  leave(edit world, seconds: 81)
  expect world.is_serving and world.dish == :chicken
  expect world.plate is some(plate) and plate.helpings.size > 500

  // He goes on to the next order, until the player presses again.
  leave(edit world, seconds: 15)
  expect world.dish == :vegetable and world.kitchen.batch.pieces.size > 24
  take_the_scrapers(edit world)
  expect world.cook is none
}

test "once the player has the scrapers, the cook leaves the next order alone too" {
  var world = taken_over(1)
  world.obey(:serve)
  world.obey(:next_order)
  leave(edit world, seconds: 60)
  expect world.cook is none and world.dish == :vegetable and world.kitchen.batch.pieces.size == 24
}

test "a press in the middle of the cook's sweep is a chop, and doesn't drag his blade across" {
  var world = World(1)
  while world.kitchen.motions[0].stroke is not :scrape(_) { leave(edit world, ticks: 1) }
  for _ in 0..5 {
    press(edit world, vec(-200, -150), ticks: 1)
    expect world.kitchen.motions[0].stroke is not :scrape(_)
  }

  expect world.kitchen.motions[0].stroke == :chop
}

// The steel is 580 by 400 mm, with corners that are rounded by 13, and its rim is 9 mm wide.
test "a press just inside the rim's edge sends the cook away, and one outside it changes nothing" {
  angle = F64(each(0..24)) * math.tau / 24.0
  (outward, along) = (direction(angle), each(0.0, 0.7, 1.0))
  corner = vec(277.0.copysign(outward.x), 187.0.copysign(outward.y))

  // Where the edge is straight, the place goes along it too.
  inner = corner * vec(
    if outward.x.abs() < 0.01 { along } else { 1.0 },
    if outward.y.abs() < 0.01 { along } else { 1.0 },
  )

  var untouched = World(1)
  leave(edit untouched, seconds: 1)
  for distance in [0.0, 21.9, 22.1, 300.0] {
    var world = copy untouched, twin = copy untouched
    press(edit world, inner + outward * distance, ticks: 20)
    leave(edit twin, ticks: 20)
    expect (world.cook is none) == (distance < 22.0)
    if world.cook is none { continue }
    expect world.kitchen.batch == twin.kitchen.batch
      and world.kitchen.motions == twin.kitchen.motions
  }
}

test "with the cook away, a press beyond the rim chops at the nearest place on the steel" {
  var world = taken_over(1)
  leave(edit world, seconds: 1)
  press(edit world, vec(368, 146), ticks: 4)
  motion = world.kitchen.motions[0]
  expect motion.stroke == :chop and (motion.pose.at - vec(290, 146)).length() < 1e-9
}

test "the player's plate stays until the next order is asked for" {
  var world = taken_over(1)
  world.obey(:serve)
  leave(edit world, seconds: 60)
  expect world.is_serving
  world.obey(:next_order)
  expect not world.is_serving and world.cook is none
}

test "a dish can't be skipped, served twice or given an egg once it's served" {
  var world = World(1)
  world.obey(:next_order)
  expect world.dish == :chicken
  for command in [Command.serve, Command.crack_egg, Command.serve] { world.obey(command) }
  expect world.plate?.helpings.size == 24 and world.kitchen.eggs_left == 3
}

test "the requests go round, beside the dishes" {
  var world = taken_over(1), orders = List<(Dish, Request)>()
  for _ in 0..5 {
    orders.push((world.dish, world.request))
    world.obey(:serve)
    world.obey(:next_order)
  }

  expect orders == [
    (:chicken, :with_gravy), (:vegetable, :dry), (:devilled, :extra_gravy), (:egg, :with_gravy),
    (:chicken, :dry),
  ]
}

// The percentage of the roti's weight that's small enough to serve, after 20 seconds on one stack.
fn roti_chopped_by_drumming(seed: u64) -> Int {
  var world = World(seed)
  put_on = world.kitchen.batch.weight
  press(edit world, vec(155, 0), seconds: 20)
  expect judge.weight_of(world.kitchen.batch.pieces) == put_on

  roti = world.kitchen.batch.pieces.filter(piece => piece.food == :roti)
  judge.weight_of(roti.filter(piece => piece.area() <= 650.0)) * 100 / judge.weight_of(roti)
}

test "holding still on a stack of roti chops a third of all the roti in 20 seconds" {
  set_time_limit(480s)
  shares = List.filled_by(10, seed => roti_chopped_by_drumming(u64(seed))).sorted()
  expect shares[4] >= 34  // This is the lower of the middle two.
}

test "drumming in one place for a minute earns no star" {
  set_time_limit(480s)
  var world = World(1)
  at = each(vec(155, 0), vec(70, 0))
  for _ in 0..12 {
    press(edit world, at, seconds: 5)
    expect judge.mark(world.kitchen.batch.pieces, :dry).stars() == 0
  }
}

// ## The cook and the flame

fn score_of(world: World) -> Int {
  judge.mark(world.kitchen.batch.pieces, world.request).overall()
}

// The flame as it is now, and then each that the cook turns it to before he serves.
fn flames_until_served(edit world: World) -> List<Flame> {
  var flames: List<Flame> = [world.kitchen.flame]
  while not world.is_serving {
    leave(edit world, ticks: 1)
    if world.kitchen.flame != flames.last() { flames.push(world.kitchen.flame) }
  }

  flames
}

test "called to a good dish that's starting to burn, he serves it as good, on no more heat" {
  set_time_limit(1920s)
  var world = taken_over(u64(each(0..20)))
  leave(edit world, seconds: 20)
  world.obey(:call_cook)
  leave(edit world, seconds: 60)
  take_the_scrapers(edit world)
  given = score_of(world)
  expect world.cook is none and world.kitchen.flame == :medium and given >= 55

  world.obey(:call_cook)
  expect flames_until_served(edit world).is_sorted_by(flame => -flame.heat)
  expect world.plate is some(plate) and plate.verdict.marks.overall() >= given - 5
}

// On these layouts the score dips for a moment, just as a few pieces burn.
test "he doesn't give up on a dish that he's still making better" {
  set_time_limit(480s)
  var world = World(each(154, 182))
  press(edit world, near_right_corner, ticks: 3)
  hover(edit world, near_right_corner, seconds: 20)
  world.obey(:call_cook)
  leave(edit world, seconds: 60)
  expect not world.is_serving and world.kitchen.flame == :medium
}

// A dish of any request, which has been neglected, worked on and neglected again, on any flame.
fn dish_left_by_player(seed: u64) -> World {
  var world = taken_over(seed), rng = random.new(seed)
  for _ in 0..rng.below(3) {
    for command in [Command.serve, :next_order] { world.obey(command) }
  }

  world.obey(:set_flame(Flame.all[rng.between(1, 3)]))
  leave(edit world, seconds: rng.below(25))
  world.obey(:call_cook)
  for _ in 0..rng.between(30, 78) {
    var later = copy world
    leave(edit later, seconds: 1)
    if later.is_serving { break }
    world = later
  }

  take_the_scrapers(edit world)
  world.obey(:set_flame(Flame.all[rng.below(4)]))
  leave(edit world, seconds: rng.below(15))
  world
}

test "whatever dish he's called to, he serves it at most five points worse" {
  set_time_limit(1920s)
  var world = dish_left_by_player(u64(each(0..24)))
  given = score_of(world)
  world.obey(:call_cook)
  expect next_verdict(edit world).marks.overall() >= given - 5
}

test "he goes to High for a dish that needs it, and to Off for one that's spoiling" {
  set_time_limit(480s)
  (neglect, flames) = each((0, [Flame.medium, :high]), (40, [Flame.medium, :off]))
  var world = World(2)
  if neglect > 0 { take_the_scrapers(edit world) }
  leave(edit world, seconds: neglect)
  world.obey(:call_cook)
  expect flames_until_served(edit world) == flames
}

test "a flame that's turned off while he works stays off, until the next order or a fresh call" {
  set_time_limit(480s)
  var world = World(1)
  leave(edit world, seconds: 5)
  world.obey(:set_flame(:off))

  var recalled = copy world
  take_the_scrapers(edit recalled)
  recalled.obey(:call_cook)
  expect recalled.kitchen.flame == :medium

  // He's already at work, so this call is no fresh one.
  world.obey(:call_cook)
  expect flames_until_served(edit world) == [:off] and world.ticks <= 80 * 60
  while world.is_serving { leave(edit world, ticks: 1) }
  expect world.kitchen.flame == :medium and world.cook is not none
}

// ## Gravy

// Waits for the cook to serve, and checks on each tick that the gravy adds up.
fn next_verdict(edit world: World) -> Verdict {
  while world.is_serving { leave(edit world, ticks: 1) }
  while not world.is_serving {
    batch = world.kitchen.batch
    expect batch.poured
      == batch.pieces.sum(piece => piece.gravy) + batch.puddles.cells.sum() + batch.boiled_off
    leave(edit world, ticks: 1)
  }

  world.plate?.verdict else panic("nothing was served")
}

test "the cook earns four stars on each of his first three orders, and pours nothing for Dry" {
  set_time_limit(960s)
  var world = World(each(2, 3))
  for request in [Request.with_gravy, :dry, :extra_gravy] {
    verdict = next_verdict(edit world)
    expect world.request == request and verdict.marks.stars() >= 4 and verdict.marks.gravy >= 85
    expect (verdict.gravy.poured == 0) == (request == :dry)
  }
}

test "the cook allows for the gravy that's already in a dish" {
  set_time_limit(480s)
  (ladles, poured) = each((1, 50_000), (3, 75_000))
  var world = taken_over(1)
  for _ in 0..ladles { world.obey(:pour_gravy) }
  world.obey(:call_cook)
  leave(edit world, seconds: 24)
  expect world.kitchen.batch.poured == poured
}

// The player can't change a request. Here that's a quick way to a browned dish with no gravy.
test "the cook stirs gravy into a dish that's already browned, before he serves it" {
  set_time_limit(480s)
  var world = World(1)
  world.request = :dry
  while judge.mark(world.kitchen.batch.pieces, :dry).browning < 79 { leave(edit world, seconds: 1) }
  take_the_scrapers(edit world)

  world.request = each(Request.with_gravy, :extra_gravy)
  world.obey(:call_cook)
  marks = next_verdict(edit world).marks
  expect marks.gravy >= 85 and marks.stars() >= 4
}

test "called with the flame off, the cook lights it at once, and leaves any other as it is" {
  (before, after) = each((Flame.off, Flame.medium), (:low, :low), (:high, :high))
  var world = taken_over(1)
  world.obey(:set_flame(before))
  world.obey(:call_cook)
  expect world.kitchen.flame == after
}

test "six ladles stay in a cold dish through a minute of play, and the next order starts afresh" {
  set_time_limit(480s)
  var world = taken_over(1), rng = random.new(1)
  world.obey(:set_flame(:off))
  for _ in 0..7 {
    world.obey(:pour_gravy)
    leave(edit world, seconds: 2)
  }

  until = world.ticks + 60 * 60
  while world.ticks < until { move_wildly(edit world, edit rng) }
  tally = world.kitchen.batch.tally()
  expect (tally.poured, tally.in_food + tally.on_steel, tally.boiled_off) == (150_000, 150_000, 0)
  expect world.kitchen.batch.weight == 442_131 and world.kitchen.batch.pieces.size > 100

  world.obey(:serve)
  leave(edit world, seconds: 5)
  expect world.plate?.verdict.gravy == tally
  world.obey(:next_order)
  expect world.kitchen.batch.puddles.cells.sum() == 0 and world.kitchen.ladle.servings_left == 6
}

test "nothing is poured once the dish is plated" {
  var world = taken_over(1)
  for command in [Command.serve, :pour_gravy] { world.obey(command) }
  expect world.kitchen.batch.poured == 0 and world.kitchen.ladle.servings_left == 6
}

// ## Tasting

test "the cook never tastes, and his first three orders end with these figures" {
  set_time_limit(960s)
  var world = World(2)
  for figures in [(4320, 85, 462_793), (9480, 87, 421_746), (14_640, 84, 436_766)] {
    verdict = next_verdict(edit world)
    expect (world.ticks, verdict.marks.overall(), verdict.served) == figures
    expect verdict.tasted == 0 and world.kitchen.spoon.tastes_left() == 3
  }
}

test "the cook carries on through three tastes of his Dry order, and the next has three more" {
  set_time_limit(960s)
  var world = World(1)
  _ = next_verdict(edit world)
  while world.is_serving { leave(edit world, ticks: 1) }
  leave(edit world, seconds: 40)
  for tastes_left in [2, 1, 0, 0] {
    (had_one, count) = (world.kitchen.spoon.tastes_left() > 0, world.kitchen.batch.pieces.size)
    world.obey(:taste)
    expect world.kitchen.spoon.tastes_left() == tastes_left and world.cook is not none
    expect world.kitchen.batch.pieces.size == if had_one { count - 1 } else { count }
    leave(edit world, seconds: 1)
  }

  put_on = world.kitchen.batch.weight
  eaten = world.kitchen.spoon.eaten.sum(spoonful => spoonful.piece.weight)
  verdict = next_verdict(edit world)
  expect world.request == :dry and verdict.marks.stars() >= 4 and verdict.tasted == eaten
  expect verdict.served + verdict.picked.sum() + verdict.tasted == put_on

  while world.is_serving { leave(edit world, ticks: 1) }
  expect world.kitchen.batch.tasted == 0 and world.kitchen.spoon.tastes_left() == 3
}

test "a taste does nothing once the dish is plated" {
  var world = World(1)
  leave(edit world, seconds: 10)
  for command in [Command.taste, :serve] { world.obey(command) }
  (spoon, verdict) = (world.kitchen.spoon, world.plate?.verdict)
  world.obey(:taste)
  expect spoon.tastes_left() == 2
    and world.kitchen.spoon == spoon
    and world.plate?.verdict == verdict
}

// The hint that the page shows, after a wait.
fn hint_after(edit world: World, seconds: Int) -> Text {
  leave(edit world, seconds: seconds)
  status_of(world).hint()
}

test "for four seconds, the hint has the customer's remark on what a taste left" {
  (request, remark) = each(
    (Request.with_gravy, "“It's too dry. Where's my gravy?”"),
    (Request.dry, "“Niyamai! The best on Galle Road.”"),
  )

  // The pieces are of two sizes, and some leek lies along one side. The raw one is what's tasted.
  dish = List.filled_by(64, k => {
    (x, y) = (F64(k % 8) * 30.0 - 105.0, F64(k / 8) * 30.0 - 105.0)
    width = if (k % 8 + k / 8) % 2 == 0 { 22.2 } else { 12.0 }
    fried(square_at(if k < 11 { :leek } else { :roti }, width, x, y), 12, 13)
  })

  var world = taken_over(1)
  (world.kitchen, world.request) = (kitchen_with(dish + [roti_at(2600, 0, 0)]), request)
  world.obey(:taste)
  marks = judge.mark(world.kitchen.batch.pieces, request)
  expect (marks.size, marks.mixing, marks.browning, marks.neglected) == (90, 90, 75, 0)

  expect hint_after(edit world, 0) == remark and hint_after(edit world, 3) == remark
  expect hint_after(edit world, 2).starts_with("Tap to chop")
}
