import math { pi }
import ../playing { Playable, anywhere, hover, leave, move_wildly, press }
import ../rules/body { Body }
import ../rules/food { Food }
import ../rules/griddle
import ../rules/piece { Piece }
import ../rules/plane { vec }
import ../rules/samples { fried, polygon, rectangle, square_at }
import ./blade { Stroke }
import ./cook { Cook }
import ./menu { Dish }
import ./referee { Referee, check_layers }
import ./wrist { dragged }

pub fn kitchen_with(pieces: [Piece]) -> Kitchen {
  var batch = Batch()
  for piece in pieces { batch.add(piece) }
  Kitchen(batch, 1)
}

pub fn put_on(edit kitchen: Kitchen, take piece: Piece) {
  kitchen.pile.put_on_top(kitchen.batch.pieces.size)
  kitchen.batch.add(piece)
}

// The grip of a hand that has moved there since the last tick.
pub fn moved(kitchen: Kitchen, at: Vec, is_pressed: Bool) -> Grip {
  dragged(kitchen.wrist, at, is_pressed)
}

// Drags leftward from the right rim to x = 100, and lets go.
fn sweep(edit kitchen: Kitchen) {
  for tick in 0..=19 {
    press(edit kitchen, vec(290.0 - F64(tick) * 10.0, 0), ticks: 1)
  }

  hover(edit kitchen, vec(100, 0), ticks: 1)
}

test "a tap cuts under the pointer, and a beat later on the other side" {
  var kitchen = kitchen_with([
    square_at(:roti, 60, 150, 0), square_at(:onion, 60, -150, 0), square_at(:leek, 60, 0, 0),
  ])
  press(edit kitchen, vec(150, 0), ticks: 4)
  expect kitchen.batch.pieces.map(piece => piece.food) == [:roti, :onion, :leek, :roti]
  hover(edit kitchen, vec(150, 0), ticks: 11)
  expect kitchen.batch.pieces.size == 4
  hover(edit kitchen, vec(150, 0), ticks: 1)
  expect kitchen.batch.pieces.map(piece => piece.food) == [:roti, :onion, :leek, :roti, :onion]
  expect kitchen.batch.pieces[4].body.is_flying() and kitchen.batch.pieces[2].body.at == vec(0, 0)
}

// Drums for 20 seconds on a whole ingredient, which the seed lays anywhere that it fits. The
// scraper's way there sets the angle that it starts at.
fn drummed(food: Food, seed: u64) -> List<Piece> {
  var rng = random.new(seed)
  at = vec(rng.float() - 0.5, rng.float() - 0.5) * vec(440, 260)
  var kitchen = kitchen_with([menu.whole(food, at, rng.float() * 6.3)])
  hover(edit kitchen, at, ticks: 30)
  press(edit kitchen, at, seconds: 20)
  kitchen.batch.pieces
}

fn is_a_third_chopped(pieces: [Piece]) -> Bool {
  judge.weight_of(pieces.filter(piece => piece.area() <= 650.0)) * 3 >= judge.weight_of(pieces)
}

test "drumming chops a roti wherever it lies, and flips some of the pieces" (seed: u64) {
  set_time_limit(480s)
  pieces = drummed(:roti, seed)
  expect is_a_third_chopped(pieces)
  expect pieces.any(piece => piece.body.down == :front)
}

test "drumming chops every ingredient" {
  set_time_limit(480s)
  expect is_a_third_chopped(drummed(each(Food.all), each(1, 2, 3)))
}

test "a sweep carries and tosses what's in its path, and nothing else" {
  var kitchen = kitchen_with([square_at(:roti, 10, 170, 0), square_at(:roti, 10, 170, 140)])
  sweep(edit kitchen)
  (swept, spared) = (kitchen.batch.pieces[0].body, kitchen.batch.pieces[1].body)
  expect swept.is_flying() and swept.at.x < 105.0
  expect not spared.is_flying() and spared.at == vec(170, 140)
}

test "a beat later, the second scraper carries and tosses food the opposite way" {
  var kitchen = kitchen_with([square_at(:roti, 10, -170, 0)])
  sweep(edit kitchen)
  hover(edit kitchen, vec(100, 0), ticks: 11)
  expect not kitchen.batch.pieces[0].body.is_flying()
  hover(edit kitchen, vec(100, 0), ticks: 1)
  swept = kitchen.batch.pieces[0].body
  expect swept.is_flying() and swept.at.x > -105.0
  expect kitchen.motions[1].stroke is :toss(velocity) and velocity.x > 0.0
}

test "of all the strokes, only a chop cuts the piece that's under the edge" {
  stroke = each(Stroke.idle, :chop, :scrape(vec(0, 5)), :toss(vec(0, 600)))
  var kitchen = kitchen_with([square_at(:roti, 60, 0, 0)])
  kitchen.apply(Motion { pose: Pose { at: vec(0, 0), angle: 0 }, stroke })
  expect kitchen.batch.pieces.size == if stroke == :chop { 2 } else { 1 }
}

test "food that's scraped against the rim keeps its corners on the steel" {
  var kitchen = kitchen_with([menu.whole(:leek, vec(170, 0), 0)]), farthest = 0.0
  for tick in 0..90 {
    kitchen.play(vec(F64(tick) * 10.0, 0), tick < 35)
    for piece in kitchen.batch.pieces {
      for corner in piece.corners() { farthest = max(farthest, corner.x) }
    }
  }

  expect 285.0 < farthest < 290.0
}

test "of two stacked pieces, only the underside of the lower one browns" {
  var kitchen = kitchen_with([square_at(:roti, 60, 0, 0), square_at(:roti, 40, 0, 0)])
  hover(edit kitchen, vec(200, 0), ticks: 60)
  expect kitchen.batch.pieces.map(piece => (piece.browning(:front), piece.browning(:back)))
    == [(0, 6000), (0, 0)]
}

test "wild play keeps all the food on the griddle, and in the pile" {
  set_time_limit(480s)
  var rng = random.new(each(0..3))
  var kitchen = Kitchen(Dish.egg.lay_out(edit rng), rng.next())
  for _ in 0..200 { move_wildly(edit kitchen, edit rng) }

  pieces = kitchen.batch.pieces
  expect pieces.size > 60
  expect pieces.all(piece => griddle.keep_inside(piece.body.at, 0) == piece.body.at)
  expect kitchen.pile.order.sorted() == List.filled_by(pieces.size, index => index)
}

test "an egg that's cracked over a piece glues it as it sets" {
  var kitchen = kitchen_with([square_at(:leek, 20, 20, 0)])
  kitchen.crack_egg(vec(0, 0))
  expect (kitchen.eggs_left, kitchen.batch.pieces.size) == (2, 2)
  hover(edit kitchen, vec(200, 0), ticks: 300)
  expect kitchen.glue.bonds.is_empty()
  hover(edit kitchen, vec(200, 0), ticks: 400)
  expect bonds_of(kitchen) == [(1, 0)]

  // This chop is near enough to jolt the egg, but not the leek.
  press(edit kitchen, vec(-25, -38), ticks: 5)
  expect kitchen.batch.pieces[0].body.is_flying()
}

// Each bond, as the indexes of the egg and of the piece that it holds.
fn bonds_of(kitchen: Kitchen) -> List<(Size, Size)> {
  kitchen.glue.bonds.map(bond => (bond.egg, bond.other)).sorted()
}

test "an egg that's cracked over two pieces glues them together" {
  var kitchen = kitchen_with([square_at(:leek, 12, -20, 0), square_at(:leek, 12, 20, 0)])
  kitchen.crack_egg(vec(0, 0))
  leave(edit kitchen, ticks: 700)
  expect bonds_of(kitchen) == [(2, 0), (2, 1)]
}

test "a piece that lies on an egg is glued, though its tip is on something else" {
  var kitchen = kitchen_with([
    square_at(:egg, 60, 0, 0), square_at(:roti, 40, 50, 0), square_at(:leek, 24, 22, 0),
  ])
  leave(edit kitchen, ticks: 700)
  expect bonds_of(kitchen) == [(0, 2)]
}

// An egg at the middle of the griddle, which has glued a leek at each end.
fn clump() -> Kitchen {
  var kitchen = kitchen_with([
    square_at(:egg, 60, 0, 0), square_at(:leek, 12, -28, 0), square_at(:leek, 12, 28, 0),
  ])
  leave(edit kitchen, ticks: 700)
  kitchen
}

// The first toss reaches all three pieces, and the second only the leek that was glued last.
test "a clump is tossed as one, however much of it the scraper reaches" {
  x = each(0.0, 100.0)
  var kitchen = clump()
  kitchen.apply(Motion { pose: Pose { at: vec(x, -35), angle: 0 }, stroke: :toss(vec(0, 600)) })
  leave(edit kitchen, ticks: 1)
  bodies = kitchen.batch.pieces.map(piece => piece.body)
  expect bonds_of(kitchen) == [(0, 1), (0, 2)]
  expect bodies.all(body => body.is_flying() and body.support == bodies[0].support)
}

// The bonds that are left just after a tap near a leek that an egg has glued.
fn bonds_after_tap(at: Vec) -> List<(Size, Size)> {
  var kitchen = kitchen_with([square_at(:leek, 20, 30, 0)])
  kitchen.crack_egg(vec(0, 0))
  leave(edit kitchen, ticks: 700)
  press(edit kitchen, at, ticks: 4)
  bonds_of(kitchen)
}

test "a tap severs the bond that it comes down on, and no other" {
  expect bonds_after_tap(vec(66, -38)) == []        // Its tip comes between the two centers.
  expect bonds_after_tap(vec(82, -49)) == [(1, 0)]  // Its tip stops short of them.
}

test "a tap that cuts an egg leaves its bond with the part that the leek is under" {
  expect bonds_after_tap(vec(-15, -15)) == [(1, 0)]
  expect bonds_after_tap(vec(15, 25)) == [(2, 0)]
}

// A strip of egg whose near side is at y = 10. It has glued the leek, and is too dry to glue more.
fn set_egg_with(leek: Piece) -> Kitchen {
  var kitchen = kitchen_with([rectangle(:egg, vec(120, 20), Body { at: vec(0, 0) }), leek])
  leave(edit kitchen, ticks: 1200)
  expect bonds_of(kitchen) == [(0, 1)]
  kitchen
}

// Tosses the egg from its far side, with a scraper that doesn't reach the leek.
fn is_leek_tossed_with_egg(take kitchen: Kitchen) -> Bool {
  behind = kitchen.batch.pieces[0].body.at - vec(0, 70)
  kitchen.apply(Motion { pose: Pose { at: behind, angle: 0 }, stroke: :toss(vec(0, 600)) })
  leave(edit kitchen, ticks: 1)
  expect kitchen.batch.pieces[0].body.is_flying()
  kitchen.batch.pieces[1].body.support == kitchen.batch.pieces[0].body.support
}

test "a cut that leaves 5 mm between two glued pieces tears their bond, and 3 mm doesn't" {
  (gap, holds) = each((5.0, false), (3.0, true))

  // The leek's tip lies on the egg, and the rest slants away. At x = 20, it's `gap` from the egg.
  slant = [vec(45, -52), vec(45, -38), vec(-45, 52), vec(-45, 38)]
  var kitchen = set_egg_with(polygon(:leek, slant, Body { at: vec(-7, 44.0 + gap) }))

  // The blade's tip comes down in the gap. The leek hops, and only a bond could lift the egg.
  chop = Motion { pose: Pose { at: vec(20, 89), angle: pi / 2.0 }, stroke: :chop }
  var referee = Referee {}
  (uncut, held) = (kitchen.batch.pieces, kitchen.glue.bonds)
  kitchen.apply(chop)
  referee.watch_severing(uncut, held, chop, kitchen.batch.pieces, kitchen.glue.bonds)
  expect referee.cut_adrift == if holds { 0 } else { 1 }
  expect kitchen.batch.pieces.size == 3 and kitchen.batch.pieces[1].body.is_flying()
  expect kitchen.batch.pieces[0].body.is_flying() == holds

  leave(edit kitchen, ticks: 60)
  expect bonds_of(kitchen) == if holds { [(0, 1)] } else { [] }
  expect is_leek_tossed_with_egg(kitchen) == holds
}

test "a flip that leaves 5 mm between two glued pieces tears their bond, and 3 mm doesn't" {
  (gap, holds) = each((5.0, false), (3.0, true))

  // The wedge's point lies on the egg. Once it's turned over, its blunt end is `gap` away.
  wedge = [vec(0, -20), vec(30, 10), vec(-30, 10)]
  var kitchen = set_egg_with(polygon(:leek, wedge, Body { at: vec(0, 20.0 + gap) }))
  kitchen.glue.launch(edit kitchen.batch, 0, vec(0, 0), 0, Flight { seconds: 0.3, half_turns: 1 })
  while kitchen.batch.pieces[0].body.is_flying() {
    expect bonds_of(kitchen) == [(0, 1)]
    leave(edit kitchen, ticks: 1)
  }

  expect bonds_of(kitchen) == if holds { [(0, 1)] } else { [] }
  expect is_leek_tossed_with_egg(kitchen) == holds
}

test "there are three eggs to spare" {
  var kitchen = kitchen_with([])
  for _ in 0..5 { kitchen.crack_egg(vec(0, 0)) }
  expect (kitchen.eggs_left, kitchen.batch.pieces.size) == (0, 3)
}

// ## Food that nothing touches

// Small pieces that lie several deep around a place. About this share of them is egg that's
// setting.
fn heap(edit rng: Rng, middle: Vec, count: Int, egg_share: F64) -> Kitchen {
  var pieces = List<Piece>()
  for _ in 0..count {
    at = middle + vec(rng.float() - 0.5, rng.float() - 0.5) * (F64(count).sqrt() * 5.0)
    size = vec(10, 10) + vec(rng.float(), rng.float()) * 25.0
    food: Food = if rng.chance(egg_share) { :egg } else { :roti }
    pieces.push(fried(rectangle(food, size, Body { at, heading: rng.float() * 6.3 }), 5, 5))
  }

  kitchen_with(pieces)
}

fn places_in(kitchen: Kitchen) -> List<Vec> { kitchen.batch.pieces.map(piece => piece.body.at) }

// It looks at every tick, so a piece can't pass by shuffling to and fro.
fn expect_to_lie_still(edit kitchen: Kitchen) {
  before = places_in(kitchen)
  for _ in 0..60 {
    leave(edit kitchen, ticks: 1)
    for index, place in places_in(kitchen) { expect (place - before[index]).length() < 0.01 }
  }
}

test "any heap lies still six seconds after a stroke, glued or not, and at the rim too" (
  seed: u64,
) {
  set_time_limit(480s)
  var rng = random.new(seed)
  middle = vec(rng.float() - 0.5, rng.float() - 0.5) * vec(580, 400)
  var kitchen = heap(edit rng, middle, 30, each(0.0, 0.3))
  for stroke in [Stroke.idle, :chop, :scrape(vec(0, 15)), :toss(vec(0, 300))] {
    pose = Pose { at: places_in(kitchen)[0] - vec(0, 10), angle: 0 }
    kitchen.apply(Motion { pose, stroke })
    leave(edit kitchen, seconds: 6)
    expect_to_lie_still(edit kitchen)
  }
}

test "a heap that has come to rest slumps again once it's scraped or thrown" {
  (stroke, slumps) =
    each((Stroke.idle, false), (Stroke.scrape(vec(0, 5)), true), (Stroke.chop, true))
  var kitchen = kitchen_with(List.filled_by(4, _ => square_at(:roti, 10, 0, 0)))
  leave(edit kitchen, seconds: 5)
  kitchen.apply(Motion { pose: Pose { at: vec(0, -6), angle: 0 }, stroke })
  leave(edit kitchen, seconds: 2)

  // Two slabs go under the pieces, which makes a heap of them wherever they are by now.
  var slid =
    kitchen_with(List.filled_by(2, _ => square_at(:roti, 200, 30, 0)) + kitchen.batch.pieces)
  before = places_in(slid)[2]
  leave(edit slid, ticks: 30)
  expect ((places_in(slid)[2] - before).length() > 5.0) == slumps
}

test "a clump never moves itself, however its pieces lie on each other" (seed: u64) {
  var rng = random.new(seed)
  var kitchen = heap(edit rng, vec(0, 0), 4, 1.0)
  leave(edit kitchen, ticks: 1)

  // Three bonds hold all four pieces. Any that was sliding as it stuck is stopped here.
  if kitchen.glue.bonds.size < 3 { return }
  for index, piece in copy kitchen.batch.pieces {
    kitchen.batch.move(index, Body { ..piece.body, velocity: vec(0, 0) })
  }

  expect_to_lie_still(edit kitchen)
}

// ## Refereed play

data Refereed { kitchen: Kitchen, referee: Referee = Referee {} }

Refereed is Playable {
  fn play(edit self, at: Vec, is_pressed: Bool) { @step(moved(@kitchen, at, is_pressed)) }
}

// The second scraper meets the food as the first one left it, so a copy of the kitchen takes the
// tick's strokes one at a time. The real one then has to end with the same pieces.
fn Refereed.step(edit self, grip: Grip) {
  edit kitchen = @kitchen
  edit referee = @referee
  before = kitchen
  kitchen.step(grip)

  var replay = copy before
  for motion in kitchen.motions {
    (unstruck, held) = (replay.batch.pieces, replay.glue.bonds)
    replay.apply(motion)
    referee.watch_stroke(unstruck, motion, replay.batch.pieces)
    referee.watch_severing(unstruck, held, motion, replay.batch.pieces, replay.glue.bonds)
  }

  (struck, after) = (replay.batch.pieces, kitchen.batch.pieces)
  referee.watch_turns(before.batch.pieces, struck, after)
  check_layers(before.batch.pieces, before.pile.order, after, kitchen.pile.order)
  referee.watch_browning(
    struck, after, kitchen.pile.order, before.flame, kitchen.batch.puddles.cells,
  )
  referee.watch_gravy(replay.batch, kitchen.batch, kitchen.pile.order, before.flame)
  expect kitchen.batch.poured == before.batch.poured
  referee.watch_rim(after)
  referee.watch_sticking(struck, replay.glue.bonds, after, kitchen.pile.order, kitchen.glue.bonds)
  referee.watch_tearing(struck, replay.glue.bonds, after, kitchen.glue.bonds)
  referee.watch_clumps(after, kitchen.glue.bonds)
}

fn Refereed.taste(edit self) {
  before = @kitchen
  @kitchen.taste(:dry)
  @referee.watch_taste(before, @kitchen)
}

test "both scrapers may chop one heap in the same tick" {
  var kitchen = kitchen_with([])
  for tick in 0..15 { kitchen.play(vec(0, 0), tick % 12 == 0) }

  // The food goes on just before the second tap lands, along with the echo of the first.
  for x in [-45.0, 0.0, 45.0] {
    for y in [-30.0, 0.0, 30.0] { put_on(edit kitchen, square_at(:roti, 32, x, y)) }
  }

  var game = Refereed { kitchen }
  hover(edit game, vec(0, 0), ticks: 1)
  expect game.kitchen.motions.all(motion => motion.stroke == :chop) and game.referee.cuts >= 4
}

fn play_wildly(dish: Dish, seed: u64, moves: Int) -> Referee {
  var rng = random.new(seed)
  var game = Refereed { kitchen: Kitchen(dish.lay_out(edit rng), rng.next()) }
  for move in 0..moves {
    if rng.chance(0.1) { game.kitchen.flame = Flame.all[rng.below(4)] }
    if rng.chance(0.02) { game.kitchen.crack_egg(anywhere(edit rng)) }
    if move % 40 == 15 { game.kitchen.pour_gravy() }
    if move % 50 == 20 { game.taste() }
    move_wildly(edit game, edit rng)
  }

  game.referee
}

test "every tick of wild play keeps the rules" {
  set_time_limit(960s)
  number = each(0..4)
  seen = play_wildly(Dish.all[number], u64(number), 300)
  expect seen.cuts > 50 and seen.flips > 50 and seen.at_rim > 1000
  expect seen.browned > 1000 and seen.shielded > 1000 and seen.puddled > 100
  expect seen.wet_cuts > 20 and seen.soaked > 100 and seen.dried > 50 and seen.shared > 1000
  expect seen.tasted == 3
}

test "every tick of a short game keeps the rules" (dish: Dish, seed: u64) {
  set_time_limit(960s)
  _ = play_wildly(dish, seed, 25)
}

test "every tick of drumming keeps the rules, with an egg setting in the heap" {
  set_time_limit(960s)
  var rng = random.new(3)
  var game = Refereed { kitchen: Kitchen(Dish.egg.lay_out(edit rng), 3) }
  game.kitchen.crack_egg(vec(120, 0))
  press(edit game, vec(120, 0), seconds: 20)
  seen = game.referee
  expect seen.cuts > 200 and seen.flips > 200 and seen.carried > 100
}

test "every tick of the cook's first minute keeps the rules" {
  set_time_limit(960s)
  var rng = random.new(2)
  var game = Refereed { kitchen: Kitchen(Dish.egg.lay_out(edit rng), 2) }, cook = Cook(2)
  for tick in 0..3600 {
    game.step(cook.step(game.kitchen.batch.pieces))

    // A dish has only three tastes, so these are taken from copies of it.
    if tick % 30 == 0 {
      var sample = copy game
      for _ in 0..4 { sample.taste() }
      game.referee = sample.referee
    }
  }

  seen = game.referee
  expect seen.cuts > 500 and seen.flips > 500 and not game.kitchen.glue.bonds.is_empty()
  expect seen.stuck > 50 and seen.carried > 1000 and seen.severed > 10
  expect seen.torn > 10 and seen.tasted > 200 and seen.tasted_glued > 10
}
