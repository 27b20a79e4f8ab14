// Play in which the referee watches every tick.
import random
import ../playing { Playable, anywhere, hover, move_wildly, press }
import ../rules/griddle { Flame }
import ../rules/plane { Vec, vec }
import ../rules/samples { square_at }
import ./cook { Cook }
import ./kitchen { Kitchen, kitchen_with, moved, put_on, strike }
import ./menu { Dish }
import ./referee { Referee, check_layers }
import ./wrist { Grip }

data Refereed { kitchen: Kitchen, referee: Referee = Referee {} }

Refereed is Playable {
  fn play(edit self, at: Vec, is_pressed: Bool) { @step(moved(@kitchen, at, is_pressed)) }
}

// The second scraper meets the food as the first one left it, so a copy of the kitchen takes the
// tick's strokes one at a time. The real one then has to end with the same pieces.
fn Refereed.step(edit self, grip: Grip) {
  edit kitchen = @kitchen
  edit referee = @referee
  before = kitchen
  kitchen.step(grip)

  var replay = copy before
  for motion in kitchen.motions {
    (unstruck, held) = (replay.batch.pieces, replay.glue.bonds)
    strike(edit replay, motion)
    referee.watch_stroke(unstruck, motion, replay.batch.pieces)
    referee.watch_severing(unstruck, held, motion, replay.batch.pieces, replay.glue.bonds)
  }

  (struck, after) = (replay.batch.pieces, kitchen.batch.pieces)
  referee.watch_turns(before.batch.pieces, struck, after)
  check_layers(before.batch.pieces, before.pile.order, after, kitchen.pile.order)
  referee.watch_browning(
    struck, after, kitchen.pile.order, before.flame, kitchen.batch.puddles.cells,
  )
  referee.watch_gravy(replay.batch, kitchen.batch, kitchen.pile.order, before.flame)
  expect kitchen.batch.poured == before.batch.poured
  referee.watch_rim(after)
  referee.watch_sticking(struck, replay.glue.bonds, after, kitchen.pile.order, kitchen.glue.bonds)
  referee.watch_tearing(struck, replay.glue.bonds, after, kitchen.glue.bonds)
  referee.watch_clumps(after, kitchen.glue.bonds)
}

fn Refereed.taste(edit self) {
  before = @kitchen
  @kitchen.taste(:dry)
  @referee.watch_taste(before, @kitchen)
}

test "both scrapers may chop one heap in the same tick" {
  var kitchen = kitchen_with([])
  for tick in 0..15 { kitchen.play(vec(0, 0), tick % 12 == 0) }

  // The food goes on just before the second tap lands, along with the echo of the first.
  for x in [-45.0, 0.0, 45.0] {
    for y in [-30.0, 0.0, 30.0] { put_on(edit kitchen, square_at(:roti, 32, x, y)) }
  }

  var game = Refereed { kitchen }
  hover(edit game, vec(0, 0), ticks: 1)
  expect game.kitchen.motions.all(motion => motion.stroke == :chop) and game.referee.cuts >= 4
}

fn play_wildly(dish: Dish, seed: u64, moves: Int) -> Referee {
  var rng = random.new(seed)
  var game = Refereed { kitchen: Kitchen(dish.lay_out(edit rng), rng.next()) }
  for move in 0..moves {
    if rng.chance(0.1) { game.kitchen.flame = Flame.all[rng.below(4)] }
    if rng.chance(0.02) { game.kitchen.crack_egg(anywhere(edit rng)) }
    if move % 40 == 15 { game.kitchen.pour_gravy() }
    if move % 50 == 20 { game.taste() }
    move_wildly(edit game, edit rng)
  }

  game.referee
}

test "every tick of wild play keeps the rules" {
  set_time_limit(960s)
  number = each(0..4)
  seen = play_wildly(Dish.all[number], u64(number), 300)
  expect seen.cuts > 50 and seen.flips > 50 and seen.at_rim > 1000
  expect seen.browned > 1000 and seen.shielded > 1000 and seen.puddled > 100
  expect seen.wet_cuts > 20 and seen.soaked > 100 and seen.dried > 50 and seen.shared > 1000
  expect seen.tasted == 3
}

test "every tick of a short game keeps the rules" (dish: Dish, seed: u64) {
  set_time_limit(960s)
  _ = play_wildly(dish, seed, 25)
}

test "every tick of drumming keeps the rules, with an egg setting in the heap" {
  set_time_limit(960s)
  var rng = random.new(3)
  var game = Refereed { kitchen: Kitchen(Dish.egg.lay_out(edit rng), 3) }
  game.kitchen.crack_egg(vec(120, 0))
  press(edit game, vec(120, 0), seconds: 20)
  seen = game.referee
  expect seen.cuts > 200 and seen.flips > 200 and seen.carried > 100
}

test "every tick of the cook's first minute keeps the rules" {
  set_time_limit(960s)
  var rng = random.new(2)
  var game = Refereed { kitchen: Kitchen(Dish.egg.lay_out(edit rng), 2) }, cook = Cook(2)
  for tick in 0..3600 {
    game.step(cook.step(game.kitchen.batch.pieces))

    // A dish has only three tastes, so these are taken from copies of it.
    if tick % 30 == 0 {
      var sample = copy game
      for _ in 0..4 { sample.taste() }
      game.referee = sample.referee
    }
  }

  seen = game.referee
  expect seen.cuts > 500 and seen.flips > 500 and not game.kitchen.glue.bonds.is_empty()
  expect seen.stuck > 50 and seen.carried > 1000 and seen.severed > 10
  expect seen.torn > 10 and seen.tasted > 200 and seen.tasted_glued > 10
}
