// The stall's evening: one order after another is cooked and served, by the player or by the cook.
import random { Rng }
import ./kitchen/command { Command }
import ./kitchen/cook { Cook, chore_once_served, flame_for }
import ./kitchen/kitchen { Kitchen }
import ./kitchen/menu { Dish }
import ./kitchen/plate { Plate, serving_place }
import ./kitchen/request { Request }
import ./kitchen/vapor { Vapor }
import ./kitchen/wrist { Grip, resting_place }
import ./rules/griddle
import ./rules/piece { burnt }
import ./rules/plane { Vec, ease, tick_seconds, vec }

// `cook` is none while the player has the scrapers. `plate` is the last dish that was served, and
// `pan` goes from 0.0 to 1.0 as the view moves to it.
pub type World {
  pub readonly dish: Dish,
  pub readonly request: Request = :with_gravy,
  pub readonly kitchen: Kitchen,
  pub readonly vapor: Vapor,
  pub readonly cook: Cook?,
  pub readonly plate: Plate? = none,
  pub readonly is_serving: Bool = false,
  pub readonly ticks: Int = 0,
  pan: F64 = 0.0,
  rng: Rng,
}

pub fn World.new(seed: u64) -> World {
  var rng = random.new(seed)
  kitchen = Kitchen(Dish.chicken.lay_out(edit rng), rng.next())
  World { dish: :chicken, kitchen, vapor: Vapor(seed), cook: Cook(rng.next()), rng }
}

// The place that's in the middle of the view.
pub fn World.focus(self) -> Vec { serving_place * ease(0, 1, @pan) }

// The numbered rules are README.md's, and their spec functions are at the end of this file.
pub fn World.step(edit self, player: Grip) {
  claim Kitchen.step.calls.size == 1

  // Rule 6: the cook never touches your dish unless he's called.
  claim (@cook is none) == (old @cook is none or (old self).is_taken_over_by(player))
  claim if @cook is none { World.obey never called and Cook.step never called }
  claim if @cook is none { @has_the_same_order_as(old self) }
  claim if @cook is none and not old @is_serving {
    Kitchen.step(grip: (old self).felt(player)) called
  }

  // Rule 11: nothing is tasted in a tick, even by the cook. He may only move on to a new order.
  claim every World.obey(_, chore) returned _ { chore is not :taste }
  claim @kitchen.batch.tasted == old @kitchen.batch.tasted
    or (@is_serving != old @is_serving and @kitchen.batch.tasted == 0)

  // Rule 13: the cook never lights a flame that you turned off, or raises one under smoking food.
  claim if not old @is_serving and @kitchen.flame.heat > old @kitchen.flame.heat {
    old @kitchen.flame != :off and is_too_pale_to_smoke(@kitchen)
  }

  @ticks += 1
  @pan = (@pan + (if @is_serving { 0.7 } else { -1.0 }) * tick_seconds).clamp(0.0, 1.0)
  if edit @plate is some(plate) { plate.step() }

  is_taking_over =
    @cook is not none and not @is_serving and player.is_pressed() and griddle.covers(player.at)
  if is_taking_over { @cook = none }
  grip = if @is_serving {
    Grip { at: resting_place }
  } else if edit @cook is some(cook) {
    cook.step(@kitchen.batch.pieces)
  } else if is_taking_over or @kitchen.ticks == 0 {
    // The press may have begun while the cook had the scrapers, or before this order came.
    player.afresh()
  } else {
    player
  }

  @kitchen.step(grip)
  @stir_the_air()
  if @cooks_chore() is some(chore) { @obey(chore) }
}

fn World.stir_the_air(edit self) {
  @vapor.drift()
  @vapor.rise_from(@kitchen.batch.pieces, @kitchen.batch.puddles, @kitchen.flame)
  @vapor.rise_from_puddles(@kitchen.batch.puddles, @kitchen.flame)
  for motion in @kitchen.motions { @vapor.splash(motion) }
  if @pan == 1.0 and @plate?.verdict.served != 0 { @vapor.rise_from_plate() }
}

fn World.cooks_chore(self) -> Command? {
  worker = try @cook
  if @is_serving { chore_once_served(try @plate) } else { worker.chore(@kitchen, @request) }
}

// A plated dish only waits for the next order, and one that's cooking can't be skipped.
table applies(command: Command, is_serving: Bool) -> Bool {
  :next_order | _ => is_serving
  _           | _ => not is_serving
}

// A command that doesn't apply now is ignored.
pub fn World.obey(edit self, command: Command) {
  claim never uses Kitchen.step

  // Rule 6: only a call brings the cook back, and no command sends him away.
  claim (@cook is not none)
    == (old @cook is not none or (command is :call_cook and not old @is_serving))

  spec cooks_on = not old @is_serving and command is not :serve
  spec before = old @kitchen

  // Rules 8 and 9: gravy is poured a ladle at a time when it's asked for, and only wets the food.
  claim if cooks_on { pours_only_if_asked(command, before, @kitchen) }
  claim if cooks_on and command is not :taste { keeps_each_piece(command, before, @kitchen) }

  // Rules 10 and 11: a taste takes at most one piece, and no other command tastes any.
  claim if cooks_on and command is :taste { takes_one_piece_at_most(before, @kitchen) }
  claim if cooks_on and command is not :taste { @kitchen.has_tasted_as_much_as(before) }

  // Rules 8 and 11: nothing changes a plated dish, and the next order starts afresh.
  claim if old @is_serving {
    if command is :next_order { is_fresh(@kitchen) } else { identical(self, old self) }
  }

  if not applies(command, @is_serving) { return }
  match command {
    :crack_egg => @kitchen.crack_egg(vec(@rng.float() - 0.5, @rng.float() - 0.5) * 110.0)
    :pour_gravy => @kitchen.pour_gravy()
    :taste => @kitchen.taste(@request)
    :set_flame(flame) => @kitchen.flame = flame
    :serve => (@plate, @is_serving) = (@kitchen.serve(@request), true)
    :next_order => @take_order()
    :call_cook => if @cook is none { @bring_cook() }
  }
}

fn World.bring_cook(edit self) {
  @cook = Cook(@rng.next())
  @kitchen.flame = flame_for(:called, @kitchen.flame)
}

fn World.take_order(edit self) {
  (@dish, @request, @is_serving) = (@dish.next(), @request.next(), false)
  @kitchen = Kitchen(@dish.lay_out(edit @rng), @rng.next())
  if @cook is not none { @cook = Cook(@rng.next()) }
}

// ## What a tick and a command promise

// Figures such as 25_000 and `burnt * 4 / 5` are spelled out here on purpose. If they came from the
// code's own constants, a slip in one of those would change the claim too.

// `griddle.covers` claims how far the steel and its rim reach.
spec fn World.is_taken_over_by(self, player: Grip) -> Bool {
  not @is_serving and player.press != :up and griddle.covers(player.at)
}

// Whether nothing has served or cleared the dish, added an egg, poured gravy or set the flame.
spec fn World.has_the_same_order_as(self, before: World) -> Bool {
  @dish == before.dish
    and @request == before.request
    and @is_serving == before.is_serving
    and @kitchen.batch.weight == before.kitchen.batch.weight
    and @kitchen.batch.poured == before.kitchen.batch.poured
    and @kitchen.flame == before.kitchen.flame
}

// The player's grip as the scrapers feel it. A held press is new to them as they're handed over.
spec fn World.felt(self, player: Grip) -> Grip {
  are_handed_over = @cook is not none or @kitchen.ticks == 0
  if are_handed_over and player.press == :held { Grip { ..player, press: :new } } else { player }
}

spec fn is_too_pale_to_smoke(kitchen: Kitchen) -> Bool {
  every piece in kitchen.batch.pieces {
    max(piece.browning(:front), piece.browning(:back)) <= burnt * 4 / 5
  }
}

// Asking for gravy pours exactly one ladle, if there's one left, and no other command pours any.
spec fn pours_only_if_asked(command: Command, before: Kitchen, after: Kitchen) -> Bool {
  ladles = if command is :pour_gravy and before.ladle.servings_left > 0 { 1 } else { 0 }
  after.batch.poured == before.batch.poured + ladles * 25_000
    and after.ladle.servings_left == before.ladle.servings_left - ladles
}

// Each piece is just as it was, except that a ladle may have made it wetter.
spec fn keeps_each_piece(command: Command, before: Kitchen, after: Kitchen) -> Bool {
  after.batch.pieces.size >= before.batch.pieces.size
    and every index, piece in before.batch.pieces {
      now = after.batch.pieces[index]
      if command is :pour_gravy {
        now.is_only_wetted_from(piece) and now.gravy >= piece.gravy
      } else {
        identical(now, piece)
      }
    }
}

spec fn takes_one_piece_at_most(before: Kitchen, after: Kitchen) -> Bool {
  after.batch.weight == before.batch.weight
    and (identical(after.batch, before.batch) or any index in 0..before.batch.pieces.size {
      after.batch.has_lost_only(index, before.batch)
    })
}

// Whether it has clean steel, six ladles and three tastes.
spec fn is_fresh(kitchen: Kitchen) -> Bool {
  kitchen.batch.poured == 0
    and kitchen.ladle.servings_left == 6
    and kitchen.batch.tasted == 0
    and kitchen.spoon.tastes_left() == 3
}
