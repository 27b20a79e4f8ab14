// The stall's evening: one order after another is cooked and served, by the player or by the cook.
import random { Rng }
import ./kitchen/command { Command }
import ./kitchen/cook { Cook, chore_once_served, flame_for }
import ./kitchen/kitchen { Kitchen }
import ./kitchen/menu { Dish }
import ./kitchen/plate { Plate, serving_place }
import ./kitchen/request { Request }
import ./kitchen/vapor { Vapor }
import ./kitchen/wrist { Grip, resting_place }
import ./rules/griddle
import ./rules/piece { burnt }
import ./rules/plane { Vec, ease, tick_seconds, vec }

// `cook` is none while the player has the scrapers. `plate` is the last dish that was served, and
// `pan` goes from 0.0 to 1.0 as the view moves to it.
pub type World {
  pub readonly dish: Dish,
  pub readonly request: Request = :with_gravy,
  pub readonly kitchen: Kitchen,
  pub readonly vapor: Vapor,
  pub readonly cook: Cook?,
  pub readonly plate: Plate? = none,
  pub readonly is_serving: Bool = false,
  pub readonly ticks: Int = 0,
  pan: F64 = 0.0,
  rng: Rng,
}

pub fn World.new(seed: u64) -> World {
  var rng = random.new(seed)
  kitchen = Kitchen(Dish.chicken.lay_out(edit rng), rng.next())
  World { dish: :chicken, kitchen, vapor: Vapor(seed), cook: Cook(rng.next()), rng }
}

// The place that's in the middle of the view.
pub fn World.focus(self) -> Vec { serving_place * ease(0, 1, @pan) }

pub fn World.step(edit self, player: Grip) {
  claim Kitchen.step.calls.size == 1

  // The cook works until the player presses on the griddle, and no tick brings him back.
  claim (@cook is none)
    == (old @cook is none
      or (player.press != :up and griddle.covers(player.at) and not old @is_serving))

  // Nothing beyond the rim sends him away, and any press on the steel does.
  claim if old @cook is not none and @cook is none {
    player.press != :up and player.at.x.abs() <= 299.0 and player.at.y.abs() <= 209.0
  }

  claim if player.press != :up and player.at.x.abs() <= 290.0 and player.at.y.abs() <= 200.0 {
    @cook is none or old @is_serving
  }

  // While he's away, only the player's grip reaches the dish, and nothing serves it, clears it,
  // adds an egg, pours gravy or sets the flame.
  claim if @cook is none { World.obey never called and Cook.step never called }
  claim if @cook is none and not old @is_serving {
    is_handed_over = old @cook is not none or old @kitchen.ticks == 0
    Kitchen.step(
      grip: if is_handed_over and player.press == :held {
        Grip { ..player, press: :new }
      } else {
        player
      }
    ) called
  }

  claim if @cook is none {
    @dish == old @dish
      and @request == old @request
      and @is_serving == old @is_serving
      and @kitchen.batch.weight == old @kitchen.batch.weight
      and @kitchen.batch.poured == old @kitchen.batch.poured
      and @kitchen.flame == old @kitchen.flame
  }

  // While a dish cooks, he never lights a flame that's off. Nor does he turn one up once any face
  // is dark enough to smoke.
  claim if not old @is_serving and @kitchen.flame.heat > old @kitchen.flame.heat {
    old @kitchen.flame != :off and every piece in @kitchen.batch.pieces {
      max(piece.browning(:front), piece.browning(:back)) <= burnt * 4 / 5
    }
  }

  // Nothing is tasted in a tick, even by the cook. He may only move on to a new order.
  claim every World.obey(_, chore) returned _ { chore is not :taste }
  claim @kitchen.batch.tasted == old @kitchen.batch.tasted
    or (@is_serving != old @is_serving and @kitchen.batch.tasted == 0)

  @ticks += 1
  @pan = (@pan + (if @is_serving { 0.7 } else { -1.0 }) * tick_seconds).clamp(0.0, 1.0)
  if edit @plate is some(plate) { plate.step() }

  is_taking_over =
    @cook is not none and not @is_serving and player.is_pressed() and griddle.covers(player.at)
  if is_taking_over { @cook = none }
  grip = if @is_serving {
    Grip { at: resting_place }
  } else if edit @cook is some(cook) {
    cook.step(@kitchen.batch.pieces)
  } else if is_taking_over or @kitchen.ticks == 0 {
    // The press may have begun while the cook had the scrapers, or before this order came.
    player.afresh()
  } else {
    player
  }

  @kitchen.step(grip)
  @stir_the_air()
  if @cooks_chore() is some(chore) { @obey(chore) }
}

fn World.stir_the_air(edit self) {
  @vapor.drift()
  @vapor.rise_from(@kitchen.batch.pieces, @kitchen.batch.puddles, @kitchen.flame)
  @vapor.rise_from_puddles(@kitchen.batch.puddles, @kitchen.flame)
  for motion in @kitchen.motions { @vapor.splash(motion) }
  if @pan == 1.0 and @plate?.verdict.served != 0 { @vapor.rise_from_plate() }
}

fn World.cooks_chore(self) -> Command? {
  worker = try @cook
  if @is_serving { chore_once_served(try @plate) } else { worker.chore(@kitchen, @request) }
}

// A command that doesn't apply now is ignored.
pub fn World.obey(edit self, command: Command) {
  claim never uses Kitchen.step

  // Only a call brings the cook back, and no command sends him away, not even the next order.
  claim (@cook is not none)
    == (old @cook is not none or (command is :call_cook and not old @is_serving))

  // A dish that's cooking loses nothing until it's served, except to a taste.
  claim if not old @is_serving and command is not :serve and command is not :taste {
    @kitchen.batch.pieces.size >= old @kitchen.batch.pieces.size
      and every index, piece in old @kitchen.batch.pieces {
        if command is :pour_gravy {
          @kitchen.batch.pieces[index].is_only_wetted_from(piece)
            and @kitchen.batch.pieces[index].gravy >= piece.gravy
        } else {
          identical(@kitchen.batch.pieces[index], piece)
        }
      }
  }

  // Asking for gravy pours exactly one ladle, if there's one left, and no other command pours any.
  spec pours = command is :pour_gravy and old @kitchen.ladle.servings_left > 0
  claim if not old @is_serving and command is not :serve {
    @kitchen.batch.poured == old @kitchen.batch.poured + (if pours { 25_000 } else { 0 })
      and @kitchen.ladle.servings_left
        == old @kitchen.ladle.servings_left - (if pours { 1 } else { 0 })
  }

  // A taste takes at most one piece and changes no other, and no other command tastes any.
  claim if not old @is_serving and command is :taste {
    @kitchen.batch.weight == old @kitchen.batch.weight
      and (identical(@kitchen.batch, old @kitchen.batch)
        or any index in 0..old @kitchen.batch.pieces.size {
          @kitchen.batch.has_lost_only(index, old @kitchen.batch)
        })
  }

  claim if not old @is_serving and command is not :serve and command is not :taste {
    @kitchen.batch.tasted == old @kitchen.batch.tasted
      and @kitchen.spoon.tastes_left() == old @kitchen.spoon.tastes_left()
  }

  // Nothing is poured or tasted once the dish is plated, and the next order has clean steel, six
  // ladles and three tastes.
  claim if old @is_serving {
    if command is :next_order {
      @kitchen.batch.poured == 0
        and @kitchen.ladle.servings_left == 6
        and @kitchen.batch.tasted == 0
        and @kitchen.spoon.tastes_left() == 3
    } else {
      identical(self, old self)
    }
  }

  if @is_serving != (command == :next_order) { return }
  match command {
    :crack_egg => @kitchen.crack_egg(vec(@rng.float() - 0.5, @rng.float() - 0.5) * 110.0)
    :pour_gravy => @kitchen.pour_gravy()
    :taste => @kitchen.taste(@request)
    :set_flame(flame) => @kitchen.flame = flame
    :serve => (@plate, @is_serving) = (@kitchen.serve(@request), true)
    :next_order => @take_order()
    :call_cook => if @cook is none { @bring_cook() }
  }
}

fn World.bring_cook(edit self) {
  @cook = Cook(@rng.next())
  @kitchen.flame = flame_for(:called, @kitchen.flame)
}

fn World.take_order(edit self) {
  (@dish, @request, @is_serving) = (@dish.next(), @request.next(), false)
  @kitchen = Kitchen(@dish.lay_out(edit @rng), @rng.next())
  if @cook is not none { @cook = Cook(@rng.next()) }
}
