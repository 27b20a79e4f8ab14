// The whole stall, apart from how it's drawn. app.stet calls these methods.
import random
import ./kitchen/kitchen { Kitchen }
import ./kitchen/menu { Dish }
import ./kitchen/wrist { Grip }
import ./rules/plane { tick_seconds }

pub type World { pub readonly kitchen: Kitchen, ticks: Int = 0 }

pub fn World.new(seed: u64) -> World {
  var rng = random.new(seed)
  World { kitchen: Kitchen(Dish.egg.lay_out(edit rng), rng.next()) }
}

pub fn World.seconds(self) -> F64 { F64(@ticks) * tick_seconds }

pub fn World.step(edit self, grip: Grip) {
  @ticks += 1
  @kitchen.step(grip)
}
