// What a player's hand does, for the tests of a kitchen or of the whole world.
import random { Rng }
import ./kitchen/kitchen { Kitchen, moved }
import ./kitchen/wrist { resting_place }
import ./rules/plane { Vec, ticks_per_second, vec }
import ./world { World }

// Something that can be played for a tick, with the hand at a place.
pub trait Playable { play(edit self, at: Vec, is_pressed: Bool) }

Kitchen is Playable {
  fn play(edit self, at: Vec, is_pressed: Bool) { @step(moved(self, at, is_pressed)) }
}

World is Playable {
  fn play(edit self, at: Vec, is_pressed: Bool) { @step(moved(@kitchen, at, is_pressed)) }
}

pub fn press(edit game: any Playable, at: Vec, seconds: Int = 0, ticks: Int = 0) {
  for _ in 0..seconds * ticks_per_second + ticks { game.play(at, true) }
}

pub fn hover(edit game: any Playable, at: Vec, seconds: Int = 0, ticks: Int = 0) {
  for _ in 0..seconds * ticks_per_second + ticks { game.play(at, false) }
}

pub fn leave(edit game: any Playable, seconds: Int = 0, ticks: Int = 0) {
  hover(edit game, resting_place, seconds: seconds, ticks: ticks)
}

// Leaps to any place on or around the griddle, and stays for up to a fifth of a second, pressed or
// not.
pub fn move_wildly(edit game: any Playable, edit rng: Rng) {
  (at, is_pressed, ticks) = (anywhere(edit rng), rng.chance(0.6), rng.between(1, 12))
  for _ in 0..ticks { game.play(at, is_pressed) }
}

pub fn anywhere(edit rng: Rng) -> Vec { vec(rng.float() - 0.5, rng.float() - 0.5) * 700.0 }

// This is on the steel, where there's little food.
pub const near_right_corner = vec(280, 190)

pub fn take_the_scrapers(edit world: World) { press(edit world, near_right_corner, ticks: 1) }

// A layout whose cook has been sent away in the first tick.
pub fn taken_over(layout: u64) -> World {
  var world = World(layout)
  take_the_scrapers(edit world)
  world
}
