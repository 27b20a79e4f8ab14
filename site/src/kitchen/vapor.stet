// Steam, smoke and spitting oil. They don't affect the food, but they show where it's frying or
// boiling, and smoke warns of an underside that's about to burn.
import math { tau }
import random { Rng }
import ../rules/griddle { Flame, heat_at }
import ../rules/piece { Piece, smoking }
import ../rules/plane { Vec, direction, tick_seconds, vec }
import ../rules/puddles { Puddles, middle_of }
import ./blade { Motion }
import ./plate { plate_at }

pub table Kind | seconds: F64 {
  steam        | 2.6
  smoke        | 2.0
  oil          | 0.35
}

// `age` runs from 0.0 to 1.0.
pub data Puff { kind: Kind, at: Vec, velocity: Vec, age: F64 = 0.0 }

const breeze = vec(12, -42)

// In each tick this many pieces stand for all of them, since there may be a thousand.
const samples = 6

pub type Vapor { pub readonly puffs: List<Puff> = [], rng: Rng }

pub fn Vapor.new(seed: u64) -> Vapor { Vapor { rng: random.new(seed) } }

pub fn Vapor.drift(edit self) {
  for edit puff in @puffs {
    puff.at += puff.velocity * tick_seconds
    puff.age += tick_seconds / puff.kind.seconds
  }

  @puffs.retain(puff => puff.age < 1.0)
}

// How much a piece is frying. A whole dish that's spread over the middle on medium comes to about
// 1.0.
pub fn sizzle_of(piece: Piece, flame: Flame) -> F64 {
  if piece.body.support is not :steel { return 0.0 }
  piece.area() * F64(heat_at(piece.body.at, flame)) / 8_000_000.0
}

// How hard the gravy on the steel is boiling. One ladle on the middle on medium comes to about 1.0.
pub fn hiss_of(puddles: Puddles, flame: Flame) -> F64 {
  var heat = 0
  for cell, milligrams in puddles.cells {
    if milligrams > 0 { heat += heat_at(middle_of(cell), flame) }
  }

  F64(heat) / 12_000.0
}

pub fn Vapor.rise_from_puddles(edit self, puddles: Puddles, flame: Flame) {
  if puddles.weight == 0 { return }
  for _ in 0..samples {
    at = middle_of(@rng.below(puddles.cells.size))
    if puddles.cover(at) and @rng.chance(F64(heat_at(at, flame)) / 400.0) {
      @puffs.push(Puff { kind: :steam, at, velocity: breeze })
    }
  }
}

// A piece in a puddle isn't frying, and can't burn.
pub fn Vapor.rise_from(edit self, pieces: [Piece], puddles: Puddles, flame: Flame) {
  if pieces.is_empty() { return }
  for _ in 0..samples {
    piece = pieces[@rng.below(pieces.size)]
    if puddles.cover(piece.body.at) { continue }
    if @rng.chance(sizzle_of(piece, flame) * 2.0 * F64(pieces.size) / F64(samples)) {
      @give_off(piece)
    }
  }
}

fn Vapor.give_off(edit self, piece: Piece) {
  outward = direction(@rng.float() * tau)
  at = piece.body.at + outward * (piece.figure.reach * 0.8)
  if piece.browning(piece.body.down) > smoking {
    @puffs.push(Puff { kind: :smoke, at, velocity: breeze })
  } else if @rng.chance(0.12) {
    @puffs.push(Puff { kind: :steam, at, velocity: breeze + outward * 12.0 })
  } else {
    @puffs.push(Puff { kind: :oil, at, velocity: outward * 40.0 })
  }
}

pub fn Vapor.rise_from_plate(edit self) {
  if not @rng.chance(0.07) { return }
  at = plate_at + direction(@rng.float() * tau) * (@rng.float() * 110.0)
  @puffs.push(Puff { kind: :steam, at, velocity: breeze })
}

// A chop squirts oil out from both sides of the edge.
pub fn Vapor.splash(edit self, motion: Motion) {
  if motion.stroke != :chop { return }
  edge = motion.pose.edge()
  for _ in 0..26 {
    velocity = motion.pose.normal() * (@rng.normal() * 90.0)
    @puffs.push(Puff { kind: :oil, at: edge.from.mix(edge.to, @rng.float()), velocity })
  }
}
