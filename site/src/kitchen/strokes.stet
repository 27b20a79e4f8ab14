// How a scraper moves the food and the gravy. Nothing here can cut the food.
import math { tau }
import random { Rng }
import ../rules/batch { Batch }
import ../rules/body { Flight, settling_ticks }
import ../rules/plane { Vec, direction, ease, tick_seconds }
import ../rules/puddles { cell_at, cell_size, columns, middle_of, rows }
import ./blade { Pose, half_length }
import ./glue { Glue }

// How far ahead of a scraper the food banks up.
const bank_depth = 52.0

// Drumming also draws each piece that hops toward the middle of the edge, at this share of its
// distance in a second. Otherwise the food would soon lie in a ring, just beyond the tips.
const gathering = 1.2

fn spread(edit rng: Rng, low: F64, high: F64) -> F64 { low + (high - low) * rng.float() }

fn scatter(edit rng: Rng, most: F64) -> Vec {
  direction(rng.float() * tau) * (most * rng.float().sqrt())
}

// A chop makes the pieces near it hop away. Large ones barely lift, and small ones may flip.
pub fn jolt(edit batch: Batch, glue: Glue, pose: Pose, is_drummed: Bool, edit rng: Rng) {
  claim batch.is_nudged_from(old batch)

  for index in 0..batch.pieces.size {
    (place, reach) = (pose.measure(batch.pieces[index].body.at), batch.pieces[index].figure.reach)
    if place.x.abs() > half_length or place.y.abs() > reach + 12.0 { continue }

    lightness = ease(60, 10, reach)
    away = pose.normal() * (place.y.sign() * spread(edit rng, 30, 65))
    inward = (pose.at - batch.pieces[index].body.at) * if is_drummed { gathering } else { 0.0 }
    flight = Flight {
      seconds: 0.1 + lightness * spread(edit rng, 0.04, 0.24),
      half_turns: if rng.chance(lightness - 0.6) { 1 } else { 0 },
    }

    glue.launch(
      edit batch,
      index,
      away + inward + scatter(edit rng, 45.0 * lightness),
      spread(edit rng, -1, 1) * (0.5 + 5.0 * lightness),
      flight,
    )
  }
}

// `pose` is where the scraper is after moving by `travel`.
pub fn push(edit batch: Batch, pose: Pose, travel: Vec) {
  claim batch.is_nudged_from(old batch)

  advance = pose.normal().dot(travel)
  for index in 0..batch.pieces.size {
    var body = batch.pieces[index].body
    place = pose.measure(body.at)
    ahead = place.y * advance.sign()

    // Each piece rides at its own depth in the bank, or they would all end up on one line.
    depth = 8.0 + (F64(index) * 0.618).floor_mod(1.0) * (bank_depth - 8.0)
    if body.is_flying() or place.x.abs() > half_length or not (-advance.abs() < ahead < depth) {
      continue
    }

    body.at += pose.normal() * (advance.sign() * min(depth - ahead, advance.abs()))
    body.velocity = travel * (0.12 / tick_seconds)
    body.loose_ticks = settling_ticks
    batch.move(index, body)
  }
}

// The gravy that the edge has just passed over ends up a cell ahead of it, along with any that has
// run back under it.
pub fn push_gravy(edit batch: Batch, pose: Pose, travel: Vec) {
  claim batch.is_nudged_from(old batch)

  advance = pose.normal().dot(travel)
  for cell in 0..columns * rows {
    if batch.puddles.cells[cell] == 0 { continue }
    place = pose.measure(middle_of(cell))
    behind = -place.y * advance.sign()
    if place.x.abs() > half_length or not (0.0 < behind < advance.abs() + cell_size) { continue }

    ahead = middle_of(cell) + pose.normal() * (advance.sign() * (behind + cell_size))
    batch.push_puddle(cell, cell_at(ahead))
  }
}

// Throws the bank of food that's ahead of the scraper. A faster scrape throws it higher and
// farther.
pub fn toss(edit batch: Batch, glue: Glue, pose: Pose, velocity: Vec, edit rng: Rng) {
  claim batch.is_nudged_from(old batch)

  strength = ease(-300, 1100, velocity.length())
  for index in 0..batch.pieces.size {
    place = pose.measure(batch.pieces[index].body.at)
    ahead = place.y * pose.normal().dot(velocity).sign()
    if place.x.abs() > half_length or not (0.0 < ahead < bank_depth + 22.0) { continue }

    forward = velocity.normalize_or_zero() * (strength * spread(edit rng, 30, 330))
    flight = Flight {
      seconds: spread(edit rng, 0.3, 0.45) + strength * 0.25,
      half_turns: if rng.chance(0.6) { 1 } else { rng.between(2, 3) },
    }

    glue.launch(
      edit batch,
      index,
      forward + scatter(edit rng, 70.0 + 130.0 * strength),
      spread(edit rng, -7, 7),
      flight,
    )
  }
}
