// Serving: the food flies along the counter to a plate, and the neglected pieces are picked out of
// it into a saucer for each fault.
import math { pi, tau }
import ../rules/batch { Batch, Tally }
import ../rules/body { Placement }
import ../rules/piece { Piece }
import ../rules/plane { Vec, direction, ease, golden_angle, tick_seconds, vec }
import ./judge { Fault, Marks, fault_of }
import ./request { Request }

pub const serving_place = vec(1050, 0)
pub const plate_at = serving_place + vec(-95, 0)
pub const plate_radius = 200.0
pub const saucer_radius = 46.0
const mound_radius = 150.0
const ring_size = 48

// The picking begins once the food has landed, and has been seen for a moment.
const picking_starts = 2.4
const picking_seconds = 1.6

pub fn saucer_at(fault: Fault) -> Vec { serving_place + vec(215, F64(Int(fault)) * 113.0 - 172.0) }

// `served` is the weight that stays on the plate, and `picked` has the weight for each fault.
// What was `tasted` never got there.
pub data Verdict { marks: Marks, served: Int, picked: [Int; 4], tasted: Int, gravy: Tally }

pub spec fn Verdict.total(self) -> Int {
  @served + @picked[0] + @picked[1] + @picked[2] + @picked[3] + @tasted
}

pub fn verdict_on(batch: Batch, request: Request) -> Verdict {
  // Rule 1: serving loses nothing either.
  claim result.total() == batch.weight

  var served = 0, picked = [0; 4]
  for index, piece in batch.pieces {
    invariant served + picked[0] + picked[1] + picked[2] + picked[3]
      == batch.pieces[..index].sum(each => each.weight)

    if fault_of(piece) is some(fault) {
      picked[Int(fault)] += piece.weight
    } else {
      served += piece.weight
    }
  }

  Verdict {
    marks: judge.mark(batch.pieces, request),
    served,
    picked,
    tasted: batch.tasted,
    gravy: batch.tally(),
  }
}

// A trip through the air, which begins this many seconds after the dish is served.
data Trip { to: Vec, start: F64 }

pub type Helping { pub readonly piece: Piece, to_plate: Trip, to_saucer: Trip? }

// The helpings are in the order of the pile.
pub type Plate {
  pub readonly helpings: List<Helping>,
  pub readonly verdict: Verdict,
  pub readonly seconds: F64 = 0.0,
}

pub fn Plate.new(batch: Batch, order: [Size], request: Request) -> Plate {
  claim result.verdict.total() == batch.weight and result.helpings.size == order.size
  claim every layer, index in order {
    index < batch.pieces.size and identical(result.helpings[layer].piece, batch.pieces[index])
  }

  places = mound(batch.pieces)
  helpings = List.filled_by(order.size, layer => {
    (piece, height) = (batch.pieces[order[layer]], F64(layer) / F64(order.size))
    Helping {
      piece,
      to_plate: Trip { to: places[order[layer]], start: (1.0 - height) * 0.7 },
      to_saucer: fault_of(piece).map(fault => Trip {
        to: saucer_at(fault) + strewn(layer) * max(saucer_radius - 8.0 - piece.figure.reach, 4.0),
        start: picking_starts + (1.0 - height) * picking_seconds,
      }),
    }
  })

  Plate { helpings, verdict: verdict_on(batch, request) }
}

// Gathers the pieces into a round mound in which neighbors stay neighbors, so that a dish that
// wasn't mixed doesn't look mixed.
fn mound(pieces: [Piece]) -> List<Vec> {
  var middle = Vec.zero()
  for piece in pieces { middle += piece.body.at / F64(pieces.size) }
  offsets = pieces.map(piece => piece.body.at - middle)
  from_the_middle = List.filled_by(pieces.size, k => k).sorted_by(k => offsets[k].length())

  // Each ring of pieces is spread evenly around the plate, which leaves no bare patches.
  var places = List.filled(pieces.size, plate_at), placed = 0
  for ring in from_the_middle.chunks(ring_size) {
    for rank, k in ring.sorted_by(k => offsets[k].y.atan2(offsets[k].x)) {
      inside = F64(placed + ring.count(other => offsets[other].length() < offsets[k].length()))
        / F64(pieces.size)
      radius = inside.sqrt() * (mound_radius - pieces[k].figure.reach * 0.6)
      places[k] += direction((F64(rank) + 0.5) / F64(ring.size) * tau - pi) * radius
        + strewn(k) * 7.0
    }

    placed += ring.size
  }

  places
}

// Successive numbers give points that are spread evenly over a circle of radius 1.0. Steps of 0.755
// spread their distances, and don't fall into time with their turns.
fn strewn(number: Int) -> Vec {
  direction(F64(number) * golden_angle) * (F64(number) * 0.755).floor_mod(1.0).sqrt()
}

pub fn Plate.step(edit self) { @seconds += tick_seconds }

pub fn Helping.placement(self, seconds: F64) -> Placement {
  plated = @to_plate.carry(@piece.body.placement(), seconds, 1.0.copysign(@piece.body.facing()))
  trip = @to_saucer else return plated

  // A piece that's picked out is turned to show its darker face.
  trip.carry(
    plated,
    seconds,
    if @piece.browning(:back) > @piece.browning(:front) { -1.0 } else { 1.0 },
  )
}

fn Trip.carry(self, from: Placement, seconds: F64, facing: F64) -> Placement {
  progress = ease(@start, @start + 0.9, seconds)
  Placement {
    at: from.at.mix(@to, progress),
    heading: from.heading + progress * 2.0,
    facing: from.facing + (facing - from.facing) * progress,
    height: (from.height + progress * 400.0) * (1.0 - progress),
  }
}
