// The helpers that have to reach inside a kitchen. Its tests are in the files beside this one, by
// subject: strokes, egg, gravy, tasting, resting and refereed.
import ../rules/body { Body }
import ../rules/piece { Piece }
import ./wrist { dragged }

pub fn kitchen_with(pieces: [Piece]) -> Kitchen {
  var batch = Batch()
  for piece in pieces { batch.add(piece) }
  Kitchen(batch, 1)
}

pub fn put_on(edit kitchen: Kitchen, take piece: Piece) {
  kitchen.pile.put_on_top(kitchen.batch.pieces.size)
  kitchen.batch.add(piece)
}

// The grip of a hand that has moved there since the last tick.
pub fn moved(kitchen: Kitchen, at: Vec, is_pressed: Bool) -> Grip {
  dragged(kitchen.wrist, at, is_pressed)
}

// Makes one stroke, without the rest of a tick.
pub fn strike(edit kitchen: Kitchen, motion: Motion) { kitchen.apply(motion) }

// Throws a piece straight up, with all that's glued to it.
pub fn throw(edit kitchen: Kitchen, index: Size, flight: Flight) {
  kitchen.glue.launch(edit kitchen.batch, index, Vec.zero(), 0, flight)
}

pub fn stop_sliding(edit kitchen: Kitchen) {
  for index, piece in copy kitchen.batch.pieces {
    kitchen.batch.move(index, Body { ..piece.body, velocity: Vec.zero() })
  }
}
