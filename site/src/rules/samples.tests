// Pieces, edges and puddles for the tests of other modules.
import ./body { Body }
import ./food { Food }
import ./outline { Outline }
import ./piece { Edge, Piece }
import ./plane { Vec, vec }
import ./puddles { Puddles, cell_at }
import ./shapes

pub fn polygon(food: Food, corners: [Vec], body: Body) -> Piece {
  outline = Outline { corners: corners.map(shapes.to_point) }
  Piece.raw(food, outline, body) else panic("the polygon is too small")
}

pub fn rectangle(food: Food, size: Vec, body: Body) -> Piece {
  corners = [vec(-1, -1), vec(1, -1), vec(1, 1), vec(-1, 1)]
  polygon(food, corners.map(corner => corner * (size / 2.0)), body)
}

pub fn square(food: Food, width: F64, body: Body) -> Piece {
  rectangle(food, vec(width, width), body)
}

pub fn square_at(food: Food, width: F64, x: F64, y: F64) -> Piece {
  square(food, width, Body { at: vec(x, y) })
}

// Raw roti that's 25 mm wide, and as long as this weight makes it.
pub fn roti_at(milligrams: Int, x: F64, y: F64, gravy: Size = 0) -> Piece {
  wetted(rectangle(:roti, vec(F64(milligrams) / 100.0, 25), Body { at: vec(x, y) }), gravy)
}

// An edge that runs toward the cook, 200 mm long.
pub fn edge_at(x: F64) -> Edge { Edge { from: vec(x, -100), to: vec(x, 100) } }

// The piece after each face has spent this many seconds on the hottest steel, on medium.
pub fn fried(take piece: Piece, front_seconds: Int, back_seconds: Int) -> Piece {
  piece.body.down = :front
  for _ in 0..front_seconds * 60 { piece.cook(100) }
  piece.body.down = :back
  for _ in 0..back_seconds * 60 { piece.cook(100) }
  piece
}

pub fn wetted(take piece: Piece, milligrams: Size) -> Piece {
  piece.gain_gravy(milligrams)
  piece
}

// Gravy that was poured at one place, and has had ten seconds to spread.
pub fn puddle_at(place: Vec, milligrams: Size = 25_000) -> Puddles {
  var puddles = Puddles()
  puddles.add(cell_at(place), milligrams)
  for _ in 0..600 { puddles.spread() }
  puddles
}
