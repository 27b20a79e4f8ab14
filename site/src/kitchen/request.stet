// How much gravy a customer asks for.
import ../rules/piece { Piece }

// A piece suits a request if it's at least `from` percent wet, and less than `under`.
pub table Request | label: Str    | from: Int | under: Int {
  with_gravy      | "With gravy"  | 5         | 15
  dry             | "Dry"         | 0         | 5
  extra_gravy     | "Extra gravy" | 15        | 30
}

pub fn Request.next(self) -> Request { Request.all[(Int(self) + 1) % Request.all.size] }

pub fn Request.finds_too_dry(self, piece: Piece) -> Bool { not piece.is_as_wet_as(@from) }

pub fn Request.finds_too_wet(self, piece: Piece) -> Bool { piece.is_as_wet_as(@under) }
