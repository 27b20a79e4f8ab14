import ../rules/samples { fried, puddle_at, square_at }

fn kinds_from(piece: Piece, flame: Flame, puddles: Puddles = Puddles()) -> List<Kind> {
  var vapor = Vapor(1)
  for _ in 0..600 {
    vapor.rise_from([piece], puddles, flame)
    vapor.rise_from_puddles(puddles, flame)
  }

  Kind.all.filter(kind => vapor.puffs.any(puff => puff.kind == kind))
}

test "food steams and spits over a flame, and smokes when its underside is nearly burnt" {
  roti = square_at(:roti, 100, 0, 0)
  expect kinds_from(roti, :off) == []
  expect kinds_from(roti, :medium) == [:steam, :oil]
  expect kinds_from(fried(roti, 45, 0), :medium) == [:steam, :oil]
  expect kinds_from(fried(roti, 0, 45), :medium) == [:smoke]
}

test "a puddle steams and hisses only over heat, and a piece in it doesn't smoke" {
  (at, flame, boils) = each(
    (vec(0, 0), Flame.medium, true),
    (vec(0, 0), Flame.off, false),
    (vec(285, 195), Flame.high, false),
  )
  puddles = puddle_at(at, if boils { 25_000 } else { 1000 })
  scorched = fried(square_at(:roti, 100, at.x, at.y), 0, 45)
  expect kinds_from(scorched, flame, puddles) == if boils { [Kind.steam] } else { [] }
  expect if boils { 0.8 < hiss_of(puddles, flame) < 1.3 } else { hiss_of(puddles, flame) == 0.0 }
}

expect hiss_of(Puddles(), :high) == 0.0

test "the air clears" {
  var vapor = Vapor(1)
  for _ in 0..200 { vapor.rise_from_plate() }
  expect not vapor.puffs.is_empty()
  for _ in 0..180 { vapor.drift() }
  expect vapor.puffs.is_empty()
}
