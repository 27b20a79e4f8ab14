import ../rules/samples { fried, square_at }

fn kinds_from(piece: Piece, flame: Flame) -> List<Kind> {
  var vapor = Vapor(1)
  for _ in 0..600 { vapor.rise_from([piece], flame) }
  Kind.all.filter(kind => vapor.puffs.any(puff => puff.kind == kind))
}

test "food steams and spits over a flame, and smokes when its underside is nearly burnt" {
  roti = square_at(:roti, 100, 0, 0)
  expect kinds_from(roti, :off) == []
  expect kinds_from(roti, :medium) == [:steam, :oil]
  expect kinds_from(fried(roti, 45, 0), :medium) == [:steam, :oil]
  expect kinds_from(fried(roti, 0, 45), :medium) == [:smoke]
}

test "the air clears" {
  var vapor = Vapor(1)
  for _ in 0..200 { vapor.rise_from_plate() }
  expect not vapor.puffs.is_empty()
  for _ in 0..180 { vapor.drift() }
  expect vapor.puffs.is_empty()
}
