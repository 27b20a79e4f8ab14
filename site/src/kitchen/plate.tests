import ../rules/body { Body }
import ../rules/samples { fried, rectangle, square_at }

// One piece is good, one too big, one pale and one burnt on its underside.
fn sampler() -> Plate {
  var batch = Batch()
  batch.add(fried(square_at(:roti, 20, -90, 0), 20, 20))
  batch.add(fried(square_at(:roti, 50, 0, 40), 20, 20))
  batch.add(square_at(:roti, 10, 50, 0))
  batch.add(fried(square_at(:roti, 15, 90, -30), 0, 80))
  Plate(batch, [0, 1, 2, 3], :dry)
}

test "the verdict weighs what's served and what's picked out" {
  expect sampler().verdict.served == 1600
  expect sampler().verdict.picked == [10_000, 400, 900]
}

test "a golden 2.600 g of roti is served, and 2.604 g is picked out as too big" {
  var batch = Batch()
  for size in [vec(26, 25), vec(31, 21)] {
    batch.add(fried(rectangle(:roti, size, Body { at: vec(0, 0) }), 20, 20))
  }

  verdict = verdict_on(batch, :dry)
  expect verdict.served == 2600 and verdict.picked == [2604, 0, 0]
}

test "every piece goes from where it lay to the plate" {
  for helping in sampler().helpings {
    expect helping.placement(0) == helping.piece.body.placement()
    plated = helping.placement(2)
    expect (plated.at - plate_at).length() + helping.piece.figure.reach < plate_radius
      and plated.height == 0.0
  }
}

test "each neglected piece ends in the saucer for its fault, and a burnt face is turned up" {
  ends = sampler().helpings.map(helping => helping.placement(5))
  expect (ends[0].at - plate_at).length() < mound_radius
  for k, fault in [Fault.too_big, Fault.pale, Fault.burnt] {
    expect (ends[k + 1].at - saucer_at(fault)).length() < saucer_radius
  }

  expect ends[3].facing == -1.0
}
