import ../rules/body { Body }
import ../rules/samples { fried, rectangle, square_at, wetted }

// One piece is good, one too big, one pale, one burnt on its underside and one soggy.
fn sampler() -> Plate {
  var batch = Batch()
  batch.add(fried(square_at(:roti, 20, -90, 0), 20, 20))
  batch.add(fried(square_at(:roti, 50, 0, 40), 20, 20))
  batch.add(square_at(:roti, 10, 50, 0))
  batch.add(fried(square_at(:roti, 15, 90, -30), 0, 80))
  batch.add(wetted(fried(square_at(:roti, 12, 0, -60), 20, 20), 200))
  Plate(batch, [0, 1, 2, 3, 4], :dry)
}

test "the verdict weighs what's served and what's picked out" {
  expect sampler().verdict.served == 1600
  expect sampler().verdict.picked == [10_000, 400, 900, 576]
}

test "a golden 2.600 g of roti is served, and 2.604 g is picked out as too big" {
  var batch = Batch()
  for size in [vec(26, 25), vec(31, 21)] {
    batch.add(fried(rectangle(:roti, size, Body { at: vec(0, 0) }), 20, 20))
  }

  verdict = verdict_on(batch, :dry)
  expect verdict.served == 2600 and verdict.picked == [2604, 0, 0, 0]
}

// What's served and what's picked out of one piece of roti that's 25 mm wide.
fn fate_of(length: F64, seconds: Int, gravy: Size) -> (Int, [Int; 4]) {
  var batch = Batch()
  roti = rectangle(:roti, vec(length, 25), Body { at: vec(0, 0) })
  batch.add(wetted(fried(roti, seconds, seconds), gravy))
  verdict = verdict_on(batch, :extra_gravy)
  expect verdict.marks.neglected == if verdict.served == 0 { 100 } else { 0 }
  (verdict.served, verdict.picked)
}

test "a piece that's 30% wet is soggy unless it has another fault, and is weighed without gravy" {
  expect fate_of(20, 20, 599) == (2000, [0, 0, 0, 0])
  expect fate_of(20, 20, 600) == (0, [0, 0, 0, 2000])
  expect fate_of(20, 0, 600) == (0, [0, 2000, 0, 0])
  expect fate_of(20, 60, 600) == (0, [0, 0, 2000, 0])
  expect fate_of(30, 20, 900) == (0, [3000, 0, 0, 0])
}

expect fate_of(26, 20, 300) == (2600, [0, 0, 0, 0])  // Gravy doesn't make a piece too big.

test "every piece goes from where it lay to the plate" {
  for helping in sampler().helpings {
    expect helping.placement(0) == helping.piece.body.placement()
    plated = helping.placement(2)
    expect (plated.at - plate_at).length() + helping.piece.figure.reach < plate_radius
      and plated.height == 0.0
  }
}

test "each neglected piece ends in the saucer for its fault, and a burnt face is turned up" {
  ends = sampler().helpings.map(helping => helping.placement(5))
  expect (ends[0].at - plate_at).length() < mound_radius
  for k, fault in [Fault.too_big, Fault.pale, Fault.burnt, Fault.soggy] {
    expect (ends[k + 1].at - saucer_at(fault)).length() < saucer_radius
  }

  expect ends[3].facing == -1.0
}
