// Egg in the kitchen: what it glues as it sets, and what breaks its hold.
import math { pi }
import ../playing { hover, leave, press }
import ../rules/body { Body, Flight }
import ../rules/piece { Piece }
import ../rules/plane { Vec, vec }
import ../rules/samples { polygon, rectangle, square_at }
import ./blade { Motion, Pose }
import ./kitchen { Kitchen, kitchen_with, strike, throw }
import ./referee { Referee }

test "an egg that's cracked over a piece glues it as it sets" {
  var kitchen = kitchen_with([square_at(:leek, 20, 20, 0)])
  kitchen.crack_egg(vec(0, 0))
  expect (kitchen.eggs_left, kitchen.batch.pieces.size) == (2, 2)
  hover(edit kitchen, vec(200, 0), ticks: 300)
  expect kitchen.glue.bonds.is_empty()
  hover(edit kitchen, vec(200, 0), ticks: 400)
  expect bonds_of(kitchen) == [(1, 0)]

  // This chop is near enough to jolt the egg, but not the leek.
  press(edit kitchen, vec(-25, -38), ticks: 5)
  expect kitchen.batch.pieces[0].body.is_flying()
}

// Each bond, as the indexes of the egg and of the piece that it holds.
fn bonds_of(kitchen: Kitchen) -> List<(Size, Size)> {
  kitchen.glue.bonds.map(bond => (bond.egg, bond.other)).sorted()
}

test "an egg that's cracked over two pieces glues them together" {
  var kitchen = kitchen_with([square_at(:leek, 12, -20, 0), square_at(:leek, 12, 20, 0)])
  kitchen.crack_egg(vec(0, 0))
  leave(edit kitchen, ticks: 700)
  expect bonds_of(kitchen) == [(2, 0), (2, 1)]
}

test "a piece that lies on an egg is glued, though its tip is on something else" {
  var kitchen = kitchen_with([
    square_at(:egg, 60, 0, 0), square_at(:roti, 40, 50, 0), square_at(:leek, 24, 22, 0),
  ])
  leave(edit kitchen, ticks: 700)
  expect bonds_of(kitchen) == [(0, 2)]
}

// An egg at the middle of the griddle, which has glued a leek at each end.
fn clump() -> Kitchen {
  var kitchen = kitchen_with([
    square_at(:egg, 60, 0, 0), square_at(:leek, 12, -28, 0), square_at(:leek, 12, 28, 0),
  ])
  leave(edit kitchen, ticks: 700)
  kitchen
}

// The first toss reaches all three pieces, and the second only the leek that was glued last.
test "a clump is tossed as one, however much of it the scraper reaches" {
  x = each(0.0, 100.0)
  var kitchen = clump()
  strike(edit kitchen, Motion {
    pose: Pose { at: vec(x, -35), angle: 0 },
    stroke: :toss(vec(0, 600)),
  })

  leave(edit kitchen, ticks: 1)
  bodies = kitchen.batch.pieces.map(piece => piece.body)
  expect bonds_of(kitchen) == [(0, 1), (0, 2)]
  expect bodies.all(body => body.is_flying() and body.support == bodies[0].support)
}

// The bonds that are left just after a tap near a leek that an egg has glued.
fn bonds_after_tap(at: Vec) -> List<(Size, Size)> {
  var kitchen = kitchen_with([square_at(:leek, 20, 30, 0)])
  kitchen.crack_egg(vec(0, 0))
  leave(edit kitchen, ticks: 700)
  press(edit kitchen, at, ticks: 4)
  bonds_of(kitchen)
}

test "a tap severs the bond that it comes down on, and no other" {
  expect bonds_after_tap(vec(66, -38)) == []        // Its tip comes between the two centers.
  expect bonds_after_tap(vec(82, -49)) == [(1, 0)]  // Its tip stops short of them.
}

test "a tap that cuts an egg leaves its bond with the part that the leek is under" {
  expect bonds_after_tap(vec(-15, -15)) == [(1, 0)]
  expect bonds_after_tap(vec(15, 25)) == [(2, 0)]
}

// A strip of egg whose near side is at y = 10. It has glued the leek, and is too dry to glue more.
fn set_egg_with(leek: Piece) -> Kitchen {
  var kitchen = kitchen_with([rectangle(:egg, vec(120, 20), Body { at: vec(0, 0) }), leek])
  leave(edit kitchen, ticks: 1200)
  expect bonds_of(kitchen) == [(0, 1)]
  kitchen
}

// Tosses the egg from its far side, with a scraper that doesn't reach the leek.
fn is_leek_tossed_with_egg(take kitchen: Kitchen) -> Bool {
  behind = kitchen.batch.pieces[0].body.at - vec(0, 70)
  strike(edit kitchen, Motion { pose: Pose { at: behind, angle: 0 }, stroke: :toss(vec(0, 600)) })
  leave(edit kitchen, ticks: 1)
  expect kitchen.batch.pieces[0].body.is_flying()
  kitchen.batch.pieces[1].body.support == kitchen.batch.pieces[0].body.support
}

test "a cut that leaves 5 mm between two glued pieces tears their bond, and 3 mm doesn't" {
  (gap, holds) = each((5.0, false), (3.0, true))

  // The leek's tip lies on the egg, and the rest slants away. At x = 20, it's `gap` from the egg.
  slant = [vec(45, -52), vec(45, -38), vec(-45, 52), vec(-45, 38)]
  var kitchen = set_egg_with(polygon(:leek, slant, Body { at: vec(-7, 44.0 + gap) }))

  // The blade's tip comes down in the gap. The leek hops, and only a bond could lift the egg.
  chop = Motion { pose: Pose { at: vec(20, 89), angle: pi / 2.0 }, stroke: :chop }
  var referee = Referee {}
  (uncut, held) = (kitchen.batch.pieces, kitchen.glue.bonds)
  strike(edit kitchen, chop)
  referee.watch_severing(uncut, held, chop, kitchen.batch.pieces, kitchen.glue.bonds)
  expect referee.cut_adrift == if holds { 0 } else { 1 }
  expect kitchen.batch.pieces.size == 3 and kitchen.batch.pieces[1].body.is_flying()
  expect kitchen.batch.pieces[0].body.is_flying() == holds

  leave(edit kitchen, ticks: 60)
  expect bonds_of(kitchen) == if holds { [(0, 1)] } else { [] }
  expect is_leek_tossed_with_egg(kitchen) == holds
}

test "a flip that leaves 5 mm between two glued pieces tears their bond, and 3 mm doesn't" {
  (gap, holds) = each((5.0, false), (3.0, true))

  // The wedge's point lies on the egg. Once it's turned over, its blunt end is `gap` away.
  wedge = [vec(0, -20), vec(30, 10), vec(-30, 10)]
  var kitchen = set_egg_with(polygon(:leek, wedge, Body { at: vec(0, 20.0 + gap) }))
  throw(edit kitchen, 0, Flight { seconds: 0.3, half_turns: 1 })
  while kitchen.batch.pieces[0].body.is_flying() {
    expect bonds_of(kitchen) == [(0, 1)]
    leave(edit kitchen, ticks: 1)
  }

  expect bonds_of(kitchen) == if holds { [(0, 1)] } else { [] }
  expect is_leek_tossed_with_egg(kitchen) == holds
}

test "there are three eggs to spare" {
  var kitchen = kitchen_with([])
  for _ in 0..5 { kitchen.crack_egg(vec(0, 0)) }
  expect (kitchen.eggs_left, kitchen.batch.pieces.size) == (0, 3)
}
