// Food that nothing touches comes to rest, glued or not.
import random { Rng }
import ../playing { leave, take_the_scrapers }
import ../rules/body { Body }
import ../rules/food { Food }
import ../rules/griddle { Flame }
import ../rules/piece { Piece }
import ../rules/plane { Vec, vec }
import ../rules/samples { fried, rectangle, square_at }
import ../world { World }
import ./blade { Motion, Pose, Stroke }
import ./kitchen { Kitchen, kitchen_with, stop_sliding, strike }

// Small pieces that lie several deep around a place. About this share of them is egg that's
// setting.
fn heap(edit rng: Rng, middle: Vec, count: Int, egg_share: F64) -> Kitchen {
  var pieces = List<Piece>()
  for _ in 0..count {
    at = middle + vec(rng.float() - 0.5, rng.float() - 0.5) * (F64(count).sqrt() * 5.0)
    size = vec(10, 10) + vec(rng.float(), rng.float()) * 25.0
    food: Food = if rng.chance(egg_share) { :egg } else { :roti }
    pieces.push(fried(rectangle(food, size, Body { at, heading: rng.float() * 6.3 }), 5, 5))
  }

  kitchen_with(pieces)
}

fn places_in(kitchen: Kitchen) -> List<Vec> { kitchen.batch.pieces.map(piece => piece.body.at) }

// It looks at every tick, so a piece can't pass by shuffling to and fro.
fn expect_to_lie_still(edit kitchen: Kitchen) {
  before = places_in(kitchen)
  for _ in 0..60 {
    leave(edit kitchen, ticks: 1)
    for index, place in places_in(kitchen) { expect (place - before[index]).length() < 0.01 }
  }
}

test "any heap lies still six seconds after a stroke, glued or not, and at the rim too" (
  seed: u64,
) {
  set_time_limit(480s)
  var rng = random.new(seed)
  middle = vec(rng.float() - 0.5, rng.float() - 0.5) * vec(580, 400)
  var kitchen = heap(edit rng, middle, 30, each(0.0, 0.3))
  for stroke in [Stroke.idle, :chop, :scrape(vec(0, 15)), :toss(vec(0, 300))] {
    pose = Pose { at: places_in(kitchen)[0] - vec(0, 10), angle: 0 }
    strike(edit kitchen, Motion { pose, stroke })
    leave(edit kitchen, seconds: 6)
    expect_to_lie_still(edit kitchen)
  }
}

test "a heap that has come to rest slumps again once it's scraped or thrown" {
  (stroke, slumps) =
    each((Stroke.idle, false), (Stroke.scrape(vec(0, 5)), true), (Stroke.chop, true))
  var kitchen = kitchen_with(List.filled_by(4, _ => square_at(:roti, 10, 0, 0)))
  leave(edit kitchen, seconds: 5)
  strike(edit kitchen, Motion { pose: Pose { at: vec(0, -6), angle: 0 }, stroke })
  leave(edit kitchen, seconds: 2)

  // Two slabs go under the pieces, which makes a heap of them wherever they are by now.
  var slid =
    kitchen_with(List.filled_by(2, _ => square_at(:roti, 200, 30, 0)) + kitchen.batch.pieces)
  before = places_in(slid)[2]
  leave(edit slid, ticks: 30)
  expect ((places_in(slid)[2] - before).length() > 5.0) == slumps
}

test "a clump never moves itself, however its pieces lie on each other" (seed: u64) {
  var rng = random.new(seed)
  var kitchen = heap(edit rng, vec(0, 0), 4, 1.0)
  leave(edit kitchen, ticks: 1)

  // Three bonds hold all four pieces. Any that was sliding as it stuck is stopped here.
  if kitchen.glue.bonds.size < 3 { return }
  stop_sliding(edit kitchen)
  expect_to_lie_still(edit kitchen)
}

test "no piece of a glued dish strays 25 mm in half a minute, with the flame off or on" {
  set_time_limit(1920s)
  var left = World(u64(each(0..20)))
  leave(edit left, seconds: 25)
  take_the_scrapers(edit left)
  for flame in [Flame.off, :medium] {
    var world = copy left
    world.obey(:set_flame(flame))
    leave(edit world, seconds: 5)
    places = world.kitchen.batch.pieces.map(piece => piece.body.at)
    leave(edit world, seconds: 30)
    expect not world.kitchen.glue.bonds.is_empty()
    for index, piece in world.kitchen.batch.pieces {
      expect (piece.body.at - places[index]).length() <= 25.0
    }
  }
}
