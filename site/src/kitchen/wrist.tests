import ./echo { Echo }

// The grip of a hand that has moved there from where the wrist last had it.
pub fn dragged(wrist: Wrist, at: Vec, is_pressed: Bool) -> Grip {
  press: Press = if not is_pressed { :up } else if wrist.grip.is_pressed() { :held } else { :new }
  Grip { at, press, drag: at - wrist.grip.at }
}

// `hand` gives each tick's place, and whether it's pressed.
fn perform(ticks: Size, hand: fn(Int) -> (Vec, Bool)) -> List<Motion> {
  var wrist = Wrist(), motions = List<Motion>()
  for tick in 0..ticks {
    (at, is_pressed) = hand(tick)
    motions.push(wrist.step(dragged(wrist, at, is_pressed)))
  }

  motions
}

fn chop_ticks(motions: [Motion]) -> List<Int> {
  var ticks = List<Int>()
  for tick, motion in motions {
    if motion.stroke == :chop { ticks.push(tick) }
  }

  ticks
}

test "moving without pressing never touches the steel" {
  motions = perform(60, tick => (vec(F64(tick) * -20.0, 0), false))
  expect motions.all(motion => motion.stroke == :idle and motion.pose.lift > 40.0)
}

test "a tap chops once, exactly where it lands" {
  motions = perform(60, tick => (vec(-100, -50), tick < 6))
  expect chop_ticks(motions) == [3]
  expect motions.count(motion => motion.stroke != :idle) == 1
  expect (motions[3].pose.at - vec(-100, -50)).length() < 1e-9 and motions[3].pose.lift == 0.0
}

test "a second tap in the middle of a stroke isn't lost" {
  motions = perform(60, tick => (vec(0, 0), tick == 0 or tick == 5))
  expect chop_ticks(motions) == [3, 12]
}

test "holding drums, and the second scraper strikes between the first one's strokes" {
  motions = perform(70, tick => (vec(50.0 + F64(tick), 20), true))
  var echo = Echo(Motion { pose: Wrist().pose }), echoes = List<Motion>()
  for motion in motions { echoes.push(echo.follow(motion)) }
  expect chop_ticks(motions) == [3, 27, 51]
  expect chop_ticks(echoes) == [15, 39, 63]
  for tick in 12..70 {
    (lead, follower) = (motions[tick - 12].pose.edge(), echoes[tick].pose.edge())
    expect (follower.to - lead.from * vec(-1, 1)).length() < 1e-9
  }
}

test "every drummed stroke lands under the pointer, on the beat" {
  motions = perform(20 * 60, _ => (vec(155, 0), true))
  expect chop_ticks(motions) == List.filled_by(50, k => 3 + 24 * k)
  for tick in chop_ticks(motions) { expect (motions[tick].pose.at - vec(155, 0)).length() < 1e-9 }
}

test "only the strokes that a hold repeats are drummed, by either scraper" {
  motions = perform(90, tick => (vec(50, 0), tick < 55 or tick == 70))
  expect chop_ticks(motions) == [3, 27, 51, 73]
  expect chop_ticks(motions).filter(tick => motions[tick].is_drummed) == [27, 51]
  expect motions.all(motion => motion.mirrored().is_drummed == motion.is_drummed)
}

test "a quick drag scrapes with the edge across its path, and ends in a toss" {
  motions = perform(40, tick => (vec(250.0 - F64(tick) * 10.0, 0), tick < 25))
  expect motions[24].stroke is :scrape(travel) and travel.x.is_near(-10, 0.1)
  expect motions[24].pose.normal().x.abs() > 0.99
  expect motions[25].stroke is :toss(velocity) and velocity.x.is_near(-600, 30)
}
