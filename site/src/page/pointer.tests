import ../kitchen/blade { Motion }
import ../kitchen/wrist { Wrist }

// A pointer that works a scraper, in a window that shows one millimeter in each pixel at first.
data Rig {
  pointer: Pointer = Pointer(),
  wrist: Wrist = Wrist(),
  window: Vec = vec(960, 540),
  focus: Vec = vec(0, 0),
  strokes: List<Motion> = [],
}

pub fn event_at(place: Vec, id: Int = 1, window: Vec = vec(960, 540)) -> PointerEvent {
  PointerEvent { x: 480.0 + place.x, y: 270.0 + place.y, width: window.x, height: window.y, id }
}

// The view slides by `slide` in each of these ticks.
fn Rig.wait(edit self, ticks: Int, slide: F64 = 0.0) {
  for _ in 0..ticks {
    @focus.x += slide
    motion = @wrist.step(@pointer.grip_for_tick(@focus))
    if motion.stroke != :idle { @strokes.push(motion) }
  }
}

type Thumb = left | middle | right
type Ticks = Int where 0 <= it <= 12

fn Thumb.place(self) -> Vec { vec(F64(Int(self) - 1) * 155.0, 20) }

// A browser also reports a move when a finger only presses harder.
type Happening = land(Thumb) | lift(Thumb) | squeeze(Thumb) | wait(Ticks) | slide(Ticks) | resize

test "fingers that don't move never scrape or toss" (happenings: List<Happening>) {
  var rig = Rig {}
  for happening in happenings {
    match happening {
      :land(thumb) => rig.pointer.press(event_at(thumb.place(), Int(thumb), rig.window))
      :lift(thumb) => rig.pointer.release(event_at(thumb.place(), Int(thumb), rig.window))
      :squeeze(thumb) => rig.pointer.move(event_at(thumb.place(), Int(thumb), rig.window))
      :wait(ticks) => rig.wait(ticks)
      :slide(ticks) => rig.wait(ticks, slide: -20)
      :resize => rig.window = vec(rig.window.y, rig.window.x)
    }
  }

  rig.wait(30)
  expect rig.strokes.all(motion => motion.stroke == :chop)
}

test "two taps chop once under each thumb, however brief and close together they are" {
  (first, gap, second) = (each(0..=8), each(0..=3), each(0..=8))
  var rig = Rig {}
  for (thumb, held, lifted) in [(Thumb.right, first, gap), (Thumb.left, second, 60)] {
    rig.pointer.press(event_at(thumb.place(), Int(thumb)))
    rig.wait(held)
    rig.pointer.release(event_at(thumb.place(), Int(thumb)))
    rig.wait(lifted)
  }

  expect rig.strokes.map(motion => motion.stroke) == [:chop, :chop]
  expect (rig.strokes[0].pose.at - Thumb.right.place()).length() < 0.01
  expect (rig.strokes[1].pose.at - Thumb.left.place()).length() < 0.01
}

test "a fast drag scrapes and tosses, however many moves come in a tick, and a slow one drums" {
  (moves, (speed, is_fast)) = (each(1, 4), each((600.0, true), (120.0, false)))
  var rig = Rig {}
  rig.pointer.press(event_at(vec(200, 0)))
  for k in 1..=30 * moves {
    rig.pointer.move(event_at(vec(200.0 - F64(k) * speed / F64(60 * moves), 0)))
    if k % moves == 0 { rig.wait(1) }
  }

  rig.pointer.release(event_at(vec(0, 0)))
  rig.wait(30)
  if is_fast {
    expect rig.strokes.count(motion => motion.stroke is :scrape(_)) > 20
    expect rig.strokes.last()?.stroke is some(:toss(velocity)) and velocity.x.is_near(-600, 30)
  } else {
    expect rig.strokes.map(motion => motion.stroke) == [:chop, :chop]
  }
}
