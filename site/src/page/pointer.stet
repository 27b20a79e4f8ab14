// Follows the pointer, as a grip on the leading scraper.
import ../draw/scene { camera_for }
import ../kitchen/wrist { Grip, resting_place }
import ../rules/plane { vec }

var grip = Grip { at: resting_place }

// A quick click can begin and end between two ticks, and should still chop.
var has_unseen_press = false

pub fn move(event: PointerEvent) {
  size = vec(event.width, event.height).max(vec(1, 1))
  camera = camera_for(F32(size.x / size.y))
  @grip.at = camera.top_left.to_f64() + vec(event.x, event.y) / size * camera.size.to_f64()
}

pub fn press(event: PointerEvent) {
  if event.button != 0 { return }
  move(event)
  (@grip.is_pressed, @has_unseen_press) = (true, true)
}

pub fn release() { @grip.is_pressed = false }

pub fn grip_for_tick() -> Grip {
  was_pressed = replace(edit @has_unseen_press, false)
  Grip { at: @grip.at, is_pressed: @grip.is_pressed or was_pressed }
}
