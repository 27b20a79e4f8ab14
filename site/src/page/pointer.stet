// Follows the pointer, as a grip on the leading scraper.
import ../draw/scene { camera_for }
import ../kitchen/wrist { Grip, resting_place }
import ../rules/plane { vec }

var place = resting_place

// A quick click can begin and end between two ticks, and should still chop.
var has_unseen_press = false

// The pointer that's pressed. A second finger is ignored, or the scraper would leap between the
// two.
var holder: Int? = none

pub fn move(event: PointerEvent) {
  if @holder is some(id) and id != event.id { return }
  size = vec(event.width, event.height).max(vec(1, 1))
  camera = camera_for(F32(size.x / size.y))
  @place = camera.top_left.to_f64() + vec(event.x, event.y) / size * camera.size.to_f64()
}

pub fn press(event: PointerEvent) {
  if event.button != 0 or @holder is not none { return }
  move(event)
  (@holder, @has_unseen_press) = (event.id, true)
}

pub fn release(event: PointerEvent) {
  if @holder == event.id { @holder = none }
}

pub fn grip_for_tick() -> Grip {
  was_pressed = replace(edit @has_unseen_press, false)
  Grip { at: @place, is_pressed: was_pressed or @holder is not none }
}
