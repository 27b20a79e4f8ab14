// Follows the pointer, as a grip on the leading scraper.
import ../draw/scene { camera_for }
import ../kitchen/wrist { Grip, resting_place }
import ../rules/plane { Vec, vec }

// Where the pointer is, in shares of the canvas's width and height. The view may slide under it.
data Spot { share: Vec, aspect: F64 }

var spot: Spot? = none

// A quick click can begin and end between two ticks, and should still chop.
var has_unseen_press = false

// The pointer that's pressed. A second finger is ignored, or the scraper would leap between the
// two.
var holder: Int? = none

pub fn move(event: PointerEvent) {
  if @holder is some(id) and id != event.id { return }
  size = vec(event.width, event.height).max(vec(1, 1))
  @spot = Spot { share: vec(event.x, event.y) / size, aspect: size.x / size.y }
}

pub fn press(event: PointerEvent) {
  if event.button != 0 or @holder is not none { return }
  move(event)
  (@holder, @has_unseen_press) = (event.id, true)
}

pub fn release(event: PointerEvent) {
  if @holder == event.id { @holder = none }
}

// `focus` is the place that's in the middle of the view.
pub fn grip_for_tick(focus: Vec) -> Grip {
  was_pressed = replace(edit @has_unseen_press, false)
  Grip { at: place_on_counter(focus), is_pressed: was_pressed or @holder is not none }
}

fn place_on_counter(focus: Vec) -> Vec {
  Spot { share, aspect } = @spot else return resting_place
  camera = camera_for(F32(aspect), focus.to_f32())
  camera.top_left.to_f64() + share * camera.size.to_f64()
}
