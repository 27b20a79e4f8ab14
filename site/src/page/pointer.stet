// Follows the pointer, as a grip on the leading scraper.
import ../draw/scene { camera_for }
import ../kitchen/wrist { Grip, resting_place }
import ../rules/plane { Vec, vec }

// Where the pointer is, in shares of the canvas's width and height. The view may slide under it.
data Spot { share: Vec, aspect: F64 }

// `holder` is the pointer that's pressed. A second finger is ignored, or the scraper would leap
// between the two. A quick click can begin and end between two ticks, and should still chop.
pub type Pointer { spot: Spot? = none, holder: Int? = none, has_unseen_press: Bool = false }

pub fn Pointer.new() -> Pointer { Pointer {} }

pub fn Pointer.move(edit self, event: PointerEvent) {
  if @holder is some(id) and id != event.id { return }
  size = vec(event.width, event.height).max(vec(1, 1))
  @spot = Spot { share: vec(event.x, event.y) / size, aspect: size.x / size.y }
}

pub fn Pointer.press(edit self, event: PointerEvent) {
  if event.button != 0 or @holder is not none { return }
  @move(event)
  (@holder, @has_unseen_press) = (event.id, true)
}

pub fn Pointer.release(edit self, event: PointerEvent) {
  if @holder == event.id { @holder = none }
}

// `focus` is the place that's in the middle of the view.
pub fn Pointer.grip_for_tick(edit self, focus: Vec) -> Grip {
  was_pressed = replace(edit @has_unseen_press, false)
  Grip { at: @place_on_counter(focus), is_pressed: was_pressed or @holder is not none }
}

fn Pointer.place_on_counter(self, focus: Vec) -> Vec {
  Spot { share, aspect } = @spot else return resting_place
  camera = camera_for(F32(aspect), focus.to_f32())
  camera.top_left.to_f64() + share * camera.size.to_f64()
}
