// Follows the pointer, as a grip on the leading scraper.
import ../draw/scene { camera_for }
import ../kitchen/wrist { Grip, resting_place }
import ../rules/plane { Vec, vec }

// Where the pointer is, in shares of the canvas's `size`. The view may slide under it.
data Spot { share: Vec, size: Vec }

// Something that a pressed pointer did.
type Touch = landed(Spot) | dragged(from: Spot, to: Spot)

// `holder` is the pointer that's pressed. A second finger is ignored, or the scraper would leap
// between the two. Several presses can begin and end between two ticks, so `unseen` keeps what they
// did, and each tick takes the oldest.
pub type Pointer { spot: Spot? = none, holder: Int? = none, unseen: List<Touch> = [] }

pub fn Pointer.new() -> Pointer {
  claim result.is_between_presses()

  Pointer {}
}

// Whether the next grip is up or a new press. The claims that use this are for rule 14, and show
// that no press is held before it has been new.
spec fn Pointer.is_between_presses(self) -> Bool {
  if @unseen.is_empty() { @holder is none } else { @unseen[0] is :landed(_) }
}

pub fn Pointer.move(edit self, event: PointerEvent) {
  claim if (old self).is_between_presses() { @is_between_presses() }

  if @holder is some(id) and id != event.id { return }
  to = spot_of(event)
  if @holder is not none and @spot is some(from) { @drag(from, to) }
  @spot = to
}

// Moves are joined up, since they may come faster than ticks.
fn Pointer.drag(edit self, from: Spot, to: Spot) {
  if @unseen.last() is some(:dragged(start, _)) {
    @unseen[@unseen.size - 1] = :dragged(start, to)
  } else {
    @unseen.push(:dragged(from, to))
  }
}

pub fn Pointer.press(edit self, event: PointerEvent) {
  claim if (old self).is_between_presses() { @is_between_presses() }

  if event.button != 0 or @holder is not none { return }
  (@holder, @spot) = (event.id, spot_of(event))
  @unseen.push(:landed(spot_of(event)))
}

pub fn Pointer.release(edit self, event: PointerEvent) {
  claim if (old self).is_between_presses() { @is_between_presses() }

  if @holder == event.id { @holder = none }
}

// `focus` is the place that's in the middle of the view.
pub fn Pointer.grip_for_tick(edit self, focus: Vec) -> Grip {
  claim if (old self).is_between_presses() { result.press != :held }
  claim if result.press == :up { @is_between_presses() }

  if @unseen.is_empty() {
    at = @spot.map(spot => spot.on_counter(focus)) else resting_place
    return Grip { at, press: if @holder is none { :up } else { :held } }
  }

  match @unseen.remove(0) {
    :landed(spot) => Grip { at: spot.on_counter(focus), press: :new }
    :dragged(from, to) => {
      // If the window has changed, the two spots don't say how far the pointer went.
      at = to.on_counter(focus)
      drag = if from.size == to.size { at - from.on_counter(focus) } else { Vec.zero() }
      Grip { at, press: :held, drag }
    }
  }
}

fn spot_of(event: PointerEvent) -> Spot {
  size = vec(event.width, event.height).max(vec(1, 1))
  Spot { share: vec(event.x, event.y) / size, size }
}

fn Spot.on_counter(self, focus: Vec) -> Vec {
  camera = camera_for(F32(@size.x / @size.y), focus.to_f32())
  camera.top_left.to_f64() + @share * camera.size.to_f64()
}
