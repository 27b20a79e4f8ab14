// What all the shaders share: the view, the time and the light.
import shading { Camera2d, Rgb, Rgba, Vec2, Vec3, noise, rgb, saturate, smoothstep, vec2, vec3 }
import ../rules/griddle

// `pixel` is a pixel's width in millimeters, and `flame` is 1.0 when the burner is on medium.
pub data Scene { camera: Camera2d, pixel: F32, time: F32, flame: F32 }

// The viewer stands a little toward the cook, so a thing that rises moves up the picture.
pub const upward = vec2(0, -0.55)

// A thing looks larger as it rises, and at this many millimeters it would look twice its size.
pub const doubling_height = 420.0

// Where a thing's shadow falls, for each millimeter of its height.
pub const shadow_cast = vec2(0.22, 0.16)

// The view that's centered on `focus`. It's the smallest that would hold the whole griddle, with
// room for the page's text above and below it, and for the gravy bowl beside it or else below it.
pub fn camera_for(aspect: F32, focus: Vec2) -> Camera2d {
  (beside, below) = (max(540, 780 / aspect), max(780, 620 / aspect))
  size = vec2(aspect, 1) * min(beside, below)
  Camera2d { top_left: focus - size * 0.5, size }
}

// How much of a pixel a shape covers, given the distance to its edge, which is negative inside it.
pub fn Scene.coverage(self, distance: F32) -> F32 { saturate(0.5 - distance / @pixel) }

// A shape with a smooth edge, and around it a shadow of this darkness.
pub fn Scene.over_shadow(self, color: Rgb, distance: F32, shadow: F32) -> Rgba {
  covered = @coverage(distance)
  (color * covered).with_alpha(max(covered, shadow))
}

pub fn distance_to_box(at: Vec2, half_size: Vec2, rounding: F32) -> F32 {
  beyond = at.abs() - half_size + rounding
  beyond.max(Vec2.zero()).length() + min(max(beyond.x, beyond.y), 0) - rounding
}

// The share of the burner's heat that reaches this far from the middle, in halves of the griddle's
// size. It's the fading of `griddle.heat_at`, for shaders.
pub fn heat_share(from_middle: F32) -> F32 {
  smoothstep(F32(griddle.cold_radius), F32(griddle.hot_radius), from_middle)
}

// Noise at three scales, from 0.0 to 1.0. Each is turned, which hides the grid that noise is on.
pub fn mottle(at: Vec2) -> F32 {
  noise(at) * 0.55
    + noise(at.rotate(vec2(1.7, 1.2))) * 0.3
    + noise(at.rotate(vec2(2.1, -3.9))) * 0.15
}

// A surface under the stall's lamp. `slope` points downhill, and `gloss` is from 0.0 to 1.0.
pub fn lit(color: Rgb, slope: Vec2, gloss: F32) -> Rgb {
  normal = Vec3.of(slope, 1).normalize_or_zero()
  diffuse = saturate(normal.dot(vec3(-0.4, -0.45, 0.8)))
  glint = saturate(normal.dot(vec3(-0.28, -0.32, 0.905))).powi(64)
  color * (0.3 + diffuse * 0.85) + rgb(1, 0.95, 0.85) * (glint * gloss)
}

// The pool of warm light that the whole picture is multiplied by.
pub fn lamplight(at: Vec2) -> Rgb {
  rgb(1, 0.98, 0.94).mix(rgb(0.2, 0.2, 0.32), smoothstep(230, 680, (at * vec2(1, 1.25)).length()))
}
