// A scraper is a steel plate that slopes up from its edge to a painted wooden grip.
import gpu
import graphics { RenderPass }
import shading {
  Quad, Rgb, Rgba, Vec2, abs, black, clamp, direction, exp, noise, rgb, sin, smoothstep, vec2,
}
import ../kitchen/blade { Motion, Pose }
import ./scene { Scene, distance_to_box, lit, shadow_cast, upward }

const half_length = F32(blade.half_length)
const grip_height: F32 = 30
const grip_radius: F32 = 11

// `at` is the middle of the edge in the picture, and `back` reaches from there to the grip.
data Scraper { at: Vec2, along: Vec2, back: Vec2, paint: Rgb, is_shadow: Bool }

fn seen(pose: Pose, paint: Rgb, is_shadow: Bool) -> Scraper {
  rising = if is_shadow { shadow_cast } else { upward }
  Scraper {
    at: pose.at.to_f32() + rising * F32(pose.lift),
    along: direction(F32(pose.angle)),
    back: (pose.normal() * (pose.lean * 68.0)).to_f32() + rising * grip_height,
    paint,
    is_shadow,
  }
}

pub fn draw(edit pass: RenderPass, scene: Scene, motions: [Motion; 2]) {
  (lead, echo) = (motions[0].pose, motions[1].pose)
  scrapers = [
    seen(echo, black, true),
    seen(lead, black, true),
    seen(echo, rgb(0.02, 0.13, 0.55), false),
    seen(lead, rgb(0.6, 0.025, 0.02), false),
  ]
  pass.draw_quads(
    gpu.Buffer.of(scrapers),
    :alpha,
    scraper => Quad.square(scraper.at + scraper.back * 0.5, half_length + 36),
    (pixel, scraper) => scraper.color(pixel.position_2d(), scene),
  )
}

fn Scraper.color(self, at: Vec2, scene: Scene) -> Rgba? {
  // These are measured along the edge, and then across it.
  unturn = @along * vec2(1, -1)
  (place, back) = ((at - @at).rotate(unturn), @back.rotate(unturn))
  depth = max(abs(back.y), 3).copysign(back.y)
  on_plate = vec2(place.x - back.x * clamp(place.y / depth, 0, 1), place.y / depth)
  plate =
    distance_to_box(vec2(on_plate.x, place.y - depth / 2), vec2(half_length, abs(depth) / 2), 1.5)
  grip = distance_to_box(place - back, vec2(half_length + 3, grip_radius), 7)

  outside = min(plate, grip)
  if outside > 7 { return none }
  if @is_shadow { return black.with_alpha(0.45 * smoothstep(7, -4, outside)) }
  steel = @steel(on_plate) * (0.4 + 0.6 * smoothstep(-1, 9, grip))
  steel.mix(@wood(place - back), scene.coverage(grip)).with_alpha(scene.coverage(outside))
}

// The lamp's reflection slides along the plate as it moves and turns. `on_plate.y` is 0.0 at the
// edge and 1.0 at the grip.
fn Scraper.steel(self, on_plate: Vec2) -> Rgb {
  sweep = on_plate.x * 0.026 + on_plate.y * 0.9 + @at.x * 0.008 + @along.y * 2
  sheen = exp(-(sin(sweep) * 2.2).powi(2))
  brushed = 0.88 + noise(on_plate * vec2(1.2, 1.5)) * 0.24
  tint = rgb(0.03, 0, 0.015) * sin(sweep * 0.7 + 1)
  face = (rgb(0.24, 0.26, 0.3) + tint + rgb(0.42, 0.41, 0.38) * sheen) * brushed
  face.mix(rgb(0.85, 0.87, 0.9), smoothstep(0.1, 0.075, on_plate.y) * 0.8)
}

fn Scraper.wood(self, on_grip: Vec2) -> Rgb {
  worn =
    smoothstep(0.6, 0.95, noise(on_grip * vec2(0.05, 0.7))) * smoothstep(70, 10, abs(on_grip.x))
  rivet = smoothstep(3.4, 2.6, vec2(abs(on_grip.x) - 56, on_grip.y).length())
  color = @paint.mix(rgb(0.4, 0.2, 0.07), worn * 0.6).mix(rgb(0.85, 0.6, 0.2), rivet)
  lit(color, @along.perpendicular() * (on_grip.y / grip_radius * 1.5), 0.35)
}
