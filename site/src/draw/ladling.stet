// Draws the ladle. It rests on the rim of its bowl, and swings over the griddle to pour.
import gpu
import graphics { RenderPass }
import shading { Quad, Rgb, Rgba, Vec2, black, mix, noise, rgb, saturate, smoothstep, vec2 }
import ../kitchen/ladle { Ladle }
import ./condiments
import ./sauce { curry, red_oil }
import ./scene { Scene, distance_to_box, lit, shadow_cast, upward }

const cup_radius: F32 = 21
const pouring_height: F32 = 95

// The way from the cup along the handle.
const handle = vec2(0.8, -0.6)

type Part = shadow | stream | metal

// One part of the ladle's picture. `at` is the middle of the cup, and the stream lands at `target`.
// `tip`, `flow` and `fill` are from 0.0 to 1.0.
data LadleLayer {
  part: Part = :metal,
  at: Vec2,
  target: Vec2,
  size: F32,
  tip: F32,
  flow: F32,
  fill: F32,
}

pub fn draw(edit pass: RenderPass, scene: Scene, ladle: Ladle) {
  pass.draw_quads(
    gpu.Buffer.of(layers(scene, ladle)),
    :alpha,
    layer => Quad.square(layer.at, 120),
    (pixel, layer) => layer.color(pixel.position_2d(), scene),
  )
}

// The gravy has already landed, so the ladle is quick to get there, and slower to go back.
fn layers(scene: Scene, ladle: Ladle) -> List<LadleLayer> {
  seconds = F32(ladle.last?.seconds else 60.0)
  target = ladle.last?.at.to_f32() else Vec2.zero()
  out = smoothstep(0, 0.1, seconds) * smoothstep(1.7, 1, seconds)
  under = (condiments.bowls(scene).gravy + vec2(27, 27)).mix(target + vec2(30, 0), out)
  height = out * pouring_height
  layer = LadleLayer {
    at: under + upward * height,
    target,
    size: 1 + out * 0.4,
    tip: smoothstep(0.05, 0.6, seconds) * smoothstep(1.3, 0.9, seconds),
    flow: smoothstep(0.08, 0.14, seconds) * smoothstep(0.95, 0.5, seconds),
    fill: smoothstep(0.95, 0, seconds),
  }

  shadow_at = under + shadow_cast * height + vec2(1.5, 2.5)
  [
    LadleLayer { ..layer, part: :shadow, at: shadow_at },
    layer,
    LadleLayer { ..layer, part: :stream },
  ]
}

fn LadleLayer.color(self, at: Vec2, scene: Scene) -> Rgba? {
  if @part == :stream { return @stream(at, scene) }

  // It tips toward the stream, which narrows the cup as it's seen from above.
  offset = (at - @at) / @size
  in_cup = offset / vec2(1 - @tip * 0.25, 1)
  on_handle = offset.rotate(handle * vec2(1, -1)) - vec2(46, 0)
  cup = in_cup.length() - cup_radius
  outside = min(cup, distance_to_box(on_handle, vec2(27, 3.6), 3)) * @size
  if outside > 5 { return none }
  if @part == :shadow { return black.with_alpha(0.45 * smoothstep(5, -4, outside)) }

  steel = rgb(0.42, 0.44, 0.48)
  slope = in_cup / cup_radius * mix(-0.9, 0.5, smoothstep(-2.6, -1.6, cup))
  pool = max((in_cup + vec2((1 - @fill) * 2 * cup_radius, 0)).length() - cup_radius, cup + 2)
  lit(steel, handle.perpendicular() * (on_handle.y / 3.6), 0.6)
    .mix(lit(steel, slope, 0.8), scene.coverage(cup))
    .mix(lit(curry, slope * 0.3, 0.6), scene.coverage(pool))
    .with_alpha(scene.coverage(outside))
}

// It curves out from the lip, thins as it falls, and spreads where it lands.
fn LadleLayer.stream(self, at: Vec2, scene: Scene) -> Rgba? {
  if @flow == 0 { return none }
  lip = @at + vec2(-0.62, 0.1) * (cup_radius * @size)
  fallen = saturate((at.y - lip.y) / max(@target.y - lip.y, 1))
  middle = vec2(mix(lip.x, @target.x, fallen * (2 - fallen)), mix(lip.y, @target.y, fallen))
  ripple = noise(vec2(fallen * 4 - scene.time * 14, 0))
  radius = (7.5 - fallen * 3 + ripple * 1.6 + smoothstep(0.8, 1, fallen) * 5) * @flow
  outside = (at - middle).length() - radius
  if outside > scene.pixel { return none }

  across = (at - middle) / max(radius, 1)
  lit(curry.mix(red_oil, across.length_squared() * 0.7), across * 0.7 - vec2(0, 0.25), 0.8)
    .with_alpha(scene.coverage(outside))
}
