// Draws each taste: a spoon slips under the piece, lifts it, and carries it out of the view.
import gpu
import graphics { RenderPass }
import shading { Quad, Rgba, Vec2, black, mix, rgb, smoothstep, vec2 }
import ../kitchen/spoon { Spoon, Spoonful }
import ../rules/body { Placement }
import ../rules/plane { ease, vec }
import ./morsels { Morsels }
import ./scene { Scene, distance_to_box, doubling_height, lit, shadow_cast, upward }

const bowl = vec2(31, 22)
const lifting_height = 90.0
const gone_seconds = 1.8

// The way from the bowl along the handle.
const handle = vec2(0.8, 0.6)

// The spoon or its shadow. `at` is the middle of the bowl in the picture.
data SpoonLayer { at: Vec2, size: F32, is_shadow: Bool = false }

pub fn draw(edit pass: RenderPass, scene: Scene, spoon: Spoon) {
  for spoonful in spoon.eaten {
    if spoonful.seconds >= gone_seconds { continue }
    (of_spoon, of_piece) = placements(scene, spoonful)
    pass.draw_quads(
      gpu.Buffer.of(layers(of_spoon)),
      :alpha,
      layer => Quad.square(layer.at + handle * 70, 120),
      (pixel, layer) => layer.color(pixel.position_2d(), scene),
    )

    var food = Morsels()
    food.add(spoonful.piece, of_piece)
    food.draw(edit pass, scene)
  }
}

// Where the spoon is, and the piece. That has already left the dish, but it's seen to lie where it
// was until the spoon gets there.
fn placements(scene: Scene, spoonful: Spoonful) -> (Placement, Placement) {
  (lying, seconds) = (spoonful.piece.body.placement(), spoonful.seconds)
  out_of_view = vec(lying.at.x + 220.0, F64(scene.camera.size.y) / 2.0 + 100.0)
  carried = Placement {
    ..lying,
    at: lying.at.mix(out_of_view, ease(0.9, gone_seconds, seconds)),
    height: lifting_height * ease(0.35, 0.9, seconds),
  }

  (Placement { ..carried, at: out_of_view.mix(carried.at, ease(0, 0.3, seconds)) }, carried)
}

// It looks larger as it rises, just as the piece does.
fn layers(placement: Placement) -> List<SpoonLayer> {
  (under, height) = (placement.at.to_f32(), F32(placement.height))
  size = 1 + height / doubling_height
  [
    SpoonLayer { at: under + shadow_cast * height + vec2(1.5, 2.5), size, is_shadow: true },
    SpoonLayer { at: under + upward * height, size },
  ]
}

fn SpoonLayer.color(self, at: Vec2, scene: Scene) -> Rgba? {
  // Its own x axis runs along the handle, which widens toward its end.
  offset = ((at - @at) / @size).rotate(handle * vec2(1, -1))
  beyond_bowl = ((offset / bowl).length() - 1) * bowl.y
  width = mix(3.2, 7.5, smoothstep(50, 150, offset.x))
  outside = min(beyond_bowl, distance_to_box(offset - vec2(95, 0), vec2(70, width), width)) * @size
  if outside > 5 { return none }
  if @is_shadow { return black.with_alpha(0.45 * smoothstep(5, -4, outside)) }

  silver = rgb(0.55, 0.57, 0.62)
  slope = (offset / bowl).rotate(handle) * mix(-0.75, 0.5, smoothstep(-2.2, -1.2, beyond_bowl))
  lit(silver, handle.perpendicular() * (offset.y / width * 0.7), 0.6)
    .mix(lit(silver, slope, 0.8), scene.coverage(beyond_bowl))
    .with_alpha(scene.coverage(outside))
}
