// The plate with its banana leaf, and the clay saucers for condiments and for what's picked out.
import gpu
import graphics { RenderPass }
import shading { Quad, Rgb, Rgba, Vec2, abs, noise, rgb, sin, smoothstep, vec2 }
import ../kitchen/judge { Fault }
import ../kitchen/plate { plate_at, plate_radius, saucer_at, saucer_radius }
import ./condiments
import ./scene { Scene, lit, mottle }

data Vessel { at: Vec2, radius: F32, is_plate: Bool = false }

pub fn draw(edit pass: RenderPass, scene: Scene) {
  var vessels =
    Fault.all.map(fault => Vessel { at: saucer_at(fault).to_f32(), radius: F32(saucer_radius) })
  for at in condiments.bowls(scene).all() {
    vessels.push(Vessel { at, radius: condiments.bowl_radius })
  }

  vessels.push(Vessel { at: plate_at.to_f32(), radius: F32(plate_radius), is_plate: true })
  pass.draw_quads(
    gpu.Buffer.of(vessels),
    :alpha,
    vessel => Quad.square(vessel.at, vessel.radius + 24),
    (pixel, vessel) => vessel.color(pixel.position_2d() - vessel.at, scene),
  )
}

fn Vessel.color(self, offset: Vec2, scene: Scene) -> Rgba {
  color = if @is_plate { leaf_on_enamel(offset, @radius, scene) } else { clay(offset, @radius) }
  shadow = smoothstep(14, -6, (offset - vec2(5, 7)).length() - @radius) * 0.75
  scene.over_shadow(color, offset.length() - @radius, shadow)
}

fn clay(offset: Vec2, radius: F32) -> Rgb {
  inset = radius - offset.length()
  slope = smoothstep(5, 0, inset) - smoothstep(22, 8, inset) * smoothstep(3, 7, inset) * 0.8
  turned = 0.9 + noise(vec2(inset * 0.7, 0)) * 0.2
  lit(
    rgb(0.3, 0.085, 0.035) * (turned * (0.7 + mottle(offset * 0.06) * 0.5)),
    offset.normalize_or_zero() * slope,
    0.06,
  )
}

fn leaf_on_enamel(offset: Vec2, radius: F32, scene: Scene) -> Rgb {
  inset = radius - offset.length()
  stripes = max(scene.coverage(inset - 5), scene.coverage(abs(inset - 11) - 0.7))
  slope = smoothstep(5, 0, inset) - smoothstep(40, 14, inset) * smoothstep(3, 8, inset) * 0.45
  enamel = lit(
    rgb(0.82, 0.8, 0.72).mix(rgb(0.015, 0.04, 0.3), stripes),
    offset.normalize_or_zero() * slope,
    0.1,
  )
  outside_leaf = 22 + noise(offset * 0.025) * 7 - inset
  (enamel * (0.5 + 0.5 * smoothstep(0, 5, outside_leaf))).mix(
    leaf(offset),
    scene.coverage(outside_leaf),
  )
}

// Fine ribs curve away from a pale midrib, which is off to one side.
fn leaf(offset: Vec2) -> Rgb {
  at = offset.rotate(vec2(0.87, 0.5)) - vec2(0, 105)
  across_ribs = at.x - abs(at.y) * 0.3 + at.y * at.y * 0.0003
  ribs = sin(across_ribs * 1.3) * 0.12 + noise(vec2(across_ribs * 0.12, 0)) * 0.5 - 0.25
  green = rgb(0.015, 0.13, 0.012)
    .mix(rgb(0.06, 0.26, 0.02), mottle(vec2(across_ribs * 0.03, at.y * 0.006)))
  lit(green.mix(rgb(0.3, 0.45, 0.09), smoothstep(4, 2, abs(at.y))), vec2(ribs, ribs * 0.4), 0.1)
}
