// Draws steam, smoke and drops of oil.
import gpu
import graphics { RenderPass }
import shading { Quad, Rgba, Vec2, noise, rgb, smoothstep, vec2 }
import ../kitchen/vapor { Kind, Puff }
import ./scene { Scene }

data Wisp { kind: Kind, at: Vec2, age: F32 }

pub fn draw(edit pass: RenderPass, scene: Scene, puffs: [Puff]) {
  if puffs.is_empty() { return }
  pass.draw_quads(
    gpu.Buffer.of(puffs.map(puff => Wisp {
      kind: puff.kind,
      at: puff.at.to_f32(),
      age: F32(puff.age),
    })),
    :alpha,
    wisp => Quad.square(wisp.at, wisp.radius()),
    (pixel, wisp) => wisp.color(pixel.position_2d(), scene),
  )
}

fn Wisp.radius(self) -> F32 {
  match @kind {
    :steam => 20 + @age * 50
    :smoke => 8 + @age * 30
    :oil => 1.5 - @age * 0.7
  }
}

fn Wisp.color(self, at: Vec2, scene: Scene) -> Rgba {
  body = smoothstep(1, 0.1, (at - @at).length() / @radius())
  if @kind == :oil {
    return rgb(1, 0.8, 0.4).with_alpha(body * (1 - @age * @age) * 0.8)
  }

  // All the puffs are windows onto one curling pattern, so together they look like a single plume.
  rising = at + vec2(0, scene.time * 45)
  curl = noise(rising * 0.022 + vec2(scene.time * 0.3, 0)) * 3
  strands = smoothstep(0.3, 0.95, noise(rising * vec2(0.06, 0.014) + vec2(curl, 0)))
  density = body * smoothstep(0, 0.2, @age) * (1 - @age).powi(2)
  if @kind == :steam {
    return rgb(0.9, 0.93, 1).with_alpha(density * strands * 0.22)
  }

  rgb(0.09, 0.095, 0.11).with_alpha(density * (0.25 + strands * 0.6))
}
