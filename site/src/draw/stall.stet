// The painted counter, and the griddle that's set into it.
import graphics { RenderPass }
import shading { Rgb, Vec2, abs, exp, floor, fract, noise, rgb, smoothstep, vec2 }
import ../rules/griddle
import ./scene { Scene, distance_to_box, heat_share, lit, mottle }

const half_size = vec2(F32(griddle.half_width), F32(griddle.half_depth))
const corner_radius = F32(griddle.corner_radius)
const rim_width = F32(griddle.rim_width)

pub fn draw(edit pass: RenderPass, scene: Scene) {
  pass.fill(pixel => {
    at = pixel.position_2d()
    outside = distance_to_box(at, half_size + rim_width, corner_radius + rim_width)
    if outside < -rim_width - 1 { return steel(at, outside) }
    on_rim = rim(at, outside).mix(rgb(0.01, 0.01, 0.01), scene.coverage(outside + rim_width))
    counter(at, outside, scene).mix(on_rim, scene.coverage(outside))
  })
}

// Planks whose teal paint has worn through, lit by the gas flames that lick out from the griddle.
fn counter(at: Vec2, outside: F32, scene: Scene) -> Rgb {
  plank = floor(at.y / 78)
  grain = mottle(vec2(at.x * 0.008 + plank * 7, at.y * 0.22))
  wear =
    smoothstep(0.66, 0.7, mottle(vec2(at.x * 0.012 + plank * 3, at.y * 0.05)) * 0.7 + grain * 0.3)
  paint = rgb(0.008, 0.12, 0.125) * (0.7 + noise(vec2(plank * 3.7, 0)) * 0.6)
  gap = smoothstep(0.5, 0.475, abs(fract(at.y / 78) - 0.5))
  wood = paint.mix(rgb(0.2, 0.11, 0.05), wear) * ((0.65 + grain * 0.7) * (0.15 + gap * 0.85))

  flicker = noise(at * 0.06 + vec2(0, scene.time * 5)) * noise(at * 0.02 - scene.time * 1.3)
  glow = exp(-max(outside, 0) / (2 + flicker * 5 * scene.flame)) * scene.flame
  wood * smoothstep(2, 24, outside) + rgb(0.03, 0.2, 1) * (glow * (0.25 + flicker))
}

fn rim(at: Vec2, outside: F32) -> Rgb {
  outward =
    ((at.abs() - half_size + corner_radius).max(Vec2.zero()) * at.map(F32.sign)).normalize_or_zero()
  metal = rgb(0.2, 0.2, 0.21).mix(rgb(0.1, 0.06, 0.03), mottle(at * 0.05))
  lit(metal, outward * ((outside / rim_width + 0.5) * 2.2), 0.5)
}

// Years over the burner have blued the middle of the steel, and left a bronze ring where the heat
// gives out. That shows the player where food will brown.
fn steel(at: Vec2, outside: F32) -> Rgb {
  stain = mottle(at * 0.016)
  from_middle = (at / half_size).length() + (stain - 0.5) * 0.22
  heat = heat_share(from_middle)
  tempered = rgb(0.06, 0.066, 0.075)
    .mix(rgb(0.04, 0.031, 0.026), smoothstep(0, 0.25, heat))
    .mix(rgb(0.016, 0.017, 0.028), smoothstep(0.2, 0.6, heat))
    .mix(rgb(0.008, 0.013, 0.022), smoothstep(0.6, 1, heat))
  brushed = 0.8 + noise(at * vec2(0.02, 1.1)) * 0.22 + noise(at * 0.8) * 0.18
  worn = tempered * brushed + rgb(0.02, 0.023, 0.028) * scratches(at)
  (worn + oil(at, stain)) * (0.35 + 0.65 * smoothstep(-9, -24, outside))
}

fn scratches(at: Vec2) -> F32 {
  var sum: F32 = 0
  for turn in [vec2(0.8, 0.6), vec2(0.87, -0.5), vec2(0.17, 0.98)] {
    sum += smoothstep(0.86, 0.98, noise(at.rotate(turn) * vec2(0.016, 0.9)))
  }

  sum
}

// A film of oil reflects the stall's pink and green tube lights.
fn oil(at: Vec2, stain: F32) -> Rgb {
  across = at.x + at.y * 0.45 + (stain - 0.5) * 26 + noise(at * 0.3) * 7
  tubes = rgb(0.1, 0.012, 0.04) * tube_glow(across + 215)
    + rgb(0.008, 0.06, 0.04) * tube_glow(across - 215)
  tubes * (smoothstep(0.2, 0.7, stain) * smoothstep(190, 60, abs(at.y)))
}

fn tube_glow(distance: F32) -> F32 {
  exp(-abs(distance) / 9) * 0.7 + exp(-abs(distance) / 45) * 0.25
}
