// What each food looks like. A place is in millimeters from the middle of the whole ingredient, so
// the pattern runs on across every cut.
import shading {
  Rgb, Vec2, abs, cos, direction, fract, noise, rgb, saturate, sin, smoothstep, vec2,
}
import ../rules/food { Food }
import ../rules/piece
import ./scene { mottle }

// `doneness` runs from 0.0 for raw to 1.0 for cooked through.
pub fn color_of(food: Food, at: Vec2, doneness: F32) -> Rgb {
  blotches = mottle(at * 0.09 + 11)
  match food {
    :roti => roti(at, blotches)
    :egg => egg(at, blotches, doneness)
    :leek => leek(at)
    :carrot => carrot(at, blotches)
    :onion => onion(at, blotches, doneness)
    :cabbage => cabbage(at, blotches)
    :tomato => tomato(at, blotches)
    :chili => rgb(0.6, 0.008, 0.006).mix(rgb(0.05, 0.2, 0.01), smoothstep(30, 32, at.x))
    :chicken => chicken(at, blotches)
  }
}

const burnt = F32(piece.burnt) / F32(piece.golden)

// `browning` is 1.0 for golden. Blisters touch the steel first, so the color comes in spots.
pub fn seared(color: Rgb, at: Vec2, browning: F32) -> Rgb {
  blister = smoothstep(0.3, 0.75, mottle(at * 0.17))
  depth = browning * (0.75 + blister * 1.1)
  toasted = color
    .mix(color * rgb(0.94, 0.6, 0.18) + rgb(0.04, 0.012, 0), saturate(depth))
    .mix(rgb(0.22, 0.055, 0.01), smoothstep(0.7, burnt, depth) * 0.92)
  toasted.mix(
    rgb(0.022, 0.013, 0.01),
    smoothstep(burnt * 0.8, burnt * 1.15, browning + blister * 0.7),
  )
}

// Browning darkens a whole face and leaves it dull. So gravy leaves the face its own color, and
// shows as a gloss and a rim of red oil that widens with the wetness. `edge` is the distance to the
// piece's edge, which is negative inside it, and `outward` points that way.
pub fn glazed(color: Rgb, at: Vec2, edge: F32, outward: Vec2, wetness: F32, time: F32) -> Rgb {
  if wetness == 0 { return color }
  (coat, soak) = (smoothstep(0, 0.06, wetness), saturate(wetness / 0.4))
  ripple = vec2(noise(at * 0.13 + 5), noise(at * 0.13 + 23)) - 0.5
  rim = smoothstep(-0.5, 0.3, edge + 0.2 + soak * (2 + ripple.x * 2.4))

  // The film is domed, so the lamp shows on the shoulder that faces it, and it trembles a little.
  tremble = direction(time * 3 + ripple.y * 9) * 0.04
  film = outward * (smoothstep(-6, 0, edge) * 0.7) + ripple * 0.75 + tremble
  shine = smoothstep(0.24 + soak * 0.1, 0.07, (film - vec2(-0.3, -0.34)).length())
  color
    .mix(rgb(0.75, 0.08 + ripple.y * 0.08, 0.008), rim * coat * 0.9)
    .mix(rgb(1.2, 1.2, 1.25), shine * shine * coat * 0.9)
}

// Godamba roti is stretched thin and folded into a square, and its flaps show through.
fn roti(at: Vec2, blotches: F32) -> Rgb {
  fold = min(abs(abs(at.x) - 17 + blotches * 8), abs(at.y - 22 + blotches * 9))
  rgb(0.78, 0.62, 0.35).mix(rgb(0.9, 0.8, 0.57), blotches)
    * (0.86 + 0.14 * smoothstep(0, 2.5, fold))
}

fn egg(at: Vec2, blotches: F32, doneness: F32) -> Rgb {
  white = rgb(0.55, 0.5, 0.3).mix(rgb(0.97, 0.95, 0.86), doneness)
  yolk = rgb(1, 0.36, 0.005).mix(rgb(1, 0.68, 0.04), doneness)

  // The yolk runs into the white as it cooks.
  from_yolk = at.length() - doneness * (blotches * 34 - 8)
  shine = smoothstep(5, 1, (at + 6).length()) * (1 - doneness) * 0.5
  white.mix(yolk, smoothstep(17 + doneness * 5, 16, from_yolk)) + shine
}

pub fn scrambled(streak: F32) -> Rgb {
  rgb(1, 0.68, 0.04).mix(rgb(0.97, 0.92, 0.7), smoothstep(-0.1, 0.4, streak))
}

fn leek(at: Vec2) -> Rgb {
  stalk = rgb(0.5, 0.72, 0.2).mix(rgb(0.035, 0.27, 0.025), smoothstep(-65, 20, at.x))
  stalk * (0.8 + noise(at * vec2(0.02, 0.8)) * 0.4)
}

fn carrot(at: Vec2, blotches: F32) -> Rgb {
  core = smoothstep(0.14, 0, abs((at / vec2(48, 15)).length() - 0.45))
  rgb(0.95, 0.2, 0.008).mix(rgb(1, 0.4, 0.04), core * 0.6 + blotches * 0.25)
}

fn onion(at: Vec2, blotches: F32, doneness: F32) -> Rgb {
  ring = smoothstep(0.3, 0.95, fract((at.length() + blotches * 1.5) / 5.5))
  rgb(0.85, 0.68, 0.76).mix(rgb(0.36, 0.025, 0.2), ring * (1 - doneness * 0.15))
}

fn cabbage(at: Vec2, blotches: F32) -> Rgb {
  veins = smoothstep(0.75, 1, sin((at.x - abs(at.y) * 0.9) * 0.4 + blotches * 4))
  rgb(0.3, 0.56, 0.12).mix(rgb(0.75, 0.86, 0.5), max(veins * 0.7, smoothstep(4, 1, abs(at.y))))
}

fn tomato(at: Vec2, blotches: F32) -> Rgb {
  between_walls = smoothstep(-0.85, -0.5, cos(at.y.atan2(at.x + 0.001) * 5))
  pulp = between_walls * smoothstep(8.5, 7, abs(at.length() - 15))
  seeds = smoothstep(0.68, 0.76, noise(at * 0.55)) * pulp
  rgb(0.85, 0.05 + blotches * 0.06, 0.025)
    .mix(rgb(0.48, 0.02, 0.005), pulp)
    .mix(rgb(0.9, 0.55, 0.1), seeds)
}

// It's already curried when it comes to the griddle.
fn chicken(at: Vec2, blotches: F32) -> Rgb {
  fibers = noise(at.rotate(vec2(0.9, 0.4)) * vec2(0.07, 0.7))
  rgb(0.45, 0.09, 0.02).mix(rgb(0.75, 0.36, 0.14), saturate(fibers * 0.6 + blotches * 0.9 - 0.35))
}
