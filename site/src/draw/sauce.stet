// Draws the puddles of gravy, which shine, and bubble over the heat.
import gpu
import graphics { RenderPass }
import shading { Quad, Rgb, Rgba, Vec2, floor, fract, mix, noise, rgb, saturate, smoothstep, vec2 }
import ../rules/griddle
import ../rules/puddles { Puddles }
import ./scene { Scene, distance_to_box, heat_share, lit }

const half_size = vec2(F32(griddle.half_width), F32(griddle.half_depth))
const cell_size = F32(puddles.cell_size)
const columns = i32(puddles.columns)
const rows = i32(puddles.rows)

// The gravy, and the red oil that gathers at its edge.
pub const curry = rgb(0.66, 0.24, 0.012)
pub const red_oil = rgb(0.4, 0.05, 0.004)

// `cover` is the share of the steel near a place that's wet, and `downhill` points toward the dry.
data Film { cover: F32 = 0, depth: F32 = 0, downhill: Vec2 = Vec2.zero() }

pub fn draw(edit pass: RenderPass, scene: Scene, lying: Puddles) {
  if lying.weight == 0 { return }
  depths = gpu.Buffer.of(depths_of(lying))
  pass.draw_quads(
    gpu.Buffer.of([half_size * 2]),
    :alpha,
    size => Quad.rectangle(Vec2.zero(), size, 0),
    (pixel, _) => color(pixel.position_2d(), depths.items(), scene),
  )
}

// In millimeters.
fn depths_of(lying: Puddles) -> List<F32> {
  lying.cells.map(milligrams => F32(milligrams) / (cell_size * cell_size))
}

// Blends the nine nearest cells by a quadratic spline, which rounds off their corners.
fn film_at(at: Vec2, depths: [F32]) -> Film {
  in_cells = (at + half_size) / cell_size
  (corner, within) = (in_cells.map(floor), in_cells.map(fract))
  var film = Film {}
  for down in 0..3 {
    for across in 0..3 {
      column = (corner.x + F32(across - 1)).to_int_clamped(0, columns - 1)
      row = (corner.y + F32(down - 1)).to_int_clamped(0, rows - 1)
      depth = depths.get(row * columns + column) else continue
      if depth == 0 { continue }
      (x, y) = (spline(across, within.x), spline(down, within.y))
      film.cover += x.x * y.x
      film.depth += x.x * y.x * depth
      film.downhill -= vec2(x.y * y.x, x.x * y.y)
    }
  }

  film
}

// The weight of the cell before, at or after a place, and how fast that grows.
fn spline(cell: Int, within: F32) -> Vec2 {
  match cell {
    0 => vec2((1 - within) * (1 - within) / 2, within - 1)
    1 => vec2(0.5 + within * (1 - within), 1 - 2 * within)
    else => vec2(within * within / 2, within)
  }
}

fn color(at: Vec2, depths: [F32], scene: Scene) -> Rgba? {
  wander = vec2(noise(at * 0.06), noise(at * 0.06 + 17)) - 0.5
  film = film_at(at + wander * 5, depths)
  if film.cover < 0.3 { return none }

  edge =
    max((0.46 - film.cover) * cell_size, distance_to_box(at, half_size, F32(griddle.corner_radius)))
  heat = heat_share((at / half_size).length())
  bubble = bubble_at(at, heat * scene.flame, scene.time)
  swell = vec2(noise(at * 0.045 + scene.time * 0.4), noise(at * 0.045 + 9 - scene.time * 0.4)) - 0.5

  thickness = smoothstep(0, 1.4, film.depth)
  body = red_oil
    .mix(curry, thickness * (0.7 + noise(at * 0.1) * 0.3))
    .mix(rgb(0.95, 0.6, 0.15), bubble.length_squared() * 0.7)
  lit(body, film.downhill * 0.8 + swell * 0.75 + bubble * 0.9, 0.8)
    .with_alpha(scene.coverage(edge) * mix(0.55, 1, thickness))
}

// The slope of any bubble that's at a place. Each swells and bursts, and more heat raises more.
fn bubble_at(at: Vec2, heat: F32, time: F32) -> Vec2 {
  patches = at.rotate(vec2(0.8, 0.6)) / 13
  patch = patches.map(floor)
  life = time * 1.4 + noise(patch * 7) * 9
  luck = vec2(noise(patch * 3 + floor(life) * 5), noise(patch * 5 - floor(life) * 3))
  if fract(luck.x * 37) >= saturate(heat * 0.55) { return Vec2.zero() }

  on_dome = (patches - patch - 0.35 - luck * 0.3) / (0.08 + 0.26 * fract(life))
  on_dome * smoothstep(1, 0.85, on_dome.length())
}
