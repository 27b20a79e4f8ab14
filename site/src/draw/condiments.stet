// The things that stand around on the counter. The eggs in their bowl are the ones left to crack,
// and the gravy sinks with each ladle.
import gpu
import graphics { RenderPass }
import shading { Quad, Rgb, Rgba, Vec2, abs, cos, direction, noise, rgb, smoothstep, vec2 }
import ../kitchen/ladle { servings }
import ./sauce { curry, red_oil }
import ./scene { Scene, lit, mottle }

type Kind = egg | lime | leaf | chili_flakes | gravy

// An oval with these radii, which is rotated by `turn`.
data Item { kind: Kind, at: Vec2, radii: Vec2, turn: Vec2 = vec2(1, 0) }

fn is_narrow(scene: Scene) -> Bool { scene.camera.size.x < scene.camera.size.y }

// The radius of each clay bowl, and of the gravy in its bowl when that's full.
pub const bowl_radius: F32 = 57
const full_gravy_radius: F32 = 49

// Where the middle of each bowl is.
pub data Bowls { eggs: Vec2, limes: Vec2, chili: Vec2, gravy: Vec2 }

pub fn Bowls.all(self) -> [Vec2; 4] { [@eggs, @limes, @chili, @gravy] }

// They're beside the griddle, or in a narrow window below it.
pub fn bowls(scene: Scene) -> Bowls {
  if is_narrow(scene) {
    return Bowls {
      eggs: vec2(-228, 272),
      limes: vec2(-84, 272),
      chili: vec2(60, 272),
      gravy: vec2(204, 272),
    }
  }

  Bowls {
    eggs: vec2(-378, -140),
    limes: vec2(-386, -5),
    chili: vec2(-377, 130),
    gravy: vec2(368, 146),
  }
}

fn items(scene: Scene, eggs_left: Int, ladles_left: Int) -> List<Item> {
  Bowls { eggs, limes, chili, gravy } = bowls(scene)
  var all: List<Item> = [Item { kind: :chili_flakes, at: chili, radii: vec2(44, 44) }]
  if ladles_left > 0 {
    radius = 13 + (full_gravy_radius - 13) * F32(ladles_left) / F32(servings)
    all.push(Item { kind: :gravy, at: gravy, radii: vec2(radius, radius) })
  }

  for k in 0..3 {
    around = direction(F32(k) * 2.1 + 0.5)
    all.push(Item { kind: :lime, at: limes - around * 24, radii: vec2(22, 22), turn: around })
    if k < eggs_left {
      all.push(Item { kind: :egg, at: eggs + around * 25, radii: vec2(19, 25), turn: around })
    }
  }

  // Above the griddle, the leaves would be under the page's text in all but a tall window.
  if not is_narrow(scene) { return all + sprig(vec2(-505, 210)) }
  if scene.camera.size.y > 1250 { all + sprig(vec2(130, -232)) } else { all }
}

// Curry leaves grow in pairs, which get smaller toward the tip.
fn sprig(base: Vec2) -> List<Item> {
  List.filled_by(12, k => {
    length = 20 - F32(k) * 0.6
    turn = direction(if k % 2 == 0 { -1.9 } else { -0.1 })
    at = base + direction(-1) * (F32(k) * 8) + turn * (length - 2)
    Item { kind: :leaf, at, radii: vec2(length, length * 0.4), turn }
  })
}

pub fn draw(edit pass: RenderPass, scene: Scene, eggs_left: Int, ladles_left: Int) {
  pass.draw_quads(
    gpu.Buffer.of(items(scene, eggs_left, ladles_left)),
    :alpha,
    item => Quad.square(item.at, max(item.radii.x, item.radii.y) + 10),
    (pixel, item) => item.color(pixel.position_2d() - item.at, scene),
  )
}

// This is 1.0 long on the item's edge.
fn Item.on_oval(self, offset: Vec2) -> Vec2 { offset.rotate(@turn * vec2(1, -1)) / @radii }

fn Item.distance_to(self, offset: Vec2) -> F32 {
  at = @on_oval(offset)
  size = if @kind == :leaf { abs(at.y) + at.x * at.x } else { at.length() }
  (size - 1) * min(@radii.x, @radii.y)
}

fn Item.color(self, offset: Vec2, scene: Scene) -> Rgba {
  at = @on_oval(offset)
  dome = at.rotate(@turn) * (0.6 + at.length_squared())
  specks = mottle(offset * 0.4)
  color = match @kind {
    :egg => lit(rgb(0.8, 0.55, 0.35) * (0.93 + specks * 0.14), dome, 0.1)
    :lime => lit(lime(at, specks), dome * 0.2, 0.1)
    :leaf => lit(rgb(0.04, 0.2, 0.015) * (1 + smoothstep(0.16, 0, abs(at.y))), dome * 0.5, 0.05)
    :chili_flakes => lit(chili_flakes(specks), dome * 0.5, 0)
    :gravy => lit(gravy(at * full_gravy_radius, specks), dome * -0.1, 0.1)
  }

  shadow = smoothstep(5, -3, @distance_to(offset - vec2(1.5, 2))) * 0.65
  scene.over_shadow(color, @distance_to(offset), shadow)
}

fn lime(at: Vec2, specks: F32) -> Rgb {
  walls = smoothstep(0.1, 0.03, abs(cos(at.y.atan2(at.x + 0.0001) * 4.5)) * at.length())
  (rgb(0.4, 0.58, 0.06) * (0.75 + specks * 0.5))
    .mix(rgb(0.8, 0.86, 0.5), max(walls, smoothstep(0.76, 0.8, at.length())))
    .mix(rgb(0.06, 0.28, 0.01), smoothstep(0.86, 0.92, at.length()))
}

fn chili_flakes(specks: F32) -> Rgb {
  rgb(0.12, 0.004, 0.002)
    .mix(rgb(0.65, 0.035, 0.008), smoothstep(0.3, 0.55, specks))
    .mix(rgb(0.9, 0.5, 0.08), smoothstep(0.69, 0.73, specks))
}

// A curry with mustard seeds, a rim of red oil and a swirl of coconut milk.
fn gravy(offset: Vec2, specks: F32) -> Rgb {
  radius = offset.length() + noise(offset * 0.09) * 5
  swirl = smoothstep(0.6, 1, cos(offset.y.atan2(offset.x + 0.0001) + radius * 0.5))
  color = curry
    .mix(red_oil, smoothstep(30, 50, radius))
    .mix(rgb(0.95, 0.85, 0.6), swirl * smoothstep(36, 20, radius) * 0.8)
  color * (0.4 + 0.6 * smoothstep(0.17, 0.22, specks))
}
