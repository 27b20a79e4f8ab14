// Draws pieces of food. Each is cut out of a quad by the lines of its sides.
import gpu
import graphics { RenderPass }
import shading { Quad, Rgba, Vec2, black, direction, mix, noise, saturate, smoothstep, vec2 }
import ../rules/body { Face, Placement, opposite }
import ../rules/food { Food }
import ../rules/piece { Piece, cooked_through, golden }
import ./scene { Scene, doubling_height, lit, shadow_cast, upward }
import ./skins

// One side of a piece, as a line that's `distance` from its center.
data Side { outward: Vec2, distance: F32 }

// A piece or its shadow. `stretch` scales the piece's own axes, `turn` then rotates them, and
// `upper` and `lower` are the browning of its faces.
data Morsel {
  food: Food,
  at: Vec2,
  radius: F32,
  height: F32,
  thickness: F32,
  turn: Vec2,
  stretch: Vec2,
  center: Vec2,
  first_side: u32,
  last_side: u32,
  upper: F32,
  lower: F32,
  doneness: F32,
  wetness: F32,
  toward_egg: Vec2,
  is_shadow: Bool = false,
}

// Pieces to draw, from the lowest to the highest.
pub type Morsels { morsels: List<Morsel> = [], sides: List<Side> = [] }

pub fn Morsels.new() -> Morsels { Morsels {} }

pub fn Morsels.add(edit self, piece: Piece, placement: Placement, toward_egg: Vec2 = Vec2.zero()) {
  // A piece looks larger as it flies toward the viewer, and still has some width when it's on edge.
  flatness = max(placement.facing.abs(), 0.2).copysign(placement.facing)
  stretch = vec2(1, F32(flatness)) * F32(1.0 + placement.height / doubling_height)
  turn = direction(F32(placement.heading))
  up: Face = if flatness > 0.0 { :front } else { :back }
  first_side = u32(@sides.size)
  @add_sides(piece, stretch, turn)

  morsel = Morsel {
    food: piece.food,
    at: placement.at.to_f32(),
    radius: F32(piece.figure.reach) * stretch.x + 6,
    height: F32(placement.height),
    thickness: F32(piece.food.thickness),
    turn,
    toward_egg,
    stretch,
    center: piece.figure.center.to_f32(),
    first_side,
    last_side: u32(@sides.size),
    upper: F32(piece.browning(up)) / F32(golden),
    lower: F32(piece.browning(opposite(up))) / F32(golden),
    doneness: saturate(F32(piece.doneness) / F32(cooked_through)),
    wetness: F32(piece.gravy) / F32(piece.weight),
  }

  shadow_at = morsel.at + shadow_cast * morsel.height + vec2(0.8, 2)
  @morsels.push(Morsel { ..morsel, at: shadow_at, is_shadow: true })
  @morsels.push(Morsel { ..morsel, at: morsel.at + upward * morsel.height })
}

fn Morsels.add_sides(edit self, piece: Piece, stretch: Vec2, turn: Vec2) {
  corners = piece.figure.offsets.map(offset => (offset.to_f32() * stretch).rotate(turn))
  for k, corner in corners {
    span = corners[(k + 1) % corners.size] - corner

    // Real food has no needle points, so another line blunts each sharp corner.
    before = (corner - corners[(k + corners.size - 1) % corners.size]).normalize_or_zero()
    if before.dot(span.normalize_or_zero()) < -0.35 {
      tip = (before - span.normalize_or_zero()).normalize_or_zero()
      @sides.push(Side { outward: tip, distance: max(tip.dot(corner) * 0.8, tip.dot(corner) - 5) })
    }

    // Rounding decides which way a very short side points, so its line could slice off anything.
    if span.length() < 0.3 { continue }
    outward = span.perpendicular().normalize_or_zero() * -stretch.y.sign()
    @sides.push(Side { outward, distance: outward.dot(corner) })
  }
}

pub fn Morsels.draw(self, edit pass: RenderPass, scene: Scene) {
  if @morsels.is_empty() { return }
  sides = gpu.Buffer.of(@sides)
  pass.draw_quads(
    gpu.Buffer.of(@morsels),
    :alpha,
    morsel => Quad.square(morsel.at, morsel.radius),
    (pixel, morsel) => {
      offset = pixel.position_2d() - morsel.at
      (outside, outward) = morsel.nearest_side(offset, sides.items())
      if morsel.is_shadow {
        morsel.shadow(outside)
      } else {
        morsel.color(offset, outside, outward, scene)
      }
    },
  )
}

// Raw egg is 1.0, and everything solid is 0.0.
fn Morsel.runniness(self) -> F32 {
  if @food == :egg { 1 - @doneness } else { 0 }
}

// The distance to the piece's edge, and the way out. Blending the sides rounds the corners.
fn Morsel.nearest_side(self, offset: Vec2, sides: [Side]) -> (F32, Vec2) {
  rounding: F32 = if @food == :egg { 5 } else { 2.2 }
  var outside: F32 = -1000, outward = Vec2.zero()
  for k in @first_side..@last_side {
    side = sides.get(k) else break
    distance = side.outward.dot(offset) - side.distance
    share = saturate(0.5 + 0.5 * (distance - outside) / rounding)
    outside = mix(outside, distance, share) + rounding * share * (1 - share)
    outward = outward.mix(side.outward, share)
  }

  (outside - rounding * 0.25 - @runniness() * 1.5, outward)
}

fn Morsel.shadow(self, outside: F32) -> Rgba? {
  if outside > 3.5 { return none }
  darkness = mix(0.6, 0.25, max(saturate(@height / 50), @runniness()))
  black.with_alpha(smoothstep(3.5, -2 - @height * 0.05, outside) * darkness)
}

fn Morsel.color(self, offset: Vec2, outside: F32, outward: Vec2, scene: Scene) -> Rgba? {
  // The side that faces the cook shows below the upper face, and hints at the lower one's color.
  wall = max(outward.y, 0) * @thickness * 0.4 * (1 - @runniness())
  if outside > wall + scene.pixel + 0.5 { return none }

  at = @center + offset.rotate(@turn * vec2(1, -1)) / @stretch
  bumps = vec2(noise(at * 0.2), noise(at * 0.2 + 31)) - 0.5
  edge = outside + bumps.x * 0.9

  // A glued piece is smeared with egg on the side that's stuck.
  smear =
    smoothstep(0, 1.5, offset.dot(@toward_egg) + bumps.y * 7 - @radius * 0.1) * @toward_egg.length()
  raw = skins.color_of(@food, at, @doneness).mix(skins.scrambled(bumps.x), smear * 0.9)
  on_top = scene.coverage(edge)
  color = skins.seared(raw, at, mix(@lower * 0.8, @upper, on_top)) * mix(0.65, 1, on_top)
  slope = outward * (smoothstep(-2.2, 0.3, edge) * 0.9) + bumps.rotate(@turn) * 0.4
  clearness = @runniness() * 0.5 * smoothstep(16, 18, at.length())
  skins.glazed(
    lit(color, slope, 0.22 + @runniness() * 0.4),
    at,
    edge,
    outward,
    @wetness,
    scene.time,
  ).with_alpha(scene.coverage(edge - wall) * (1 - clearness))
}
