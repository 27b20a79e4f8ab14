// One piece of food. Other modules may move its body, but only `cut` can divide its weight, and
// only `cook` can brown it.
import ./body { Body, Face }
import ./food { Food, Weight }
import ./griddle { Heat }
import ./outline { Outline, Segment, units_per_mm }
import ./plane { Vec }
import ./shapes { Figure, figure_of }
import ./trickle { trickle }

// The sum of the heat that something has had. A face is as black as it gets at `charcoal`.
pub type Browning = Int where 0 <= it <= charcoal
pub const golden = 100_000
pub const smoking = burnt * 4 / 5
pub const burnt = 290_000
pub const charcoal = 600_000

// The doneness at which an egg has set.
pub const cooked_through = 110_000

// The edge of a blade, where it meets the griddle.
pub data Edge { from: Vec, to: Vec }

// `outline` is measured on the whole ingredient that the piece came from, so a piece
// of onion keeps its own part of the rings. `doneness` is the heat that has reached its inside,
// which steam carries up through the heap. `gravy` is the milligrams that it holds, which are no
// part of its `weight`.
pub type Piece {
  pub readonly food: Food,
  pub readonly weight: Weight,
  pub readonly outline: Outline,
  pub readonly figure: Figure,
  front: Browning = 0,
  back: Browning = 0,
  pub readonly doneness: Browning = 0,
  pub readonly gravy: Size = 0,
  pub body: Body,
}
  claim @weight >= @food.crumb_weight()
  // The figure is what's drawn and piled, so it has to be that of the outline that's cut.
  claim identical(@figure, figure_of(@outline))

// A raw piece, or none if the outline is too small or too large to be food.
pub fn Piece.raw(food: Food, take outline: Outline, body: Body) -> Piece? {
  claim if result is some(piece) {
    piece.gravy == 0 and every face: Face { piece.browning(face) == 0 }
  }

  weight = try Weight.of(outline.area() * food.thickness / (units_per_mm * units_per_mm))
  if weight < food.crumb_weight() { return none }
  Piece { food, weight, figure: figure_of(outline), outline, body }
}

pub fn Piece.browning(self, face: Face) -> Browning {
  match face {
    :front => @front
    :back => @back
  }
}

pub fn Piece.darker_face(self) -> Browning { max(@front, @back) }

// In square millimeters.
pub fn Piece.area(self) -> F64 { F64(@weight) / F64(@food.thickness) }

// Where its corners are on the griddle.
pub fn Piece.corners(self) -> List<Vec> {
  axes = @body.axes()
  @figure.offsets.map(offset => @body.at + axes.turn(offset))
}

pub spec fn Piece.is_shaped_like(self, other: Piece) -> Bool {
  @food == other.food and @weight == other.weight and identical(@outline, other.outline)
}

// Whether the two differ in nothing but their bodies.
pub spec fn Piece.is_only_moved_from(self, before: Piece) -> Bool {
  identical(self, Piece { ..before, body: @body })
}

pub spec fn Piece.is_within_rim(self) -> Bool {
  griddle.holds_all(@body.at, @body.axes(), @figure.offsets)
}

// ## Cutting

// The edge as it falls on this piece's outline.
fn Piece.trace(self, edge: Edge) -> Segment {
  Segment {
    from: shapes.to_point(@figure.center + @body.to_offset(edge.from)),
    to: shapes.to_point(@figure.center + @body.to_offset(edge.to)),
  }
}

// A blade passes under a piece that's in the air.
pub fn Piece.is_crossed_by(self, edge: Edge) -> Bool {
  not @body.is_flying() and @outline.is_crossed_by(@trace(edge))
}

// Whether the two are the same food, and are equally cooked on each face and inside.
pub spec fn Piece.is_cooked_like(self, other: Piece) -> Bool {
  @food == other.food
    and @front == other.front
    and @back == other.back
    and @doneness == other.doneness
}

// Whether this part's gravy is within a milligram of its share, by weight, of the whole's.
pub spec fn Piece.is_wet_like(self, whole: Piece) -> Bool {
  (@gravy - 1) * whole.weight < whole.gravy * @weight < (@gravy + 1) * whole.weight
}

// The two parts that the edge makes, or none if it misses or would only shave off a crumb.
pub fn Piece.cut(self, edge: Edge) -> (Piece, Piece)? {
  // Rules 1, 2 and 3: only a crossed piece is cut, and its parts weigh and are cooked as it was.
  claim if result is some((first, second)) {
    @is_crossed_by(edge)
      and first.weight + second.weight == @weight
      and first.is_cooked_like(self)
      and second.is_cooked_like(self)
  }

  // Rule 7: they share its gravy by weight.
  claim if result is some((first, second)) {
    first.gravy + second.gravy == @gravy and first.is_wet_like(self) and second.is_wet_like(self)
  }

  // The parts have the outlines that the blade left, and lie as the whole did.
  claim if result is some((first, second)) {
    identical(@outline.split(@trace(edge)), some((first.outline, second.outline)))
      and first.body.lies_like(@body)
      and second.body.lies_like(@body)
  }

  claim if @is_crossed_by(edge) and @outline.split(@trace(edge)) is some((side, _)) {
    (result is not none)
      == (@food.crumb_weight()
        <= @weight * side.area() / @outline.area()
        <= @weight - @food.crumb_weight())
  }

  if @body.is_flying() { return none }
  (right, left) = try @outline.split(@trace(edge))

  // The weight is shared by area, and the left part gets whatever rounding leaves over.
  right_weight = try Weight.of(@weight * right.area() / @outline.area())
  left_weight = try Weight.of(@weight - right_weight)
  if min(right_weight, left_weight) < @food.crumb_weight() { return none }
  right_gravy = @gravy * right_weight / @weight
  (@part(right, right_weight, right_gravy), @part(left, left_weight, @gravy - right_gravy))
}

fn Piece.part(self, take outline: Outline, weight: Weight, gravy: Size) -> Piece {
  require weight >= @food.crumb_weight()

  figure = figure_of(outline)
  body = Body { ..@body, at: @body.to_griddle(figure.center - @figure.center) }
  Piece { ..self, weight, gravy, figure, outline, body }
}

// ## Gravy

pub fn Piece.is_as_wet_as(self, percent: Int) -> Bool { @gravy * 100 >= @weight * percent }

// How many more milligrams it could take up. It's full at half its own weight, and takes none in
// the air.
pub fn Piece.room_for_gravy(self) -> Size {
  if @body.is_flying() { 0 } else { max(@weight / 2 - @gravy, 0) }
}

// Whether the two differ in nothing but their gravy.
pub spec fn Piece.is_only_wetted_from(self, before: Piece) -> Bool {
  identical(self, Piece { ..before, gravy: @gravy })
}

pub fn Piece.gain_gravy(edit self, milligrams: Size) { @gravy += milligrams }

pub fn Piece.lose_gravy(edit self, milligrams: Size) {
  require milligrams <= @gravy

  @gravy -= milligrams
}

// The most milligrams that it could give the other without ending up the drier of the two.
pub fn Piece.surplus_over(self, other: Piece) -> Size {
  claim result <= @gravy
  claim result == 0 or (@gravy - result) * other.weight >= (other.gravy + result) * @weight

  max(@gravy * other.weight - other.gravy * @weight, 0) / (@weight + other.weight)
}

// Boils its gravy for one tick, over steel that has this heat. A square centimeter of food loses
// about a fortieth of what that much puddle does.
pub fn Piece.simmer(edit self, heat: Heat, tick: Size) {
  claim @is_only_wetted_from(old self) and @gravy <= old @gravy
  claim @gravy == old @gravy or (@body.support is :steel and heat > 0)

  if @body.support is not :steel { return }
  @gravy -= min(trickle(@weight / @food.thickness * heat / 30, tick), @gravy)
}

// ## Cooking

pub fn Piece.touches_steel_with(self, face: Face) -> Bool {
  @body.support is :steel and @body.down == face
}

// Whether the face that's on the steel has gained this heat, and no other face has gained any.
pub spec fn Piece.has_browned_from(self, before: Piece, heat: Heat) -> Bool {
  every face: Face {
    @browning(face)
      == if @touches_steel_with(face) {
        min(before.browning(face) + heat, charcoal)
      } else {
        before.browning(face)
      }
  }
}

// Cooks the piece for one tick, over steel that has this heat. In a puddle it cooks through, but
// doesn't brown.
pub fn Piece.cook(edit self, heat: Heat, is_in_puddle: Bool = false) {
  claim @has_browned_from(old self, if is_in_puddle { 0 } else { heat })
  claim identical(self, Piece { ..old self, front: @front, back: @back, doneness: @doneness })

  if not @body.is_flying() { @doneness = min(@doneness + heat, charcoal) }
  if @body.support is not :steel or is_in_puddle { return }
  match @body.down {
    :front => @front = min(@front + heat, charcoal)
    :back => @back = min(@back + heat, charcoal)
  }
}
