// All the food and the gravy on the griddle. Other modules can change them only through these
// methods, so the spec's rules hold whatever they do.
import ./body { Body }
import ./griddle { Flame, Heat, heat_at }
import ./piece { Edge, Piece }
import ./plane { Vec }
import ./puddles { Cell, Puddles, cell_at }
import ./trickle { trickle }

// `weight` is that of all the food that has been put on the griddle, and the pieces always add up
// to it with what was `tasted`. `poured` is that of all the gravy, of which `boiled_off` has gone,
// and `tasted_gravy` was in the pieces that were tasted.
pub type Batch {
  pub readonly pieces: List<Piece>,
  pub readonly weight: Int,
  pub readonly tasted: Size = 0,
  pub readonly puddles: Puddles,
  pub readonly poured: Size = 0,
  pub readonly boiled_off: Size = 0,
  pub readonly tasted_gravy: Size = 0,
}
  // Rule 1: the pieces add up.
  claim @pieces.sum(piece => piece.weight) + @tasted == @weight
  // Rule 7: the gravy adds up.
  claim @pieces.sum(piece => piece.gravy) + @tasted_gravy + @puddles.weight + @boiled_off == @poured

// The indexes of the two parts of a piece that was cut. `first` is the one that it had when whole.
pub data Cut { first: Size, second: Size }

pub fn Batch.new() -> Batch { Batch { pieces: [], weight: 0, puddles: Puddles() } }

// Any gravy that the piece brings with it counts as poured.
pub fn Batch.add(edit self, take piece: Piece) {
  claim @weight == old @weight + piece.weight
  claim identical(@pieces, old @pieces + [piece])

  @weight += piece.weight
  @poured += piece.gravy
  @pieces.push(piece)
}

// Takes a piece away to be eaten, with the gravy that it holds. Each later piece moves down by one
// index. Nothing else changes an index, so other modules can keep those.
pub fn Batch.taste(edit self, index: Size) -> Piece {
  require index < @pieces.size
  claim identical(result, (old @pieces)[index]) and @has_lost_only(index, old self)

  piece = @pieces.remove(index)
  @tasted += piece.weight
  @tasted_gravy += piece.gravy
  piece
}

// Whether this one piece of `before` has been tasted, whole, and all else is exactly as it was.
pub spec fn Batch.has_lost_only(self, index: Int, before: Batch) -> Bool {
  0 <= index < before.pieces.size
    and identical(@pieces, before.pieces[..index] + before.pieces[index + 1..])
    and @tasted == before.tasted + before.pieces[index].weight
    and @tasted_gravy == before.tasted_gravy + before.pieces[index].gravy
    and (@weight, @poured, @boiled_off) == (before.weight, before.poured, before.boiled_off)
    and identical(@puddles, before.puddles)
}

// The index that a piece has once another has been tasted.
pub fn renumbered(index: Size, tasted: Size) -> Size {
  if index > tasted { index - 1 } else { index }
}

// Brings a blade down.
pub fn Batch.chop(edit self, edge: Edge) -> List<Cut> {
  claim @weight == old @weight
  claim @pieces.size == old @pieces.size + result.size

  // Rule 2: a piece that the blade doesn't cross is left exactly as it was.
  claim every index, piece in old @pieces {
    piece.is_crossed_by(edge) or identical(@pieces[index], piece)
  }

  // Rule 2: every piece that can be cut is, and no other changes.
  claim every index, piece in old @pieces { identical(@pieces[index], remainder(piece, edge)) }

  // Rules 1, 3 and 7: each new piece is the other part of one that was cut.
  claim every k, cut in result {
    cut.first < old @pieces.size
      and cut.second == old @pieces.size + k
      and is_divided((old @pieces)[cut.first], edge, @pieces[cut.first], @pieces[cut.second])
  }

  var cuts = List<Cut>()
  count = @pieces.size
  for index in 0..count {
    invariant @pieces.size == count + cuts.size
    invariant every k in 0..index { identical(@pieces[k], remainder((old @pieces)[k], edge)) }
    invariant every k in index..count { identical(@pieces[k], (old @pieces)[k]) }
    invariant every k, cut in cuts {
      cut.first < index
        and cut.second == count + k
        and is_divided((old @pieces)[cut.first], edge, @pieces[cut.first], @pieces[cut.second])
    }

    (first, second) = @pieces[index].cut(edge) else continue
    cuts.push(Cut { first: index, second: @pieces.size })
    @pieces[index] = first
    @pieces.push(second)
  }

  cuts
}

spec fn remainder(piece: Piece, edge: Edge) -> Piece {
  if piece.cut(edge) is some((first, _)) { first } else { piece }
}

spec fn is_divided(whole: Piece, edge: Edge, first: Piece, second: Piece) -> Bool {
  whole.is_crossed_by(edge)
    and identical(whole.cut(edge), some((first, second)))
    and first.weight + second.weight == whole.weight
    and first.gravy + second.gravy == whole.gravy
    and first.is_wet_like(whole)
    and second.is_wet_like(whole)
    and first.is_cooked_like(whole)
    and second.is_cooked_like(whole)
}

// Cooks everything for one tick.
pub fn Batch.cook(edit self, flame: Flame) {
  claim @weight == old @weight and @pieces.size == old @pieces.size

  // Rule 3: only the face on the hot steel gets browner.
  claim every index, piece in old @pieces {
    @pieces[index].has_browned_from(piece, @searing_at(piece.body.at, flame))
  }

  // Rule 2: heat neither cuts nor moves anything.
  claim every index, piece in old @pieces {
    @pieces[index].is_shaped_like(piece) and identical(@pieces[index].body, piece.body)
  }

  for edit piece in @pieces {
    piece.cook(heat_at(piece.body.at, flame), is_in_puddle: @puddles.cover(piece.body.at))
  }
}

// The heat that browns a piece whose center is at this place.
pub spec fn Batch.searing_at(self, place: Vec, flame: Flame) -> Heat {
  if @puddles.cover(place) { 0 } else { heat_at(place, flame) }
}

// Whether nothing has been added, cut, cooked, wetted, turned over or set down since `before`.
pub spec fn Batch.is_nudged_from(self, before: Batch) -> Bool {
  @weight == before.weight
    and @poured == before.poured
    and @boiled_off == before.boiled_off
    and @pieces.size == before.pieces.size
    and every index, piece in before.pieces {
      @pieces[index].is_only_moved_from(piece) and @pieces[index].body.is_nudged_from(piece.body)
    }
}

// Moves one piece, which can neither cut it, brown it, turn it over nor put it on the steel.
pub fn Batch.move(edit self, index: Int, take body: Body) {
  require 0 <= index < @pieces.size
  proved require body.is_nudged_from(@pieces[index].body)
  claim @weight == old @weight and @pieces.size == old @pieces.size
  claim every k, piece in old @pieces {
    if k == index { @pieces[k].is_only_moved_from(piece) } else { identical(@pieces[k], piece) }
  }

  claim identical(@pieces[index].body, body)

  @pieces[index].body = body
}

// Lets everything slide or fly for one tick. Nothing else turns a piece over.
pub fn Batch.advance(edit self) {
  claim @weight == old @weight and @pieces.size == old @pieces.size
  claim every index, piece in old @pieces {
    @pieces[index].is_only_moved_from(piece) and @pieces[index].body.has_advanced_from(piece.body)
  }

  claim every piece in @pieces { piece.is_within_rim() }

  for edit piece in @pieces { piece.body.advance(piece.figure.offsets) }
}

// Records what a piece that isn't in the air lies on. Nothing else puts a piece on the steel.
pub fn Batch.set_down(edit self, index: Int, is_on_others: Bool) {
  require 0 <= index < @pieces.size
  proved require not @pieces[index].body.is_flying()
  claim @weight == old @weight and @pieces.size == old @pieces.size
  claim every k, piece in old @pieces {
    if k == index { @pieces[k].is_only_moved_from(piece) } else { identical(@pieces[k], piece) }
  }

  claim identical(@pieces[index].body, Body {
    ..(old @pieces)[index].body,
    support: if is_on_others { :heap } else { :steel },
  })

  @pieces[index].body.support = if is_on_others { :heap } else { :steel }
}

// ## Gravy

// Where the gravy that was poured has gone, in milligrams. `in_food` includes tasted food.
pub data Tally { poured: Int, in_food: Int, on_steel: Int, boiled_off: Int }

pub fn Batch.tally(self) -> Tally {
  claim result.poured == result.in_food + result.on_steel + result.boiled_off

  Tally {
    poured: @poured,
    in_food: @pieces.sum(piece => piece.gravy) + @tasted_gravy,
    on_steel: @puddles.weight,
    boiled_off: @boiled_off,
  }
}

// Whether the food differs in nothing but its gravy, and what's in the air not even in that.
pub spec fn Batch.is_only_wetted_from(self, before: Batch) -> Bool {
  @weight == before.weight
    and @pieces.size == before.pieces.size
    and every index, piece in before.pieces {
      @pieces[index].is_only_wetted_from(piece)
        and (@pieces[index].gravy == piece.gravy or not piece.body.is_flying())
    }
}

// Lets gravy fall at a place. If it lands on a piece, at least half of it runs off onto the steel.
pub fn Batch.drip(edit self, milligrams: Size, place: Vec, onto: Size?) {
  claim @poured == old @poured + milligrams and @boiled_off == old @boiled_off
  claim @is_only_wetted_from(old self)
  claim every index, piece in old @pieces { @pieces[index].gravy >= piece.gravy }

  var rest = milligrams
  if onto is some(index) {
    caught = min(milligrams / 2, @pieces[index].room_for_gravy())
    @pieces[index].gain_gravy(caught)
    rest -= caught
  }

  @puddles.add(cell_at(place), rest)
  @poured += milligrams
}

pub fn Batch.spread_puddles(edit self) { @puddles.spread() }

// Moves all the gravy that's in one cell to another.
pub fn Batch.push_puddle(edit self, from: Cell, to: Cell) {
  claim identical(self, Batch { ..old self, puddles: @puddles })

  pushed = @puddles.cells[from]
  @puddles.draw_off(from, pushed)
  @puddles.add(to, pushed)
}

// Lets each piece that's in a puddle soak it up for one tick, by a quarter of its weight in a
// second.
pub fn Batch.soak(edit self, tick: Size) {
  claim @poured == old @poured and @boiled_off == old @boiled_off
  claim @is_only_wetted_from(old self)

  // Rule 9: only a piece on the steel with its center in a puddle gains any, and not beyond 50%.
  claim every index, piece in old @pieces { may_soak(piece, @pieces[index], old @puddles) }

  if @puddles.weight == 0 { return }
  for index in 0..@pieces.size {
    // Soaking only takes gravy away, so any puddle that a piece finds was there at the start.
    invariant every cell: Cell { @puddles.cells[cell] <= (old @puddles).cells[cell] }

    piece = @pieces[index]
    if piece.body.support is not :steel { continue }

    // It leaves most of what's under it, or it would dry a spot for itself in a deep puddle.
    cell = cell_at(piece.body.at)
    thirst = min(trickle(piece.weight * 250, tick), piece.room_for_gravy())
    soaked = min(thirst, @puddles.cells[cell].ceil_div(4))
    @puddles.draw_off(cell, soaked)
    @pieces[index].gain_gravy(soaked)
  }
}

spec fn may_soak(before: Piece, after: Piece, puddles: Puddles) -> Bool {
  after.gravy == before.gravy
    or (before.body.support is :steel
      and puddles.cover(before.body.at)
      and before.gravy < after.gravy <= before.weight / 2)
}

// How fast two pieces that touch even out, in thousandths of the wetter one's surplus a second.
const seeping = 1000

// Lets gravy pass for one tick between two pieces that touch, if the first is the wetter.
pub fn Batch.seep(edit self, from: Size, to: Size, tick: Size) {
  require from < @pieces.size and to < @pieces.size
  claim @poured == old @poured and @boiled_off == old @boiled_off
  claim @is_only_wetted_from(old self)

  // Rule 9: the piece that gives doesn't end up the drier.
  claim @pieces[from].gravy == (old @pieces)[from].gravy
    or (@pieces[from].gravy < (old @pieces)[from].gravy
      and @pieces[from].gravy * @pieces[to].weight >= @pieces[to].gravy * @pieces[from].weight)

  if @pieces[from].body.is_flying() or @pieces[to].body.is_flying() { return }
  passed = trickle(@pieces[from].surplus_over(@pieces[to]) * seeping, tick)
  @pieces[from].lose_gravy(passed)
  @pieces[to].gain_gravy(passed)
}

// Boils the gravy for one tick. Nothing else adds to what has boiled off.
pub fn Batch.boil(edit self, flame: Flame, tick: Size) {
  claim @poured == old @poured and @boiled_off >= old @boiled_off
  claim @is_only_wetted_from(old self)

  // Rule 9: nothing boils off without heat, or from a piece that isn't on the steel.
  claim flame != :off or @boiled_off == old @boiled_off
  claim every index, piece in old @pieces {
    @pieces[index].gravy == piece.gravy
      or (piece.body.support is :steel and heat_at(piece.body.at, flame) > 0)
  }

  in_puddles = @puddles.weight
  @puddles.boil(flame, tick)
  @boiled_off += in_puddles - @puddles.weight
  for index in 0..@pieces.size {
    held = @pieces[index].gravy
    if held == 0 { continue }
    @pieces[index].simmer(heat_at(@pieces[index].body.at, flame), tick)
    @boiled_off += held - @pieces[index].gravy
  }
}

// Lifts the food off. The puddles stay, and the tally starts again from them.
pub fn Batch.clear_food(edit self) {
  (@pieces, @weight, @poured, @boiled_off) = ([], 0, @puddles.weight, 0)
  (@tasted, @tasted_gravy) = (0, 0)
}
