// Which pieces lie on which. Only those at the bottom touch the steel, and a tall heap slumps.
import ../rules/batch { Batch, Cut, renumbered }
import ../rules/griddle { half_depth, half_width }
import ../rules/piece { Piece }
import ../rules/plane { Vec, ease, vec }

// The griddle is divided into square cells, which are small enough that a crumb covers a few.
const cell_size = 4.0
const columns = (2.0 * half_width / cell_size).to_int_clamped()
const rows = (2.0 * half_depth / cell_size).to_int_clamped()

// A loose piece slides if there are more layers than this under it, and a small one slides fastest.
const steady_layers = 1.0

// What lies in one cell. `top` is the index of the highest piece, if there are any layers.
data Stack { layers: Int = 0, top: Size = 0 }

pub data Contact { upper: Size, lower: Size }

// `order` has the index of every piece, from the lowest to the highest. `contacts` pairs each piece
// with all those that it lies directly on.
pub type Pile {
  pub readonly order: List<Size> = [],
  pub readonly contacts: List<Contact> = [],
  cells: List<Stack>,
}

pub fn Pile.new() -> Pile { Pile { cells: List.filled(columns * rows, Stack {}) } }

// Whether each of this many pieces is in the pile just once.
pub spec fn Pile.has_each_of(self, count: Int) -> Bool {
  @order.size == count and every index: Size {
    if index < count { @order.has(index) }
  }
}

pub fn Pile.put_on_top(edit self, index: Size) { @order.push(index) }

// The two parts of a piece lie in the same layer.
pub fn Pile.divide(edit self, cut: Cut) {
  claim if (old self).has_each_of(cut.second) { @has_each_of(cut.second + 1) }

  place = @order.find(cut.first) else panic("a piece is missing from the pile")
  @order.insert(place + 1, cut.second)
}

// Forgets a piece that was tasted. What lies on what is found again when the pile next settles.
pub fn Pile.remove(edit self, tasted: Size) {
  claim if (old self).has_each_of(old @order.size) { @has_each_of(old @order.size - 1) }

  place = @order.find(tasted) else panic("a piece is missing from the pile")
  _ = @order.remove(place)
  prove every index: Size {
    if index != tasted and (old @order).has(index) { @order.has(index) }
  }

  // Each index that's left was either itself or the next one up.
  spec rest = @order
  @order = @order.map(index => renumbered(index, tasted))
  prove every index in 0..rest.size {
    if rest.has(if index < tasted { index } else { index + 1 }) { @order.has(index) }
  }

  @contacts.clear()
}

// Lays the pieces down again from the bottom up, to find what each one rests on.
pub fn Pile.settle(edit self, edit batch: Batch) {
  claim has_stayed_put(old batch, batch)
  claim is_permutation(@order, old @order)

  // The sort is stable, so a piece that has been in the air comes down on top of the rest.
  @order.sort_by(index => batch.pieces[index].body.height())
  @contacts.clear()
  for edit cell in @cells { cell.layers = 0 }

  for index in copy @order {
    if not batch.pieces[index].body.is_flying() { @lay(edit batch, index) }
  }
}

// Whether nothing has changed but speeds, and which pieces are on the steel or on the heap.
pub spec fn has_stayed_put(before: Batch, after: Batch) -> Bool {
  after.weight == before.weight
    and after.pieces.size == before.pieces.size
    and every index, piece in before.pieces {
      after.pieces[index].is_only_moved_from(piece)
        and after.pieces[index].body.is_placed_like(piece.body)
    }
}

fn Pile.lay(edit self, edit batch: Batch, index: Size) {
  require index < batch.pieces.size
  proved require not batch.pieces[index].body.is_flying()
  claim has_stayed_put(old batch, batch) and @order == old @order

  places = footprint(batch.pieces[index])
  if places.is_empty() {
    @lay_sliver(edit batch, index)
    return
  }

  var body = batch.pieces[index].body
  var covered = 0, layers = 0, downhill = Vec.zero(), beneath = List<Size>()
  for place in places {
    edit cell = @cells[place]
    if cell.layers > 0 {
      covered += 1
      layers += cell.layers
      downhill += body.at - batch.pieces[cell.top].body.at
      if not beneath.has(cell.top) { beneath.push(cell.top) }
    }

    (cell.layers, cell.top) = (cell.layers + 1, index)
  }

  for lower in beneath { @contacts.push(Contact { upper: index, lower }) }
  if body.loose_ticks > 0 {
    excess = (F64(layers) / F64(places.size) - steady_layers).clamp(0.0, 3.0)
    body.velocity += downhill.normalize_or_zero()
      * (excess * 11.0 * ease(70, 15, batch.pieces[index].figure.reach))
    batch.move(index, body)
  }

  batch.set_down(index, covered * 2 > places.size)
}

// No cell can say what's under a sliver that falls between them, so it goes by its own center.
fn Pile.lay_sliver(edit self, edit batch: Batch, index: Size) {
  require index < batch.pieces.size
  proved require not batch.pieces[index].body.is_flying()

  center = batch.pieces[index].body.at
  layer = @order.find(index) else panic("a piece is missing from the pile")
  lower = @order[..layer].last_where(other => lies_at(batch.pieces[other], center))
  if lower is some(other) { @contacts.push(Contact { upper: index, lower: other }) }
  batch.set_down(index, lower is not none)
}

// The highest of the pieces that lie over a place.
pub fn Pile.top_at(self, pieces: [Piece], place: Vec) -> Size? {
  @order.last_where(index => lies_at(pieces[index], place))
}

fn lies_at(piece: Piece, place: Vec) -> Bool {
  if piece.body.is_flying() or (place - piece.body.at).length() > piece.figure.reach {
    return false
  }

  (left, right) = span_at(piece.corners(), place.y)
  left <= place.x <= right
}

// The cells whose middles a piece covers.
fn footprint(piece: Piece) -> List<Int> {
  corners = piece.corners().map(in_cells)
  (middle, reach) = (in_cells(piece.body.at), piece.figure.reach / cell_size)
  var places = List<Int>()
  for row in first_from(middle.y - reach, rows)..first_from(middle.y + reach, rows) {
    (left, right) = span_at(corners, F64(row))
    for column in first_from(left, columns)..first_from(right, columns) {
      places.push(row * columns + column)
    }
  }

  places
}

// The middles of the cells are at whole numbers.
fn in_cells(at: Vec) -> Vec { (at + vec(half_width, half_depth)) / cell_size - 0.5 }

fn first_from(position: F64, limit: Size) -> Int { position.ceil().to_int_clamped(0, limit) }

// The least and greatest x of a convex shape at this y. If it misses, the least is the greater.
fn span_at(corners: [Vec], y: F64) -> (F64, F64) {
  var left = F64.infinity(), right = -F64.infinity()
  for k, from in corners {
    to = corners[(k + 1) % corners.size]
    if (from.y <= y) == (to.y <= y) { continue }
    x = from.x + (to.x - from.x) * (y - from.y) / (to.y - from.y)
    (left, right) = (min(left, x), max(right, x))
  }

  (left, right)
}
