// The gravy that lies on the steel. It's kept in square cells, and there are none beyond the rim,
// so it has nowhere else to go.
import ./griddle { Flame, half_depth, half_width, heat_at }
import ./plane { Vec, vec }
import ./trickle { trickle }

pub const cell_size = 10.0
pub const columns = 58
pub const rows = 40

expect vec(F64(columns), F64(rows)) * cell_size == vec(half_width, half_depth) * 2.0

// Gravy runs onto bare steel only from a cell that has more milligrams than this, which is a depth
// of 2.5 mm.
const brimful = 250

// The micrograms that a cell loses in a second, for each unit of heat under it.
const boiling = 140

// The cells are numbered in rows, from the far left corner.
pub type Cell = Int where 0 <= it < columns * rows

// `cells` has the milligrams in each.
pub type Puddles { pub readonly cells: List<Size>, pub readonly weight: Size = 0 }
  claim @cells.size == columns * rows
  claim @cells.sum() == @weight

pub fn Puddles.new() -> Puddles { Puddles { cells: List.filled(columns * rows, 0) } }

// A place that's beyond the rim has the nearest cell.
pub fn cell_at(place: Vec) -> Cell {
  at = ((place + vec(half_width, half_depth)) / cell_size).map(F64.floor)
  at.y.to_int_clamped(0, rows - 1) * columns + at.x.to_int_clamped(0, columns - 1)
}

pub fn middle_of(cell: Cell) -> Vec {
  (vec(F64(cell % columns), F64(cell / columns)) + 0.5) * cell_size - vec(half_width, half_depth)
}

pub fn Puddles.cover(self, place: Vec) -> Bool { @cells[cell_at(place)] > 0 }

pub fn Puddles.add(edit self, cell: Cell, milligrams: Size) {
  @cells[cell] += milligrams
  @weight += milligrams
}

pub fn Puddles.draw_off(edit self, cell: Cell, milligrams: Size) {
  require milligrams <= @cells[cell]

  @cells[cell] -= milligrams
  @weight -= milligrams
}

// Boils the gravy for one tick.
pub fn Puddles.boil(edit self, flame: Flame, tick: Size) {
  claim @weight <= old @weight and (flame != :off or @weight == old @weight)
  claim every cell: Cell {
    heat_at(middle_of(cell), flame) > 0 or @cells[cell] == (old @cells)[cell]
  }

  if @weight == 0 { return }
  for cell in 0..columns * rows {
    if @cells[cell] == 0 { continue }
    @draw_off(cell, min(trickle(heat_at(middle_of(cell), flame) * boiling, tick), @cells[cell]))
  }
}

// Lets the gravy find its level for one tick.
pub fn Puddles.spread(edit self) {
  claim @weight == old @weight

  if @weight == 0 { return }
  for row in 0..rows {
    for column in 0..columns {
      cell = row * columns + column
      if column + 1 < columns { @level(cell, cell + 1) }
      if row + 1 < rows { @level(cell, cell + columns) }
    }
  }
}

fn Puddles.level(edit self, a: Cell, b: Cell) {
  claim @weight == old @weight

  if min(@cells[a], @cells[b]) == 0 and max(@cells[a], @cells[b]) <= brimful { return }
  flow = (@cells[a] - @cells[b]) / 8
  @cells[a] -= flow
  @cells[b] += flow
}
