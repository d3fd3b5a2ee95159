// The squares that a level is laid out on. A whole level fits on a terminal of 80 by 24.

pub const columns = 78
pub const rows = 19
pub const cell_count = columns * rows

// Cells are numbered row by row, from the top left.
pub type Cell = Int where 0 <= it < cell_count

pub table Direction | across: Int | down: Int {
  north             | 0           | -1
  east              | 1           | 0
  south             | 0           | 1
  west              | -1          | 0
}

pub fn column_of(cell: Cell) -> Int { cell % columns }

pub fn row_of(cell: Cell) -> Int { cell / columns }

pub fn cell_at(column: Int, row: Int) -> Cell? {
  if 0 <= column < columns and 0 <= row < rows { row * columns + column } else { none }
}

// Returns none past the edge of the level.
pub fn offset(cell: Cell, across: Int, down: Int) -> Cell? {
  cell_at(column_of(cell) + across, row_of(cell) + down)
}

pub fn step(cell: Cell, direction: Direction) -> Cell? {
  offset(cell, direction.across, direction.down)
}

// The number of steps from one cell to the other, if nothing is in the way.
pub fn distance(from: Cell, to: Cell) -> Int {
  (column_of(from) - column_of(to)).abs() + (row_of(from) - row_of(to)).abs()
}

// The number of steps from one cell to the other, if a step may be diagonal.
pub spec fn span(from: Cell, to: Cell) -> Int {
  max((column_of(to) - column_of(from)).abs(), (row_of(to) - row_of(from)).abs())
}

test "a step never wraps around to another row" (cell: Cell, direction: Direction) {
  if step(cell, direction) is some(next) { expect distance(cell, next) == 1 }
  expect step(columns - 1, :east) is none and step(columns, :west) is none
}
