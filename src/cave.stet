// The fabric of one level of the mine.
import ./grid { Cell, Direction, cell_count }

pub table Tile | is_open: Bool {
  rock         | false
  timber       | false
  water        | true
  home         | true
  shaft        | true
}

pub fn Tile.is_exit(self) -> Bool { self is :shaft | :home }

pub data Cave { tiles: [Tile; cell_count] }

pub fn Cave.solid() -> Cave { Cave { tiles: [Tile.rock; cell_count] } }

pub fn Cave.is_open(self, cell: Cell) -> Bool { @tiles[cell].is_open }

// The next cell in this direction, if it can be swum into.
pub fn Cave.open_step(self, cell: Cell, direction: Direction) -> Cell? {
  next = try grid.step(cell, direction)
  if @is_open(next) { next } else { none }
}
