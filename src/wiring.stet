// The old strings of bulbs. Fittings hang in open water, and any two that are side by side
// touch.
import ./grid { Cell, Direction, cell_count }

// The bulbs are in series, so one that's blown breaks the string just as a cut does.
pub table Fitting | conducts: Bool {
  wire            | true
  bare_wire       | true
  bulb            | true
  cut             | false
  blown_bulb      | false
}

pub data Wiring { fittings: [Fitting?; cell_count] }

// The cells of a level's two end bulbs: the one that she arrives on, and the one by the way out.
pub data Ends { way_in: Cell, way_out: Cell }

pub fn Ends.has(self, cell: Cell) -> Bool { cell == @way_in or cell == @way_out }

pub fn Wiring.empty() -> Wiring { Wiring { fittings: [none; cell_count] } }

pub fn Wiring.conducts(self, cell: Cell) -> Bool {
  @fittings[cell] is some(fitting) and fitting.conducts
}

// The sides of a cell that have a fitting, as one bit for each Direction.
pub type Arms = Int where 0 <= it < 16

pub fn Wiring.arms(self, cell: Cell) -> Arms {
  var arms: Arms = 0
  for direction in Direction.all {
    if grid.step(cell, direction) is some(next) and @fittings[next] is not none {
      arms += 1 << Int(direction)
    }
  }

  arms
}

// Whether current can step straight from one cell to the other.
spec fn Wiring.carries(self, from: Cell, to: Cell) -> Bool {
  grid.distance(from, to) == 1 and @fittings[to] is some(:wire | :bare_wire | :bulb)
}

// Each cell after the first is fed by an earlier one, so all of them are connected to the first.
spec fn Wiring.is_unbroken(self, cells: [Cell]) -> Bool {
  every later in 1..cells.size {
    any earlier in 0..later { @carries(cells[earlier], cells[later]) }
  }
}

// Current can go nowhere else from this cell.
spec fn Wiring.stays_within(self, from: Cell, cells: [Cell]) -> Bool {
  every to: Cell {
    if @carries(from, to) { cells.has(to) }
  }
}

// Every cell that current reaches from this one, nearest first.
fn Wiring.circuit(self, start: Cell) -> List<Cell> {
  claim result.size > 0 and result[0] == start
  claim @is_unbroken(result) and result.all_distinct(cell => cell)
  claim every cell in result { @stays_within(cell, result) }

  var cells: List<Cell> = [start], done = 0
  while done < cells.size {
    for direction in Direction.all {
      if grid.step(cells[done], direction) is some(next) and @conducts(next) {
        _ = cells.push_unique(next)
      }
    }

    done += 1
  }

  cells
}

// The bulbs that are still connected to this cell, nearest first.
pub fn Wiring.connected_bulbs(self, start: Cell) -> List<Cell> {
  claim every cell: Cell {
    result.has(cell) == (@fittings[cell] is some(:bulb) and @circuit(start).has(cell))
  }

  // A pulse is shared by the size of this list, so each bulb is in it just once.
  claim result.all_distinct(cell => cell)

  @circuit(start).filter(cell => @fittings[cell] is some(:bulb))
}
