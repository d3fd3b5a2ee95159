// Builds small levels from drawings, which go in the top left corner of solid rock.
import ./cave { Cave }
import ./creatures { Creature, Species }
import ./grid { Cell, Direction }
import ./pouch { Pouch }
import ./power { Charge }
import ./wiring { Ends, Fitting, Wiring }
import ./world { World }

pub fn at(column: Int, row: Int) -> Cell { grid.cell_at(column, row) else panic("off the level") }

// The cells of the drawing that have this mark, row by row.
pub fn marked(drawing: Str, mark: Char) -> List<Cell> {
  var cells = List<Cell>()
  for row, line in drawing.lines() {
    for column, char in line.char_list() {
      if char == mark { cells.push(at(column, row)) }
    }
  }

  cells
}

// A # is rock and a > is the shaft. Every other mark stands in water.
pub fn cave_of(drawing: Str) -> Cave {
  var drawn = Cave.solid()
  for row, line in drawing.lines() {
    for column, char in line.char_list() {
      drawn.tiles[at(column, row)] = match char {
        '#' => :rock
        '>' => :shaft
        else => :water
      }
    }
  }

  drawn
}

pub fn swimmable_from(cave: Cave, start: Cell) -> Set<Cell> {
  var reached = Set.of([start]), waiting: List<Cell> = [start]
  while waiting.pop() is some(cell) {
    for direction in Direction.all {
      if cave.open_step(cell, direction) is some(next) and not reached.has(next) {
        reached.add(next)
        waiting.push(next)
      }
    }
  }

  reached
}

table fitting_for(mark: Char) -> Fitting? {
  '-'               => :wire
  '*'               => :bare_wire
  'o' or 'A' or 'Z' => :bulb
  'x'               => :cut
  '0'               => :blown_bulb
  else              => none
}

pub fn wiring_of(drawing: Str) -> Wiring {
  var drawn = Wiring.empty()
  for row, line in drawing.lines() {
    for column, char in line.char_list() { drawn.fittings[at(column, row)] = fitting_for(char) }
  }

  drawn
}

const species_marks: [(Char, Species); 4] = [
  ('f', :minnow),
  ('p', :pike),
  ('C', :catfish),
  ('c', :conger),
]

// An A is the bulb at the way in, and a Z the one by the way out. An end that isn't drawn is far
// off in the rock, where every pulse misses it.
fn ends_of(drawing: Str) -> Ends {
  Ends {
    way_in: marked(drawing, 'A').first() else grid.cell_count - 2,
    way_out: marked(drawing, 'Z').first() else grid.cell_count - 1,
  }
}

// This is more than an expedition starts with, so that a test can mend without fetching spares.
pub const two_of_each = Pouch { clips: 2, bulbs: 2 }

// She starts at the @, with `two_of_each`. A & is a clip and a ! is a spare bulb. Letters are
// creatures.
pub fn world_of(drawing: Str, charge: Charge = 100) -> World {
  start = marked(drawing, '@')[0]
  var level = World.new(cave_of(drawing), wiring_of(drawing), ends_of(drawing), start, charge)
  level.eel.pouch = two_of_each
  for cell in marked(drawing, '&') { level.spares[cell] = :clip }
  for cell in marked(drawing, '!') { level.spares[cell] = :bulb }
  for (mark, species) in species_marks {
    for cell in marked(drawing, mark) { level.wildlife.creatures.push(Creature { species, cell }) }
  }

  level
}
