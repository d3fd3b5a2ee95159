// What reaches a creature. It learns of the eel, or of anything else, only by light.
import ./cave { Cave }
import ./grid { Cell, Direction, column_of, row_of, span }
import ./light { Brightness, Light }

const sight_range = 7

// A free cell that's next to the creature.
pub data Way { direction: Direction, cell: Cell, light: Brightness }

pub data Sighting { cell: Cell, light: Brightness }

pub data Senses { light: Brightness, ways: List<Way>, eel: Sighting?, fish: List<Sighting> }

// Where everyone really is.
pub data Bodies { eel: Cell, fish: List<Cell> = [], hunters: List<Cell> = [] }

// The claims define a line of sight by geometry, so that they don't lean on `can_see`. For the
// same reason they say 7, and not `sight_range`.

// Whether the straight line between two centers passes within half a cell of this one's center.
spec fn is_on_line(cell: Cell, from: Cell, to: Cell) -> Bool {
  skew = (column_of(cell) - column_of(from)) * (row_of(to) - row_of(from))
    - (row_of(cell) - row_of(from)) * (column_of(to) - column_of(from))
  span(from, cell) + span(cell, to) == span(from, to) and 2 * skew.abs() <= span(from, to)
}

// Both ends are lit, and so is the water at each step of the line between them.
pub spec fn is_in_sight(from: Cell, to: Cell, cave: Cave, light: Light) -> Bool {
  light.is_lit(from)
    and light.is_lit(to)
    and grid.distance(from, to) <= 7
    and every steps in 1..span(from, to) {
      any cell: Cell {
        span(from, cell) == steps
          and is_on_line(cell, from, to)
          and cave.is_open(cell)
          and light.is_lit(cell)
      }
    }
}

// Neither in sight nor touching.
pub spec fn is_hidden(from: Cell, eel: Cell, cave: Cave, light: Light) -> Bool {
  not is_in_sight(from, eel, cave, light) and grid.distance(from, eel) > 1
}

spec fn is_free(cell: Cell, cave: Cave, bodies: Bodies) -> Bool {
  cave.is_open(cell)
    and cell != bodies.eel
    and not bodies.fish.has(cell)
    and not bodies.hunters.has(cell)
}

pub fn sense(at: Cell, cave: Cave, light: Light, bodies: Bodies) -> Senses {
  claim (result.eel is not none) == can_see(at, bodies.eel, cave, light)
  claim every fish in result.fish {
    bodies.fish.has(fish.cell) and can_see(at, fish.cell, cave, light)
  }

  claim every cell in bodies.fish {
    if can_see(at, cell, cave, light) { result.fish.has(Sighting { cell, light: light.at(cell) }) }
  }

  // It sees only what's in sight, and so nothing at all if it's unlit itself.
  claim if result.eel is some(eel) {
    eel.cell == bodies.eel and is_in_sight(at, eel.cell, cave, light)
  }

  claim every fish in result.fish { is_in_sight(at, fish.cell, cave, light) }

  // It feels the light in its own cell, and in each free one next to it.
  claim result.light == light.at(at)
  claim every direction: Direction {
    if grid.step(at, direction) is some(next) and is_free(next, cave, bodies) {
      result.ways.has(Way { direction, cell: next, light: light.at(next) })
    }
  }

  claim every way in result.ways {
    grid.distance(at, way.cell) == 1
      and is_free(way.cell, cave, bodies)
      and way.light == light.at(way.cell)
  }

  ways = Direction.all.filter_map(direction => {
    cell = try cave.open_step(at, direction)
    if cell == bodies.eel or bodies.fish.has(cell) or bodies.hunters.has(cell) { return none }
    Way { direction, cell, light: light.at(cell) }
  })

  fish = bodies.fish.filter_map(cell => sight(at, cell, cave, light))
  Senses { light: light.at(at), ways, eel: sight(at, bodies.eel, cave, light), fish }
}

// A creature senses just the same wherever she's hidden, even if it's in the light itself.
pub proof fn the_dark_hides_her(
  at: Cell,
  cave: Cave,
  light: Light,
  bodies: Bodies,
  elsewhere: Cell,
) {
  require is_hidden(at, bodies.eel, cave, light) and is_hidden(at, elsewhere, cave, light)

  claim sense(at, cave, light, bodies)
    == sense(at, cave, light, Bodies { ..bodies, eel: elsewhere })
}

// A ring of dark water around her hides her from everything outside it, however bright it is there.
pub proof fn a_dark_ring_hides_her(at: Cell, cave: Cave, light: Light, eel: Cell, radius: Size) {
  require cave.is_open(at) and 2 <= radius <= span(at, eel)
  require every cell: Cell {
    if span(cell, eel) == radius and cave.is_open(cell) { not light.is_lit(cell) }
  }

  claim is_hidden(at, eel, cave, light)

  prove every cell: Cell {
    if span(at, cell) == span(at, eel) - radius and is_on_line(cell, at, eel) {
      span(cell, eel) == radius
    }
  }
}

fn sight(at: Cell, cell: Cell, cave: Cave, light: Light) -> Sighting? {
  if can_see(at, cell, cave, light) { Sighting { cell, light: light.at(cell) } } else { none }
}

// A creature sees only along a short, straight line of water that's lit all the way.
fn can_see(at: Cell, target: Cell, cave: Cave, light: Light) -> Bool {
  claim if result { is_in_sight(at, target, cave, light) }

  // Nothing but darkness, rock or distance hides her.
  claim if light.is_lit(at)
      and light.is_lit(target)
      and grid.distance(at, target) <= 7
      and every cell: Cell {
        if is_on_line(cell, at, target) { cave.is_open(cell) and light.is_lit(cell) }
      } {
    result
  }

  spec line = cells_between(at, target)
  prove every steps in 1..span(at, target) {
    span(at, line[steps - 1]) == steps and is_on_line(line[steps - 1], at, target)
  }

  light.is_lit(at)
    and light.is_lit(target)
    and grid.distance(at, target) <= sight_range
    and cells_between(at, target).all(cell => cave.is_open(cell) and light.is_lit(cell))
}

fn cells_between(from: Cell, to: Cell) -> List<Cell> {
  claim result.size == max(span(from, to) - 1, 0)
  claim every index, cell in result { span(from, cell) == index + 1 and is_on_line(cell, from, to) }

  length = max((column_of(to) - column_of(from)).abs(), (row_of(to) - row_of(from)).abs())
  var cells = List<Cell>()
  for done in 1..length { cells.push(cell_along(from, to, done, length)) }
  cells
}

fn cell_along(from: Cell, to: Cell, done: Int, length: Int) -> Cell {
  proved require 0 < done < length and length == span(from, to)
  claim span(from, result) == done and is_on_line(result, from, to)

  across = share_of(column_of(to) - column_of(from), done, length)
  down = share_of(row_of(to) - row_of(from), done, length)
  cell = grid.offset(from, across, down) else panic("a line between two cells stays on the level")

  // The line is exact along its longer side, and within half a cell along the other.
  spec wide = column_of(to) - column_of(from)
  spec tall = row_of(to) - row_of(from)
  prove 2 * (across * tall - down * wide).abs() <= length

  cell
}

// This much of the whole, rounded to the nearest.
fn share_of(whole: Int, done: Int, length: Int) -> Int {
  proved require 0 < done < length and whole.abs() <= length
  claim 2 * (result * length - whole * done).abs() <= length
  claim min(whole, 0) <= result <= max(whole, 0)
  claim result.abs() <= done and (whole - result).abs() <= length - done
  claim if whole.abs() == length { result == done * whole.sign() }

  (2 * whole * done + length).floor_div(2 * length)
}
