// What reaches a creature. It learns of the eel, or of anything else, only by light.
import ./cave { Cave }
import ./grid { Cell, Direction, column_of, row_of }
import ./light { Brightness, Light }

const sight_range = 7

// A free cell that's next to the creature.
pub data Way { direction: Direction, cell: Cell, light: Brightness }

pub data Sighting { cell: Cell, light: Brightness }

pub data Senses { light: Brightness, ways: List<Way>, eel: Sighting?, nearest_fish: Sighting? }

// Where everyone really is.
pub data Bodies { eel: Cell, fish: List<Cell> = [], hunters: List<Cell> = [] }

pub fn sense(at: Cell, cave: Cave, light: Light, bodies: Bodies) -> Senses {
  claim (result.eel is not none) == can_see(at, bodies.eel, cave, light)
  claim if result.nearest_fish is some(fish) {
    bodies.fish.has(fish.cell) and can_see(at, fish.cell, cave, light)
  }

  claim if not light.is_lit(at) { result.eel is none and result.nearest_fish is none }
  claim every way in result.ways {
    grid.distance(at, way.cell) == 1
      and cave.is_open(way.cell)
      and way.light == light.at(way.cell)
      and way.cell != bodies.eel
      and not bodies.fish.has(way.cell)
      and not bodies.hunters.has(way.cell)
  }

  ways = Direction.all.filter_map(direction => {
    cell = try cave.open_step(at, direction)
    if cell == bodies.eel or bodies.fish.has(cell) or bodies.hunters.has(cell) { return none }
    Way { direction, cell, light: light.at(cell) }
  })

  eel = nearest_seen(at, [bodies.eel], cave, light)
  Senses {
    light: light.at(at),
    ways,
    eel,
    nearest_fish: nearest_seen(at, bodies.fish, cave, light),
  }
}

// A creature in the dark senses just the same wherever she is, unless she's touching it.
pub proof fn the_dark_hides_her(
  at: Cell,
  cave: Cave,
  light: Light,
  bodies: Bodies,
  elsewhere: Cell,
) {
  require not light.is_lit(at)
  require grid.distance(at, bodies.eel) > 1 and grid.distance(at, elsewhere) > 1

  claim sense(at, cave, light, bodies)
    == sense(at, cave, light, Bodies { ..bodies, eel: elsewhere })
}

fn nearest_seen(at: Cell, targets: [Cell], cave: Cave, light: Light) -> Sighting? {
  seen = targets.filter(target => can_see(at, target, cave, light))
  cell = try seen.min_by(target => grid.distance(at, target))
  Sighting { cell, light: light.at(cell) }
}

// A creature sees only along a short, straight line of water that's lit all the way.
fn can_see(at: Cell, target: Cell, cave: Cave, light: Light) -> Bool {
  light.is_lit(at)
    and light.is_lit(target)
    and grid.distance(at, target) <= sight_range
    and cells_between(at, target).all(cell => cave.is_open(cell) and light.is_lit(cell))
}

fn cells_between(from: Cell, to: Cell) -> List<Cell> {
  across = column_of(to) - column_of(from)
  down = row_of(to) - row_of(from)
  length = max(across.abs(), down.abs())
  var cells = List<Cell>()
  for done in 1..length {
    cell = grid.offset(from, rounded(across * done, length), rounded(down * done, length))
    cells.push(cell else panic("a line between two cells stays on the level"))
  }

  cells
}

fn rounded(dividend: Int, divisor: Int) -> Int { (2 * dividend + divisor).floor_div(2 * divisor) }
