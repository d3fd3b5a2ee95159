import ./grid { cell_count }
import ./sketch { swimmable_from }
import ./wiring { Fitting }

fn cells_with(level: World, fitting: Fitting) -> List<Cell> {
  var cells = List<Cell>()
  for cell in 0..cell_count {
    if level.wiring.fittings[cell] == fitting { cells.push(cell) }
  }

  cells
}

// digging.tests looks at the bare cave. This is the level as she gets it, from where she arrives.
test "she can swim to all the water of a level, and to its one exit" (seed: u32, depth: Level) {
  level = generate(seed, depth, 0)
  reached = swimmable_from(level.cave, level.eel.cell)
  expect level.cave.is_open(level.eel.cell)
  expect reached.size == level.cave.tiles.count(tile => tile.is_open)

  exits = level.cave.tiles.filter(tile => tile.is_exit())
  expect exits == [if depth is :bottom_gallery { :home } else { :shaft }]
}

test "each level has two clips and two spare bulbs, in plain water" (seed: u32, depth: Level) {
  level = generate(seed, depth, 100)
  expect level.spares.size == 4 and level.spares.count((_, spare) => spare is :clip) == 2
  for cell, _ in level.spares {
    expect level.cave.tiles[cell] is :water and level.wiring.fittings[cell] is none
  }
}

test "every fitting hangs in plain water" (seed: u32, depth: Level) {
  level = generate(seed, depth, 100)
  for cell, fitting in level.wiring.fittings {
    expect fitting is none or level.cave.tiles[cell] is :water
  }
}

test "each break cuts off some bulbs, and one pulse can light the mended string" (
  seed: u32,
  depth: Level,
) {
  var level = generate(seed, depth, 100)
  start = level.eel.cell
  bulbs = cells_with(level, :bulb)
  breaks = cells_with(level, :cut) + cells_with(level, :blown_bulb)
  expect breaks.size == depth.breaks and level.wiring.connected_bulbs(start).size >= 3

  for cell in breaks { level.wiring.fittings[cell] = :wire }
  expect level.wiring.connected_bulbs(start).sorted() == bulbs
  expect bulbs.size + breaks.size <= power.full_pulse

  for cell in breaks {
    level.wiring.fittings[cell] = :cut
    expect level.wiring.connected_bulbs(start).size < bulbs.size
    level.wiring.fittings[cell] = :wire
  }
}

test "creatures start apart, in open water, with no hunter near her" (seed: u32, depth: Level) {
  level = generate(seed, depth, 100)
  creatures = level.wildlife.creatures
  expect creatures.size == depth.fish + depth.pike + depth.catfish + depth.congers
  expect Set.of(creatures.map(creature => creature.cell)).size == creatures.size
  for creature in creatures {
    expect level.cave.is_open(creature.cell)
    distance = grid.distance(creature.cell, level.eel.cell)
    expect distance >= if creature.species.is_hunter() { 15 } else { 3 }
  }
}

test "the seed and the depth decide the level" {
  expect generate(5, :sump, 100).cave == generate(5, :sump, 0).cave
  expect generate(5, :sump, 100).cave != generate(6, :sump, 100).cave
  expect generate(5, :sump, 100).cave != generate(5, :old_stopes, 100).cave
}

test "the bulb by the way out can't be lit from the start until something is mended" (
  seed: u32,
  depth: Level,
) {
  level = generate(seed, depth, 100)
  exit = level.cave.tiles.find_where(tile => tile.is_exit()) else panic("there's no way out")
  nearest =
    cells_with(level, :bulb).min_by(cell => grid.distance(cell, Cell(exit))) else panic("no bulbs")
  expect not level.wiring.connected_bulbs(level.eel.cell).has(nearest)
}

test "the ends are the bulb that she arrives on, and the one by the way out" (
  seed: u32,
  depth: Level,
) {
  level = generate(seed, depth, 100)
  bulbs = cells_with(level, :bulb)
  exit = level.cave.tiles.find_where(tile => tile.is_exit()) else panic("there's no way out")
  expect level.ends.way_in == level.eel.cell and bulbs.has(level.ends.way_in)
  expect bulbs.filter(cell => grid.distance(cell, Cell(exit)) <= 2) == [level.ends.way_out]
}
