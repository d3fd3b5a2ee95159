import ./grid { cell_count }
import ./pouch { Pouch }
import ./sketch { swimmable_from }
import ./wiring { Fitting }

fn cells_with(level: World, fitting: Fitting) -> List<Cell> {
  var cells = List<Cell>()
  for cell in 0..cell_count {
    if level.wiring.fittings[cell] == fitting { cells.push(cell) }
  }

  cells
}

// digging.tests looks at the bare cave. This is the level as she gets it, from where she arrives.
test "she can swim to all the water of a level, and to its one exit" (seed: u32, depth: Level) {
  level = generate(seed, depth, 0)
  reached = swimmable_from(level.cave, level.eel.cell)
  expect level.cave.is_open(level.eel.cell)
  expect reached.size == level.cave.tiles.count(tile => tile.is_open)

  exits = level.cave.tiles.filter(tile => tile.is_exit())
  expect exits == [if depth is :bottom_gallery { :home } else { :shaft }]
}

fn spares_in(level: World) -> Pouch {
  Pouch {
    clips: level.spares.count((_, spare) => spare is :clip),
    bulbs: level.spares.count((_, spare) => spare is :bulb),
  }
}

// Tries every choice of breaks to mend, and returns the smallest that connects the ends.
fn fewest_repairs(level: World) -> List<Cell> {
  var choices: List<List<Cell>> = [[]]
  for cell in cells_with(level, :cut) + cells_with(level, :blown_bulb) {
    choices.append(choices.map(chosen => chosen + [cell]))
  }

  connecting = choices.filter(chosen => {
    var mended = copy level.wiring
    for cell in chosen { mended.fittings[cell] = :wire }
    mended.connected_bulbs(level.eel.cell).has(level.ends.way_out)
  })

  connecting.min_by(chosen => chosen.size) else panic("no repairs connect the ends")
}

test "each level has two of each spare in plain water, and more only if its ends need them" (
  seed: u32,
  depth: Level,
) {
  level = generate(seed, depth, 100)
  repairs = fewest_repairs(level)
  cuts = repairs.count(cell => level.wiring.fittings[cell] == :cut)
  expect spares_in(level) == Pouch { clips: max(cuts, 2), bulbs: max(repairs.size - cuts, 2) }
  for cell, _ in level.spares {
    expect level.cave.tiles[cell] is :water and level.wiring.fittings[cell] is none
  }
}

// She's handed the spares, and put down at each break. Another test shows that she can swim there.
test "she can join any level with its own spares, though she arrives with none" (
  seed: u32,
  depth: Level,
) {
  var level = generate(seed, depth, 40)
  (level.eel.pouch, level.wildlife.creatures) = (Pouch {}, [])
  for spare in level.spares.values() { expect level.eel.pouch.add(spare) }
  for cell in fewest_repairs(level) {
    level.eel.cell = cell
    _ = level.act(:use)
  }

  level.eel.cell = cells_with(level, :bare_wire)
      .min_by(cell => grid.distance(cell, level.ends.way_in))
    else panic("no bare wire")
  _ = level.act(:use)
  expect level.is_joined
}

// The places in these two tests were taken from the game before it added any spares.
test "the missing spares are added, and the others lie where they did" {
  (seed, depth, bulbs, places) = each<(u32, Level, pouch.Count, [Cell; 4])>(
    (2, :pony_stables, 3, [366, 1071, 519, 1317]),
    (26, :sump, 4, [1094, 1201, 1084, 552]),
    (7, :adit, 2, [335, 204, 1279, 1146]),
  )
  level = generate(seed, depth, 100)
  expect spares_in(level) == Pouch { clips: 2, bulbs }
  expect places.filter_map(cell => level.spares.get(cell)) == [:clip, :clip, :bulb, :bulb]
}

test "an added spare moves no creature, and changes no throw of their dice" {
  var level = generate(2, :pony_stables, 100)
  expect level.wildlife.creatures.map(creature => creature.cell) == [
    104, 537, 1305, 504, 999, 315, 1150, 313, 1100, 317, 226, 194, 1047, 1102, 1307, 193, 954, 1116,
    1201, 314, 105,
  ]
  expect level.wildlife.rng.below(1_000_000) == 432_995
}

test "every fitting hangs in plain water" (seed: u32, depth: Level) {
  level = generate(seed, depth, 100)
  for cell, fitting in level.wiring.fittings {
    expect fitting is none or level.cave.tiles[cell] is :water
  }
}

test "each break cuts off some bulbs, and one pulse can light the mended string" (
  seed: u32,
  depth: Level,
) {
  var level = generate(seed, depth, 100)
  start = level.eel.cell
  bulbs = cells_with(level, :bulb)
  breaks = cells_with(level, :cut) + cells_with(level, :blown_bulb)
  expect breaks.size == depth.breaks and level.wiring.connected_bulbs(start).size >= 3

  for cell in breaks { level.wiring.fittings[cell] = :wire }
  expect level.wiring.connected_bulbs(start).sorted() == bulbs
  expect bulbs.size + breaks.size <= power.full_pulse

  for cell in breaks {
    level.wiring.fittings[cell] = :cut
    expect level.wiring.connected_bulbs(start).size < bulbs.size
    level.wiring.fittings[cell] = :wire
  }
}

test "creatures start apart, in open water, with no hunter near her" (seed: u32, depth: Level) {
  level = generate(seed, depth, 100)
  creatures = level.wildlife.creatures
  expect creatures.size == depth.fish + depth.pike + depth.catfish + depth.congers
  expect Set.of(creatures.map(creature => creature.cell)).size == creatures.size
  for creature in creatures {
    expect level.cave.is_open(creature.cell)
    distance = grid.distance(creature.cell, level.eel.cell)
    expect distance >= if creature.species.is_hunter() { 15 } else { 3 }
  }
}

test "the seed and the depth decide the level" {
  expect generate(5, :sump, 100).cave == generate(5, :sump, 0).cave
  expect generate(5, :sump, 100).cave != generate(6, :sump, 100).cave
  expect generate(5, :sump, 100).cave != generate(5, :old_stopes, 100).cave
}

test "the bulb by the way out can't be lit from the start until something is mended" (
  seed: u32,
  depth: Level,
) {
  level = generate(seed, depth, 100)
  exit = level.cave.tiles.find_where(tile => tile.is_exit()) else panic("there's no way out")
  nearest =
    cells_with(level, :bulb).min_by(cell => grid.distance(cell, Cell(exit))) else panic("no bulbs")
  expect not level.wiring.connected_bulbs(level.eel.cell).has(nearest)
}

test "the ends are the bulb that she arrives on, and the one by the way out" (
  seed: u32,
  depth: Level,
) {
  level = generate(seed, depth, 100)
  bulbs = cells_with(level, :bulb)
  exit = level.cave.tiles.find_where(tile => tile.is_exit()) else panic("there's no way out")
  expect level.ends.way_in == level.eel.cell and bulbs.has(level.ends.way_in)
  expect bulbs.filter(cell => grid.distance(cell, Cell(exit)) <= 2) == [level.ends.way_out]
}
