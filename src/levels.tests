import ./grid { cell_count }
import ./wiring { Fitting }

fn cells_with(level: World, fitting: Fitting) -> List<Cell> {
  var cells = List<Cell>()
  for cell in 0..cell_count {
    if level.wiring.fittings[cell] == fitting { cells.push(cell) }
  }

  cells
}

test "every fitting hangs in plain water" (seed: u32) {
  level = generate(seed, 100)
  for cell, fitting in level.wiring.fittings {
    expect fitting is none or level.cave.tiles[cell] is :water
  }
}

test "each break cuts off some bulbs, and one pulse can light the mended string" (seed: u32) {
  var level = generate(seed, 100)
  start = level.eel.cell
  bulbs = cells_with(level, :bulb)
  breaks = cells_with(level, :cut) + cells_with(level, :blown_bulb)
  expect breaks.size == break_count and level.wiring.connected_bulbs(start).size >= 3

  for cell in breaks { level.wiring.fittings[cell] = :wire }
  expect level.wiring.connected_bulbs(start).sorted() == bulbs
  expect bulbs.size + breaks.size <= power.full_pulse

  for cell in breaks {
    level.wiring.fittings[cell] = :cut
    expect level.wiring.connected_bulbs(start).size < bulbs.size
    level.wiring.fittings[cell] = :wire
  }
}
