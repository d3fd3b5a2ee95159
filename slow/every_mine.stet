// Digs all seven levels of each of the million mines that the game picks from, since the tests try
// too few to meet a rare bad one. Run it after a change to digging.stet or levels.stet:
//
//     stet build slow/every_mine.stet -o tmp/every_mine && tmp/every_mine
import cores
import /src/grid { Cell, Direction, cell_count }
import /src/levels { Level }
import /src/pouch { Spare }
import /src/power
import /src/wiring { Wiring }
import /src/world { World }

const batch_count = 1000
const batch_size = 1000

fn swimmable(level: World) -> List<Cell> {
  var is_reached = [false; cell_count], cells: List<Cell> = [level.eel.cell], done = 0
  is_reached[level.eel.cell] = true
  while done < cells.size {
    for direction in Direction.all {
      if level.cave.open_step(cells[done], direction) is some(next) and not is_reached[next] {
        is_reached[next] = true
        cells.push(next)
      }
    }

    done += 1
  }

  cells
}

// Whether the spares that lie in the level can connect its ends. It tries them on every break.
fn can_be_joined(level: World, strings: Wiring, spares: [Spare], from: Size) -> Bool {
  if strings.connected_bulbs(level.ends.way_in).has(level.ends.way_out) { return true }
  for cell in from..cell_count {
    spare = pouch.spare_for(strings.fittings[cell] else continue) else continue
    var mended = copy strings, left = copy spares
    _ = left.remove(left.find(spare) else continue)
    mended.fittings[cell] = spare.mends_to
    if can_be_joined(level, mended, left, cell + 1) { return true }
  }

  false
}

fn flaw_in(level: World) -> Str? {
  reached = swimmable(level)
  if not reached.any(cell => level.cave.tiles[cell].is_exit()) { return "she can't get out" }
  if reached.size != level.cave.tiles.count(tile => tile.is_open) { return "some water is cut off" }
  if reached.count(cell => level.wiring.fittings[cell] is not none)
      != level.wiring.fittings.count(fitting => fitting is not none) {
    return "a fitting is out of reach"
  }

  if level.report().bulb_count > power.full_pulse { return "one pulse can't light every bulb" }
  if not can_be_joined(level, level.wiring, level.spares.values(), 0) { return "too few spares" }
  none
}

fn flaws_in_batch(batch: Int) -> List<Text> {
  var flaws = List<Text>()
  for seed in batch * batch_size..(batch + 1) * batch_size {
    for depth in Level.all {
      if flaw_in(levels.generate(u32(seed), depth, 0)) is some(flaw) {
        flaws.push("mine {seed}, {depth.title}: {flaw}")
      }
    }
  }

  flaws
}

fn main() -> u8 {
  batches = List.filled_by(batch_count, batch => batch)
  flaws = cores.map(batches, batch => flaws_in_batch(batch)).flat_map(found => found)
  for flaw in flaws { Console.print(flaw) }
  Console.print("{flaws.size} flawed levels in {batch_count * batch_size} mines")
  if flaws.is_empty() { 0 } else { 1 }
}
