// Makes a level to play: digs it, hangs its wires, and leaves things in it.
import random { Rng }
import ./creatures { Creature, Species }
import ./digging { Workings }
import ./grid { Cell, Direction, cell_count }
import ./pouch { Spare }
import ./power { Charge }
import ./wiring { Wiring }
import ./world { World }

const break_count = 3
const fish_count = 14
const hunters: List<Species> = [:pike, :pike, :catfish, :conger]

// No hunter starts nearer to her than this.
const safe_distance = 15
const spares_of_each_kind = 2

pub fn generate(seed: u32, charge: Charge) -> World {
  var rng = random.new(seed)
  workings = digging.dig(5, edit rng)
  var level = World.new(workings.cave, hang_wires(workings, edit rng), workings.chambers[0], charge)
  var places = free_cells(level)
  rng.shuffle(edit places)
  for spare in Spare.all {
    for _ in 0..spares_of_each_kind { level.spares[next_place(edit places)] = spare }
  }

  for species in List.filled(fish_count, Species.minnow) + hunters {
    if species.is_hunter() {
      places.retain(cell => grid.distance(cell, level.eel.cell) >= safe_distance)
    }

    heading = Direction.all[rng.below(4)]
    level.wildlife.creatures.push(Creature { species, cell: next_place(edit places), heading })
  }

  level.wildlife.rng = rng
  level
}

// The cells of plain water that are out of her sight when she arrives.
fn free_cells(level: World) -> List<Cell> {
  var cells = List<Cell>()
  for cell in 0..cell_count {
    is_plain = level.cave.tiles[cell] is :water and level.wiring.fittings[cell] is none
    if is_plain and grid.distance(cell, level.eel.cell) > 2 { cells.push(cell) }
  }

  cells
}

fn next_place(edit places: List<Cell>) -> Cell {
  places.pop() else panic("a level has far more water than things to put in it")
}

// One string follows the main tunnels, with a bulb in each chamber and one halfway along each
// tunnel. Some of the tunnels have a break there instead.
fn hang_wires(workings: Workings, edit rng: Rng) -> Wiring {
  var strings = Wiring.empty()
  for tunnel in workings.main_tunnels {
    for cell in tunnel { strings.fittings[cell] = :wire }
    strings.fittings[halfway(tunnel)] = :bulb
  }

  // The first tunnel is left whole, so that her first pulse always shows another chamber.
  for tunnel in rng.sample(workings.main_tunnels[1..], break_count) {
    strings.fittings[halfway(tunnel)] = if rng.chance(0.5) { :cut } else { :blown_bulb }
  }

  for index, center in workings.chambers {
    strings.fittings[center] = :bulb
    if index == 0 or rng.chance(0.6) { hang_bare_wire(edit strings, center) }
  }

  strings
}

fn halfway(tunnel: [Cell]) -> Cell { tunnel[tunnel.size / 2] }

// It points away from the tunnels, so that she never has to touch it to get by.
fn hang_bare_wire(edit strings: Wiring, center: Cell) {
  outward: Direction = if grid.row_of(center) < grid.rows / 2 { :north } else { :south }
  lead = grid.step(center, outward) else panic("a chamber is away from the edge")
  end = grid.step(lead, outward) else panic("a chamber is away from the edge")
  strings.fittings[lead] = :wire
  strings.fittings[end] = :bare_wire
}
