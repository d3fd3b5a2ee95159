// One level being played. The world is private here, so the screen can show only what she has seen.
import ./cave { Tile }
import ./creatures { Species }
import ./grid { Cell, cell_count }
import ./light { Light }
import ./pouch { Spare }
import ./power { Charge }
import ./wiring { Arms, Fitting }
import ./world { Action, Eel, Event, Fate, Report, World }

// What a cell looked like.
pub data Glimpse {
  tile: Tile,
  fitting: Fitting?,
  arms: Arms,
  is_end: Bool,
  is_burning: Bool,
  spare: Spare?,
  creature: Species?,
  is_stunned: Bool,
}

// The last glimpse of each cell, or none if light has never reached it.
pub type Memory = [Glimpse?; cell_count]

pub type Dive { world: World, pub readonly light: Light, pub readonly memory: Memory }
  claim @light == @world.light()

  // A place that's lit is shown as it is now.
  claim every cell: Cell {
    if @light.is_lit(cell) { @memory[cell] == glimpse(@world, cell) }
  }

pub fn Dive.new(take world: World) -> Dive {
  // She knows nothing of a new level but what's lit.
  claim every cell: Cell {
    (result.memory[cell] is not none) == result.light.is_lit(cell)
  }

  light = world.light()
  var memory: Memory = [none; cell_count]
  look(edit memory, world, light)
  Dive { world, light, memory }
}

pub fn Dive.act(edit self, action: Action) -> List<Event> {
  // A place that's unlit keeps what was last seen there.
  claim every cell: Cell {
    if not @light.is_lit(cell) { @memory[cell] == old @memory[cell] }
  }

  events = @world.act(action)
  @light = @world.light()
  look(edit @memory, @world, @light)
  events
}

pub fn Dive.eel(self) -> Eel { @world.eel }

pub fn Dive.charge(self) -> Charge { @world.power.store }

pub fn Dive.is_joined(self) -> Bool { @world.is_joined }

pub fn Dive.fate(self) -> Fate? { @world.fate }

pub fn Dive.report(self) -> Report { @world.report() }

pub fn Dive.here(self) -> Glimpse { glimpse(@world, @world.eel.cell) }

fn look(edit memory: Memory, world: World, light: Light) {
  claim every cell: Cell {
    memory[cell] == if light.is_lit(cell) { some(glimpse(world, cell)) } else { old memory[cell] }
  }

  for cell in 0..cell_count {
    if light.is_lit(cell) { memory[cell] = glimpse(world, cell) }
  }
}

fn glimpse(world: World, cell: Cell) -> Glimpse {
  // The memory claims lean on this function, so these say that it leaves nothing out.
  claim result.tile == world.cave.tiles[cell] and result.fitting == world.wiring.fittings[cell]
  claim result.is_end == (cell == world.ends.way_in or cell == world.ends.way_out)
  claim result.is_burning == (world.power.bulbs[cell] > 0)
  claim result.spare == world.spares.get(cell)
  claim if result.creature is some(species) {
    any creature in world.wildlife.creatures {
      creature.cell == cell
        and creature.species == species
        and result.is_stunned == (creature.stunned_turns > 0)
    }
  } else {
    not result.is_stunned and every creature in world.wildlife.creatures { creature.cell != cell }
  }

  creature = world.wildlife.find(cell).map(index => world.wildlife.creatures[index])
  Glimpse {
    tile: world.cave.tiles[cell],
    fitting: world.wiring.fittings[cell],
    arms: world.wiring.arms(cell),
    is_end: world.ends.has(cell),
    is_burning: world.power.bulbs[cell] > 0,
    spare: world.spares.get(cell),
    creature: creature?.species,
    is_stunned: creature is some(found) and found.stunned_turns > 0,
  }
}
