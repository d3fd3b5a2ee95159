// Makes a level to play: digs it, hangs its wires, and leaves things in it.
import random { Rng }
import ./creatures { Creature, Species }
import ./digging { Span, Workings }
import ./grid { Cell, Direction, cell_count }
import ./pouch { Spare }
import ./power { Charge }
import ./wiring { Ends, Wiring }
import ./world { World }

pub table Level | title: Str | span: Span | breaks: Size | fish: Size | pike: Size | catfish: Size
    | congers: Size {
  adit           | "The Adit"           | 4 | 1 | 14 | 1 | 0 | 0
  pump_rooms     | "The Pump Rooms"     | 4 | 2 | 14 | 3 | 0 | 0
  ore_chutes     | "The Ore Chutes"     | 5 | 2 | 16 | 3 | 1 | 0
  pony_stables   | "The Pony Stables"   | 5 | 3 | 16 | 2 | 1 | 2
  old_stopes     | "The Old Stopes"     | 6 | 3 | 18 | 3 | 2 | 2
  sump           | "The Sump"           | 6 | 4 | 18 | 3 | 2 | 3
  bottom_gallery | "The Bottom Gallery" | 6 | 3 | 24 | 4 | 3 | 4
}

pub const count = Level.all.size

const spares_of_each_kind = 2

// No hunter starts nearer to her than this.
const safe_distance = 15

// Counted from 1.
pub fn Level.depth(self) -> Int { Int(self) + 1 }

pub fn generate(seed: u32, level: Level, charge: Charge) -> World {
  var rng = random.stream(seed, Int(level))
  var workings = digging.dig(level.span, edit rng)
  if level is :bottom_gallery { workings.open_into_hall(edit rng) }
  ends = Ends { way_in: workings.chambers[0], way_out: workings.exit_chamber }
  strings = hang_wires(workings, ends, level.breaks, edit rng)
  var made = World.new(workings.cave, strings, ends, ends.way_in, charge)

  var places = free_cells(made)
  rng.shuffle(edit places)
  for spare in Spare.all {
    for _ in 0..spares_of_each_kind { made.spares[next_place(edit places)] = spare }
  }

  release(edit made, :minnow, level.fish, edit places, edit rng)
  places.retain(cell => grid.distance(cell, made.eel.cell) >= safe_distance)
  release(edit made, :pike, level.pike, edit places, edit rng)
  release(edit made, :catfish, level.catfish, edit places, edit rng)
  release(edit made, :conger, level.congers, edit places, edit rng)
  made.wildlife.rng = rng

  // This comes last and throws no dice, so that it changes nothing else in the level.
  add_missing_spares(edit made, edit places)
  made
}

fn add_missing_spares(edit made: World, edit places: List<Cell>) {
  needed = spares_to_join(made.wiring, made.ends)
  for spare in Spare.all {
    for _ in spares_of_each_kind..needed.count(kind => kind == spare) {
      made.spares[next_place(edit places)] = spare
    }
  }
}

// A spare for each break between the ends. The string has no loop, so there's no way round one.
fn spares_to_join(strings: Wiring, ends: Ends) -> List<Spare> {
  var whole = copy strings, breaks = Map<Cell, Spare>()
  for cell in 0..cell_count {
    if strings.fittings[cell] is some(fitting) and pouch.spare_for(fitting) is some(spare) {
      whole.fittings[cell] = spare.mends_to
      breaks[cell] = spare
    }
  }

  breaks.filter_map((cell, spare) => if is_between(ends, whole, cell) { some(spare) } else { none })
}

// Whether a break in this cell of the whole string would part its ends.
fn is_between(ends: Ends, whole: Wiring, cell: Cell) -> Bool {
  var broken = copy whole
  broken.fittings[cell] = :cut
  not broken.connected_bulbs(ends.way_in).has(ends.way_out)
}

fn release(
  edit made: World,
  species: Species,
  number: Size,
  edit places: List<Cell>,
  edit rng: Rng,
) {
  for _ in 0..number {
    heading = Direction.all[rng.below(4)]
    made.wildlife.creatures.push(Creature { species, cell: next_place(edit places), heading })
  }
}

// The cells of plain water that are out of her sight when she arrives.
fn free_cells(made: World) -> List<Cell> {
  var cells = List<Cell>()
  for cell in 0..cell_count {
    is_plain = made.cave.tiles[cell] is :water and made.wiring.fittings[cell] is none
    if is_plain and grid.distance(cell, made.eel.cell) > 2 { cells.push(cell) }
  }

  cells
}

fn next_place(edit places: List<Cell>) -> Cell {
  places.pop() else panic("a level has far more water than things to put in it")
}

// One string follows the main tunnels, with a bulb in each chamber and one halfway along each
// tunnel. Some of the tunnels have a break there instead.
fn hang_wires(workings: Workings, ends: Ends, breaks: Size, edit rng: Rng) -> Wiring {
  var strings = Wiring.empty()
  for tunnel in workings.main_tunnels {
    for cell in tunnel { strings.fittings[cell] = :wire }
    strings.fittings[halfway(tunnel)] = :bulb
  }

  for index, center in workings.chambers {
    strings.fittings[center] = :bulb
    if index == 0 or rng.chance(0.6) { hang_bare_wire(edit strings, center) }
  }

  for cell in choose_breaks(workings, ends, strings, edit rng).first_items(breaks) {
    strings.fittings[cell] = if rng.chance(0.5) { :cut } else { :blown_bulb }
  }

  strings
}

// The places where the whole string may break, in a random order. The first one hides the way out,
// so that there's always something worth mending.
fn choose_breaks(workings: Workings, ends: Ends, whole: Wiring, edit rng: Rng) -> List<Cell> {
  // The first tunnel is left whole, so that her first pulse always shows another chamber.
  var places = workings.main_tunnels[1..].map(halfway)
  rng.shuffle(edit places)
  hiding = places.find_where(cell => is_between(ends, whole, cell))
    else panic("the way out is at least two tunnels away")

  places.swap(0, hiding)
  places
}

fn halfway(tunnel: [Cell]) -> Cell { tunnel[tunnel.size / 2] }

// It points away from the tunnels, so that she never has to touch it to get by.
fn hang_bare_wire(edit strings: Wiring, center: Cell) {
  outward: Direction = if grid.row_of(center) < grid.rows / 2 { :north } else { :south }
  lead = grid.step(center, outward) else panic("a chamber is away from the edge")
  end = grid.step(lead, outward) else panic("a chamber is away from the edge")
  strings.fittings[lead] = :wire
  strings.fittings[end] = :bare_wire
}
