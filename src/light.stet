// Light scatters in the silty water, so it turns corners and fades with the distance that it has
// traveled. It falls on rock, but doesn't pass through.
import ./cave { Cave }
import ./grid { Cell, cell_count }

// 0 is dark.
pub type Brightness = Int where 0 <= it <= 255

// Only the water close to a burning bulb is this bright.
pub const dazzling = 13

pub data Source { cell: Cell, strength: Brightness }

// The two are kept apart so that they can be drawn in different colors.
pub data Light { from_eel: [Brightness; cell_count], from_bulbs: [Brightness; cell_count] }

// These are near the ratio of a square's side to its diagonal, so that a pool of light is round.
const straight_loss = 2
const diagonal_loss = 3

pub fn Light.cast(cave: Cave, eel: Source, bulbs: [Source]) -> Light {
  Light { from_eel: scatter(cave, [eel]), from_bulbs: scatter(cave, bulbs) }
}

pub fn Light.at(self, cell: Cell) -> Brightness { max(@from_eel[cell], @from_bulbs[cell]) }

pub fn Light.is_lit(self, cell: Cell) -> Bool { @at(cell) > 0 }

// Whether a source could give this much light to the cell, losing 2 for each step on the way.
pub spec fn is_fed(sources: [Source], cell: Cell, strength: Int) -> Bool {
  any source in sources {
    strength + 2 * grid.span(source.cell, cell) <= source.strength
  }
}

// Each cell gets the brightest light that reaches it.
pub fn scatter(cave: Cave, sources: [Source]) -> [Brightness; cell_count] {
  // Every source shines, and no cell is lit but by a source that's strong enough to reach it.
  claim every source in sources { result[source.cell] >= source.strength }
  claim every cell: Cell {
    if result[cell] > 0 { is_fed(sources, cell, result[cell]) }
  }

  var levels = [Brightness(0); cell_count], waiting = Deque<Source>()
  for source in sources { waiting.push_back(source) }
  while waiting.pop_front() is some(ray) {
    invariant every source in sources {
      levels[source.cell] >= source.strength or waiting.items().has(source)
    }

    invariant every waiter in waiting { is_fed(sources, waiter.cell, waiter.strength) }
    invariant every cell: Cell {
      if levels[cell] > 0 { is_fed(sources, cell, levels[cell]) }
    }

    if ray.strength <= levels[ray.cell] { continue }
    levels[ray.cell] = ray.strength
    if not cave.is_open(ray.cell) { continue }
    for down in -1..=1 {
      for across in -1..=1 {
        if onward(cave, ray, across, down) is some(next) { waiting.push_back(next) }
      }
    }
  }

  levels
}

// What's left of a ray in a neighboring cell, if it gets there.
fn onward(cave: Cave, ray: Source, across: Int, down: Int) -> Source? {
  claim if result is some(next) and -1 <= across <= 1 and -1 <= down <= 1 {
    grid.span(ray.cell, next.cell) <= 1 and next.strength + 2 <= ray.strength
  }

  cell = try grid.offset(ray.cell, across, down)
  is_diagonal = across != 0 and down != 0
  if is_diagonal and cave.is_open(cell) {
    beside = try grid.offset(ray.cell, across, 0)
    beyond = try grid.offset(ray.cell, 0, down)

    // Light doesn't leak between two rocks that meet at a corner.
    if not cave.is_open(beside) and not cave.is_open(beyond) { return none }
  }

  loss = if is_diagonal { diagonal_loss } else { straight_loss }
  if ray.strength > loss { Source { cell, strength: ray.strength - loss } } else { none }
}
