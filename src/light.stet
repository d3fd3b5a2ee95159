// Light scatters in the silty water, so it turns corners and fades with the distance that it has
// traveled. It falls on rock, but doesn't pass through.
import ./cave { Cave }
import ./grid { Cell, cell_count }

// 0 is dark.
pub type Brightness = Int where 0 <= it <= 255

// Only the water close to a burning bulb is this bright.
pub const dazzling = 13

pub data Source { cell: Cell, strength: Brightness }

// The two are kept apart so that they can be drawn in different colors.
pub data Light { from_eel: [Brightness; cell_count], from_bulbs: [Brightness; cell_count] }

// These are near the ratio of a square's side to its diagonal, so that a pool of light is round.
const straight_loss = 2
const diagonal_loss = 3

pub fn Light.cast(cave: Cave, eel: Source, bulbs: [Source]) -> Light {
  Light { from_eel: scatter(cave, [eel]), from_bulbs: scatter(cave, bulbs) }
}

pub fn Light.at(self, cell: Cell) -> Brightness { max(@from_eel[cell], @from_bulbs[cell]) }

pub fn Light.is_lit(self, cell: Cell) -> Bool { @at(cell) > 0 }

// Each cell gets the brightest light that reaches it.
pub fn scatter(cave: Cave, sources: [Source]) -> [Brightness; cell_count] {
  var levels = [Brightness(0); cell_count], waiting = Deque<Source>()
  for source in sources { waiting.push_back(source) }
  while waiting.pop_front() is some(ray) {
    if ray.strength <= levels[ray.cell] { continue }
    levels[ray.cell] = ray.strength
    if not cave.is_open(ray.cell) { continue }
    for down in -1..=1 {
      for across in -1..=1 {
        if onward(cave, ray, across, down) is some(next) { waiting.push_back(next) }
      }
    }
  }

  levels
}

// What's left of a ray in a neighboring cell, if it gets there.
fn onward(cave: Cave, ray: Source, across: Int, down: Int) -> Source? {
  cell = try grid.offset(ray.cell, across, down)
  is_diagonal = across != 0 and down != 0
  if is_diagonal and cave.is_open(cell) {
    beside = try grid.offset(ray.cell, across, 0)
    beyond = try grid.offset(ray.cell, 0, down)

    // Light doesn't leak between two rocks that meet at a corner.
    if not cave.is_open(beside) and not cave.is_open(beyond) { return none }
  }

  loss = if is_diagonal { diagonal_loss } else { straight_loss }
  if ray.strength > loss { Source { cell, strength: ray.strength - loss } } else { none }
}
