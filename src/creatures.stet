// How each kind of creature chooses its move. A choice has nothing to go on but its Senses.
import ./grid { Cell, Direction }
import ./light { dazzling }
import ./senses { Senses, Way }

pub type Species = minnow

pub data Creature { species: Species, cell: Cell, heading: Direction = :east }

// A creature drifts when it's calm, and darts when it's after something or running from it.
pub type Move = stay | drift(Way) | dart(Way)

// The throw of a die, which settles ties and whims.
pub type Whim = Int where 0 <= it < 12

// A fish keeps further from the eel than this, if it can.
const shy_distance = 3

// A fish swims toward light but away from the eel, until a bulb dazzles it and it forgets her.
pub fn Creature.choose(self, senses: Senses, whim: Whim) -> Move {
  if senses.light >= dazzling { return mill_about(senses, whim) }
  if senses.eel is some(eel) and grid.distance(@cell, eel.cell) <= shy_distance {
    away = best_way(senses.ways, whim, way => grid.distance(way.cell, eel.cell))
    return if away is some(way) { :dart(way) } else { :stay }
  }

  toward_light(senses, whim) else @cruise(senses.ways, whim)
}

fn mill_about(senses: Senses, whim: Whim) -> Move {
  if whim % 3 != 0 { return :stay }
  ways = senses.ways.filter(way => way.light >= dazzling)
  if best_way(ways, whim, _ => 0) is some(way) { :drift(way) } else { :stay }
}

fn toward_light(senses: Senses, whim: Whim) -> Move? {
  brightest = try best_way(senses.ways, whim, way => way.light)
  if brightest.light > senses.light { :drift(brightest) } else { none }
}

// With nothing to draw it, a creature mostly keeps going, and turns back only at a dead end.
fn Creature.cruise(self, ways: [Way], whim: Whim) -> Move {
  keeps_going = whim >= 3
  chosen = best_way(ways, whim, way => {
    alignment = way.direction.across * @heading.across + way.direction.down * @heading.down
    if keeps_going { alignment } else { min(alignment, 0) }
  })

  if chosen is some(way) { :drift(way) } else { :stay }
}

fn best_way(ways: [Way], whim: Whim, score: fn(Way) -> Int) -> Way? {
  top = try ways.map(way => score(way)).max()
  tied = ways.filter(way => score(way) == top)
  tied[whim % tied.size]
}
