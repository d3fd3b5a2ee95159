// How each kind of creature chooses its move. A choice has nothing to go on but its Senses.
import ./grid { Cell, Direction }
import ./light { Brightness, dazzling }
import ./senses { Senses, Way }

// A pause is the number of turns that it sits out after that kind of move. Hunters drift more
// slowly than fish, so they come to a bulb later.
pub table Species | bite: Size | drift_pause: Size | dart_pause: Size | shuns_bulbs: Bool {
  minnow          | 0          | 0                 | 0                | false
  pike            | 2          | 1                 | 0                | false
  catfish         | 4          | 2                 | 1                | false
  conger          | 3          | 1                 | 0                | true
}

pub fn Species.is_hunter(self) -> Bool { @bite > 0 }

pub data Creature {
  species: Species,
  cell: Cell,
  heading: Direction = :east,
  pause: Size = 0,
  stunned_turns: Size = 0,
}

// A creature drifts when it's calm, and darts when it's after something or running from it.
pub type Move = stay | drift(Way) | dart(Way) | strike(Cell)

// The throw of a die, which settles ties and whims.
pub type Whim = Int where 0 <= it < 12

// A fish keeps further from the eel than this, if it can.
const shy_distance = 3

pub fn Creature.choose(self, senses: Senses, whim: Whim) -> Move {
  // It strikes only at something next to it that it can see.
  claim if result is :strike(cell) {
    @species.is_hunter()
      and grid.distance(@cell, cell) == 1
      and (senses.eel?.cell == cell or senses.fish.any(fish => fish.cell == cell))
  }

  claim if result is :drift(way) | :dart(way) { senses.ways.has(way) }

  // Light draws it. If it sees no one and can bear the glare, it takes the brightest way, when
  // that's brighter than here.
  spec is_calm = senses.eel is none and (@species is :minnow or senses.fish.is_empty())
  spec can_go_on = if @species is :pike | :catfish {
    true
  } else {
    senses.light < dazzling
      and (@species is :minnow or senses.ways.all(way => way.light < dazzling))
  }

  claim if is_calm and can_go_on and senses.ways.any(way => way.light > senses.light) {
    result is :drift(chosen) and every way in senses.ways { way.light <= chosen.light }
  }

  // A fish that's shy of her never comes nearer, and it gets further away if it can.
  claim if @species is :minnow
      and senses.light < dazzling
      and senses.eel is some(eel)
      and grid.distance(@cell, eel.cell) <= 3 {
    end = if result is :drift(way) | :dart(way) { way.cell } else { @cell }
    grid.distance(end, eel.cell) >= grid.distance(@cell, eel.cell) and every way in senses.ways {
      grid.distance(end, eel.cell) >= grid.distance(way.cell, eel.cell)
    }
  }

  // A conger never enters the glare or goes deeper in, and it makes for dimmer water if it can.
  claim if @species is :conger {
    end = if result is :drift(way) | :dart(way) { way.light } else { senses.light }
    if senses.light < dazzling {
      end < dazzling
    } else {
      end <= senses.light and every way in senses.ways { end <= way.light }
    }
  }

  if @species.is_hunter() { @hunt(senses, whim) } else { @forage(senses, whim) }
}

// A hunter goes for the nearest prey that it sees, and otherwise follows the light.
fn Creature.hunt(self, senses: Senses, whim: Whim) -> Move {
  if @species.shuns_bulbs and senses.light >= dazzling {
    return flee(senses.ways, whim, -senses.light, way => -way.light)
  }

  ways = senses.ways.filter(way => @can_bear(way.light))
  if @quarry(senses) is some(prey) {
    if grid.distance(@cell, prey) == 1 { return :strike(prey) }
    return dart(best_way(ways, whim, way => -grid.distance(way.cell, prey)))
  }

  toward_light(senses.light, ways, whim) else @cruise(ways, whim)
}

fn Creature.can_bear(self, light: Brightness) -> Bool {
  not @species.shuns_bulbs or light < dazzling
}

// She comes last, so a fish wins a tie, and a shoal gives her some cover.
fn Creature.quarry(self, senses: Senses) -> Cell? {
  var prey = copy senses.fish
  if senses.eel is some(eel) { prey.push(eel) }
  prey.retain(seen => @can_bear(seen.light))
  prey.min_by(seen => grid.distance(@cell, seen.cell))?.cell
}

// A fish swims toward light but away from the eel, until a bulb dazzles it and it forgets her.
fn Creature.forage(self, senses: Senses, whim: Whim) -> Move {
  if senses.light >= dazzling { return mill_about(senses, whim) }
  if senses.eel is some(eel) and grid.distance(@cell, eel.cell) <= shy_distance {
    gap = grid.distance(@cell, eel.cell)
    return flee(senses.ways, whim, gap, way => grid.distance(way.cell, eel.cell))
  }

  toward_light(senses.light, senses.ways, whim) else @cruise(senses.ways, whim)
}

// Takes the safest way, or stays if it's safer here.
fn flee(ways: [Way], whim: Whim, safety_here: Int, safety: fn(Way) -> Int) -> Move {
  safest = best_way(ways, whim, safety) else return :stay
  if safety(safest) >= safety_here { :dart(safest) } else { :stay }
}

fn mill_about(senses: Senses, whim: Whim) -> Move {
  if whim % 3 != 0 { return :stay }
  ways = senses.ways.filter(way => way.light >= dazzling)
  drift(best_way(ways, whim, _ => 0))
}

fn toward_light(here: Brightness, ways: [Way], whim: Whim) -> Move? {
  brightest = try best_way(ways, whim, way => way.light)
  if brightest.light > here { :drift(brightest) } else { none }
}

// With nothing to draw it, a creature mostly keeps going, and turns back only at a dead end.
fn Creature.cruise(self, ways: [Way], whim: Whim) -> Move {
  keeps_going = whim >= 3
  chosen = best_way(ways, whim, way => {
    alignment = way.direction.across * @heading.across + way.direction.down * @heading.down
    if keeps_going { alignment } else { min(alignment, 0) }
  })

  drift(chosen)
}

fn drift(chosen: Way?) -> Move {
  if chosen is some(way) { :drift(way) } else { :stay }
}

fn dart(chosen: Way?) -> Move {
  if chosen is some(way) { :dart(way) } else { :stay }
}

fn best_way(ways: [Way], whim: Whim, score: fn(Way) -> Int) -> Way? {
  top = try ways.map(way => score(way)).max()
  tied = ways.filter(way => score(way) == top)
  tied[whim % tied.size]
}
