// Gives each creature its turn.
import random { Rng }
import ./cave { Cave }
import ./creatures { Creature, Species }
import ./grid { Cell }
import ./light { Light }
import ./senses { Bodies, Way }

const pause_after_bite = 2
const pause_after_meal = 8

pub type Strike = bit_her(Species) | ate_fish(Species)

pub data Wildlife { creatures: List<Creature>, rng: Rng }

pub fn Wildlife.find(self, cell: Cell) -> Size? {
  @creatures.find_where(creature => creature.cell == cell)
}

// Each creature has a cell of open water to itself, and none is in hers.
pub spec fn Wildlife.is_well_placed(self, cave: Cave, eel: Cell) -> Bool {
  opaque

  every index, creature in @creatures {
    cave.is_open(creature.cell) and creature.cell != eel and every other in 0..@creatures.size {
      if other != index { @creatures[other].cell != creature.cell }
    }
  }
}

pub spec fn Wildlife.hunter_count(self) -> Int {
  @creatures.count(creature => creature.species is not :minnow)
}

// Stuns every creature in a cell that the shock reaches, and returns how many there were.
pub fn Wildlife.stun(edit self, turns: Size, reaches: fn(Cell) -> Bool) -> Size {
  var count: Size = 0
  for edit creature in @creatures {
    if reaches(creature.cell) {
      (creature.stunned_turns, creature.pause) = (turns, 0)
      count += 1
    }
  }

  count
}

// What one turn can make of a creature. If it has turns to sit out, it has exactly one fewer.
spec fn is_a_turn_on(before: Creature, after: Creature) -> Bool {
  if before.stunned_turns > 0 {
    after == Creature { ..before, stunned_turns: before.stunned_turns - 1 }
  } else if before.pause > 0 {
    after == Creature { ..before, pause: before.pause - 1 }
  } else {
    after.species == before.species
      and after.stunned_turns == 0
      and grid.distance(before.cell, after.cell) <= 1
  }
}

// A hunter that's awake and next to her, with both of them in the light.
pub spec fn is_poised(creature: Creature, light: Light, eel: Cell) -> Bool {
  creature.species is not :minnow
    and creature.stunned_turns == 0
    and creature.pause == 0
    and grid.distance(creature.cell, eel) == 1
    and light.is_lit(creature.cell)
    and light.is_lit(eel)
}

pub fn Wildlife.take_turns(edit self, cave: Cave, light: Light, eel: Cell) -> List<Strike> {
  // No creature misses its turn or gets two, whoever is eaten meanwhile.
  claim every after in @creatures {
    any before in old @creatures { is_a_turn_on(before, after) }
  }

  // Staying put would meet that claim, so this one says that all but the eaten are given a turn.
  claim @creatures.size <= Wildlife.take_turn.calls.size <= old @creatures.size

  // Nothing appears, and nothing goes without being eaten.
  claim @creatures.size == old @creatures.size - result.count(strike => strike is :ate_fish(_))

  // They keep out of the rock and each other's way, and only fish are eaten.
  spec was_well_placed = old @is_well_placed(cave, eel)
  claim if was_well_placed {
    @is_well_placed(cave, eel) and @hunter_count() == old @hunter_count()
  }

  // She's bitten only by a hunter that began the turn poised to.
  claim every strike in result {
    if strike is :bit_her(species) {
      any hunter in old @creatures { hunter.species == species and is_poised(hunter, light, eel) }
    }
  }

  // Each of them is given the light as it is.
  claim before Wildlife.take_turn(_, _, its_cave, its_light, its_eel) {
    its_cave == cave and its_light == light and its_eel == eel
  }

  var strikes = List<Strike>(), index = 0
  while index < @creatures.size {
    // Those before `index` have had their turn, and the rest are as they were.
    invariant every done in 0..index {
      any before in old @creatures { is_a_turn_on(before, @creatures[done]) }
    }

    invariant index
      <= Wildlife.take_turn.calls.size
      <= index + old @creatures.size - @creatures.size
    invariant every waiting in index..@creatures.size { (old @creatures).has(@creatures[waiting]) }

    species = @creatures[index].species
    match @take_turn(index, cave, light, eel) {
      none => {}
      some(cell) if cell == eel => strikes.push(:bit_her(species))
      some(cell) => {
        prey = @find(cell) else panic("a hunter strikes only at her or at a fish")
        _ = @creatures.remove(prey)
        if prey < index { index -= 1 }
        strikes.push(:ate_fish(species))
      }
    }

    index += 1
  }

  strikes
}

// Returns the cell that it strikes at, if it does.
fn Wildlife.take_turn(edit self, index: Size, cave: Cave, light: Light, eel: Cell) -> Cell? {
  require index < @creatures.size

  claim @creatures == (old @creatures).with_item_at(index, @creatures[index])
  claim is_a_turn_on(old @creatures[index], @creatures[index])
  claim if old @is_well_placed(cave, eel) { @is_well_placed(cave, eel) }
  claim if result is some(cell) and cell != eel {
    any prey in @creatures { prey.cell == cell and prey.species is :minnow }
  }

  // Nothing strikes from the dark, into it, or from a distance, and nothing that's stunned strikes.
  spec striker = old @creatures[index]
  claim if result is some(cell) {
    light.is_lit(striker.cell)
      and light.is_lit(cell)
      and grid.distance(striker.cell, cell) == 1
      and striker.stunned_turns == 0
      and striker.pause == 0
      and striker.species is not :minnow
  }

  // One that's awake chooses from what it senses in this light, and goes where it chose.
  claim if striker.stunned_turns == 0 and striker.pause == 0 {
    any Creature.choose(chooser, sensed, _) returned move {
      chooser == striker
        and sensed == senses.sense(striker.cell, cave, light, old @bodies(eel))
        and @creatures[index].cell
          == if move is :drift(way) | :dart(way) { way.cell } else { striker.cell }
    }
  }

  bodies = @bodies(eel)
  edit creature = @creatures[index]
  if creature.stunned_turns > 0 {
    creature.stunned_turns -= 1
    return none
  }

  if creature.pause > 0 {
    creature.pause -= 1
    return none
  }

  match creature.choose(senses.sense(creature.cell, cave, light, bodies), @rng.below(12)) {
    :stay => {}
    :drift(way) => go(edit creature, way, creature.species.drift_pause)
    :dart(way) => go(edit creature, way, creature.species.dart_pause)
    :strike(cell) => {
      creature.pause = if cell == eel { pause_after_bite } else { pause_after_meal }
      return cell
    }
  }

  none
}

// Nothing calls this. It states that a creature's whole turn is the same wherever she's hidden.
pub fn Wildlife.ignores_where_she_hides(
  self,
  index: Size,
  cave: Cave,
  light: Light,
  here: Cell,
  there: Cell,
) -> ProofOnly<Bool> {
  proved require index < @creatures.size
  proved require senses.is_hidden(@creatures[index].cell, here, cave, light)
  proved require senses.is_hidden(@creatures[index].cell, there, cave, light)
  claim result

  proof senses.the_dark_hides_her(@creatures[index].cell, cave, light, @bodies(here), there)
  var first = copy self, second = copy self
  strikes = (first.take_turn(index, cave, light, here), second.take_turn(index, cave, light, there))
  proof_only(strikes.0 == strikes.1 and identical(first, second))
}

fn go(edit creature: Creature, way: Way, pause: Size) {
  creature = Creature { ..creature, cell: way.cell, heading: way.direction, pause }
}

fn Wildlife.bodies(self, eel: Cell) -> Bodies {
  claim result.eel == eel
  claim result.fish
    == @creatures.filter(creature => creature.species is :minnow).map(creature => creature.cell)
  claim result.hunters
    == @creatures.filter(creature => creature.species is not :minnow).map(creature => creature.cell)

  var bodies = Bodies { eel }
  for creature in @creatures {
    edit group = if creature.species.is_hunter() { bodies.hunters } else { bodies.fish }
    group.push(creature.cell)
  }

  bodies
}
