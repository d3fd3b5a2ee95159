// Gives each creature its turn.
import random { Rng }
import ./cave { Cave }
import ./creatures { Creature }
import ./grid { Cell }
import ./light { Light }
import ./senses

pub data Wildlife { creatures: List<Creature>, rng: Rng }

pub fn Wildlife.find(self, cell: Cell) -> Size? {
  @creatures.find_where(creature => creature.cell == cell)
}

pub fn Wildlife.take_turns(edit self, cave: Cave, light: Light, eel: Cell) {
  for index in 0..@creatures.size {
    others = @creatures.map(creature => creature.cell)
    edit creature = @creatures[index]
    sensed = senses.sense(creature.cell, cave, light, eel, others)
    match creature.choose(sensed, @rng.below(12)) {
      :stay => {}
      :drift(way) | :dart(way) => (creature.cell, creature.heading) = (way.cell, way.direction)
    }
  }
}
