// What she takes from one level to the next.
import json { Json }
import ./levels { Level }
import ./pouch { Pouch }
import ./power { Charge }
import ./world { Health, Report, World }

const starting_charge = 150

// An expedition is always at the top of a level. The seed and the depth decide what's in it.
pub data Expedition {
  seed: u32,
  charge: Charge,
  health: Health,
  pouch: Pouch,
  finished: List<Report>,
} where health > 0 and finished.size < levels.count

pub Expedition is Json { is_saved = true }

pub fn joined_count(reports: [Report]) -> Size { reports.count(report => report.is_joined) }

pub fn Expedition.new(seed: u32) -> Expedition {
  Expedition {
    seed,
    charge: starting_charge,
    health: world.max_health,
    pouch: Pouch { clips: 1, bulbs: 1 },
    finished: [],
  }
}

pub fn Expedition.level(self) -> Level { Level.all[@finished.size] }

// Whether saving this in place of `other` loses no progress.
pub fn Expedition.supersedes(self, other: Expedition) -> Bool {
  other == self or (other.seed == @seed and other.level().depth() < @level().depth())
}

pub fn Expedition.enter(self) -> World {
  // She enters dark, with just what she had on the landing, and no bulb has any charge.
  claim result.power.store == @charge and result.power.total() == @charge
  claim result.eel.health == @health and result.eel.pouch == @pouch
  claim not result.eel.is_glowing and not result.eel.is_shocking and result.fate is none

  var entered = levels.generate(@seed, @level(), @charge)
  (entered.eel.health, entered.eel.pouch) = (@health, @pouch)
  entered
}

// The expedition below this level, which she has left in this state. It's none after the last.
pub fn Expedition.descend(self, charge: Charge, eel: world.Eel, report: Report) -> Expedition? {
  claim (result is none) == (@finished.size == levels.count - 1)
  claim if result is some(next) { next.charge == charge and next.pouch == eel.pouch }

  finished = @finished + [report]
  if finished.size == levels.count { return none }
  health = if report.is_joined { world.max_health } else { eel.health }
  Expedition { seed: @seed, charge, health, pouch: eel.pouch, finished }
}
