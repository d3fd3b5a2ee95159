// What she takes from one level to the next.
import json { Json }
import ./gifts { Gift, Gifts }
import ./levels { Level }
import ./pouch { Pouch }
import ./power { Charge }
import ./world { Health, Report, World }

const starting_charge = 150

// An expedition is always at the top of a level. The seed and the depth decide what's in it.
pub data Expedition {
  seed: u32,
  charge: Charge,
  health: Health,
  pouch: Pouch,
  finished: List<Report>,
  gifts: Gifts = Gifts {},
} where health > 0 and finished.size < levels.count and gifts.total() == joined_count(finished)

pub Expedition is Json { is_saved = true }

// Every landing has an Expedition. This is the rule on its gifts, without the helpers that check
// it.
claim every hers: Expedition {
  Gifts { thrift, appetite, sting } = hers.gifts
  thrift + appetite + sting == hers.finished.count(report => report.is_joined)
    and 0 <= thrift <= 3
    and 0 <= appetite <= 3
    and 0 <= sting <= 3
}

// She has left a joined level, and is owed a gift. This isn't an Expedition, so it can't be saved.
pub data Offer { above: Expedition, charge: Charge, pouch: Pouch, report: Report }
  where report.is_joined and above.finished.size < levels.count - 1

pub type Below = gifts(Offer) | landing(Expedition) | home

pub fn joined_count(reports: [Report]) -> Size { reports.count(report => report.is_joined) }

pub fn Expedition.new(seed: u32) -> Expedition {
  Expedition {
    seed,
    charge: starting_charge,
    health: world.max_health,
    pouch: Pouch { clips: 1, bulbs: 1 },
    finished: [],
  }
}

pub fn Expedition.level(self) -> Level { Level.all[@finished.size] }

// It's shallower in the same mine, its log book is the start of hers, and it has no gift that she
// lacks.
pub spec fn is_earlier_landing(other: Expedition, hers: Expedition) -> Bool {
  other.seed == hers.seed
    and other.finished.size < hers.finished.size
    and every row in 0..other.finished.size { other.finished[row] == hers.finished[row] }
    and every kind: Gift { other.gifts.count(kind) <= hers.gifts.count(kind) }
}

// The landing that she left, and each one before it, is an earlier landing of the next.
spec fn follows(next: Expedition, left: Expedition) -> Bool {
  is_earlier_landing(left, next) and every other: Expedition {
    if is_earlier_landing(other, left) { is_earlier_landing(other, next) }
  }
}

// Whether saving this in place of `other` loses nothing: it's the same, or an earlier landing.
pub fn Expedition.supersedes(self, other: Expedition) -> Bool {
  if other == self { return true }
  other.seed == @seed
    and other.finished.size < @finished.size
    and other.finished == @finished[..other.finished.size]
    and Gift.all.all(kind => other.gifts.count(kind) <= @gifts.count(kind))
}

pub fn Expedition.enter(self) -> World {
  // She enters dark, with just what she had on the landing, and no bulb has any charge.
  claim result.power.store == @charge and result.power.total() == @charge
  claim result.eel.health == @health and result.eel.pouch == @pouch and result.eel.gifts == @gifts
  claim not result.eel.is_glowing and not result.eel.is_shocking and result.fate is none
  claim not result.is_joined

  var entered = levels.generate(@seed, @level(), @charge)
  (entered.eel.health, entered.eel.pouch, entered.eel.gifts) = (@health, @pouch, @gifts)
  entered
}

// Where she goes from this level, which she has left in this state.
pub fn Expedition.descend(self, charge: Charge, eel: world.Eel, report: Report) -> Below {
  require eel.health > 0
  claim never panics

  // Joined or not, the level lets her go on. Only a joined one, above the last, earns a gift.
  claim (result is :home) == (@finished.size == levels.count - 1)
  claim (result is :gifts(_)) == (report.is_joined and @finished.size < levels.count - 1)
  claim if result is :gifts(offer) {
    offer.above == self
      and offer.report == report
      and offer.charge == charge
      and offer.pouch == eel.pouch
  }

  // Below any other, she has just what she left it with.
  claim if result is :landing(next) {
    next.charge == charge
      and next.pouch == eel.pouch
      and next.health == eel.health
      and next.gifts == @gifts
      and next.finished == @finished + [report]
      and next.seed == @seed
  }

  claim if result is :landing(next) { follows(next, self) }

  if @finished.size == levels.count - 1 { return :home }
  if report.is_joined {
    return :gifts(Offer { above: self, charge, pouch: eel.pouch, report })
  }

  finished = @finished + [report]
  :landing(Expedition { ..self, charge, health: eel.health, pouch: eel.pouch, finished })
}

// The expedition on the landing, rested and with this gift. It's none if she can't have another.
pub fn Offer.accept(self, gift: Gift) -> Expedition? {
  claim never panics

  // Only a fourth of one kind is refused.
  claim (result is none) == (@above.gifts.count(gift) == 3)
  claim if result is some(next) {
    next.charge == @charge
      and next.pouch == @pouch
      and next.health == 12
      and next.finished == @above.finished + [@report]
      and next.seed == @above.seed
      and every kind: Gift {
        next.gifts.count(kind) == @above.gifts.count(kind) + if kind == gift { 1 } else { 0 }
      }
  }

  claim if result is some(next) { follows(next, @above) }

  Expedition {
    seed: @above.seed,
    charge: @charge,
    health: world.max_health,
    pouch: @pouch,
    finished: @above.finished + [@report],
    gifts: try @above.gifts.plus(gift),
  }
}

// She can't skip the choice, so she'd be stuck there if every gift were refused.
claim every offer: Offer {
  offer.accept(:thrift) is not none
    or offer.accept(:appetite) is not none
    or offer.accept(:sting) is not none
}
