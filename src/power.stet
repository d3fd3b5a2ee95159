// Where the charge is: in her store, or in a bulb. Every unit that moves passes through here.
import ./grid { Cell, cell_count }

pub const max_charge = 200
pub const full_pulse = 40

// A bulb burns one unit in this many turns.
pub const burn_turns = 10

pub type Charge = Int where 0 <= it <= max_charge

pub type Power {
  pub readonly store: Charge,
  // The units in the bulb at each cell.
  pub readonly bulbs: [Size; cell_count],
  turns_burned: Size = 0,
}

pub spec fn Power.total(self) -> Int { @store + @bulbs.sum() }

// No turn has passed since the last pulse, so the next one burns nothing.
pub spec fn Power.is_fresh(self) -> Bool { @turns_burned == 0 }

pub fn Power.new(store: Charge) -> Power { Power { store, bulbs: [0; cell_count] } }

// Spends all of the cost, or none of it and returns false.
pub fn Power.spend(edit self, cost: Charge) -> Bool {
  claim result == (old @store >= cost)
  claim @store == old @store - if result { cost } else { 0 }
  claim @bulbs == old @bulbs

  if @store < cost { return false }
  @store -= cost
  true
}

// What doesn't fit in her store is lost. Returns what she gained.
pub fn Power.feed(edit self, meal: Charge) -> Charge {
  claim @store == min(old @store + meal, max_charge) and result == @store - old @store
  claim @bulbs == old @bulbs

  gain = min(meal, max_charge - @store)
  @store += gain
  gain
}

// A full pulse, or all that she has if that's less.
pub fn Power.pulse_size(self) -> Charge { min(@store, full_pulse) }

// Splits the units as evenly as whole units allow. The first shares get what's left over.
pub fn divide(units: Size, count: Size) -> List<Size> {
  require count > 0
  claim result.size == count and result.sum() == units
  claim every share in result { units / count <= share <= units / count + 1 }

  var shares = List<Size>()
  for index in 0..count {
    invariant shares.sum() == index * (units / count) + min(index, units % count)

    shares.push(units / count + if index < units % count { 1 } else { 0 })
  }

  shares
}

// Divides a pulse among these bulbs, and returns its size. If it can't give each of them a unit, or
// there are none, it doesn't leave her.
pub fn Power.pulse(edit self, connected: [Cell]) -> Charge? {
  // The 40 states the rule a second time. If these said `full_pulse`, a slip in it would still
  // prove.
  claim (result is not none) == (0 < connected.size <= min(old @store, 40))
  claim if result is some(sent) { sent == min(old @store, 40) }

  claim @store == old @store - (result else 0)
  claim @total() == old @total()
  claim if result is not none { @is_fresh() }
  claim every cell: Cell {
    if result is not none and connected.has(cell) {
      @bulbs[cell] > old @bulbs[cell]
    } else {
      @bulbs[cell] == old @bulbs[cell]
    }
  }

  // No bulb gets less than an even share, rounded down.
  claim if result is some(sent) {
    every cell in connected { @bulbs[cell] >= old @bulbs[cell] + sent / connected.size }
  }

  units = @pulse_size()
  if connected.is_empty() or units < connected.size { return none }
  shares = divide(units, connected.size)
  @store -= units
  for index, cell in connected { @bulbs[cell] += shares[index] }

  // The count starts again, so that a bulb with one unit doesn't go out at once.
  @turns_burned = 0
  units
}

// Lets the bulbs burn for a turn.
pub fn Power.burn(edit self) {
  claim @store == old @store
  claim every cell: Cell { @bulbs[cell] <= old @bulbs[cell] }
  claim @total() <= old @total()
  claim if old @is_fresh() { @bulbs == old @bulbs }

  if @turns_burned == burn_turns {
    @turns_burned = 0
    for cell in 0..cell_count {
      if @bulbs[cell] > 0 { @bulbs[cell] -= 1 }
    }
  }

  @turns_burned += 1
}
