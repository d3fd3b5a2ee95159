// Where the charge is. Every unit that's spent passes through this module.

pub const max_charge = 200

pub type Charge = Int where 0 <= it <= max_charge

pub type Power { pub readonly store: Charge }

pub fn Power.new(store: Charge) -> Power { Power { store } }

// Spends all of the cost, or none of it and returns false.
pub fn Power.spend(edit self, cost: Charge) -> Bool {
  claim result == (old @store >= cost)
  claim @store == old @store - if result { cost } else { 0 }

  if @store < cost { return false }
  @store -= cost
  true
}
