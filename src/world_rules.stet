// What the claims on a turn say. None of this runs. Where a method takes `before`, that's the world
// as the turn found it, and `self` is the world as the turn has left it.
//
// The numbers here are bare on purpose. They state each rule a second time, so a slip in Gifts or
// in a constant fails a proof. Don't replace one with a name from the code, which would share the
// slip.
part of world

// Charge

// The most charge that this action can feed her, which is none unless she swims into a fish.
spec fn World.food_from(self, action: Action) -> Int {
  is_a_meal = action is :swim(direction) and any creature in @wildlife.creatures {
    creature.species is :minnow and grid.step(@eel.cell, direction) == creature.cell
  }

  if is_a_meal { 20 + 5 * @eel.gifts.appetite } else { 0 }
}

// Only a fish adds to the charge in the level, and none comes back to her from the bulbs.
spec fn World.gains_charge_only_by_eating(self, before: World, action: Action) -> Bool {
  @power.total() <= before.power.total() + before.food_from(action)
    and @power.store <= before.power.store + before.food_from(action)
}

// In the turn of a pulse, the bulbs get all that she loses, apart from what her glow costs.
spec fn World.wastes_none_of_a_pulse(self, before: World, action: Action) -> Bool {
  if before.is_a_pulse(action) and before.food_from(action) == 0 {
    @power.total() == before.power.total() - if @eel.is_glowing { 1 } else { 0 }
  }
}

// With no meal and no wire, she pays for a shock and a glow, and for nothing else.
spec fn World.pays_only_for_shock_and_glow(self, before: World, action: Action) -> Bool {
  for_shock = if action is :shock { 25 - 3 * before.eel.gifts.thrift } else { 0 }
  if before.food_from(action) == 0 and before.bulbs_touched(action).is_empty() {
    @power.store == before.power.store - for_shock - if @eel.is_glowing { 1 } else { 0 }
  }
}

// Wires

// The bulbs on the string whose bare wire this action touches, or none of them if it touches none.
spec fn World.bulbs_touched(self, action: Action) -> [Cell] {
  reached = match action {
    :swim(direction) => @cave.open_step(@eel.cell, direction)
    :use if not @cave.tiles[@eel.cell].is_exit() => some(@eel.cell)
    else => none
  }

  cell = reached else return []
  if @wiring.fittings[cell] is some(:bare_wire) { @wiring.connected_bulbs(cell) } else { [] }
}

// Whether this action touches a string, and she has a unit for each of its bulbs.
spec fn World.is_a_pulse(self, action: Action) -> Bool {
  0 < @bulbs_touched(action).size <= min(@power.store, 40)
}

spec fn World.lights_every_bulb_touched(self, before: World, action: Action) -> Bool {
  every cell in before.bulbs_touched(action) {
    @power.bulbs[cell] > before.power.bulbs[cell] and @light().is_lit(cell)
  }
}

spec fn World.charges_only_bulbs_touched(self, before: World, action: Action) -> Bool {
  every cell: Cell {
    if @power.bulbs[cell] > before.power.bulbs[cell] { before.bulbs_touched(action).has(cell) }
  }
}

// A string changes only where she mends it, which takes one spare of the right kind.
spec fn World.changes_strings_only_by_mending(self, before: World, action: Action) -> Bool {
  every cell: Cell {
    if @wiring.fittings[cell] != before.wiring.fittings[cell] {
      action is :use
        and cell == @eel.cell
        and is_a_repair(
          before.wiring.fittings[cell],
          @wiring.fittings[cell],
          before.eel.pouch,
          @eel.pouch,
        )
    }
  }
}

spec fn is_a_repair(broken: Fitting?, mended: Fitting?, had: Pouch, has: Pouch) -> Bool {
  used = (had.clips - has.clips, had.bulbs - has.bulbs)
  (broken is some(:cut) and mended is some(:wire) and used == (1, 0))
    or (broken is some(:blown_bulb) and mended is some(:bulb) and used == (0, 1))
}

// Joining

spec fn World.touches_both_ends(self, action: Action) -> Bool {
  @bulbs_touched(action).has(@ends.way_in) and @bulbs_touched(action).has(@ends.way_out)
}

// The two ends have both gained their charge in this one turn, from one string.
spec fn World.charges_both_ends_at_once(self, before: World, action: Action) -> Bool {
  before.touches_both_ends(action)
    and @power.bulbs[@ends.way_in] > before.power.bulbs[@ends.way_in]
    and @power.bulbs[@ends.way_out] > before.power.bulbs[@ends.way_out]
}

// Swimming

// The cell that this action swims toward, if it's open.
spec fn World.open_cell_ahead(self, action: Action) -> Cell? {
  :swim(direction) = action else return none
  next = try grid.step(@eel.cell, direction)
  if @cave.tiles[next] is :water | :shaft | :home { next } else { none }
}

// Creatures

spec fn World.is_well_placed(self) -> Bool {
  @cave.is_open(@eel.cell) and @wildlife.is_well_placed(@cave, @eel.cell)
}

// No two bodies ever share a cell or enter the rock, and no hunter dies.
spec fn World.keeps_bodies_in_place(self, before: World) -> Bool {
  if before.is_well_placed() {
    @is_well_placed() and @wildlife.hunter_count() == before.wildlife.hunter_count()
  }
}

spec fn damage(events: [Event]) -> Int {
  events.sum(event => if event is :bitten(species) { species.bite } else { 0 })
}

// Each bite is from a hunter that was awake, and that she ended her move beside or swam into. It's
// in the light that she sees by.
spec fn World.is_bitten_only_from_beside(self, before: World, events: [Event]) -> Bool {
  every event in events {
    if event is :bitten(species) {
      any hunter in before.wildlife.creatures {
        hunter.species == species
          and hunter.stunned_turns == 0
          and grid.distance(hunter.cell, @eel.cell) <= 1
          and @light().is_lit(hunter.cell)
      }
    }
  }
}
