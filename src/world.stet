// One level as it really is, and the rules of a turn. The player sees it only through a Dive.
import random
import ./cave { Cave }
import ./creatures { Species }
import ./gifts { Gifts }
import ./grid { Cell, Direction, cell_count }
import ./light { Brightness, Light, Source }
import ./pouch { Pouch, Spare }
import ./power { Charge, Power }
import ./wildlife { Wildlife }
import ./wiring { Ends, Fitting, Wiring }

pub const glow_cost = 1  // for each turn
pub const max_health = 12

pub type Health = Int where 0 <= it <= max_health

// Her ember is free, and lights only the cells that touch her. So she's never quite blind.
const ember_strength = 4
const glow_strength = 12

// A shock spreads through the water as light of this strength would, which is for three cells.
const shock_strength = 7

// `use` acts on whatever is in her own cell.
pub type Action = swim(Direction) | wait | switch_glow | shock | use

// What a pulse did toward joining the level.
pub type Joining = missed_both | missed_way_in | missed_way_out | joined | was_joined

table joining_by(was_joined: Bool, lights_way_in: Bool, lights_way_out: Bool) -> Joining {
  true  | _     | _     => :was_joined
  false | true  | true  => :joined
  false | true  | false => :missed_way_out
  false | false | true  => :missed_way_in
  false | false | false => :missed_both
}

pub type Event =
  | glow_failed
  | pulsed(units: Charge, bulbs: Size, Joining)
  | too_weak_to_pulse(bulbs: Size)
  | found(Spare)
  | no_room_for(Spare)
  | mended(Spare)
  | ate(gain: Charge)
  | shocked(stunned: Size)
  | slipped_past(Species)
  | bitten(Species)
  | fish_taken(Species)

// Why an action can't be done.
pub type Refusal =
  | blocked
  | too_weak_to_glow
  | too_weak_to_shock(cost: Size)
  | too_weak_to_pulse(bulbs: Size)
  | nothing_to_use
  | has_no(Spare)

// How a level ended.
pub type Fate = got_through | killed_by(Species)

pub data Report {
  turns: Size,
  fish_eaten: Size,
  bulbs_lit: Size,
  bulb_count: Size,
  is_joined: Bool = false,
}

pub data Eel {
  cell: Cell,
  health: Health = max_health,
  is_glowing: Bool = false,
  // A shock is as bright as her glow, for the turn that it lasts.
  is_shocking: Bool = false,
  pouch: Pouch = Pouch { clips: 2, bulbs: 2 },
  gifts: Gifts = Gifts {},
}

pub data World {
  cave: Cave,
  wiring: Wiring,
  ends: Ends,
  eel: Eel,
  power: Power,
  spares: Map<Cell, Spare> = Map(),
  wildlife: Wildlife = Wildlife { creatures: [], rng: random.new(0) },
  turns: Size = 0,
  fish_eaten: Size = 0,
  ever_lit: Set<Cell> = Set(),
  is_joined: Bool = false,
  fate: Fate? = none,
}

pub fn World.new(
  take cave: Cave,
  wiring: Wiring,
  ends: Ends,
  start: Cell,
  charge: Charge,
) -> World {
  World { cave, wiring, ends, eel: Eel { cell: start }, power: Power.new(charge) }
}

pub fn World.light(self) -> Light {
  // She's never quite blind, and every bulb with charge shines.
  claim result.is_lit(@eel.cell)
  claim every cell: Cell {
    if @power.bulbs[cell] > 0 { result.is_lit(cell) }
  }

  // There's no other light. When she's dark, hers reaches only the cells that touch her.
  spec reach = if @eel.is_glowing or @eel.is_shocking { 5 } else { 1 }
  claim every cell: Cell {
    if result.is_lit(cell) {
      grid.span(@eel.cell, cell) <= reach
        or any bulb: Cell { @power.bulbs[bulb] > 0 and grid.span(bulb, cell) <= 10 }
    }
  }

  strength = if @eel.is_glowing or @eel.is_shocking { glow_strength } else { ember_strength }
  var burning = List<Source>()
  for cell in 0..cell_count {
    invariant every done in 0..cell {
      if @power.bulbs[done] > 0 {
        any source in burning { source.cell == done and source.strength > 0 }
      }
    }

    invariant every source in burning { @power.bulbs[source.cell] > 0 and source.strength <= 22 }

    units = @power.bulbs[cell]
    if units > 0 {
      burning.push(Source { cell, strength: bulb_strength(units) })
    }
  }

  Light.cast(@cave, Source { cell: @eel.cell, strength }, burning)
}

// Even the dimmest bulb outshines her glow. Units past the fifth only make it last longer.
fn bulb_strength(units: Size) -> Brightness { glow_strength + 2 * min(units, 5) }

pub fn World.report(self) -> Report {
  claim result.is_joined == @is_joined

  bulb_count = @wiring.fittings.count(fitting => fitting is some(:bulb | :blown_bulb))
  Report {
    turns: @turns,
    fish_eaten: @fish_eaten,
    bulbs_lit: @ever_lit.size,
    bulb_count,
    is_joined: @is_joined,
  }
}

spec fn World.is_a_meal(self, action: Action) -> Bool {
  action is :swim(direction) and any creature in @wildlife.creatures {
    creature.species is :minnow and grid.step(@eel.cell, direction) == creature.cell
  }
}

// The bulbs on the string whose bare wire this action touches, or none of them if it touches none.
spec fn World.bulbs_touched(self, action: Action) -> [Cell] {
  reached = match action {
    :swim(direction) => @cave.open_step(@eel.cell, direction)
    :use if not @cave.tiles[@eel.cell].is_exit() => some(@eel.cell)
    else => none
  }

  cell = reached else return []
  if @wiring.fittings[cell] is some(:bare_wire) { @wiring.connected_bulbs(cell) } else { [] }
}

spec fn is_a_repair(broken: Fitting?, mended: Fitting?, had: Pouch, has: Pouch) -> Bool {
  used = (had.clips - has.clips, had.bulbs - has.bulbs)
  (broken is some(:cut) and mended is some(:wire) and used == (1, 0))
    or (broken is some(:blown_bulb) and mended is some(:bulb) and used == (0, 1))
}

spec fn World.is_well_placed(self) -> Bool {
  @cave.is_open(@eel.cell) and @wildlife.is_well_placed(@cave, @eel.cell)
}

spec fn damage(events: [Event]) -> Int {
  events.sum(event => if event is :bitten(species) { species.bite } else { 0 })
}

// Plays a turn.
pub fn World.act(edit self, action: Action) -> List<Event> {
  require @fate is none

  // Only a fish adds to the charge in the level, and none comes back to her from the bulbs.
  spec food = if old @is_a_meal(action) { 20 + 5 * old @eel.gifts.appetite } else { 0 }
  claim @power.total() <= old @power.total() + food
  claim @power.store <= old @power.store + food

  // A touch lights every connected bulb, if she has a unit for each, and nothing else charges one.
  spec touched = old @bulbs_touched(action)
  spec is_a_pulse = 0 < touched.size <= min(old @power.store, power.full_pulse)
  claim if is_a_pulse {
    succeeds and every cell in touched {
      @power.bulbs[cell] > old @power.bulbs[cell] and @light().is_lit(cell)
    }
  }

  claim every cell: Cell {
    if @power.bulbs[cell] > old @power.bulbs[cell] { touched.has(cell) }
  }

  // In the turn of a pulse, the bulbs get all that she loses, apart from what her glow costs.
  claim if is_a_pulse and food == 0 {
    @power.total() == old @power.total() - if @eel.is_glowing { glow_cost } else { 0 }
  }

  // A pulse that lights both ends joins the level for good. Nothing else does, so the two ends have
  // always gained their charge in this one turn, from one string.
  spec has_both_ends = touched.has(old @ends.way_in) and touched.has(old @ends.way_out)
  claim if old @is_joined or (is_a_pulse and has_both_ends) { @is_joined }
  claim if @is_joined and not old @is_joined {
    has_both_ends
      and @power.bulbs[@ends.way_in] > old @power.bulbs[@ends.way_in]
      and @power.bulbs[@ends.way_out] > old @power.bulbs[@ends.way_out]
  }

  claim @ends == old @ends and @eel.gifts == old @eel.gifts

  // A shock lights the water only for its own turn, and a glow begins only when she asks.
  claim if succeeds and @fate != :got_through { @eel.is_shocking == (action is :shock) }
  claim if @eel.is_glowing and not old @eel.is_glowing { action is :switch_glow }

  // With no meal and no wire, she pays for a shock and a glow, and for nothing else.
  spec for_shock = if action is :shock { 25 - 3 * old @eel.gifts.thrift } else { 0 }
  claim if succeeds and @fate != :got_through and food == 0 and touched.is_empty() {
    @power.store == old @power.store - for_shock - if @eel.is_glowing { 1 } else { 0 }
  }

  // A string changes only where she mends it, which takes one spare of the right kind.
  claim every cell: Cell {
    if @wiring.fittings[cell] != old @wiring.fittings[cell] {
      action is :use
        and cell == @eel.cell
        and is_a_repair(
          old @wiring.fittings[cell],
          @wiring.fittings[cell],
          old @eel.pouch,
          @eel.pouch,
        )
    }
  }

  // An action that's refused takes no turn, and changes nothing.
  claim if fails { identical(self, old self) }

  // She can swim into any open cell, whatever is in it and however weak she is.
  claim if action is :swim(direction)
      and grid.step(old @eel.cell, direction) is some(next)
      and (old @cave).tiles[next] is :water | :shaft | :home {
    succeeds and @eel.cell == next
  }

  // Nothing that she does can cut her off from the way down, or keep her from taking it.
  claim @cave == old @cave
  claim if action is :use and (old @cave).tiles[old @eel.cell] is :shaft | :home {
    succeeds and @fate == :got_through
  }

  // No two bodies ever share a cell or enter the rock, no hunter dies, and no fish appears.
  claim if old @is_well_placed() {
    @is_well_placed() and @wildlife.hunter_count() == old @wildlife.hunter_count()
  }

  claim @wildlife.creatures.size <= old @wildlife.creatures.size

  // She loses health only by the bites that she's told of, and dies just when it runs out.
  claim if succeeds { @eel.health == max(old @eel.health - damage(result), 0) }
  claim if old @eel.health > 0 { (@fate is some(:killed_by(_))) == (@eel.health == 0) }

  // Each bite is from a hunter that was awake, and that she ended her move beside or swam into.
  // It's in the light that she sees by.
  claim if succeeds {
    every event in result {
      if event is :bitten(species) {
        any hunter in old @wildlife.creatures {
          hunter.species == species
            and hunter.stunned_turns == 0
            and grid.distance(hunter.cell, @eel.cell) <= 1
            and @light().is_lit(hunter.cell)
        }
      }
    }
  }

  // The creatures move once in each turn that she stays for, and by just the light that she then
  // sees.
  claim if succeeds and @fate != :got_through { Wildlife.take_turns.calls.size == 1 }
  claim every Wildlife.take_turns(_, cave, light, eel) returned _ {
    cave == @cave and light == @light() and eel == @eel.cell
  }

  var events = List<Event>()
  match action {
    :swim(direction) => @swim(direction, edit events)
    :wait => {}
    :switch_glow => @switch_glow()
    :shock => events.push(@shock())
    :use if @cave.tiles[@eel.cell].is_exit() => {
      @fate = :got_through
      return events
    }
    :use => events.push(@use())
  }

  // The rest of the turn takes nothing from bulbs that have just been given a pulse.
  prove if is_a_pulse {
    @power.is_fresh() and every cell in touched { @power.bulbs[cell] > old @power.bulbs[cell] }
  }

  // Her own move wakes nothing, and moves only a hunter that she swims into.
  prove every event in events { event is not :bitten(_) }
  prove every now in @wildlife.creatures {
    if now.stunned_turns == 0 {
      any before in old @wildlife.creatures {
        before.species == now.species
          and before.stunned_turns == 0
          and (before.cell == now.cell or before.cell == @eel.cell)
      }
    }
  }

  @turns += 1
  @eel.is_shocking = action is :shock
  @pay_for_glow(edit events)
  @power.burn()
  @move_creatures(edit events)

  // So those bulbs still have charge, and they shine.
  prove if is_a_pulse {
    every cell in touched { @power.bulbs[cell] > old @power.bulbs[cell] }
  }

  prove every cell: Cell {
    if @power.bulbs[cell] > 0 { @light().is_lit(cell) }
  }

  events
}

fn World.swim(edit self, direction: Direction, edit events: List<Event>) {
  claim if old @is_well_placed() {
    @is_well_placed() and @wildlife.hunter_count() == old @wildlife.hunter_count()
  }

  next = @cave.open_step(@eel.cell, direction) else fail Refusal.blocked
  if @wildlife.find(next) is some(index) { events.push(@meet(index)) }
  @eel.cell = next
  if @spares.get(@eel.cell) is some(spare) { events.push(@pick_up(spare)) }
  if @wiring.fittings[@eel.cell] is some(:bare_wire) { events.push(@touch_wire()) }
}

// She eats a fish. She changes places with a hunter, so that none can wall her in.
fn World.meet(edit self, index: Size) -> Event {
  species = @wildlife.creatures[index].species
  if species.is_hunter() {
    @wildlife.creatures[index].cell = @eel.cell
    return :slipped_past(species)
  }

  _ = @wildlife.creatures.remove(index)
  @fish_eaten += 1
  :ate(@power.feed(@eel.gifts.fish_charge()))
}

fn World.pick_up(edit self, spare: Spare) -> Event {
  if not @eel.pouch.add(spare) { return :no_room_for(spare) }
  _ = @spares.swap_remove(@eel.cell)
  :found(spare)
}

fn World.use(edit self) -> Event {
  claim if fails { identical(self, old self) }

  fitting = @wiring.fittings[@eel.cell] else fail Refusal.nothing_to_use
  if fitting is :bare_wire {
    touch = @touch_wire()
    if touch is :too_weak_to_pulse(bulbs) { fail Refusal.too_weak_to_pulse(bulbs) }
    return touch
  }

  spare = pouch.spare_for(fitting) else fail Refusal.nothing_to_use
  if not @eel.pouch.remove(spare) { fail Refusal.has_no(spare) }
  @wiring.fittings[@eel.cell] = spare.mends_to
  :mended(spare)
}

fn World.touch_wire(edit self) -> Event {
  // If she has a unit for each connected bulb, those all gain, and no others do.
  spec on_string = (old @wiring).connected_bulbs(old @eel.cell)
  spec is_strong_enough = on_string.size <= min(old @power.store, power.full_pulse)
  claim every cell: Cell {
    (@power.bulbs[cell] > old @power.bulbs[cell]) == (is_strong_enough and on_string.has(cell))
  }

  claim @power.total() == old @power.total()
  claim if is_strong_enough and on_string.size > 0 { @power.is_fresh() }
  claim if result is :too_weak_to_pulse(_) { identical(self, old self) }
  claim @is_joined
    == (old @is_joined
      or (is_strong_enough and on_string.has(@ends.way_in) and on_string.has(@ends.way_out)))

  connected = @wiring.connected_bulbs(@eel.cell)
  units = @power.pulse(connected) else return :too_weak_to_pulse(connected.size)
  @ever_lit.extend(connected)
  joining = joining_by(@is_joined, connected.has(@ends.way_in), connected.has(@ends.way_out))
  if joining is :joined { @is_joined = true }
  :pulsed(units, connected.size, joining)
}

fn World.shock(edit self) -> Event {
  claim if old @is_well_placed() {
    @is_well_placed() and @wildlife.hunter_count() == old @wildlife.hunter_count()
  }

  cost = @eel.gifts.shock_cost()
  if not @power.spend(cost) { fail Refusal.too_weak_to_shock(cost) }
  field = light.scatter(@cave, [Source { cell: @eel.cell, strength: shock_strength }])
  :shocked(@wildlife.stun(@eel.gifts.stun_turns(), cell => field[cell] > 0))
}

fn World.switch_glow(edit self) {
  if not @eel.is_glowing and @power.store < glow_cost { fail Refusal.too_weak_to_glow }
  @eel.is_glowing = not @eel.is_glowing
}

fn World.pay_for_glow(edit self, edit events: List<Event>) {
  if @eel.is_glowing and not @power.spend(glow_cost) {
    @eel.is_glowing = false
    events.push(:glow_failed)
  }
}

fn World.move_creatures(edit self, edit events: List<Event>) {
  claim @eel.health == max(old @eel.health - (damage(events) - damage(old events)), 0)
  claim every event in events[old events.size..] {
    if event is :bitten(species) {
      any hunter in old @wildlife.creatures {
        hunter.species == species and wildlife.is_poised(hunter, @light(), @eel.cell)
      }
    }
  }

  claim (old events).is_prefix_of(events)
  claim if old @is_well_placed() {
    @is_well_placed() and @wildlife.hunter_count() == old @wildlife.hunter_count()
  }

  for strike in @wildlife.take_turns(@cave, @light(), @eel.cell) {
    match strike {
      :ate_fish(species) => events.push(:fish_taken(species))
      :bit_her(species) => {
        @eel.health -= min(species.bite, @eel.health)
        if @eel.health == 0 and @fate is none { @fate = :killed_by(species) }
        events.push(:bitten(species))
      }
    }
  }
}
