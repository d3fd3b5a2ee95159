// One level as it really is, and the rules of a turn. The player sees it only through a Dive.
part world_rules

import random
import ./cave { Cave }
import ./creatures { Species }
import ./gifts { Gifts }
import ./grid { Cell, Direction, cell_count }
import ./light { Brightness, Light, Source }
import ./pouch { Pouch, Spare }
import ./power { Charge, Power }
import ./wildlife { Wildlife }
import ./wiring { Ends, Fitting, Wiring }

pub const glow_cost = 1  // for each turn
pub const max_health = 12

pub type Health = Int where 0 <= it <= max_health

// Her ember is free, and lights only the cells that touch her. So she's never quite blind.
const ember_strength = 4
const glow_strength = 12

// A shock spreads through the water as light of this strength would, which is for three cells.
const shock_strength = 7

// `use` acts on whatever is in her own cell.
pub type Action = swim(Direction) | wait | switch_glow | shock | use

// What a pulse did toward joining the level.
pub type Joining = missed_both | missed_way_in | missed_way_out | joined | was_joined

table joining_by(was_joined: Bool, lights_way_in: Bool, lights_way_out: Bool) -> Joining {
  true  | _     | _     => :was_joined
  false | true  | true  => :joined
  false | true  | false => :missed_way_out
  false | false | true  => :missed_way_in
  false | false | false => :missed_both
}

pub type Event =
  | glow_failed
  | pulsed(units: Charge, bulbs: Size, Joining)
  | too_weak_to_pulse(bulbs: Size)
  | found(Spare)
  | no_room_for(Spare)
  | mended(Spare)
  | ate(gain: Charge)
  | shocked(stunned: Size)
  | slipped_past(Species)
  | bitten(Species)
  | fish_taken(Species)

// Why an action can't be done.
pub type Refusal =
  | blocked
  | too_weak_to_glow
  | too_weak_to_shock(cost: Size)
  | too_weak_to_pulse(bulbs: Size)
  | nothing_to_use
  | has_no(Spare)

// How a level ended.
pub type Fate = got_through | killed_by(Species)

pub data Report {
  turns: Size,
  fish_eaten: Size,
  bulbs_lit: Size,
  bulb_count: Size,
  is_joined: Bool = false,
}

pub data Eel {
  cell: Cell,
  health: Health = max_health,
  is_glowing: Bool = false,
  // A shock is as bright as her glow, for the turn that it lasts.
  is_shocking: Bool = false,
  // She has neither until `Expedition.enter` hands her its own.
  pouch: Pouch = Pouch {},
  gifts: Gifts = Gifts {},
}

pub data World {
  cave: Cave,
  wiring: Wiring,
  ends: Ends,
  eel: Eel,
  power: Power,
  spares: Map<Cell, Spare> = Map(),
  wildlife: Wildlife = Wildlife { creatures: [], rng: random.new(0) },
  turns: Size = 0,
  fish_eaten: Size = 0,
  ever_lit: Set<Cell> = Set(),
  is_joined: Bool = false,
  fate: Fate? = none,
}

pub fn World.new(
  take cave: Cave,
  wiring: Wiring,
  ends: Ends,
  start: Cell,
  charge: Charge,
) -> World {
  World { cave, wiring, ends, eel: Eel { cell: start }, power: Power.new(charge) }
}

pub fn World.light(self) -> Light {
  // She's never quite blind, and every bulb with charge shines.
  claim result.is_lit(@eel.cell)
  claim every cell: Cell {
    if @power.bulbs[cell] > 0 { result.is_lit(cell) }
  }

  // There's no other light. When she's dark, hers reaches only the cells that touch her.
  spec reach = if @eel.is_glowing or @eel.is_shocking { 5 } else { 1 }
  claim every cell: Cell {
    if result.is_lit(cell) {
      grid.span(@eel.cell, cell) <= reach
        or any bulb: Cell { @power.bulbs[bulb] > 0 and grid.span(bulb, cell) <= 10 }
    }
  }

  strength = if @eel.is_glowing or @eel.is_shocking { glow_strength } else { ember_strength }
  var burning = List<Source>()
  for cell in 0..cell_count {
    invariant every done in 0..cell {
      if @power.bulbs[done] > 0 {
        any source in burning { source.cell == done and source.strength > 0 }
      }
    }

    invariant every source in burning { @power.bulbs[source.cell] > 0 and source.strength <= 22 }

    units = @power.bulbs[cell]
    if units > 0 {
      burning.push(Source { cell, strength: bulb_strength(units) })
    }
  }

  Light.cast(@cave, Source { cell: @eel.cell, strength }, burning)
}

// Even the dimmest bulb outshines her glow. Units past the fifth only make it last longer.
fn bulb_strength(units: Size) -> Brightness { glow_strength + 2 * min(units, 5) }

pub fn World.report(self) -> Report {
  claim result.is_joined == @is_joined

  bulb_count = @wiring.fittings.count(fitting => fitting is some(:bulb | :blown_bulb))
  Report {
    turns: @turns,
    fish_eaten: @fish_eaten,
    bulbs_lit: @ever_lit.size,
    bulb_count,
    is_joined: @is_joined,
  }
}

// Plays a turn. The longer claims are spelled out in world_rules.stet.
pub fn World.act(edit self, action: Action) -> List<Event> {
  require @fate is none

  // An action that's refused changes nothing, and none changes the rock, the ends or her gifts.
  claim if fails { identical(self, old self) }
  claim @cave == old @cave and @ends == old @ends and @eel.gifts == old @eel.gifts

  // Charge.
  claim @gains_charge_only_by_eating(old self, action)
  claim @wastes_none_of_a_pulse(old self, action)
  claim if succeeds and @fate != :got_through { @pays_only_for_shock_and_glow(old self, action) }

  // Wires.
  spec is_a_pulse = old @is_a_pulse(action)
  claim if is_a_pulse { succeeds and @lights_every_bulb_touched(old self, action) }
  claim @charges_only_bulbs_touched(old self, action)
  claim @changes_strings_only_by_mending(old self, action)

  // A pulse that lights both ends joins the level for good, and nothing else does.
  claim if old @is_joined or (is_a_pulse and old @touches_both_ends(action)) { @is_joined }
  claim if @is_joined and not old @is_joined { @charges_both_ends_at_once(old self, action) }

  // A shock lights the water only for its own turn, and a glow begins only when she asks.
  claim if succeeds and @fate != :got_through { @eel.is_shocking == (action is :shock) }
  claim if @eel.is_glowing and not old @eel.is_glowing { action is :switch_glow }

  // She can always swim into an open cell, whatever is in it, and take the way out.
  claim if old @open_cell_ahead(action) is some(next) { succeeds and @eel.cell == next }
  claim if action is :use and (old @cave).tiles[old @eel.cell] is :shaft | :home {
    succeeds and @fate == :got_through
  }

  // She loses health only by the bites that she's told of, and dies just when it runs out.
  claim if succeeds { @eel.health == max(old @eel.health - damage(result), 0) }
  claim if succeeds { @is_bitten_only_from_beside(old self, result) }
  claim if old @eel.health > 0 { (@fate is some(:killed_by(_))) == (@eel.health == 0) }

  // No creature appears. They move once in each turn that she stays for, and by just the light that
  // she then sees.
  claim @keeps_bodies_in_place(old self)
  claim @wildlife.creatures.size <= old @wildlife.creatures.size
  claim if succeeds and @fate != :got_through { Wildlife.take_turns.calls.size == 1 }
  claim every Wildlife.take_turns(_, cave, light, eel) returned _ {
    cave == @cave and light == @light() and eel == @eel.cell
  }

  spec touched = old @bulbs_touched(action)
  var events = List<Event>()
  match action {
    :swim(direction) => @swim(direction, edit events)
    :wait => {}
    :switch_glow => @switch_glow()
    :shock => events.push(@shock())
    :use if @cave.tiles[@eel.cell].is_exit() => {
      @fate = :got_through
      return events
    }
    :use => events.push(@use())
  }

  // The rest of the turn takes nothing from bulbs that have just been given a pulse.
  prove if is_a_pulse {
    @power.is_fresh() and every cell in touched { @power.bulbs[cell] > old @power.bulbs[cell] }
  }

  // Her own move wakes nothing, and moves only a hunter that she swims into.
  prove every event in events { event is not :bitten(_) }
  prove every now in @wildlife.creatures {
    if now.stunned_turns == 0 {
      any before in old @wildlife.creatures {
        before.species == now.species
          and before.stunned_turns == 0
          and (before.cell == now.cell or before.cell == @eel.cell)
      }
    }
  }

  @turns += 1
  @eel.is_shocking = action is :shock
  @pay_for_glow(edit events)
  @power.burn()
  @move_creatures(edit events)

  // So those bulbs still have charge, and they shine.
  prove if is_a_pulse {
    every cell in touched { @power.bulbs[cell] > old @power.bulbs[cell] }
  }

  prove every cell: Cell {
    if @power.bulbs[cell] > 0 { @light().is_lit(cell) }
  }

  events
}

fn World.swim(edit self, direction: Direction, edit events: List<Event>) {
  claim @keeps_bodies_in_place(old self)

  next = @cave.open_step(@eel.cell, direction) else fail Refusal.blocked
  if @wildlife.find(next) is some(index) { events.push(@meet(index)) }
  @eel.cell = next
  if @spares.get(@eel.cell) is some(spare) { events.push(@pick_up(spare)) }
  if @wiring.fittings[@eel.cell] is some(:bare_wire) { events.push(@touch_wire()) }
}

// She eats a fish. She changes places with a hunter, so that none can wall her in.
fn World.meet(edit self, index: Size) -> Event {
  species = @wildlife.creatures[index].species
  if species.is_hunter() {
    @wildlife.creatures[index].cell = @eel.cell
    return :slipped_past(species)
  }

  _ = @wildlife.creatures.remove(index)
  @fish_eaten += 1
  :ate(@power.feed(@eel.gifts.fish_charge()))
}

fn World.pick_up(edit self, spare: Spare) -> Event {
  if not @eel.pouch.add(spare) { return :no_room_for(spare) }
  _ = @spares.swap_remove(@eel.cell)
  :found(spare)
}

fn World.use(edit self) -> Event {
  claim if fails { identical(self, old self) }
  claim @changes_strings_only_by_mending(old self, :use)

  fitting = @wiring.fittings[@eel.cell] else fail Refusal.nothing_to_use
  if fitting is :bare_wire {
    touch = @touch_wire()
    if touch is :too_weak_to_pulse(bulbs) { fail Refusal.too_weak_to_pulse(bulbs) }
    return touch
  }

  spare = pouch.spare_for(fitting) else fail Refusal.nothing_to_use
  if not @eel.pouch.remove(spare) { fail Refusal.has_no(spare) }
  @wiring.fittings[@eel.cell] = spare.mends_to
  :mended(spare)
}

fn World.touch_wire(edit self) -> Event {
  // If she has a unit for each connected bulb, those all gain, and no others do. The 40 is bare on
  // purpose, as in world_rules.stet.
  spec on_string = (old @wiring).connected_bulbs(old @eel.cell)
  spec is_strong_enough = on_string.size <= min(old @power.store, 40)
  claim every cell: Cell {
    (@power.bulbs[cell] > old @power.bulbs[cell]) == (is_strong_enough and on_string.has(cell))
  }

  claim @power.total() == old @power.total()
  claim if is_strong_enough and on_string.size > 0 { @power.is_fresh() }
  claim if result is :too_weak_to_pulse(_) { identical(self, old self) }
  claim @is_joined
    == (old @is_joined
      or (is_strong_enough and on_string.has(@ends.way_in) and on_string.has(@ends.way_out)))

  connected = @wiring.connected_bulbs(@eel.cell)
  units = @power.pulse(connected) else return :too_weak_to_pulse(connected.size)
  @ever_lit.extend(connected)
  joining = joining_by(@is_joined, connected.has(@ends.way_in), connected.has(@ends.way_out))
  if joining is :joined { @is_joined = true }
  :pulsed(units, connected.size, joining)
}

fn World.shock(edit self) -> Event {
  claim @keeps_bodies_in_place(old self)

  cost = @eel.gifts.shock_cost()
  if not @power.spend(cost) { fail Refusal.too_weak_to_shock(cost) }
  field = light.scatter(@cave, [Source { cell: @eel.cell, strength: shock_strength }])
  :shocked(@wildlife.stun(@eel.gifts.stun_turns(), cell => field[cell] > 0))
}

fn World.switch_glow(edit self) {
  if not @eel.is_glowing and @power.store < glow_cost { fail Refusal.too_weak_to_glow }
  @eel.is_glowing = not @eel.is_glowing
}

fn World.pay_for_glow(edit self, edit events: List<Event>) {
  if @eel.is_glowing and not @power.spend(glow_cost) {
    @eel.is_glowing = false
    events.push(:glow_failed)
  }
}

fn World.move_creatures(edit self, edit events: List<Event>) {
  claim @eel.health == max(old @eel.health - (damage(events) - damage(old events)), 0)
  claim every event in events[old events.size..] {
    if event is :bitten(species) {
      any hunter in old @wildlife.creatures {
        hunter.species == species and wildlife.is_poised(hunter, @light(), @eel.cell)
      }
    }
  }

  claim (old events).is_prefix_of(events)
  claim @keeps_bodies_in_place(old self)

  for strike in @wildlife.take_turns(@cave, @light(), @eel.cell) {
    match strike {
      :ate_fish(species) => events.push(:fish_taken(species))
      :bit_her(species) => {
        @eel.health -= min(species.bite, @eel.health)
        if @eel.health == 0 and @fate is none { @fate = :killed_by(species) }
        events.push(:bitten(species))
      }
    }
  }
}
