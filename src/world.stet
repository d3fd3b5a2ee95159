// One level as it really is, and the rules of a turn. The player sees it only through a Dive.
import ./cave { Cave }
import ./grid { Cell, Direction }
import ./light { Light, Source }
import ./power { Charge, Power }

pub const glow_cost = 1  // for each turn

// Her ember is free, and lights only the cells that touch her. So she's never quite blind.
const ember_strength = 4
const glow_strength = 12

pub type Action = swim(Direction) | wait | switch_glow

pub type Event = glow_failed

// Why an action can't be done.
pub type Refusal = blocked | too_weak_to_glow

pub data Eel { cell: Cell, is_glowing: Bool = false }

pub data World { cave: Cave, eel: Eel, power: Power, turns: Size = 0 }

pub fn World.new(take cave: Cave, start: Cell, charge: Charge) -> World {
  World { cave, eel: Eel { cell: start }, power: Power.new(charge) }
}

pub fn World.light(self) -> Light {
  strength = if @eel.is_glowing { glow_strength } else { ember_strength }
  Light.cast(@cave, Source { cell: @eel.cell, strength }, [])
}

// Plays a turn. An action that's refused takes no turn, and changes nothing.
pub fn World.act(edit self, action: Action) -> List<Event> {
  var events = List<Event>()
  match action {
    :swim(direction) => @eel.cell = @cave.open_step(@eel.cell, direction) else fail Refusal.blocked
    :wait => {}
    :switch_glow => @switch_glow()
  }

  @turns += 1
  @pay_for_glow(edit events)
  events
}

fn World.switch_glow(edit self) {
  if not @eel.is_glowing and @power.store < glow_cost { fail Refusal.too_weak_to_glow }
  @eel.is_glowing = not @eel.is_glowing
}

fn World.pay_for_glow(edit self, edit events: List<Event>) {
  if @eel.is_glowing and not @power.spend(glow_cost) {
    @eel.is_glowing = false
    events.push(:glow_failed)
  }
}
