// The words for what happens.
import ./dive { Glimpse }
import ./pouch { Spare }
import ./power
import ./world { Event, Refusal }

pub fn tell(event: Event) -> Text {
  match event {
    :glow_failed => "Your charge is gone, and your glow with it."
    :pulsed(units, bulbs) => "A pulse of {units} lights {bulbs.with_noun("bulb", "bulbs")}."
    :too_weak_to_pulse(bulbs) => "You're too weak. This string needs a charge of {bulbs}."
    :ate(0) => "You swallow a fish, but you can hold no more charge."
    :ate(gain) => "You swallow a fish, and gain {gain} charge."
    :shocked(0) => "Your shock catches nothing."
    :shocked(stunned) => "Your shock stuns {stunned.with_noun("creature", "creatures")}."
    :slipped_past(species) => "You slip past the {species.name}."
    :bitten(species) => "The {species.name} bites you!"
    :fish_taken(species) => "A {species.name} snaps up a fish."
    :found(spare) => "You find a {name_of(spare)}."
    :no_room_for(spare) => "You can't carry another {name_of(spare)}."
    :mended(:clip) => "You clip the two ends together."
    :mended(:bulb) => "You twist a new bulb into the socket."
  }
}

table name_of(spare: Spare) -> Str {
  :clip => "clip"
  :bulb => "spare bulb"
}

pub fn explain(refusal: Refusal) -> Text {
  match refusal {
    :blocked => "The way is blocked."
    :too_weak_to_glow => "You have no charge to glow with."
    :too_weak_to_shock => "A shock takes {world.shock_cost} charge."
    :nothing_to_use => "There's nothing here to use."
    :has_no(spare) => "You have no {name_of(spare)}."
  }
}

// What she can do in the cell that she's in.
pub fn hint(here: Glimpse) -> Text {
  match here.fitting {
    some(:bare_wire) => "A bare wire. Press e to send another pulse of up to {power.full_pulse}."
    some(:cut) => "The wire is cut here. Press e to splice it with a clip."
    some(:blown_bulb) => "A blown bulb breaks the string here. Press e to fit a spare."
    some(:wire | :bulb) | none => ""
  }
}
