// The words for what happens.
import ./dive { Glimpse }
import ./power
import ./world { Event, Refusal }

pub fn tell(event: Event) -> Text {
  match event {
    :glow_failed => "Your charge is gone, and your glow with it."
    :pulsed(units, bulbs) => "A pulse of {units} lights {bulbs.with_noun("bulb", "bulbs")}."
    :too_weak_to_pulse(bulbs) => "You're too weak. This string needs a charge of {bulbs}."
  }
}

pub table explain(refusal: Refusal) -> Str {
  :blocked          => "The way is blocked."
  :too_weak_to_glow => "You have no charge to glow with."
  :nothing_to_use   => "There's nothing here to use."
}

// What she can do in the cell that she's in.
pub fn hint(here: Glimpse) -> Text {
  match here.fitting {
    some(:bare_wire) => "A bare wire. Press e to send another pulse of up to {power.full_pulse}."
    else => ""
  }
}
