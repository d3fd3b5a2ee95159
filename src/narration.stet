// The words for what happens.
import ./dive { Glimpse }
import ./gifts { Gift }
import ./levels { Level }
import ./pouch { Spare }
import ./power
import ./world { Event, Joining, Refusal }

pub table arrival(level: Level) -> Str {
  :adit           => "Press g to glow. Eat fish f. Swim into a bare wire * to light bulbs. To join the level, mend wires so one pulse lights both end bulbs ◇. Leave by the shaft ▼."
  :pump_rooms     => "Pike P follow fish to the light, and chase what they see. Go dark to lose one, or stun it with a shock."
  :ore_chutes     => "A catfish W lives here. It's slow, but its bite is the worst in the mine."
  :pony_stables   => "Congers S are drawn to your glow, but they can't bear the glare near a bulb."
  :old_stopes     => "The workings run on and on. A mended string would show you a long way."
  :sump           => "The water is cold and crowded. Home is just below."
  :bottom_gallery => "The bottom gallery! Your home ⌂ is somewhere at the far end."
}

pub fn tell(event: Event) -> Text {
  match event {
    :glow_failed => "Your charge is gone, and your glow with it."
    :pulsed(units, bulbs, joining) => {
      "A pulse of {units} lights {bulbs.with_noun("bulb", "bulbs")}.{remark_on(joining)}"
    }
    :too_weak_to_pulse(bulbs) => "You're too weak. This string needs a charge of {bulbs}."
    :ate(0) => "You swallow a fish, but you can hold no more charge."
    :ate(gain) => "You swallow a fish, and gain {gain} charge."
    :shocked(0) => "Your shock catches nothing."
    :shocked(stunned) => "Your shock stuns {stunned.with_noun("creature", "creatures")}."
    :slipped_past(species) => "You slip past the {species.name}."
    :bitten(species) => "The {species.name} bites you!"
    :fish_taken(species) => "A {species.name} snaps up a fish."
    :found(spare) => "You find a {name_of(spare)}."
    :no_room_for(spare) => "You can't carry another {name_of(spare)}."
    :mended(:clip) => "You clip the two ends together."
    :mended(:bulb) => "You twist a new bulb into the socket."
  }
}

table remark_on(joining: Joining) -> Str {
  :missed_both    => " It missed where you came in, and the way out."
  :missed_way_in  => " It missed where you came in."
  :missed_way_out => " It missed the way out."
  :joined         => " The level is joined!"
  :was_joined     => ""
}

table name_of(spare: Spare) -> Str {
  :clip => "clip"
  :bulb => "spare bulb"
}

pub fn explain(refusal: Refusal) -> Text {
  match refusal {
    :blocked => "The way is blocked."
    :too_weak_to_glow => "You have no charge to glow with."
    :too_weak_to_shock(cost) => "A shock takes {cost} charge."
    :too_weak_to_pulse(bulbs) => tell(:too_weak_to_pulse(bulbs))
    :nothing_to_use => "There's nothing here to use."
    :has_no(spare) => "You have no {name_of(spare)}."
  }
}

pub fn no_more_of(gift: Gift) -> Text {
  "You have {gifts.max_of_a_kind} of {gift.title}, which is the most of one kind. Choose another."
}

// What she can do in the cell that she's in.
pub fn hint(here: Glimpse, is_joined: Bool) -> Text {
  if here.tile.is_exit() { return exit_hint(here.tile is :home, is_joined) }
  match here.fitting {
    some(:bare_wire) => "A bare wire. Press e to send another pulse of up to {power.full_pulse}."
    some(:cut) => "The wire is cut here. Press e to splice it with a clip."
    some(:blown_bulb) => "A blown bulb breaks the string here. Press e to fit a spare."
    some(:wire | :bulb) | none => ""
  }
}

// There's no rest or gift below the last level, so there she forgoes only the mark.
table exit_hint(is_home: Bool, is_joined: Bool) -> Str {
  false | true  => "The shaft. Press e to swim down."
  false | false => "Press e to swim down. This level isn't joined, so you'd get no rest and no gift."
  true  | true  => "Home at last. Press e to go in."
  true  | false => "Home at last. Press e to go in, though this level won't count as joined."
}
