import ./creatures { Creature }
import ./sketch { at, world_of }

fn World.play(edit self, actions: [Action]) -> List<Event> {
  var events = List<Event>()
  for action in actions { events.append(@act(action)) }
  events
}

test "swimming into rock takes no turn" {
  var level = world_of("@.#")
  _ = level.act(:swim(:east))
  expect level.act(:swim(:east)) fails :blocked
  expect level.eel.cell == at(1, 0) and level.turns == 1
}

test "her glow costs a unit a turn, and her ember is free" {
  var level = world_of("@.......", charge: 10)
  _ = level.play([:wait, :wait])
  expect level.power.store == 10
  expect level.light().is_lit(at(1, 0)) and not level.light().is_lit(at(2, 0))

  _ = level.play([:switch_glow, :wait, :wait])
  expect level.power.store == 7
  expect level.light().is_lit(at(5, 0)) and not level.light().is_lit(at(6, 0))
}

test "her glow goes out when she can't pay for it, and she can still swim" {
  var level = world_of("@.......", charge: 2)
  expect level.play([:switch_glow, :wait]).is_empty() and level.eel.is_glowing
  expect level.act(:swim(:east)) == [:glow_failed] and not level.eel.is_glowing
  expect level.act(:switch_glow) fails :too_weak_to_glow
}

test "touching a bare wire lights the bulbs up to the break" {
  var level = world_of("@*o-o-oxo")
  expect level.act(:swim(:east)) == [:pulsed(40, 3, :missed_both)]
  expect level.power.store == 60 and level.power.bulbs[..9] == [0, 0, 14, 0, 13, 0, 13, 0, 0]
}

// The fish and the hunter start at the very edge of the bulb's light, and out of her own. The
// tunnel is straight, since a fish that went round a corner could be out of sight for any time.
test "a touch of a wire draws a fish to the bulb, and then the hunter that eats it" (seed: u32) {
  var level = world_of("@*--{each("p", "C")}---------o.........f....")
  level.wiring.fittings[4] = :wire
  level.wildlife.rng = random.new(seed)
  bulb = at(14, 0)
  expect level.act(:swim(:east)) == [:pulsed(40, 1, :missed_both)]

  // Each comes one cell closer with every move, and the fish moves more often.
  _ = level.play([:wait; 5])
  [fish, hunter] = level.wildlife.creatures else panic("both are still there")
  expect fish.cell == bulb + 4
  expect hunter.cell == bulb - if hunter.species is :pike { 7 } else { 8 }

  expect level.play([:wait; 40]) == [:fish_taken(hunter.species)]
}

test "a bare wire is touched whatever is on it, and whether or not she glows" {
  is_glowing = each(true, false)
  (species, meal) = each((Species.minnow, 20), (Species.pike, 0))
  var level = world_of("@*o")
  level.eel.is_glowing = is_glowing
  level.wildlife.creatures.push(Creature { species, cell: 1 })
  expect level.act(:swim(:east)).has(:pulsed(40, 1, :missed_both)) and level.power.bulbs[2] == 40
  expect level.power.store == 60 + meal - if is_glowing { 1 } else { 0 }
}

test "she can stay on the wire and pulse again, but insulated wire takes nothing" {
  var level = world_of("@*-o")
  expect level.act(:use) fails :nothing_to_use
  expect level.play([:swim(:east), :wait, :use, :swim(:east)])
    == [:pulsed(40, 1, :missed_both), :pulsed(40, 1, :missed_both)]
  expect level.power.store == 20 and level.power.bulbs[3] == 80
}

test "with fewer units than bulbs, she keeps them" {
  var level = world_of("@*ooo", charge: 2)
  expect level.act(:swim(:east)) == [:too_weak_to_pulse(3)] and level.power.store == 2
}

test "trying a pulse that she's too weak for takes no turn, so nothing bites her for it" {
  var level = world_of("@*ooo\n#p###", charge: 2)
  level.wildlife.creatures[0].pause = 1
  _ = level.act(:swim(:east))
  expect level.act(:use) fails :too_weak_to_pulse(3)
  expect level.turns == 1 and level.eel.health == 12
}

test "more units make a bulb brighter, up to five" {
  (charge, brightness) = each((1, 14), (4, 20), (5, 22), (6, 22), (40, 22))
  var level = world_of("@*o", charge: charge)
  _ = level.act(:swim(:east))
  expect level.light().at(2) == brightness
}

test "a bulb dims as it burns, and goes out" {
  var level = world_of("@*{"-".repeat(20)}o", charge: 2)
  _ = level.act(:swim(:east))
  expect level.light().at(at(22, 0)) == 16
  _ = level.play([:wait; 10])
  expect level.light().at(at(22, 0)) == 14
  _ = level.play([:wait; 10])
  expect not level.light().is_lit(at(22, 0))
}

test "a bulb that goes out hides her in the same turn" {
  var level = world_of("@..p.o", charge: 1)
  _ = level.power.pulse([5])
  level.wildlife.creatures[0].pause = 10
  _ = level.play([:wait; 11])

  // A pike that darts has no pause, so this one only drifted.
  expect not level.light().is_lit(5) and level.wildlife.creatures[0].pause == 1
}

test "a clip and a spare bulb mend the string, and the next pulse goes all the way" {
  var level = world_of("*@....\nox0o..")
  expect level.play([:swim(:south), :use, :swim(:east), :use]) == [:mended(:clip), :mended(:bulb)]
  expect level.wiring.fittings[at(1, 1)] == :wire and level.wiring.fittings[at(2, 1)] == :bulb
  expect level.eel.pouch == Pouch { clips: 1, bulbs: 1 } and level.power.store == 100
  expect level.act(:use) fails :nothing_to_use
  expect level.play([:swim(:north), :swim(:west), :swim(:west)]) == [:pulsed(40, 3, :missed_both)]
}

test "a break needs the right spare" {
  var level = world_of("@x")
  level.eel.pouch = Pouch { clips: 0, bulbs: 1 }
  _ = level.act(:swim(:east))
  expect level.act(:use) fails :has_no(:clip)
  expect level.wiring.fittings[1] == :cut and level.eel.pouch.bulbs == 1
}

test "she picks up a spare once, and leaves one that she has no room for" {
  var level = world_of("@&!")
  level.eel.pouch.bulbs = pouch.capacity
  expect level.play([:swim(:east), :swim(:east), :swim(:west)])
    == [:found(:clip), :no_room_for(:bulb)]
  expect level.eel.pouch.clips == 3 and level.spares.keys() == [2]
}

test "eating a fish gives her charge, up to what she can hold" {
  var hungry = world_of("@f"), full = world_of("@f", charge: 195)
  expect hungry.act(:swim(:east)) == [:ate(20)] and hungry.power.store == 120
  expect hungry.wildlife.creatures.is_empty()
  expect full.act(:swim(:east)) == [:ate(5)] and full.power.store == 200
}

test "a hunter next to her bites every third turn" {
  var level = world_of("@p")
  expect level.play([:wait; 4]) == [:bitten(:pike), :bitten(:pike)] and level.eel.health == 8
}

test "a pike's bite takes 2 health, a conger's 3 and a catfish's 4" {
  (hunter, left) = each(("p", 10), ("c", 9), ("C", 8))
  var level = world_of("@{hunter}")
  _ = level.act(:wait)
  expect level.eel.health == left
}

test "a pike in a bulb's light doesn't notice her across dark water, until she glows" {
  is_glowing = each(true, false)
  var level = world_of("@...p.....o", charge: 1)
  _ = level.power.pulse([10])
  _ = level.power.feed(10)
  expect level.light().is_lit(4) and not level.light().is_lit(3)

  level.eel.is_glowing = is_glowing
  _ = level.act(:wait)
  expect level.wildlife.creatures[0].cell == if is_glowing { 3 } else { 5 }
}

test "a hunter takes a fish before her, if they're as near" {
  var level = world_of("@pfo")
  level.wildlife.creatures[0].pause = 1
  level.eel.is_glowing = true
  expect level.act(:wait) == [:fish_taken(:pike)] and level.power.store == 99
}

test "she can slip past a hunter that fills the tunnel" {
  var level = world_of("@C.")
  expect level.act(:swim(:east)) == [:slipped_past(:catfish), :bitten(:catfish)]
  expect level.eel.cell == 1 and level.wildlife.creatures[0].cell == 0
}

test "going dark shakes off a pike that her glow would keep on her tail" {
  is_glowing = each(true, false)
  var level = world_of("p.@{".".repeat(30)}")
  level.eel.is_glowing = is_glowing
  _ = level.play([:swim(:east); 20])
  expect (level.eel.cell - level.wildlife.creatures[0].cell <= 2) == is_glowing
}

test "a shock stuns what's within three cells, but not through rock" {
  var level = world_of("f#@f.pp")
  expect level.act(:shock) == [:shocked(2)] and level.power.store == 75
  stunned = level.wildlife.creatures.filter(creature => creature.stunned_turns > 0)
  expect stunned.map(creature => creature.cell) == [3, 5]
}

test "a stunned hunter is harmless for twelve turns, even if it was resting" {
  var level = world_of("@p")
  level.wildlife.creatures[0].pause = each(0, 8)
  _ = level.act(:shock)
  expect level.play([:wait; 11]).is_empty()
  expect level.act(:wait) == [:bitten(:pike)]
}

test "a shock lights the water for one turn" {
  var level = world_of("@.....")
  _ = level.act(:shock)
  expect level.light().is_lit(5)
  _ = level.act(:wait)
  expect not level.light().is_lit(5)
}

test "seeing, stunning and lighting all draw on the one store" {
  var level = world_of("@*o", charge: 66)
  _ = level.play([:swim(:east), :shock, :switch_glow])
  expect level.power.store == 0
  expect level.act(:shock) fails :too_weak_to_shock(25)
}

test "she takes the shaft only when she chooses, and nothing bites her as she goes" {
  var level = world_of("@>p")
  level.wildlife.creatures[0].pause = 1
  expect level.act(:swim(:east)).is_empty() and level.fate is none
  expect level.act(:use).is_empty() and level.fate == :got_through
}

test "the bite that takes the last of her health ends the level" {
  var level = world_of("p@C")
  level.eel.health = 1
  _ = level.act(:wait)
  expect level.eel.health == 0 and level.fate == :killed_by(:pike)
}

test "the report counts each bulb once, however often it's lit" {
  var level = world_of("@f*o-o0o")
  _ = level.play([:swim(:east), :swim(:east), :use])
  expect level.report() == Report { turns: 3, fish_eaten: 1, bulbs_lit: 2, bulb_count: 4 }
}

test "a pulse joins the level if it lights both ends, and otherwise says which it missed" {
  (string, bulbs, joining) = each<(Str, Size, Joining)>(
    ("A-*-Z", 2, :joined),
    ("Ao*xZ", 2, :missed_way_out),
    ("A0*-Z", 1, :missed_way_in),
    ("Ax*o.Z", 1, :missed_both),
  )
  var level = world_of("..@\n{string}")
  expect level.act(:swim(:south)) == [:pulsed(40, bulbs, joining)]
  expect level.is_joined == (joining is :joined)
}

test "two pulses that light an end each don't join it, nor does mending while they burn" {
  var level = world_of(".@..\nA*x*Z")
  expect level.play([:swim(:south), :swim(:east), :swim(:east), :swim(:west), :use])
    == [:pulsed(40, 1, :missed_way_out), :pulsed(40, 1, :missed_way_in), :mended(:clip)]
  expect level.power.bulbs[at(0, 1)] > 0 and level.power.bulbs[at(4, 1)] > 0
  expect not level.is_joined
  expect level.act(:swim(:west)) == [:pulsed(20, 2, :joined)]
}

test "a touch joins the level only if she has a unit for every bulb on the string" {
  drawing = "@*AZ{"o".repeat(13)}"
  var weak = world_of(drawing, charge: 14), strong = world_of(drawing, charge: 15)
  expect weak.act(:swim(:east)) == [:too_weak_to_pulse(15)] and not weak.is_joined
  expect strong.act(:swim(:east)) == [:pulsed(15, 15, :joined)] and strong.power.store == 0
}

test "a fish on the wire can give her the charge that joins the level" {
  var level = world_of("@*AZ", charge: 0)
  level.wildlife.creatures.push(Creature { species: :minnow, cell: 1 })
  expect level.act(:swim(:east)) == [:ate(20), :pulsed(20, 2, :joined)]
}

test "a level stays joined after its bulbs burn out, and is joined only once" {
  var level = world_of("@*AZ.*o", charge: 2)
  _ = level.act(:swim(:east))
  _ = level.play([:wait; 10])
  expect level.power.bulbs.sum() == 0 and level.is_joined

  _ = level.power.feed(80)
  expect level.act(:use) == [:pulsed(40, 2, :was_joined)]
  expect level.play([:swim(:east); 4]) == [:pulsed(40, 1, :was_joined)] and level.is_joined
}

test "Thrift makes a shock cheaper, and with any less charge it's refused" {
  (thrift, cost) = each((0, 25), (1, 22), (2, 19), (3, 16))
  var level = world_of("@", charge: cost), weak = world_of("@", charge: cost - 1)
  (level.eel.gifts, weak.eel.gifts) = (Gifts { thrift }, Gifts { thrift })
  expect level.act(:shock) == [:shocked(0)] and level.power.store == 0
  expect weak.act(:shock) fails :too_weak_to_shock(needed) and needed == cost
  expect weak.turns == 0 and weak.power.store == cost - 1
}

test "Appetite makes a fish worth more, up to what she can hold" {
  (appetite, gain) = each((0, 20), (1, 25), (2, 30), (3, 35))
  var hungry = world_of("@f"), full = world_of("@f", charge: 185)
  (hungry.eel.gifts, full.eel.gifts) = (Gifts { appetite }, Gifts { appetite })
  expect hungry.act(:swim(:east)) == [:ate(gain)] and hungry.power.store == 100 + gain
  expect full.act(:swim(:east)) == [:ate(15)] and full.power.store == 200
}

test "Sting makes a stunned pike miss more turns" {
  (sting, missed) = each((0, 12), (1, 18), (2, 24), (3, 30))
  var level = world_of("@p")
  level.eel.gifts = Gifts { sting }
  expect level.act(:shock) == [:shocked(1)]
  for _ in 1..missed { expect level.act(:wait).is_empty() }
  expect level.act(:wait) == [:bitten(:pike)]
}
