import ./sketch { at, world_of }

fn World.play(edit self, actions: [Action]) -> List<Event> {
  var events = List<Event>()
  for action in actions { events.append(@act(action)) }
  events
}

test "swimming into rock takes no turn" {
  var level = world_of("@.#")
  _ = level.act(:swim(:east))
  expect level.act(:swim(:east)) fails :blocked
  expect level.eel.cell == at(1, 0) and level.turns == 1
}

test "her glow costs a unit a turn, and her ember is free" {
  var level = world_of("@.......", charge: 10)
  _ = level.play([:wait, :wait])
  expect level.power.store == 10
  expect level.light().is_lit(at(1, 0)) and not level.light().is_lit(at(2, 0))

  _ = level.play([:switch_glow, :wait, :wait])
  expect level.power.store == 7
  expect level.light().is_lit(at(5, 0)) and not level.light().is_lit(at(6, 0))
}

test "her glow goes out when she can't pay for it, and she can still swim" {
  var level = world_of("@.......", charge: 2)
  expect level.play([:switch_glow, :wait]).is_empty() and level.eel.is_glowing
  expect level.act(:swim(:east)) == [:glow_failed] and not level.eel.is_glowing
  expect level.act(:switch_glow) fails :too_weak_to_glow
}
