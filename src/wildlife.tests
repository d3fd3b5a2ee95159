import random
import ./grid
import ./light { Source }
import ./sketch { at, marked, world_of }

// The creatures of a drawing after some turns in steady light. An o is a burning bulb.
fn after_turns(drawing: Str, turns: Int, seed: u32, glow: light.Brightness = 4) -> List<Creature> {
  var level = world_of(drawing)
  level.wildlife.rng = random.new(seed)
  bulbs = marked(drawing, 'o').map(cell => Source { cell, strength: 20 })
  light = Light.cast(level.cave, Source { cell: level.eel.cell, strength: glow }, bulbs)
  for _ in 0..turns {
    _ = level.wildlife.take_turns(level.cave, light, level.eel.cell)
  }

  level.wildlife.creatures
}

test "a fish follows a bulb's light around a corner, and stays in it" (seed: u32) {
  drawing = """
    o.....#@
    #####.##
    ...f..##
    """
  fish = after_turns(drawing, each(6, 60), seed)[0]
  expect grid.distance(fish.cell, at(0, 0)) <= 3
}

test "her glow draws a fish, but not within her reach" (seed: u32) {
  expect after_turns("@....f....", 1, seed, glow: 12)[0].cell == 4
  expect after_turns("@....f....", each(2..9), seed, glow: 12)[0].cell >= 3
}

test "a fish that's dazzled doesn't flee" (seed: u32) {
  expect after_turns("@f........", 1, seed)[0].cell == 2
  expect after_turns("o.@f......", 5, seed)[0].cell == 3
}

test "fish come to a bulb first, and the pike that follows eats them" (seed: u32) {
  drawing = "p........o........f#@"
  [fish, pike] = after_turns(drawing, 4, seed) else panic("both are still there")
  expect grid.distance(fish.cell, 9) < grid.distance(pike.cell, 9)
  expect after_turns(drawing, 30, seed).map(creature => creature.species) == [:pike]
}

test "a hunter darts at her glow, but drifts on when she's dark" (seed: u32) {
  expect after_turns("@....p....", 3, seed, glow: 12)[0].cell == 2
  expect after_turns("@....C....", 3, seed, glow: 12)[0].cell == 3
  expect after_turns("@....p....", 1, seed)[0].pause == 1
}

test "a conger leaves a bulb's glare, and won't go back in after her" (seed: u32) {
  conger = after_turns("o@c...........", each(2..20), seed)[0]
  expect conger.cell >= 4
}

test "in the dark, creatures do the same wherever she is" (seed: u32, first: u8, second: u8) {
  room = "p.f..C\n.f..c.\n......\n######\n"
  hiding = [first, second].map(place => room + ".".repeat(place % 6) + "@")
  expect after_turns(hiding[0], 30, seed) == after_turns(hiding[1], 30, seed)
  expect after_turns(hiding[0], 30, seed).size == 5
}

// Creatures take their turns in the order of the list, which shifts when a fish is eaten.
test "each creature has one turn, wherever an eaten fish is in the order" {
  var level = world_of("fpo..C.c#@")
  [fish, pike, catfish, conger] = level.wildlife.creatures else panic("there are four")
  var order: List<Creature> = [Creature { ..catfish, stunned_turns: 5 }]
  order.insert(each(0..2), Creature { ..conger, pause: 5 })
  order.insert(each(0..3), pike)
  order.insert(each(0..4), Creature { ..fish, stunned_turns: 5 })
  level.wildlife.creatures = order

  light =
    Light.cast(level.cave, Source { cell: 9, strength: 4 }, [Source { cell: 2, strength: 14 }])
  expect level.wildlife.take_turns(level.cave, light, level.eel.cell) == [:ate_fish(:pike)]
  expect level.wildlife.creatures.sorted_by(creature => creature.cell) == [
    Creature { ..pike, pause: 8 },
    Creature { ..catfish, stunned_turns: 4 },
    Creature { ..conger, pause: 4 },
  ]
}

// Her light is kept the same, so that nothing but her place differs.
test "creatures in a bulb's light do the same wherever she is, across dark water" (seed: u32) {
  level = world_of("p.f..C.....@\n.f...c......\n............")
  var light = Light { from_eel: [0; grid.cell_count], from_bulbs: [0; grid.cell_count] }
  for row in 0..3 {
    for column in 0..6 { light.from_bulbs[at(column, row)] = 12 }
    for column in 8..12 { light.from_eel[at(column, row)] = 4 }
  }

  var near = Wildlife { ..level.wildlife, rng: random.new(seed) }
  var far = copy near
  for _ in 0..2 {
    expect near.take_turns(level.cave, light, at(8, 1))
      == far.take_turns(level.cave, light, at(11, 2))
    expect near.creatures == far.creatures
  }
}

// The first fish is in the glare, and the second is as near to the conger as she is.
test "a fish that a conger can't reach doesn't hide the one that it can" {
  var level = world_of("o..fcf\n####@#")
  for edit fish in level.wildlife.creatures[..2] { fish.stunned_turns = 5 }
  light = Light.cast(level.cave, Source { cell: at(4, 1), strength: 4 }, [
    Source { cell: 0, strength: 20 },
  ])
  expect level.wildlife.take_turns(level.cave, light, level.eel.cell) == [:ate_fish(:conger)]
  expect level.wildlife.creatures.map(creature => creature.cell) == [3, 4]
}

// Its room is five cells square, all lit and in plain sight, with glare anywhere but on the hunter.
test "a hunter goes for the nearest prey that it can bear to, and a fish wins a tie" (
  places: List<u8>,
  glare: [Bool; 25],
  seed: u32,
) {
  species = each(Species.pike, :catfish, :conger)
  home = at(2, 2)
  var light = Light { from_eel: [5; grid.cell_count], from_bulbs: [0; grid.cell_count] }
  for place, is_bright in glare {
    if is_bright { light.from_bulbs[at(place % 5, place / 5)] = 13 }
  }

  light.from_bulbs[home] = 0
  cells = Set.of(places.map(place => at(place % 5, place / 5 % 5))).keys().filter(it => it != home)
  eel = cells.first() else return
  var room = Wildlife { creatures: [Creature { species, cell: home }], rng: random.new(seed) }
  for cell in cells[1..] { room.creatures.push(Creature { species: :minnow, cell }) }
  struck = room.take_turn(0, sketch.cave_of(".....\n".repeat(5)), light, eel)

  bearable = cells.filter(cell => species is not :conger or light.at(cell) < 13)
  nearest = bearable.map(cell => grid.distance(home, cell)).min() else return
  tied = bearable.filter(cell => grid.distance(home, cell) == nearest)
  rightful = if tied == [eel] { tied } else { tied.filter(cell => cell != eel) }
  if nearest == 1 {
    expect struck is some(cell) and rightful.has(cell)
    return
  }

  // It closes on one of them, unless the glare or a body shuts it off from that one.
  free = grid.Direction.all
    .filter_map(direction => grid.step(home, direction))
    .filter(cell => not cells.has(cell) and (species is not :conger or light.at(cell) < 13))
  expect struck is none and rightful.any(prey => {
    closer = free.filter(cell => grid.distance(cell, prey) < nearest)
    closer.is_empty() or closer.has(room.creatures[0].cell)
  })
}

test "a cornered fish doesn't flee toward her" (seed: u32) {
  expect after_turns("@.f#", 1, seed, glow: 12)[0].cell == 2
}

test "a conger that's cornered in the glare doesn't go deeper in" (seed: u32) {
  expect after_turns("o..c#@", 1, seed)[0].cell == 3
}
