import ./grid
import ./levels { Level }
import ./pilot
import ./sketch { at, two_of_each, world_of }

test "she remembers where her light has been, and knows nothing of the rest" {
  var current = Dive.new(world_of(">@......"))
  for _ in 0..3 { _ = current.act(:swim(:east)) }
  expect not current.light.is_lit(at(0, 0)) and current.memory[at(0, 0)]?.tile == :shaft
  expect current.memory[at(5, 0)] is not none and current.memory[at(6, 0)] is none
}

test "a bulb shows a distant chamber, which looks the same after it has gone out" {
  var current = Dive.new(world_of("@*{"-".repeat(30)}o>", charge: 1))
  expect current.memory[at(33, 0)] is none
  _ = current.act(:swim(:east))
  expect current.memory[at(33, 0)]?.tile == :shaft

  for _ in 0..10 { _ = current.act(:wait) }
  expect not current.light.is_lit(at(32, 0)) and current.memory[at(32, 0)]?.is_burning == true
}

test "a fish is still shown where she last saw it, until light falls there again" {
  var current = Dive.new(world_of(".....@f{".".repeat(20)}"))
  for _ in 0..3 { _ = current.act(:swim(:west)) }
  expect current.memory[6]?.creature == :minnow and current.world.wildlife.find(6) is none

  for _ in 0..3 { _ = current.act(:swim(:east)) }
  expect current.memory[6]?.creature is none
}

test "clips and spare bulbs are seen and remembered, until she takes them" {
  var current = Dive.new(world_of("&@..\n!..."))
  for _ in 0..2 { _ = current.act(:swim(:east)) }
  expect not current.light.is_lit(at(0, 0))
  expect current.memory[at(0, 0)]?.spare == :clip and current.memory[at(0, 1)]?.spare == :bulb

  for _ in 0..3 { _ = current.act(:swim(:west)) }
  expect current.memory[at(0, 0)]?.spare is none and current.memory[at(0, 1)]?.spare == :bulb
}

test "a hunter looks stunned on just the turns after which it can't bite" {
  var current = Dive.new(world_of("@p"))
  _ = current.act(:shock)
  for _ in 0..11 {
    expect current.memory[1]?.is_stunned == true
    expect current.act(:wait).is_empty()
  }

  expect current.memory[1]?.is_stunned == false and current.act(:wait) == [:bitten(:pike)]
}

fn all_charge(level: World) -> Int { level.power.store + level.power.bulbs.sum() }

fn check_turn(before: Dive, after: Dive, events: [Event]) {
  eaten = events.sum(event => if event is :ate(gain) { Int(gain) } else { 0 })
  expect all_charge(after.world) <= all_charge(before.world) + eaten

  for cell in 0..cell_count {
    if not after.light.is_lit(cell) { expect after.memory[cell] == before.memory[cell] }
  }

  var taken = Set.of([after.eel().cell])
  for creature in after.world.wildlife.creatures {
    expect after.world.cave.is_open(creature.cell) and not taken.has(creature.cell)
    taken.add(creature.cell)
    if after.light.is_lit(creature.cell) {
      expect after.memory[creature.cell]?.creature == creature.species
    }
  }

  damage = events.sum(event => if event is :bitten(species) { Int(species.bite) } else { 0 })
  expect after.eel().health == max(before.eel().health - damage, 0)

  // Nothing bites her from out of sight.
  if after.eel().health < before.eel().health {
    expect after.world.wildlife.creatures.any(creature => {
      creature.species.is_hunter()
        and grid.distance(creature.cell, after.eel().cell) == 1
        and after.light.is_lit(creature.cell)
    })
  }
}

// The pilot plays on after some random moves to put it off its stride.
test "the rules hold on every turn of a real level" (
  seed: u32,
  depth: Level,
  charge: Charge,
  first: List<Action>,
) {
  set_time_limit(120s)
  var level = levels.generate(seed, depth, charge)
  level.eel.pouch = two_of_each
  var current = Dive.new(level)
  for turn in 0..150 {
    if current.fate() is not none { break }
    before = copy current
    action = first.get(turn) else pilot.next_action(current, :lamplighter)
    events = current.act(action) catch _ {
      expect current.eel() == before.eel() and current.report() == before.report()
      continue
    }

    check_turn(before, current, events)
  }
}
