import ./sketch { at, world_of }

test "she remembers where her light has been, and knows nothing of the rest" {
  var current = Dive.new(world_of(">@......"))
  for _ in 0..3 { _ = current.act(:swim(:east)) }
  expect not current.light.is_lit(at(0, 0)) and current.memory[at(0, 0)]?.tile == :shaft
  expect current.memory[at(5, 0)] is not none and current.memory[at(6, 0)] is none
}

test "a bulb shows a distant chamber, which looks the same after it has gone out" {
  var current = Dive.new(world_of("@*{"-".repeat(30)}o>", charge: 1))
  expect current.memory[at(33, 0)] is none
  _ = current.act(:swim(:east))
  expect current.memory[at(33, 0)]?.tile == :shaft

  for _ in 0..10 { _ = current.act(:wait) }
  expect not current.light.is_lit(at(32, 0)) and current.memory[at(32, 0)]?.is_burning == true
}

test "a fish is still shown where she last saw it, until light falls there again" {
  var current = Dive.new(world_of(".....@f{".".repeat(20)}"))
  for _ in 0..3 { _ = current.act(:swim(:west)) }
  expect current.memory[6]?.creature == :minnow and current.world.wildlife.find(6) is none

  for _ in 0..3 { _ = current.act(:swim(:east)) }
  expect current.memory[6]?.creature is none
}
