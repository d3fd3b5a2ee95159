import ./sketch { at, world_of }

test "she remembers where her light has been, and knows nothing of the rest" {
  var current = Dive.new(world_of(">@......"))
  for _ in 0..3 { _ = current.act(:swim(:east)) }
  expect not current.light.is_lit(at(0, 0)) and current.memory[at(0, 0)]?.tile == :shaft
  expect current.memory[at(5, 0)] is not none and current.memory[at(6, 0)] is none
}
