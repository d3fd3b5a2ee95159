import random
import ./sketch { swimmable_from }

test "all the water can be reached from the start, and so can the one exit" (
  seed: u32,
  span: Span,
  is_hall: Bool,
) {
  var rng = random.new(seed)
  var workings = dig(span, edit rng)
  if is_hall { workings.open_into_hall(edit rng) }
  reached = swimmable_from(workings.cave, workings.chambers[0])
  expect reached.size == workings.cave.tiles.count(tile => tile.is_open)
  expect reached.count(cell => workings.cave.tiles[cell].is_exit()) == 1
}

test "the main tunnels are unbroken lines of water" (seed: u32, span: Span, is_hall: Bool) {
  var rng = random.new(seed)
  var workings = dig(span, edit rng)
  if is_hall { workings.open_into_hall(edit rng) }
  expect workings.main_tunnels.size == workings.chambers.size - 1
  for tunnel in workings.main_tunnels {
    expect tunnel.all(cell => workings.cave.tiles[cell] is :water)
    for index in 1..tunnel.size { expect grid.distance(tunnel[index - 1], tunnel[index]) == 1 }
  }
}
