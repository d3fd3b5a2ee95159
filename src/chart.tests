import ./sketch { world_of }

fn drawn(current: Dive, columns: Int = grid.columns, rows: Int = grid.rows) -> Frame {
  var frame = Frame.new((columns, rows))
  draw(edit frame, current, tints_water: true)
  frame
}

test "wires join up, and what's never been lit is blank" {
  drawing = """
    .-o.#>
    .-@.##
    *--x##
    """
  var current = Dive.new(world_of(drawing))
  _ = current.act(:switch_glow)
  lines = drawn(current).text().lines().map(line => "{line.trim_end()}")
  expect lines[..5] == ["·┌o·▒", "·│@·▒", "*┴─x▒", "▒▒▒▒▒", ""]
}

test "what's remembered is dim, so that it stands apart without color too" {
  var current = Dive.new(world_of(".@..."))
  for _ in 0..2 { _ = current.act(:swim(:east)) }
  runs = drawn(current).runs()[0]
  expect runs[0].text == "··" and runs[0].style.dim and not runs[1].style.dim
}

test "she's on the screen however small it is" (columns: u8, rows: u8, column: u8, row: u8) {
  drawing = "\n".repeat(row % grid.rows) + ".".repeat(column % grid.columns) + "@"
  frame = drawn(Dive.new(world_of(drawing)), Int(columns) + 1, Int(rows) + 1)
  expect frame.text().contains("@")
}
