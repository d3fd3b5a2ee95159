import ./levels { Level }
import ./pilot
import ./sketch { at, two_of_each, world_of }
import ./world { Action, World }

fn drawn(current: Dive, columns: Int = grid.columns, rows: Int = grid.rows) -> Frame {
  var frame = Frame.new((columns, rows))
  draw(edit frame, current, tints_water: true)
  frame
}

fn top_row(current: Dive) -> Text { drawn(current).text().lines()[0].trim_end() }

fn style_of(current: Dive, glyph: Str) -> Style {
  run = drawn(current).runs()[0].first_where(run => run.text.contains(glyph))
  run?.style else panic("{glyph} isn't in the top row")
}

test "wires meet, and what's never been lit is blank" {
  drawing = """
    .-o.#>
    .-@.##
    *--x##
    """
  var current = Dive.new(world_of(drawing))
  _ = current.act(:switch_glow)
  lines = drawn(current).text().lines().map(line => "{line.trim_end()}")
  expect lines[..5] == ["·┌o·▒", "·│@·▒", "*┴─x▒", "▒▒▒▒▒", ""]
}

test "what's remembered is dim, so that it stands apart without color too" {
  var current = Dive.new(world_of(".@..."))
  for _ in 0..2 { _ = current.act(:swim(:east)) }
  runs = drawn(current).runs()[0]
  expect runs[0].text == "··" and runs[0].style.dim and not runs[1].style.dim
}

test "she's on the screen however small it is" (columns: u8, rows: u8, column: u8, row: u8) {
  drawing = "\n".repeat(row % grid.rows) + ".".repeat(column % grid.columns) + "@"
  frame = drawn(Dive.new(world_of(drawing)), Int(columns) + 1, Int(rows) + 1)
  expect frame.text().contains("@")
}

test "a small screen scrolls to keep her in the middle, with her memory around her" {
  var current = Dive.new(world_of("\n".repeat(9) + "{".".repeat(38)}>@.."))
  for _ in 0..2 { _ = current.act(:swim(:east)) }
  expect drawn(current, columns: 9, rows: 5).text().lines()[2].trim_end() == " ▼··@▒"
}

test "a fish that has swum away in the dark is still drawn where she last saw it" {
  var level = world_of(".....@f{".".repeat(20)}")
  level.wildlife.creatures[0].pause = 3  // Otherwise it would follow her ember.
  var current = Dive.new(level)
  for _ in 0..3 { _ = current.act(:swim(:west)) }
  expect top_row(current) == " ·@···f" and style_of(current, "f").dim

  for _ in 0..3 { _ = current.act(:swim(:east)) }
  expect top_row(current) == " ····@·"
}

test "a bulb that has gone out is still drawn burning, until she sees it again" {
  var current = Dive.new(world_of("@*--o", charge: 1))
  _ = current.act(:swim(:east))
  for _ in 0..10 { _ = current.act(:wait) }
  expect not current.light.is_lit(at(4, 0))
  expect top_row(current) == "·@──☼▒" and style_of(current, "☼").dim

  for _ in 0..2 { _ = current.act(:swim(:east)) }
  expect top_row(current) == "·*─@o▒"
}

test "an end bulb has a sign of its own, burning or not, and lit or remembered" {
  var current = Dive.new(world_of("Z.o@*oA"))
  _ = current.act(:shock)
  expect top_row(current) == "◇·o@*o◇▒" and not style_of(current, "◇").dim

  _ = current.act(:wait)
  expect top_row(current) == "◇·o@*o◇▒" and style_of(current, "◇").dim

  _ = current.act(:swim(:east))
  expect top_row(current) == "◇·o·@☼◆▒"
}

test "a stunned hunter is drawn in reverse, and is remembered so after it has woken" {
  var current = Dive.new(world_of("@..p"))
  _ = current.act(:shock)
  expect style_of(current, "P").reverse and not style_of(current, "P").dim

  for _ in 0..11 { _ = current.act(:wait) }
  expect style_of(current, "P").reverse and style_of(current, "P").dim
}

test "the way out keeps its color in the dark, and the rest turns gray" {
  var current = Dive.new(world_of(">x@...."))
  _ = current.act(:swim(:west))
  for _ in 0..3 { _ = current.act(:swim(:east)) }
  expect style_of(current, "▼").color == tile_mark(:shaft).style().color
  expect style_of(current, "x").color == :rgb(150, 150, 150)
}

// What a player should see in a lit cell, by the README. Every shape of wire is a - here.
fn sign_at(level: World, cell: Cell) -> Char {
  if level.wildlife.creatures.first_where(creature => creature.cell == cell) is some(creature) {
    return match creature.species {
      :minnow => 'f'
      :pike => 'P'
      :catfish => 'W'
      :conger => 'S'
    }
  }

  if level.spares.get(cell) is some(spare) {
    return if spare is :clip { '&' } else { '!' }
  }

  match level.wiring.fittings[cell] {
    some(:wire) => '-'
    some(:bare_wire) => '*'
    some(:bulb) if cell == level.ends.way_in or cell == level.ends.way_out => {
      if level.power.bulbs[cell] > 0 { '◆' } else { '◇' }
    }
    some(:bulb) => if level.power.bulbs[cell] > 0 { '☼' } else { 'o' }
    some(:cut) => 'x'
    some(:blown_bulb) => 'ø'
    none => match level.cave.tiles[cell] {
      :rock => '▒'
      :timber => '■'
      :water => '·'
      :home => '⌂'
      :shaft => '▼'
    }
  }
}

fn signs_on_screen(current: Dive) -> List<Char> {
  var signs = List.filled(grid.cell_count, ' ')
  for row, line in drawn(current).text().lines() {
    for column, char in line.char_list() {
      signs[at(column, row)] = if char is '─'..='┼' { '-' } else { char }
    }
  }

  signs
}

// The test plays a second copy of the level, which it can look into, and keeps its own memory.
test "on every turn of a real level, the screen shows each place as it was when it was last lit" (
  seed: u32,
  depth: Level,
  first: List<Action>,
) {
  set_time_limit(120s)
  var level = levels.generate(seed, depth, 150), last_seen = List.filled(grid.cell_count, ' ')
  level.eel.pouch = two_of_each
  var current = Dive.new(level)
  for turn in 0..60 {
    light = level.light()
    for cell in 0..grid.cell_count {
      if light.is_lit(cell) { last_seen[cell] = sign_at(level, cell) }
    }

    var expected = copy last_seen
    expected[level.eel.cell] = '@'
    expect signs_on_screen(current) == expected

    if level.fate is not none { break }
    action = first.get(turn) else pilot.next_action(current, :lamplighter)
    _ = current.act(action) catch _ { continue }
    _ = level.act(action)
  }
}
