import ./grid { Direction }
import ./sketch { at, cave_of, marked }

// Draws the light from the @ as one digit for each cell.
fn picture(drawing: Str, strength: Brightness) -> Text {
  light = Light.cast(cave_of(drawing), Source { cell: marked(drawing, '@')[0], strength }, [])
  var lines = List<Text>()
  for row, line in drawing.lines() {
    lines.push(List.filled_by(line.size, column => "{light.at(at(column, row))}").join(""))
  }

  lines.join("\n")
}

test "light fades evenly in open water" {
  expect picture(".......\n...@...\n.......", 6) == "0134310\n0246420\n0134310"
}

test "light falls on a wall, and not on what's behind it" { expect picture("@.#..", 9) == "97500" }

test "light turns a corner, but doesn't leak through one" {
  expect picture("@.\n#.\n..", 9) == "97\n76\n34"
  expect picture("@#\n#.", 9) == "97\n70"
}

test "where two lights overlap, the brighter one counts" {
  bulbs = [Source { cell: 0, strength: 7 }, Source { cell: 4, strength: 9 }]
  light = Light.cast(cave_of("........"), Source { cell: 7, strength: 6 }, bulbs)
  expect List.filled_by(8, column => light.at(at(column, 0))) == [7, 5, 5, 7, 9, 7, 5, 6]
}

test "a swimmer can always follow light to its source" (rocks: List<u8>, strength: Brightness) {
  var room = cave_of("........\n".repeat(8))
  for rock in rocks { room.tiles[at(rock % 8, rock / 8 % 8)] = :rock }
  room.tiles[at(4, 4)] = :water
  light = Light.cast(room, Source { cell: at(4, 4), strength }, [])
  for cell in 0..cell_count {
    if room.is_open(cell) and light.is_lit(cell) and cell != at(4, 4) {
      nearby = Direction.all.filter_map(direction => room.open_step(cell, direction))
      expect nearby.any(next => light.at(next) > light.at(cell))
    }
  }
}
