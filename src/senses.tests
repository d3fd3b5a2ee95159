import ./grid { cell_count }
import ./sketch { cave_of, marked }

// Whether the f sees the @, when everything is lit but the cells marked _.
fn sees_her(drawing: Str, brightness: Brightness = 9) -> Bool {
  var light = Light { from_eel: [0; cell_count], from_bulbs: [brightness; cell_count] }
  for cell in marked(drawing, '_') { light.from_bulbs[cell] = 0 }
  at = marked(drawing, 'f')[0]
  sense(at, cave_of(drawing), light, Bodies { eel: marked(drawing, '@')[0] }).eel is not none
}

test "a creature sees seven cells through lit water" {
  expect sees_her("f......@") and sees_her("f...\n....\n...@")
  expect not sees_her("f.......@")
}

test "rock or darkness on the line hides her" {
  blocker = each("#", "_")
  expect not sees_her("f.{blocker}.@")
  expect not sees_her("f..\n.{blocker}.\n..@")
  expect sees_her("f.{blocker}\n...\n{blocker}.@")
}

test "one dark cell anywhere on the line hides her, however bright the rest is" {
  brightness = each(1, 13, 22)
  dark = each(0..6)
  expect sees_her("f......@", brightness)
  expect not sees_her("f{".".repeat(dark)}_{".".repeat(5 - dark)}@", brightness)
}

test "a hunter senses every fish that it can see" {
  light = Light { from_eel: [0; cell_count], from_bulbs: [9; cell_count] }
  bodies = Bodies { eel: 20, fish: [9, 1, 7, 8] }
  expect sense(3, cave_of("..#......."), light, bodies).fish.map(fish => fish.cell) == [9, 7, 8]
}

test "a line of sight has no holes in it" (from: Cell, to: Cell) {
  var last = from
  for cell in cells_between(from, to) + [to] {
    expect (column_of(cell) - column_of(last)).abs() <= 1
      and (row_of(cell) - row_of(last)).abs() <= 1
    last = cell
  }
}
