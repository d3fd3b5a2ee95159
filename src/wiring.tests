import ./sketch { at, wiring_of }

test "the connected bulbs are listed nearest first, along every branch" {
  drawing = """
    o--*-o
    ...-..
    ...o..
    """
  expect wiring_of(drawing).connected_bulbs(at(3, 0)) == [at(5, 0), at(3, 2), at(0, 0)]
}

test "a cut, a blown bulb or open water ends the string" {
  expect wiring_of("*o{each("x", "0", ".")}o").connected_bulbs(0) == [1]
}

test "current doesn't cross a corner" { expect wiring_of("*.\n.o").connected_bulbs(0).is_empty() }

test "a loop carries current around a cut, and its bulbs count once" {
  expect wiring_of("*xo\n-o-").connected_bulbs(0) == [at(1, 1), at(2, 0)]
  expect wiring_of("*-o\n-o-").connected_bulbs(0).size == 2
}
