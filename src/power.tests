test "what doesn't divide evenly goes to the first bulbs" {
  expect divide(40, 3) == [14, 13, 13]
  expect divide(5, 5) == [1, 1, 1, 1, 1]
}

test "a pulse is 40 units, or all that she has" {
  var strong = Power.new(100), weak = Power.new(7)
  expect strong.pulse([3, 1]) == 40 and strong.store == 60 and strong.bulbs[..4] == [0, 20, 0, 20]
  expect weak.pulse([3, 1]) == 7 and weak.store == 0 and weak.bulbs[..4] == [0, 3, 0, 4]
}

test "a pulse that can't light every bulb doesn't leave her" {
  var charge = Power.new(2)
  expect charge.pulse([0, 1, 2]) is none and charge.pulse([]) is none
  expect charge.store == 2
}

test "a unit burns for ten turns, whenever it was given" {
  var charge = Power.new(1)
  for _ in 0..each(0..25) { charge.burn() }
  _ = charge.pulse([0])
  for _ in 0..10 { charge.burn() }
  expect charge.bulbs[0] == 1
  charge.burn()
  expect charge.bulbs[0] == 0
}
