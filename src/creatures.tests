// These give a creature its senses directly, in a straight tunnel along the top row.
import ./senses { Sighting }

const here: Cell = 10

fn tunnel(west: Brightness, light: Brightness, east: Brightness) -> Senses {
  ways: List<Way> = [
    Way { direction: :east, cell: here + 1, light: east },
    Way { direction: :west, cell: here - 1, light: west },
  ]
  Senses { light, ways, eel: none, fish: [] }
}

fn seen(cell: Cell, light: Brightness = 5) -> Sighting { Sighting { cell, light } }

fn choice(species: Species, senses: Senses, whim: Whim) -> Move {
  Creature { species, cell: here }.choose(senses, whim)
}

test "a fish flees from three cells, and not from four" (whim: Whim) {
  senses = tunnel(3, 5, 7)
  expect choice(:minnow, Senses { ..senses, eel: seen(here + 3) }, whim) == :dart(senses.ways[1])
  expect choice(:minnow, Senses { ..senses, eel: seen(here + 4) }, whim) == :drift(senses.ways[0])
}

test "a hunter goes for the nearer prey, and for the fish in a tie" (whim: Whim) {
  (eel_distance, way) = each((2, Direction.east), (3, Direction.west), (4, Direction.west))
  senses = Senses { ..tunnel(5, 5, 5), eel: seen(here + eel_distance), fish: [seen(here - 3)] }

  expect choice(each(:pike, :catfish, :conger), senses, whim) is :dart(chosen)
    and chosen.direction == way
}

test "a conger alone won't strike into a bulb's glare" (whim: Whim) {
  species = each(Species.pike, :catfish, :conger)
  light = each(12, 13)
  prey = seen(here + 1, light)
  beside = Senses { ..tunnel(9, 11, 0), ways: [] }
  senses = each(Senses { ..beside, eel: prey }, Senses { ..beside, fish: [prey] })
  expect choice(species, senses, whim)
    == if species is :conger and light == 13 { :stay } else { :strike(here + 1) }
}

test "a conger alone won't follow the light into a bulb's glare" (whim: Whim) {
  senses = tunnel(9, 11, 13)
  expect choice(each(:minnow, :pike, :catfish), senses, whim) == :drift(senses.ways[0])
  expect choice(:conger, senses, whim) == :drift(senses.ways[1])
}

test "with no light to follow, a creature still wanders" (species: Species, whim: Whim) {
  expect choice(species, tunnel(0, 0, 0), whim) is :drift(_)
}
