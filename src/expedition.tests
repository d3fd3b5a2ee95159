import ./world { Eel }

const report = Report { turns: 90, fish_eaten: 3, bulbs_lit: 5, bulb_count: 12 }

test "she starts with 150 charge, full health, a clip and a spare bulb" {
  entered = Expedition.new(7).enter()
  expect entered.power.store == 150 and entered.eel.health == 12
  expect entered.eel.pouch == Pouch { clips: 1, bulbs: 1 }
}

test "she takes her charge and her pouch down, and rests only below a joined level" {
  eel = Eel { cell: 0, health: 5, is_glowing: true, pouch: Pouch { clips: 4, bulbs: 0 } }
  (left, health) = each((report, 5), (Report { ..report, is_joined: true }, 12))
  next = Expedition.new(7).descend(33, eel, left) else panic("there's a second level")
  entered = next.enter()
  expect next.level() == :pump_rooms and next.finished == [left]
  expect entered.power.store == 33
    and entered.eel.health == health
    and entered.eel.pouch == eel.pouch
}

test "the seventh level is the bottom gallery, and nothing is below it" {
  var current = Expedition.new(7)
  for _ in 0..6 {
    current = current.descend(0, Eel { cell: 0 }, report) else panic("too soon")
  }

  expect current.level() == :bottom_gallery and current.health == world.max_health
  expect current.descend(0, Eel { cell: 0 }, report) is none
}
