import ./samples { joined_report, report }
import ./world { Eel }

test "she starts with 150 charge, full health, a clip and a spare bulb" {
  entered = Expedition.new(7).enter()
  expect entered.power.store == 150 and entered.eel.health == 12
  expect entered.eel.pouch == Pouch { clips: 1, bulbs: 1 }
}

const hurt = Eel { cell: 0, health: 5, is_glowing: true, pouch: Pouch { clips: 4, bulbs: 0 } }

test "she takes her charge and her pouch down from a level that isn't joined, and gets no rest" {
  :landing(next) = Expedition.new(7).descend(33, hurt, report) else panic("there's a landing")
  entered = next.enter()
  expect next.level() == :pump_rooms and next.finished == [report] and next.gifts == Gifts {}
  expect entered.power.store == 33 and entered.eel.health == 5 and entered.eel.pouch == hurt.pouch
}

test "below a joined level she has all her health, and takes her gift into the next" {
  :gifts(offer) = Expedition.new(7).descend(33, hurt, joined_report) else panic("there's a gift")
  next = offer.accept(:sting) else panic("it's her first")
  entered = next.enter()
  expect next.level() == :pump_rooms and next.finished == [joined_report]
  expect entered.power.store == 33 and entered.eel.health == 12 and entered.eel.pouch == hurt.pouch
  expect entered.eel.gifts == Gifts { sting: 1 } and not entered.is_joined
}

test "the seventh level is the bottom gallery, and nothing is below it" {
  var current = Expedition.new(7)
  for _ in 0..6 {
    :landing(next) = current.descend(0, Eel { cell: 0 }, report) else panic("too soon")
    current = next
  }

  expect current.level() == :bottom_gallery and current.health == world.max_health
  expect current.descend(0, Eel { cell: 0 }, each(report, joined_report)) is :home
}
