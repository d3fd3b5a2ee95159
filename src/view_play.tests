// Playing a level: what each key does, and what the screen says of it.
import system { FakeDisk }
import extra/term_ui as ui
import ./creatures { Creature }
import ./dive { Dive }
import ./expedition { Expedition }
import ./game { Game }
import ./pilot { swim }
import ./pouch { Pouch }
import ./sketch { at, world_of }
import ./view { die_in, playing, press, put_in_file, render, screen_after, swim_through, words_of }

with Fs, Disk, FileInfo, FileControl = FakeDisk.new()

// Starting and moving on

test "n starts an expedition in the mine that was asked for" {
  var state = Game { seed: 7 }
  expect press(edit state, "").contains("L A M P L I G H T E R")
  expect press(edit state, "n").contains("1 The Adit")
  expect state.scene is :diving(expedition, _) and expedition.seed == 7
}

test "the first level's greeting teaches joining, in the two rows that it has" {
  var state = Game { seed: 7 }
  rows = press(edit state, "n").lines().map(line => "{line.trim_end()}")
  expect "{rows[20]} {rows[21]}" == state.news and state.news.contains("To join the level")
}

test "the shaft leads to a landing, and Enter leads on to the next level" {
  var state = playing("@f>")
  expect press(edit state, "dd").contains("Press e to swim down")
  landing = press(edit state, "e")
  expect landing.contains("above The Pump Rooms") and landing.contains(" 120 ")
  expect press(edit state, "\r").contains("2 The Pump Rooms") and state.scene is :diving(_, _)
}

test "reaching home wins" {
  var state = playing("@", depth: 7)
  screen = swim_through(edit state, "@*o>")
  expect screen.contains("You're home.") and screen.contains("You lit 31 bulbs in mine 7.")
  expect press(edit state, "\r").contains("new expedition")
}

test "after a death the level stays on the screen until Enter" {
  var state = playing("@")
  expect die_in(edit state, then: "aaa").contains("Your light goes out.")
  expect press(edit state, "\r").contains("A catfish put out your light.")
}

// Swimming, glowing and shocking

test "the arrows, WASD and hjkl all swim" {
  expect screen_after(">@...", each("\x1b[C", "d", "l")).contains("▼·@·")
}

test "g makes her glow, which shows more and costs charge" {
  screen = screen_after("@...>", "g")
  expect screen.contains("@···▼") and screen.contains("█████░░░░░ 99") and screen.contains("glow  ")
}

test "her glow goes out with her charge, and she can't start another" {
  put_in_file(Expedition { ..Expedition.new(7), charge: 2 })
  var state = Game {}
  expect words_of(press(edit state, "c\rg")).contains(" 1 Health 12/12 Clips 1 Bulbs 1 glow 1 The")
  expect words_of(press(edit state, ".")).contains(" 0 Health 12/12 Clips 1 Bulbs 1 glow 1 The")

  screen = press(edit state, ".")
  expect words_of(screen).contains(" 0 Health 12/12 Clips 1 Bulbs 1 1 The Adit")
  expect screen.contains("Your charge is gone, and your glow with it.")
  expect press(edit state, "g").contains("You have no charge to glow with.")
}

test "in the dark she doesn't see a cell that's behind two rocks that meet at a corner" {
  var state = Game { seed: 121 }
  rows = press(edit state, "n{swim("east 1, south 3")}")
    .lines()
    .map(line => line.pad_end(80).char_list())
  row = rows.find_where(cells => cells.has('@')) else panic("she isn't on the screen")
  column = rows[row].find('@') else panic("she isn't in her row")
  around = rows[row - 1..=row + 1].map(
    cells => cells[column - 1..=column + 1].map(cell => "{cell}").join("")
  )
  expect around == ["··f", "·@▒", "·▒ "]
}

test "Space shocks" {
  expect screen_after("@fp", " ").contains("Your shock stuns 2 creatures.")
}

test "a key that does nothing says why" {
  expect screen_after("@", "e").contains("There's nothing here to use.")
}

test "any keys can be pressed, on a screen of any size" (choices: List<u8>, columns: u8, rows: u8) {
  keys = "wasddddeeg .n\rc?q".char_list()
  var state = playing("@*o>\n.f.x\n!..p"), session = ui.Session.new((Int(columns), Int(rows)))
  for choice in choices.first_items(40) {
    _ = render(edit session, edit state, "{keys[choice % keys.size]}")
  }
}

// Wires and spares

test "a pulse is reported, and the wire says how to send another" {
  screen = screen_after("@*-o-o", "d")
  expect screen.contains("@─☼─☼") and screen.contains("A pulse of 40 lights 2 bulbs.")
  expect screen.contains("Press e")
}

test "a pulse that she's too weak for says what the string needs" {
  screen = screen_after("@*ooo", "dee{each("e", "ad")}")
  expect screen.contains("You're too weak. This string needs a charge of 3.")
}

test "a break says how to mend it, and the pouch is counted" {
  expect screen_after("@x", "d").contains("splice it with a clip")
  expect screen_after("@x!", "ded").contains("Clips 1  Bulbs 3")
}

test "full of charge she gains none from a fish, and with no spare she can't mend a blown bulb" {
  put_in_file(Expedition { ..Expedition.new(7), charge: 200, pouch: Pouch { clips: 1, bulbs: 0 } })
  var state = Game {}
  var screen = press(edit state, "c\r{swim("east 11, south 1, east 10, north 1, east 7")}")
  expect screen.contains("You swallow a fish, but you can hold no more charge.")
  expect words_of(screen).contains(" 200 Health")

  screen = press(edit state, "e")
  expect screen.contains("You have no spare bulb.")
  expect screen.contains("A blown bulb breaks the string here.")
}

// The news and the help

test "a bite stands out on the turn that it happens" {
  var state = playing("@p")
  expect press(edit state, ".").contains("The pike bites you!") and state.tone is :urgent
  expect press(edit state, ".").contains("The pike bites you!") and state.tone is :stale
}

test "what a pulse missed doesn't push a bite off the screen" {
  var level = world_of("#p#\n@*o\n#C#", charge: 10), state = playing("@")
  level.eel.is_glowing = true
  level.wildlife.creatures.push(Creature { species: :minnow, cell: at(1, 1) })
  state.scene = :diving(Expedition.new(7), Dive.new(level))
  screen = press(edit state, "d")
  expect state.news.size > 160 and state.news.ends_with("The catfish bites you!")
  expect words_of(screen).contains(state.news) and screen.contains("q quit")
}

test "the map keeps its place whether the news has no line, one or two" {
  var state = playing("\n".repeat(18) + "@")
  state.news = "news ".repeat(each(0, 1, 32))
  expect press(edit state, "").lines()[19].contains("@")
}

test "help fits the screen, and the key that closes it does nothing else" {
  var state = playing("@.")
  screen = press(edit state, "?")
  expect screen.contains("conger") and screen.contains("Press any key") and not screen.contains("…")
  expect screen.contains("◇ dark end bulb") and screen.contains("That joins the level.")
  expect press(edit state, "d").contains("@·")
}
