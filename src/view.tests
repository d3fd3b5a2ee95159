// A Session runs the view with no terminal.
import ./sketch { world_of }

fn screen_after(drawing: Str, keys: Str) -> Text {
  var state = Game { dive: Dive.new(world_of(drawing)) }, session = ui.Session.new((80, 24))
  session.send_keys(keys)
  session.render((edit provider) => with ui.View = edit provider { show(edit state) }).text()
}

test "the arrows, WASD and hjkl all swim" {
  expect screen_after(">@...", each("\x1b[C", "d", "l")).contains("▼·@·")
}

test "g makes her glow, which shows more and costs charge" {
  screen = screen_after("@...>", "g")
  expect screen.contains("@···▼") and screen.contains("█████░░░░░ 99  glow")
}

test "a pulse is reported, and the wire says how to send another" {
  screen = screen_after("@*-o-o", "d")
  expect screen.contains("@─☼─☼") and screen.contains("A pulse of 40 lights 2 bulbs.")
  expect screen.contains("Press e")
}

test "a key that does nothing says why" {
  expect screen_after("@", "e").contains("There's nothing here to use.")
}

test "a break says how to mend it, and the pouch is counted" {
  expect screen_after("@x", "d").contains("splice it with a clip")
  expect screen_after("@x!", "ded").contains("Clips 1  Bulbs 3")
}

test "Space shocks" {
  expect screen_after("@fp", " ").contains("Your shock stuns 2 creatures.")
}
