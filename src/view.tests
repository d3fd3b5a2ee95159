// A Session runs the view with no terminal.
import ./sketch { world_of }

fn screen_after(drawing: Str, keys: Str) -> Text {
  var current = Dive.new(world_of(drawing)), session = ui.Session.new((80, 24))
  session.send_keys(keys)
  session.render((edit provider) => with ui.View = edit provider { show(edit current) }).text()
}

test "the arrows, WASD and hjkl all swim" {
  expect screen_after(">@...", each("\x1b[C", "d", "l")).contains("▼·@·")
}

test "g makes her glow, which shows more and costs charge" {
  screen = screen_after("@...>", "g")
  expect screen.contains("@···▼") and screen.contains("Charge 99")
}
