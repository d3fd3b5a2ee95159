// A Session runs the view with no terminal.
import random
import ./digging

fn after_typing(keys: Str) -> Dive {
  var rng = random.new(1)
  workings = digging.dig(5, edit rng)
  var current = Dive.new(workings.cave, workings.chambers[0]), session = ui.Session.new((80, 24))
  session.send_keys(keys)
  _ = session.render((edit provider) => with ui.View = edit provider { show(edit current) })
  current
}

test "the arrows, WASD and hjkl all swim" {
  expect after_typing(each("\x1b[C", "d", "l")).eel == after_typing("").eel + 1
}

test "swimming into rock takes no turn" { expect after_typing("w".repeat(30)).turns < 19 }
