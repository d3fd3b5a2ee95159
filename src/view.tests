// Helpers that play the game through the view, in a Session, which needs no terminal. The tests are
// beside this file, by subject: view_play, view_top_row, view_joining, view_saving and
// view_replacing. Each of those provides a fake disk, where the save file is named "save".
import io
import json
import ./gifts { Gift, Gifts }
import ./pilot { joining_the_adit }
import ./samples { having, report }
import ./sketch { world_of }

// A game in which the level at this depth is the drawing.
pub fn playing(drawing: Str, depth: Size = 1) -> Game {
  expedition = Expedition { ..Expedition.new(7), finished: List.filled(depth - 1, report) }
  Game { scene: :diving(expedition, Dive.new(world_of(drawing))) }
}

pub fn in_file() -> Expedition? {
  saves.load("save") catch _ { none }
}

// Changes the file from outside the game.
pub fn put_in_file(held: Expedition?) {
  if held is some(expedition) {
    io.save("save", json.encode(expedition))
  } else {
    io.remove("save")
  }
}

pub fn render(edit session: ui.Session, edit state: Game, keys: Str) -> Text {
  session.send_keys(keys)
  session
    .render((edit provider) => with ui.View = edit provider {
      show(
        edit state,
        () => in_file(),
        (expedition, agreed) => saves.save("save", expedition, agreed),
      )
    })
    .text()
}

pub fn press(edit state: Game, keys: Str) -> Text {
  var session = ui.Session.new((80, 24))
  render(edit session, edit state, keys)
}

pub fn screen_after(drawing: Str, keys: Str) -> Text {
  var state = playing(drawing)
  press(edit state, keys)
}

pub fn quits_after(edit state: Game, keys: Str) -> Bool {
  var session = ui.Session.new((80, 24))
  _ = render(edit session, edit state, keys)
  session.has_quit()
}

// The words on the screen, with one space between each and the next.
pub fn words_of(screen: Str) -> Text { screen.words().list().join(" ") }

pub fn log_rows_marked(screen: Str) -> List<Level> {
  Level.all.filter(
    level => screen.lines().any(line => line.contains(level.title) and line.contains("◆ joined"))
  )
}

// A pulse from the wire joins the first of these levels, and misses the way out of the second.
pub const whole_string = "@*A-Z>"
pub const cut_string = "@*AxZ>"

pub type Alive = world.Health where it > 0

// Puts a drawing in place of her next level, from the landing above it or from inside it.
fn enter_drawing(edit state: Game, drawing: Str, health: Alive = 12) {
  _ = press(edit state, "\r")
  :diving(expedition, _) = state.scene else panic("she isn't in a level")
  var level = world_of(drawing)
  level.eel.health = health
  state.scene = :diving(expedition, Dive.new(level))
}

// The keys that take her along a drawing of one row, from its first cell to its last.
pub fn to_the_end_of(drawing: Str) -> Text { "d".repeat(drawing.size - 1) }

// Plays her next level as this drawing of one row, takes its way out, and `then` presses more keys.
// If she `pulses_again`, that's after her first step, which has to be onto a bare wire.
pub fn swim_through(
  edit state: Game,
  drawing: Str,
  then: Str = "",
  health: Alive = 12,
  pulses_again: Bool = false,
) -> Text {
  enter_drawing(edit state, drawing, health)
  var keys = to_the_end_of(drawing)
  if pulses_again { keys.insert(1, "e") }
  press(edit state, "{keys}e{then}")
}

// Plays her next level as this drawing, in which one step east leaves her beside a catfish. She
// waits there until it has killed her, and `then` presses more keys.
pub fn die_in(edit state: Game, drawing: Str = "@C", then: Str = "") -> Text {
  enter_drawing(edit state, drawing)
  _ = press(edit state, "d")
  while state.scene is :diving(_, current) and current.fate() is none { _ = press(edit state, ".") }
  press(edit state, then)
}

// How one level goes, for the tests that generate whole expeditions.
pub data Visit { joins: Bool, pulses_again: Bool = false, health: Alive = 12, wish: Gift = :thrift }

// This stops short of the gift.
pub fn Visit.play(self, edit state: Game, then: Str = "") -> Text {
  drawing = if @joins { whole_string } else { cut_string }
  swim_through(edit state, drawing, then, @health, @pulses_again)
}

pub fn key_for_gift(gift: Gift) -> Text { "{Int(gift) + 1}" }

pub fn on_landing(hers: Expedition) -> Game { Game { scene: :landing(hers) } }

// She has these gifts, and has just left one more joined level.
pub fn choosing_with(hers: Gifts) -> Game {
  var state = on_landing(having(hers))
  _ = swim_through(edit state, whole_string)
  state
}

// She has joined The Adit in mine 7, and has just taken Thrift.
pub fn at_first_checkpoint() -> Game {
  var state = Game { seed: 7 }
  _ = press(edit state, "n{joining_the_adit}1")
  state
}
