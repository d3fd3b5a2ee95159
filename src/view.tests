// A Session runs the view with no terminal.
import json
import system { FakeDisk }
import tasks
import ./game { Ending }
import ./gifts { Gift, Gifts }
import ./mishaps { FewLevels, Mishap, Progress, scribble }
import ./pilot { joining_the_adit, swim }
import ./samples { above, having, joined_report, report }
import ./sketch { at, world_of }
import ./world { Fate, Report }

// A game in which the level at this depth is the drawing.
pub fn playing(drawing: Str, depth: Size = 1) -> Game {
  expedition = Expedition { ..Expedition.new(7), finished: List.filled(depth - 1, report) }
  Game { scene: :diving(expedition, Dive.new(world_of(drawing))) }
}

with Fs, Disk, FileInfo, FileControl = FakeDisk.new()

pub fn in_file() -> Expedition? {
  saves.load("save") catch _ { none }
}

// Changes the file from outside the game.
pub fn put_in_file(held: Expedition?) {
  if held is some(expedition) {
    io.save("save", json.encode(expedition))
  } else {
    io.remove("save")
  }
}

pub fn render(edit session: ui.Session, edit state: Game, keys: Str) -> Text {
  session.send_keys(keys)
  session
    .render((edit provider) => with ui.View = edit provider {
      show(
        edit state,
        () => in_file(),
        (expedition, agreed) => saves.save("save", expedition, agreed),
      )
    })
    .text()
}

pub fn press(edit state: Game, keys: Str) -> Text {
  var session = ui.Session.new((80, 24))
  render(edit session, edit state, keys)
}

pub fn screen_after(drawing: Str, keys: Str) -> Text {
  var state = playing(drawing)
  press(edit state, keys)
}

pub fn quits_after(edit state: Game, keys: Str) -> Bool {
  var session = ui.Session.new((80, 24))
  _ = render(edit session, edit state, keys)
  session.has_quit()
}

// The words on the screen, with one space between each and the next.
pub fn words_of(screen: Str) -> Text { screen.words().list().join(" ") }

pub fn log_rows_marked(screen: Str) -> List<Level> {
  Level.all.filter(
    level => screen.lines().any(line => line.contains(level.title) and line.contains("◆ joined"))
  )
}

// A pulse from the wire joins the first of these levels, and misses the way out of the second.
pub const whole_string = "@*A-Z>"
pub const cut_string = "@*AxZ>"

pub type Alive = world.Health where it > 0

// Puts a drawing in place of her next level, from the landing above it or from inside it.
fn enter_drawing(edit state: Game, drawing: Str, health: Alive = 12) {
  _ = press(edit state, "\r")
  :diving(expedition, _) = state.scene else panic("she isn't in a level")
  var level = world_of(drawing)
  level.eel.health = health
  state.scene = :diving(expedition, Dive.new(level))
}

// The keys that take her along a drawing of one row, from its first cell to its last.
pub fn to_the_end_of(drawing: Str) -> Text { "d".repeat(drawing.size - 1) }

// Plays her next level as this drawing of one row, takes its way out, and `then` presses more keys.
// If she `pulses_again`, that's after her first step, which has to be onto a bare wire.
pub fn swim_through(
  edit state: Game,
  drawing: Str,
  then: Str = "",
  health: Alive = 12,
  pulses_again: Bool = false,
) -> Text {
  enter_drawing(edit state, drawing, health)
  var keys = to_the_end_of(drawing)
  if pulses_again { keys.insert(1, "e") }
  press(edit state, "{keys}e{then}")
}

// Plays her next level as this drawing, in which one step east leaves her beside a catfish. She
// waits there until it has killed her, and `then` presses more keys.
pub fn die_in(edit state: Game, drawing: Str = "@C", then: Str = "") -> Text {
  enter_drawing(edit state, drawing)
  _ = press(edit state, "d")
  while state.scene is :diving(_, current) and current.fate() is none { _ = press(edit state, ".") }
  press(edit state, then)
}

// How one level goes, for the tests that generate whole expeditions.
pub data Visit { joins: Bool, pulses_again: Bool = false, health: Alive = 12, wish: Gift = :thrift }

// This stops short of the gift.
pub fn Visit.play(self, edit state: Game, then: Str = "") -> Text {
  drawing = if @joins { whole_string } else { cut_string }
  swim_through(edit state, drawing, then, @health, @pulses_again)
}

pub fn key_for_gift(gift: Gift) -> Text { "{Int(gift) + 1}" }

pub fn on_landing(hers: Expedition) -> Game { Game { scene: :landing(hers) } }

// She has these gifts, and has just left one more joined level.
pub fn choosing_with(hers: Gifts) -> Game {
  var state = on_landing(having(hers))
  _ = swim_through(edit state, whole_string)
  state
}

// She has joined The Adit in mine 7, and has just taken Thrift.
pub fn at_first_checkpoint() -> Game {
  var state = Game { seed: 7 }
  _ = press(edit state, "n{joining_the_adit}1")
  state
}

test "a landing says what saving would replace" {
  put_in_file(Expedition.new(3))
  var state = playing("@")
  expect swim_through(edit state, "@>")
    .contains("Saving replaces your save above The Adit, in mine 3.")
  expect press(edit state, "sy").contains("Saved.") and in_file()?.seed == 7
}

test "there's no saving in the middle of a level, and nothing to continue without a save" {
  var state = playing("@\n."), fresh = Game {}
  _ = press(edit state, "s")
  expect in_file() is none
  expect not press(edit fresh, "c").contains("continue") and fresh.scene is :title
}

test "quitting asks first if something would be lost" {
  (is_on_landing, keys, quits) = each(
    (false, "q", false),
    (false, "qy", true),
    (false, "qny", false),
    (true, "q", false),
    (true, "syq", true),
  )
  put_in_file(each(none, some(Expedition.new(3))))
  var state = playing("@")
  if is_on_landing { _ = swim_through(edit state, "@>") }
  expect quits_after(edit state, keys) == quits
}

test "quitting doesn't ask after a save that needed no question" {
  put_in_file(each(none, some(Expedition.new(7))))
  var state = playing("@")
  _ = swim_through(edit state, "@>")
  expect quits_after(edit state, "sq")
}

test "quitting doesn't ask on the title, after a death or at an ending" {
  var state = playing("@")
  _ = die_in(edit state)
  expect quits_after(edit state, "{each("", "\r", "\r\r")}q")
}

test "after a save that failed, quitting still asks, until one works" {
  (earlier, saving) = each((none, "s"), (some(Expedition.new(3)), "sy"))
  put_in_file(earlier)
  Fs.free_bytes = 0
  var state = playing("@")
  _ = swim_through(edit state, "@>")
  expect not quits_after(edit state, "{saving}q")
  expect state.interruption is some(:confirming_quit) and in_file() == earlier
  expect press(edit state, "n").contains("Couldn't save")

  expect press(edit state, saving).contains("Couldn't save")
  Fs.free_bytes = 1_000_000
  expect quits_after(edit state, "{saving}q") and in_file()?.seed == 7
}

test "the title offers what the file holds now" {
  var state = Game {}
  expect not press(edit state, "").contains("continue")
  put_in_file(Expedition.new(3))
  expect press(edit state, "c").contains("Saved.")
    and state.scene is :landing(next)
    and next.seed == 3
}

test "nothing is saved unasked, and a death leaves the save to continue" {
  put_in_file(Expedition.new(3))
  var state = playing("@")
  _ = swim_through(edit state, "@>", then: "\r")
  expect state.scene is :diving(_, _) and in_file() == Expedition.new(3)

  expect die_in(edit state, then: "\r\r").contains("continue above The Adit")
  expect press(edit state, "c").contains("Saved.")
}

test "a gift that can't be saved is still hers, and she's unsaved until s works" {
  put_in_file(Expedition.new(7))
  Fs.free_bytes = 0
  var state = choosing_with(Gifts {})
  expect words_of(press(edit state, "1")).contains("Gifts: 1 Thrift Couldn't save")
  expect press(edit state, "q").contains("Quit, and lose") and in_file() == Expedition.new(7)

  Fs.free_bytes = 1_000_000
  expect press(edit state, "n").contains("Couldn't save") and in_file() == Expedition.new(7)
  expect words_of(press(edit state, "s")).contains("Gifts: 1 Thrift Saved.")
  expect state.scene is :landing(next) and in_file() == next
}

test "a gift doesn't overwrite a file that's no longer a save" {
  var state = choosing_with(Gifts {})
  io.save("save", scribble)
  expect words_of(press(edit state, "1")).contains("Gifts: 1 Thrift Couldn't save")
  expect Fs.files["save"] == scribble
}

test "a save from before there were gifts goes on, and counts only the levels joined since" {
  rows = [`{"turns":90,"fish_eaten":3,"bulbs_lit":12,"bulb_count":12}`; 5].join(",")
  io.save(
    "save",
    `{"seed":7,"charge":33,"health":5,"pouch":{"clips":2,"bulbs":0},"finished":[` + rows + "]}",
  )
  var state = Game {}
  landing = press(edit state, "c")
  expect words_of(landing).contains("33 Health 5/12 Clips 2 Bulbs 0 No gifts yet. Saved.")
  expect words_of(landing).count("90 3 12 of 12") == 5 and log_rows_marked(landing).is_empty()

  expect press(edit state, "\r").contains("6 The Sump")
  if each(true, false) {
    expect swim_through(edit state, whole_string).contains("Choose a gift.")
    expect press(edit state, "2\r").contains("7 The Bottom Gallery")
    expect swim_through(edit state, whole_string).contains("You joined 2 of 7 levels.")
  } else {
    expect die_in(edit state, "@*AZ\n#C##", then: "\r").contains("You joined 1 of 7 levels.")
  }
}

test "in mine 7, her first gift saves, q quits at once, and c brings back the same landing" {
  var state = Game { seed: 7 }, later = Game {}
  expect press(edit state, "n{joining_the_adit}").contains("Choose a gift.") and Fs.files.is_empty()
  landing = press(edit state, "1")
  expect landing.contains("above The Pump Rooms.") and quits_after(edit state, "q")
  expect words_of(landing).contains("130 Health 12/12 Clips 2 Bulbs 0 Gifts: 1 Thrift Saved.")
  expect words_of(landing).contains("1 The Adit 70 ") and log_rows_marked(landing) == [:adit]
  expect press(edit later, "c") == landing
}

test "her next gift saves her rested, and a death further down costs none of it" {
  var state = at_first_checkpoint()
  landing = swim_through(edit state, whole_string, then: "2", health: 5)
  expect landing.contains("above The Ore Chutes.")
  expect words_of(landing).contains("Gifts: 1 Thrift, 1 Appetite Saved.")
  expect in_file() is some(saved)
    and saved.level() is :ore_chutes
    and saved.health == 12
    and saved.gifts == Gifts { thrift: 1, appetite: 1 }

  kept = io.read("save")
  expect die_in(edit state, then: "\r").contains("A catfish put out your light.")
  expect press(edit state, "\rc") == landing and Fs.files["save"] == kept
}

test "below a level that isn't joined, saving is still up to s" {
  var state = at_first_checkpoint()
  kept = io.read("save")
  landing = swim_through(edit state, cut_string)
  expect landing.contains("Saving replaces your save above The Pump Rooms, in mine 7.")
  expect press(edit state, "q").contains("Quit, and lose") and Fs.files["save"] == kept
  expect press(edit state, "ns").contains("Saved.") and in_file()?.level() == Level.ore_chutes
}

// Puts this save in the file, continues it, and returns the file's text. The game never writes a
// space after a save, so that text shows even a write of the same expedition.
fn continue_from(edit state: Game, saved: Expedition) -> Text {
  kept = json.encode(saved) + " "
  io.save("save", kept)
  expect press(edit state, "c").contains("Saved.") and Fs.files["save"] == kept
  kept
}

test "a gift that's refused saves nothing, and the one that she then takes does" {
  var state = Game {}
  kept = continue_from(edit state, having(Gifts { thrift: 3 }))
  expect swim_through(edit state, whole_string).contains("You joined The Pony Stables.")
  expect press(edit state, "1").contains("You have 3 of Thrift") and Fs.files["save"] == kept
  expect press(edit state, "3").contains("Saved.")
  expect in_file() is some(saved)
    and saved.level() is :old_stopes
    and saved.gifts == Gifts { thrift: 3, sting: 1 }
}

test "neither continuing nor coming home saves" {
  var state = Game {}
  kept = continue_from(edit state, above(:bottom_gallery, mine: 7))
  expect words_of(swim_through(edit state, whole_string)).contains("You're home.")
    and Fs.files["save"] == kept
  expect press(edit state, "\r").contains("continue above The Bottom Gallery")
  expect Fs.files["save"] == kept
}
