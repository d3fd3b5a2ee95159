// A Session runs the view with no terminal.
import json
import system { FakeDisk }
import tasks
import ./game { Ending }
import ./gifts { Gift, Gifts }
import ./mishaps { FewLevels, Mishap, Progress, scribble }
import ./pilot { joining_the_adit, swim }
import ./samples { above, having, joined_report, report }
import ./sketch { at, world_of }
import ./world { Fate, Report }

// A game in which the level at this depth is the drawing.
pub fn playing(drawing: Str, depth: Size = 1) -> Game {
  expedition = Expedition { ..Expedition.new(7), finished: List.filled(depth - 1, report) }
  Game { scene: :diving(expedition, Dive.new(world_of(drawing))) }
}

with Fs, Disk, FileInfo, FileControl = FakeDisk.new()

pub fn in_file() -> Expedition? {
  saves.load("save") catch _ { none }
}

// Changes the file from outside the game.
pub fn put_in_file(held: Expedition?) {
  if held is some(expedition) {
    io.save("save", json.encode(expedition))
  } else {
    io.remove("save")
  }
}

pub fn render(edit session: ui.Session, edit state: Game, keys: Str) -> Text {
  session.send_keys(keys)
  session
    .render((edit provider) => with ui.View = edit provider {
      show(
        edit state,
        () => in_file(),
        (expedition, agreed) => saves.save("save", expedition, agreed),
      )
    })
    .text()
}

pub fn press(edit state: Game, keys: Str) -> Text {
  var session = ui.Session.new((80, 24))
  render(edit session, edit state, keys)
}

pub fn screen_after(drawing: Str, keys: Str) -> Text {
  var state = playing(drawing)
  press(edit state, keys)
}

pub fn quits_after(edit state: Game, keys: Str) -> Bool {
  var session = ui.Session.new((80, 24))
  _ = render(edit session, edit state, keys)
  session.has_quit()
}

// The words on the screen, with one space between each and the next.
pub fn words_of(screen: Str) -> Text { screen.words().list().join(" ") }

pub fn log_rows_marked(screen: Str) -> List<Level> {
  Level.all.filter(
    level => screen.lines().any(line => line.contains(level.title) and line.contains("◆ joined"))
  )
}

// A pulse from the wire joins the first of these levels, and misses the way out of the second.
pub const whole_string = "@*A-Z>"
pub const cut_string = "@*AxZ>"

pub type Alive = world.Health where it > 0

// Puts a drawing in place of her next level, from the landing above it or from inside it.
fn enter_drawing(edit state: Game, drawing: Str, health: Alive = 12) {
  _ = press(edit state, "\r")
  :diving(expedition, _) = state.scene else panic("she isn't in a level")
  var level = world_of(drawing)
  level.eel.health = health
  state.scene = :diving(expedition, Dive.new(level))
}

// The keys that take her along a drawing of one row, from its first cell to its last.
pub fn to_the_end_of(drawing: Str) -> Text { "d".repeat(drawing.size - 1) }

// Plays her next level as this drawing of one row, takes its way out, and `then` presses more keys.
// If she `pulses_again`, that's after her first step, which has to be onto a bare wire.
pub fn swim_through(
  edit state: Game,
  drawing: Str,
  then: Str = "",
  health: Alive = 12,
  pulses_again: Bool = false,
) -> Text {
  enter_drawing(edit state, drawing, health)
  var keys = to_the_end_of(drawing)
  if pulses_again { keys.insert(1, "e") }
  press(edit state, "{keys}e{then}")
}

// Plays her next level as this drawing, in which one step east leaves her beside a catfish. She
// waits there until it has killed her, and `then` presses more keys.
pub fn die_in(edit state: Game, drawing: Str = "@C", then: Str = "") -> Text {
  enter_drawing(edit state, drawing)
  _ = press(edit state, "d")
  while state.scene is :diving(_, current) and current.fate() is none { _ = press(edit state, ".") }
  press(edit state, then)
}

// How one level goes, for the tests that generate whole expeditions.
pub data Visit { joins: Bool, pulses_again: Bool = false, health: Alive = 12, wish: Gift = :thrift }

// This stops short of the gift.
pub fn Visit.play(self, edit state: Game, then: Str = "") -> Text {
  drawing = if @joins { whole_string } else { cut_string }
  swim_through(edit state, drawing, then, @health, @pulses_again)
}

pub fn key_for_gift(gift: Gift) -> Text { "{Int(gift) + 1}" }

pub fn on_landing(hers: Expedition) -> Game { Game { scene: :landing(hers) } }

// She has these gifts, and has just left one more joined level.
pub fn choosing_with(hers: Gifts) -> Game {
  var state = on_landing(having(hers))
  _ = swim_through(edit state, whole_string)
  state
}

test "s asks about a save that differs only in its gifts, or in which level was joined" {
  hers = Expedition {
    ..Expedition.new(7),
    finished: [joined_report, report],
    gifts: Gifts { sting: 1 },
  }

  held = each(
    Expedition { ..hers, gifts: Gifts { thrift: 1 } },
    Expedition { ..hers, finished: [report, joined_report] },
  )
  put_in_file(held)
  var state = on_landing(hers)
  expect press(edit state, "s").contains("Replace your save") and in_file() == held
}

test "a landing says what saving would replace" {
  put_in_file(Expedition.new(3))
  var state = playing("@")
  expect swim_through(edit state, "@>")
    .contains("Saving replaces your save above The Adit, in mine 3.")
  expect press(edit state, "sy").contains("Saved.") and in_file()?.seed == 7
}

test "there's no saving in the middle of a level, and nothing to continue without a save" {
  var state = playing("@\n."), fresh = Game {}
  _ = press(edit state, "s")
  expect in_file() is none
  expect not press(edit fresh, "c").contains("continue") and fresh.scene is :title
}

test "quitting asks first if something would be lost" {
  (is_on_landing, keys, quits) = each(
    (false, "q", false),
    (false, "qy", true),
    (false, "qny", false),
    (true, "q", false),
    (true, "syq", true),
  )
  put_in_file(each(none, some(Expedition.new(3))))
  var state = playing("@")
  if is_on_landing { _ = swim_through(edit state, "@>") }
  expect quits_after(edit state, keys) == quits
}

test "quitting doesn't ask after a save that needed no question" {
  put_in_file(each(none, some(Expedition.new(7))))
  var state = playing("@")
  _ = swim_through(edit state, "@>")
  expect quits_after(edit state, "sq")
}

test "quitting doesn't ask on the title, after a death or at an ending" {
  var state = playing("@")
  _ = die_in(edit state)
  expect quits_after(edit state, "{each("", "\r", "\r\r")}q")
}

test "after a save that failed, quitting still asks, until one works" {
  (earlier, saving) = each((none, "s"), (some(Expedition.new(3)), "sy"))
  put_in_file(earlier)
  Fs.free_bytes = 0
  var state = playing("@")
  _ = swim_through(edit state, "@>")
  expect not quits_after(edit state, "{saving}q")
  expect state.interruption is some(:confirming_quit) and in_file() == earlier
  expect press(edit state, "n").contains("Couldn't save")

  expect press(edit state, saving).contains("Couldn't save")
  Fs.free_bytes = 1_000_000
  expect quits_after(edit state, "{saving}q") and in_file()?.seed == 7
}

test "the title offers what the file holds now" {
  var state = Game {}
  expect not press(edit state, "").contains("continue")
  put_in_file(Expedition.new(3))
  expect press(edit state, "c").contains("Saved.")
    and state.scene is :landing(next)
    and next.seed == 3
}

test "nothing is saved unasked, and a death leaves the save to continue" {
  put_in_file(Expedition.new(3))
  var state = playing("@")
  _ = swim_through(edit state, "@>", then: "\r")
  expect state.scene is :diving(_, _) and in_file() == Expedition.new(3)

  expect die_in(edit state, then: "\r\r").contains("continue above The Adit")
  expect press(edit state, "c").contains("Saved.")
}

// She's near the top of one mine, and the file holds a save from the bottom of another.
fn with_a_deep_save() -> Game {
  put_in_file(above(:bottom_gallery, mine: 3))
  on_landing(above(:pump_rooms, mine: 7))
}

const deep_question = "Replace your save above The Bottom Gallery, in mine 3?"

test "s asks before it replaces a deeper save, and y replaces it" {
  var state = with_a_deep_save()
  screen = press(edit state, "s")
  expect in_file() == above(:bottom_gallery, mine: 3)
  expect screen.contains(deep_question)
  expect press(edit state, "y").contains("Saved.") and in_file() == above(:pump_rooms, mine: 7)
  expect press(edit state, "s").contains("Saved.")
}

test "any key but y goes back to the landing, and does nothing else" {
  var state = with_a_deep_save()
  screen = press(edit state, each("sssss\r", "ss", "sq", "s?", "sY", "s\x1b[B"))
  expect screen.contains("You rest on a landing above The Pump Rooms.")
  expect in_file() == above(:bottom_gallery, mine: 3)
  expect press(edit state, "q").contains("Quit, and lose")
}

test "s asks about any save but her expedition, or an earlier landing of it" {
  (held, asks) = each<(Expedition?, Bool)>(
    (none, false),
    (some(above(:pump_rooms, mine: 7)), false),
    (some(above(:ore_chutes, mine: 7)), false),
    (some(above(:pump_rooms, mine: 8)), true),
    (
      some(Expedition { ..Expedition.new(7), finished: [Report { ..report, fish_eaten: 4 }] }),
      true,
    ),
    (some(above(:ore_chutes, mine: 7, charge: 121)), true),
    (some(above(:sump, mine: 7)), true),
  )
  put_in_file(held)
  hers = above(:ore_chutes, mine: 7)
  var state = on_landing(hers)
  expect press(edit state, "s").contains(if asks { "Replace your save" } else { "Saved." })
  expect in_file() == if asks { held } else { some(hers) }
}

test "y agrees only to the save that was asked about" {
  var state = with_a_deep_save()
  _ = press(edit state, "s")
  put_in_file(above(:sump, mine: 9))
  expect press(edit state, "").contains(deep_question)
  expect press(edit state, "y").contains("Replace your save above The Sump, in mine 9?")
  expect in_file() == above(:sump, mine: 9)
  expect press(edit state, "y").contains("Saved.") and in_file() == above(:pump_rooms, mine: 7)
}

test "y doesn't overwrite a file that's no longer a save" {
  var state = with_a_deep_save()
  _ = press(edit state, "s")
  io.save("save", scribble)
  screen = press(edit state, "y")
  expect screen.contains("You rest on a landing") and screen.contains("Couldn't save")
  expect Fs.files["save"] == scribble
}

test "y saves if the file has been removed" {
  var state = with_a_deep_save()
  _ = press(edit state, "s")
  put_in_file(none)
  expect press(edit state, "y").contains("Saved.") and in_file() == above(:pump_rooms, mine: 7)
}

test "a gift asks before it replaces a save that matters, and she keeps it whatever she answers" {
  held = each(above(:adit, mine: 3), above(:pump_rooms, mine: 7), above(:sump, mine: 7))
  put_in_file(held)
  var state = choosing_with(Gifts {})
  named = "your save above {held.level().title}, in mine {held.seed}"
  expect press(edit state, "1").contains("Replace {named}?") and in_file() == held

  answer = each("y", "n", "\r", "1", "s", "q")
  screen = words_of(press(edit state, answer))
  if answer == "y" {
    expect screen.contains("Gifts: 1 Thrift Saved.")
    expect state.scene is :landing(next) and in_file() == next
  } else {
    expect screen.contains("Gifts: 1 Thrift Saving replaces {named}.") and in_file() == held
    expect press(edit state, "q").contains("Quit, and lose")
  }
}

test "a gift that can't be saved is still hers, and she's unsaved until s works" {
  put_in_file(Expedition.new(7))
  Fs.free_bytes = 0
  var state = choosing_with(Gifts {})
  expect words_of(press(edit state, "1")).contains("Gifts: 1 Thrift Couldn't save")
  expect press(edit state, "q").contains("Quit, and lose") and in_file() == Expedition.new(7)

  Fs.free_bytes = 1_000_000
  expect press(edit state, "n").contains("Couldn't save") and in_file() == Expedition.new(7)
  expect words_of(press(edit state, "s")).contains("Gifts: 1 Thrift Saved.")
  expect state.scene is :landing(next) and in_file() == next
}

test "a gift doesn't overwrite a file that's no longer a save" {
  var state = choosing_with(Gifts {})
  io.save("save", scribble)
  expect words_of(press(edit state, "1")).contains("Gifts: 1 Thrift Couldn't save")
  expect Fs.files["save"] == scribble
}

table Keypress | typed: Str {
  save         | "s"
  yes          | "y"
  no           | "n"
}

// The saves that rule 7 of NOTES.md protects, in its own words.
fn matters(held: Expedition, hers: Expedition) -> Bool {
  is_earlier = held.seed == hers.seed
    and held.level().depth() < hers.level().depth()
    and hers.finished.first_items(held.finished.size) == held.finished
    and not Gift.all.any(kind => held.gifts.count(kind) > hers.gifts.count(kind))
  held != hers and not is_earlier
}

test "whatever the keys and the file, a save that matters goes only by a yes to its own question" (
  progress: Progress,
  steps: List<(Mishap, Keypress)>,
) {
  hers = progress.expedition()
  var state = on_landing(hers), asked_about: Expedition? = none
  for (mishap, key) in steps {
    mishap.befall("save", hers)
    earlier = copy Fs.files.get("save")
    is_saving = if asked_about is none { key is :save } else { key is :yes }
    at_stake = if in_file() is some(held) and matters(held, hers) { some(held) } else { none }
    asked_about = if is_saving and at_stake != asked_about { at_stake } else { none }
    screen = press(edit state, key.typed)
    if is_saving and asked_about is none and earlier != scribble {
      expect in_file() == hers and screen.contains("Saved.")
    } else {
      expect Fs.files.get("save") == earlier
    }

    expect state.scene is :landing(next) and next == hers
    expect screen.contains(
      if asked_about is some(held) {
        "Replace your save above {held.level().title}, in mine {held.seed}?"
      } else {
        "You rest on a landing"
      }
    )
  }
}

test "whatever the keys, the file and the disk, the landing warns just when her last try failed" (
  progress: Progress,
  steps: List<(Mishap, Bool, Keypress)>,
) {
  hers = progress.expedition()
  var state = on_landing(hers), is_asking = false, has_failed = false
  for (mishap, is_disk_full, key) in steps {
    Fs.free_bytes = 1_000_000
    mishap.befall("save", hers)
    if is_disk_full { Fs.free_bytes = 0 }

    is_saving = if is_asking { key is :yes } else { key is :save }
    screen = press(edit state, key.typed)
    is_asking = screen.contains("Replace your save")
    if is_saving {
      has_failed = not is_asking and (is_disk_full or Fs.files.get("save") == scribble)
    }

    expect screen.contains("Couldn't save") == has_failed
    if is_asking or has_failed { continue }

    expect screen.contains(match in_file() {
      none => "Not saved yet."
      some(held) if held == hers => "Saved."
      some(held) => "Saving replaces your save above {held.level().title}, in mine {held.seed}."
    })
  }
}

test "a save from before there were gifts goes on, and counts only the levels joined since" {
  rows = [`{"turns":90,"fish_eaten":3,"bulbs_lit":12,"bulb_count":12}`; 5].join(",")
  io.save(
    "save",
    `{"seed":7,"charge":33,"health":5,"pouch":{"clips":2,"bulbs":0},"finished":[` + rows + "]}",
  )
  var state = Game {}
  landing = press(edit state, "c")
  expect words_of(landing).contains("33 Health 5/12 Clips 2 Bulbs 0 No gifts yet. Saved.")
  expect words_of(landing).count("90 3 12 of 12") == 5 and log_rows_marked(landing).is_empty()

  expect press(edit state, "\r").contains("6 The Sump")
  if each(true, false) {
    expect swim_through(edit state, whole_string).contains("Choose a gift.")
    expect press(edit state, "2\r").contains("7 The Bottom Gallery")
    expect swim_through(edit state, whole_string).contains("You joined 2 of 7 levels.")
  } else {
    expect die_in(edit state, "@*AZ\n#C##", then: "\r").contains("You joined 1 of 7 levels.")
  }
}

// She has joined The Adit in mine 7, and has just taken Thrift.
fn at_first_checkpoint() -> Game {
  var state = Game { seed: 7 }
  _ = press(edit state, "n{joining_the_adit}1")
  state
}

test "in mine 7, her first gift saves, q quits at once, and c brings back the same landing" {
  var state = Game { seed: 7 }, later = Game {}
  expect press(edit state, "n{joining_the_adit}").contains("Choose a gift.") and Fs.files.is_empty()
  landing = press(edit state, "1")
  expect landing.contains("above The Pump Rooms.") and quits_after(edit state, "q")
  expect words_of(landing).contains("130 Health 12/12 Clips 2 Bulbs 0 Gifts: 1 Thrift Saved.")
  expect words_of(landing).contains("1 The Adit 70 ") and log_rows_marked(landing) == [:adit]
  expect press(edit later, "c") == landing
}

test "her next gift saves her rested, and a death further down costs none of it" {
  var state = at_first_checkpoint()
  landing = swim_through(edit state, whole_string, then: "2", health: 5)
  expect landing.contains("above The Ore Chutes.")
  expect words_of(landing).contains("Gifts: 1 Thrift, 1 Appetite Saved.")
  expect in_file() is some(saved)
    and saved.level() is :ore_chutes
    and saved.health == 12
    and saved.gifts == Gifts { thrift: 1, appetite: 1 }

  kept = io.read("save")
  expect die_in(edit state, then: "\r").contains("A catfish put out your light.")
  expect press(edit state, "\rc") == landing and Fs.files["save"] == kept
}

test "below a level that isn't joined, saving is still up to s" {
  var state = at_first_checkpoint()
  kept = io.read("save")
  landing = swim_through(edit state, cut_string)
  expect landing.contains("Saving replaces your save above The Pump Rooms, in mine 7.")
  expect press(edit state, "q").contains("Quit, and lose") and Fs.files["save"] == kept
  expect press(edit state, "ns").contains("Saved.") and in_file()?.level() == Level.ore_chutes
}

// Puts this save in the file, continues it, and returns the file's text. The game never writes a
// space after a save, so that text shows even a write of the same expedition.
fn continue_from(edit state: Game, saved: Expedition) -> Text {
  kept = json.encode(saved) + " "
  io.save("save", kept)
  expect press(edit state, "c").contains("Saved.") and Fs.files["save"] == kept
  kept
}

test "a gift that's refused saves nothing, and the one that she then takes does" {
  var state = Game {}
  kept = continue_from(edit state, having(Gifts { thrift: 3 }))
  expect swim_through(edit state, whole_string).contains("You joined The Pony Stables.")
  expect press(edit state, "1").contains("You have 3 of Thrift") and Fs.files["save"] == kept
  expect press(edit state, "3").contains("Saved.")
  expect in_file() is some(saved)
    and saved.level() is :old_stopes
    and saved.gifts == Gifts { thrift: 3, sting: 1 }
}

test "neither continuing nor coming home saves" {
  var state = Game {}
  kept = continue_from(edit state, above(:bottom_gallery, mine: 7))
  expect words_of(swim_through(edit state, whole_string)).contains("You're home.")
    and Fs.files["save"] == kept
  expect press(edit state, "\r").contains("continue above The Bottom Gallery")
  expect Fs.files["save"] == kept
}

test "whatever the file and the disk, only a gift saves, it saves its landing, and she keeps it" (
  steps: [(Mishap, Bool, Visit); 6],
) {
  var state = playing("@"), taken = List<Gift>()
  for index, (mishap, is_disk_full, visit) in steps {
    :diving(above_level, _) = state.scene else panic("she isn't in a level")
    Fs.free_bytes = 1_000_000
    mishap.befall("save", above_level)
    if is_disk_full { Fs.free_bytes = 0 }
    (earlier, held) = (copy Fs.files.get("save"), in_file())

    _ = visit.play(edit state)
    expect Fs.files.get("save") == earlier

    var gift = visit.wish
    while taken.count(other => other == gift) == 3 {
      _ = press(edit state, key_for_gift(gift))
      expect Fs.files.get("save") == earlier
      gift = Gift.all[(Int(gift) + 1) % Gift.all.size]
    }

    var screen = press(edit state, key_for_gift(gift))
    if visit.joins { taken.push(gift) }
    :landing(hers) = copy state.scene else panic("she isn't on a landing")
    expect hers.finished.size == index + 1
    expect Gift.all.all(kind => hers.gifts.count(kind) == taken.count(other => other == kind))

    asks = visit.joins and held is some(other) and matters(other, hers)
    expect screen.contains("Replace your save") == asks
    if asks { screen = press(edit state, "n") }

    tries = visit.joins and not asks
    is_failure = tries and (is_disk_full or earlier == scribble)
    expect screen.contains("Couldn't save") == is_failure
    if tries and not is_failure {
      var later = Game {}
      expect in_file() == hers and screen.contains("Saved.") and press(edit later, "c") == screen
    } else {
      expect Fs.files.get("save") == earlier
    }

    kept = copy Fs.files.get("save")
    expect press(edit state, "\r").contains(hers.level().title) and Fs.files.get("save") == kept
  }
}

test "of two games that take a gift at once, one saves and the other asks, and both keep it" {
  screens = tasks.map(["1", "2"], key => {
    var state = choosing_with(Gifts {})
    screen = press(edit state, key)
    expect state.scene is :landing(next)
      and next.gifts.total() == 1
      and (in_file() == next) == screen.contains("Saved.")
    screen
  })

  expect screens.count(screen => screen.contains("Saved.")) == 1
  expect screens.count(screen => screen.contains("Replace your save")) == 1
}

test "a gift asks before it replaces a shallower save that has more gifts" {
  put_in_file(Expedition { ..having(Gifts { thrift: 3 }), seed: 0 })
  kept = io.read("save")
  var state = Game { seed: 0 }
  _ = press(edit state, "n")
  for _ in 0..3 { _ = swim_through(edit state, cut_string) }

  question = "Replace your save above The Pony Stables, in mine 0?"
  expect swim_through(edit state, whole_string, then: "1").contains(question)
  landing = press(edit state, "n")
  expect landing.contains("landing above The Old Stopes.") and landing.contains("Gifts: 1 Thrift\n")
  expect press(edit state, "s").contains(question) and Fs.files["save"] == kept
  expect press(edit state, "y").contains("Saved.") and in_file()?.gifts == Gifts { thrift: 1 }
}

test "s asks about a shallower save whose log book differs from hers by one turn" {
  turns = each<Size>(70, 71)
  row = Report { turns, fish_eaten: 1, bulbs_lit: 15, bulb_count: 15, is_joined: true }
  put_in_file(Expedition { ..having(Gifts { thrift: 1 }), finished: [row] })
  var state = Game { seed: 7 }
  _ = press(edit state, "n{joining_the_adit}1n")
  screen = swim_through(edit state, cut_string, then: "s")
  expect screen.contains(if turns == 70 { "Saved." } else { "Replace your save" })
}

test "a gift asks about a shallower save with her own log book, if it has a gift that she lacks" {
  _ = at_first_checkpoint()
  var state = Game { seed: 7 }
  _ = press(edit state, "n{joining_the_adit}2n")
  (key, outcome) = each(("3", "Replace your save above The Pump Rooms"), ("1", "Saved."))
  expect swim_through(edit state, whole_string, then: key).contains(outcome)
}

test "a gift doesn't ask about her own save from three landings up, even if she continued it" {
  var state = at_first_checkpoint()
  if each(false, true) {
    state = Game {}
    _ = press(edit state, "c")
  }

  for _ in 0..2 {
    expect swim_through(edit state, cut_string).contains("You rest on a landing")
  }

  expect swim_through(edit state, whole_string, then: "2").contains("Saved.")
  expect in_file()?.level() == Level.old_stopes
}

// There are few ways through a level, so that two expeditions often begin alike. A second pulse
// takes a turn, which shows in the log book.
const few_visits = [
  Visit { joins: false },
  Visit { joins: false, pulses_again: true },
  Visit { joins: true, wish: :thrift },
  Visit { joins: true, wish: :sting },
]

type Pick = Int where 0 <= it < few_visits.size

// This goes by what she did, and never looks inside a save. The order of her gifts isn't kept.
fn retraces(hers: [Visit], saved: [Visit]) -> Bool {
  hers.first_items(saved.size).map(visit => (visit.joins, visit.pulses_again))
      == saved.map(visit => (visit.joins, visit.pulses_again))
    and saved.all(
      visit => hers.count(other => other == visit) >= saved.count(other => other == visit)
    )
}

test "beginning again in a mine, she's asked just when she hasn't retraced the saved expedition" (
  picks: [Pick; 3],
  last_saved: FewLevels,
  detour: (FewLevels, Pick),
) {
  set_time_limit(120s)
  first = picks.map(pick => few_visits[pick])
  saved = first[..last_saved + 1]
  var hers = copy first
  hers[detour.0] = few_visits[detour.1]

  var earlier = playing("@"), state = playing("@")
  for visit in saved {
    _ = visit.play(edit earlier)
    if visit.joins { _ = press(edit earlier, key_for_gift(visit.wish)) }
    expect press(edit earlier, "s").contains("Saved.")
  }

  kept = io.read("save")
  for index, visit in hers {
    saving = if visit.joins { key_for_gift(visit.wish) } else { "s" }
    screen = visit.play(edit state, then: saving)
    if retraces(hers[..index + 1], saved) {
      expect screen.contains("Saved.")
    } else {
      expect screen.contains("Replace your save")
      expect press(edit state, "n").contains("Saving replaces") and Fs.files["save"] == kept
    }
  }
}
