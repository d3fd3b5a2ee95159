// When the game saves, what it continues, and when it lets her quit. The question before a save is
// replaced is in view_replacing.tests.
import io
import json
import system { FakeDisk }
import ./expedition { Expedition }
import ./game { Game }
import ./gifts { Gifts }
import ./levels { Level }
import ./mishaps { scribble }
import ./pilot { joining_the_adit }
import ./samples { above, having, quit_question }
import ./view {
  at_first_checkpoint, choosing_with, cut_string, die_in, in_file, log_rows_marked, playing, press,
  put_in_file, quits_after, swim_through, whole_string, words_of,
}

with Fs, Disk, FileInfo, FileControl = FakeDisk.new()

// Puts this save in the file, continues it, and returns the file's text. The game never writes a
// space after a save, so that text shows even a write of the same expedition.
fn continue_from(edit state: Game, saved: Expedition) -> Text {
  kept = json.encode(saved) + " "
  io.save("save", kept)
  expect press(edit state, "c").contains("Saved.") and Fs.files["save"] == kept
  kept
}

// Saving by s

test "a landing says what saving would replace" {
  put_in_file(Expedition.new(3))
  var state = playing("@")
  expect swim_through(edit state, "@>")
    .contains("Saving replaces your save above The Adit, in mine 3.")
  expect press(edit state, "sy").contains("Saved.") and in_file()?.seed == 7
}

test "there's no saving in the middle of a level, and nothing to continue without a save" {
  var state = playing("@\n."), fresh = Game {}
  _ = press(edit state, "s")
  expect in_file() is none
  expect not press(edit fresh, "c").contains("continue") and fresh.scene is :title
}

test "below a level that isn't joined, saving is still up to s" {
  var state = at_first_checkpoint()
  kept = io.read("save")
  landing = swim_through(edit state, cut_string)
  expect landing.contains("Saving replaces your save above The Pump Rooms, in mine 7.")
  expect press(edit state, "q").contains(quit_question) and Fs.files["save"] == kept
  expect press(edit state, "ns").contains("Saved.") and in_file()?.level() == Level.ore_chutes
}

test "nothing is saved unasked, and a death leaves the save to continue" {
  put_in_file(Expedition.new(3))
  var state = playing("@")
  _ = swim_through(edit state, "@>", then: "\r")
  expect state.scene is :diving(_, _) and in_file() == Expedition.new(3)

  expect die_in(edit state, then: "\r\r").contains("continue above The Adit")
  expect press(edit state, "c").contains("Saved.")
}

test "neither continuing nor coming home saves" {
  var state = Game {}
  kept = continue_from(edit state, above(:bottom_gallery, mine: 7))
  expect words_of(swim_through(edit state, whole_string)).contains("You're home.")
    and Fs.files["save"] == kept
  expect press(edit state, "\r").contains("continue above The Bottom Gallery")
  expect Fs.files["save"] == kept
}

test "the warning of a failed save ends when she swims on, but that landing stays unsaved" {
  var state = Game {}
  _ = continue_from(edit state, Expedition.new(7))
  Fs.free_bytes = 0
  expect press(edit state, "s").contains("Couldn't save")

  next = swim_through(edit state, cut_string)
  expect next.contains("Saving replaces") and not next.contains("Couldn't save")

  again = die_in(edit state, then: "\r\rc")
  expect again.contains("Not saved yet.") and not again.contains("Couldn't save")
  expect press(edit state, "q").contains(quit_question)
}

// Saving at a gift

test "in mine 7, her first gift saves, q quits at once, and c brings back the same landing" {
  var state = Game { seed: 7 }, later = Game {}
  expect press(edit state, "n{joining_the_adit}").contains("Choose a gift.") and Fs.files.is_empty()
  landing = press(edit state, "1")
  expect landing.contains("above The Pump Rooms.") and quits_after(edit state, "q")
  expect words_of(landing).contains("130 Health 12/12 Clips 2 Bulbs 0 Gifts: 1 Thrift Saved.")
  expect words_of(landing).contains("1 The Adit 70 ") and log_rows_marked(landing) == [:adit]
  expect press(edit later, "c") == landing
}

test "her next gift saves her rested, and a death further down costs none of it" {
  var state = at_first_checkpoint()
  landing = swim_through(edit state, whole_string, then: "2", health: 5)
  expect landing.contains("above The Ore Chutes.")
  expect words_of(landing).contains("Gifts: 1 Thrift, 1 Appetite Saved.")
  expect in_file() is some(saved)
    and saved.level() is :ore_chutes
    and saved.health == 12
    and saved.gifts == Gifts { thrift: 1, appetite: 1 }

  kept = io.read("save")
  expect die_in(edit state, then: "\r").contains("A catfish put out your light.")
  expect press(edit state, "\rc") == landing and Fs.files["save"] == kept
}

test "a gift that's refused saves nothing, and the one that she then takes does" {
  var state = Game {}
  kept = continue_from(edit state, having(Gifts { thrift: 3 }))
  expect swim_through(edit state, whole_string).contains("You joined The Pony Stables.")
  expect press(edit state, "1").contains("You have 3 of Thrift") and Fs.files["save"] == kept
  expect press(edit state, "3").contains("Saved.")
  expect in_file() is some(saved)
    and saved.level() is :old_stopes
    and saved.gifts == Gifts { thrift: 3, sting: 1 }
}

test "a gift that can't be saved is still hers, and she's unsaved until s works" {
  put_in_file(Expedition.new(7))
  Fs.free_bytes = 0
  var state = choosing_with(Gifts {})
  expect words_of(press(edit state, "1")).contains("Gifts: 1 Thrift Couldn't save")
  expect press(edit state, "q").contains(quit_question) and in_file() == Expedition.new(7)

  Fs.free_bytes = 1_000_000
  expect press(edit state, "n").contains("Couldn't save") and in_file() == Expedition.new(7)
  expect words_of(press(edit state, "s")).contains("Gifts: 1 Thrift Saved.")
  expect state.scene is :landing(next) and in_file() == next
}

test "a gift doesn't overwrite a file that's no longer a save" {
  var state = choosing_with(Gifts {})
  io.save("save", scribble)
  expect words_of(press(edit state, "1")).contains("Gifts: 1 Thrift Couldn't save")
  expect Fs.files["save"] == scribble
}

// Continuing

test "the title offers what the file holds now" {
  var state = Game {}
  expect not press(edit state, "").contains("continue")
  put_in_file(Expedition.new(3))
  expect press(edit state, "c").contains("Saved.")
    and state.scene is :landing(next)
    and next.seed == 3
}

test "a save from before there were gifts goes on, and counts only the levels joined since" {
  rows = [`{"turns":90,"fish_eaten":3,"bulbs_lit":12,"bulb_count":12}`; 5].join(",")
  io.save(
    "save",
    `{"seed":7,"charge":33,"health":5,"pouch":{"clips":2,"bulbs":0},"finished":[` + rows + "]}",
  )
  var state = Game {}
  landing = press(edit state, "c")
  expect words_of(landing).contains("33 Health 5/12 Clips 2 Bulbs 0 No gifts yet. Saved.")
  expect words_of(landing).count("90 3 12 of 12") == 5 and log_rows_marked(landing).is_empty()

  expect press(edit state, "\r").contains("6 The Sump")
  if each(true, false) {
    expect swim_through(edit state, whole_string).contains("Choose a gift.")
    expect press(edit state, "2\r").contains("7 The Bottom Gallery")
    expect swim_through(edit state, whole_string).contains("You joined 2 of 7 levels.")
  } else {
    expect die_in(edit state, "@*AZ\n#C##", then: "\r").contains("You joined 1 of 7 levels.")
  }
}

// Quitting

test "quitting asks first if something would be lost" {
  (is_on_landing, keys, quits) = each(
    (false, "q", false),
    (false, "qy", true),
    (false, "qny", false),
    (true, "q", false),
    (true, "syq", true),
  )
  put_in_file(each(none, some(Expedition.new(3))))
  var state = playing("@")
  if is_on_landing { _ = swim_through(edit state, "@>") }
  expect quits_after(edit state, keys) == quits
}

test "quitting doesn't ask after a save that needed no question" {
  put_in_file(each(none, some(Expedition.new(7))))
  var state = playing("@")
  _ = swim_through(edit state, "@>")
  expect quits_after(edit state, "sq")
}

test "quitting doesn't ask on the title, after a death or at an ending" {
  var state = playing("@")
  _ = die_in(edit state)
  expect quits_after(edit state, "{each("", "\r", "\r\r")}q")
}

test "after a save that failed, quitting still asks, until one works" {
  (earlier, saving) = each((none, "s"), (some(Expedition.new(3)), "sy"))
  put_in_file(earlier)
  Fs.free_bytes = 0
  var state = playing("@")
  _ = swim_through(edit state, "@>")
  expect not quits_after(edit state, "{saving}q")
  expect state.interruption is some(:confirming_quit) and in_file() == earlier
  expect press(edit state, "n").contains("Couldn't save")

  expect press(edit state, saving).contains("Couldn't save")
  Fs.free_bytes = 1_000_000
  expect quits_after(edit state, "{saving}q") and in_file()?.seed == 7
}
