// Rule 7 of NOTES.md: when saving asks before it replaces a save, and what her answer does.
import io
import system { FakeDisk }
import tasks
import ./expedition { Expedition }
import ./game { Game }
import ./gifts { Gift, Gifts }
import ./levels { Level }
import ./mishaps { FewLevels, Mishap, Progress, scribble }
import ./pilot { joining_the_adit }
import ./samples { above, having, joined_report, quit_question, report }
import ./view {
  Visit, at_first_checkpoint, choosing_with, cut_string, in_file, key_for_gift, on_landing, playing,
  press, put_in_file, swim_through, whole_string, words_of,
}
import ./world { Report }

with Fs, Disk, FileInfo, FileControl = FakeDisk.new()

const deep_question = "Replace your save above The Bottom Gallery, in mine 3?"

// She's near the top of one mine, and the file holds a save from the bottom of another.
fn with_a_deep_save() -> Game {
  put_in_file(above(:bottom_gallery, mine: 3))
  on_landing(above(:pump_rooms, mine: 7))
}

// The saves that rule 7 of NOTES.md protects, in its own words.
fn matters(held: Expedition, hers: Expedition) -> Bool {
  is_earlier = held.seed == hers.seed
    and held.level().depth() < hers.level().depth()
    and hers.finished.first_items(held.finished.size) == held.finished
    and not Gift.all.any(kind => held.gifts.count(kind) > hers.gifts.count(kind))
  held != hers and not is_earlier
}

// Her answer

test "s asks before it replaces a deeper save, and y replaces it" {
  var state = with_a_deep_save()
  screen = press(edit state, "s")
  expect in_file() == above(:bottom_gallery, mine: 3)
  expect screen.contains(deep_question)
  expect press(edit state, "y").contains("Saved.") and in_file() == above(:pump_rooms, mine: 7)
  expect press(edit state, "s").contains("Saved.")
}

test "any key but y goes back to the landing, and does nothing else" {
  var state = with_a_deep_save()
  screen = press(edit state, each("sssss\r", "ss", "sq", "s?", "sY", "s\x1b[B"))
  expect screen.contains("You rest on a landing above The Pump Rooms.")
  expect in_file() == above(:bottom_gallery, mine: 3)
  expect press(edit state, "q").contains(quit_question)
}

test "y agrees only to the save that was asked about" {
  var state = with_a_deep_save()
  _ = press(edit state, "s")
  put_in_file(above(:sump, mine: 9))
  expect press(edit state, "").contains(deep_question)
  expect press(edit state, "y").contains("Replace your save above The Sump, in mine 9?")
  expect in_file() == above(:sump, mine: 9)
  expect press(edit state, "y").contains("Saved.") and in_file() == above(:pump_rooms, mine: 7)
}

test "y doesn't overwrite a file that's no longer a save" {
  var state = with_a_deep_save()
  _ = press(edit state, "s")
  io.save("save", scribble)
  screen = press(edit state, "y")
  expect screen.contains("You rest on a landing") and screen.contains("Couldn't save")
  expect Fs.files["save"] == scribble
}

test "y saves if the file has been removed" {
  var state = with_a_deep_save()
  _ = press(edit state, "s")
  put_in_file(none)
  expect press(edit state, "y").contains("Saved.") and in_file() == above(:pump_rooms, mine: 7)
}

test "a gift asks before it replaces a save that matters, and she keeps it whatever she answers" {
  held = each(above(:adit, mine: 3), above(:pump_rooms, mine: 7), above(:sump, mine: 7))
  put_in_file(held)
  var state = choosing_with(Gifts {})
  named = "your save above {held.level().title}, in mine {held.seed}"
  expect press(edit state, "1").contains("Replace {named}?") and in_file() == held

  answer = each("y", "n", "\r", "1", "s", "q")
  screen = words_of(press(edit state, answer))
  if answer == "y" {
    expect screen.contains("Gifts: 1 Thrift Saved.")
    expect state.scene is :landing(next) and in_file() == next
  } else {
    expect screen.contains("Gifts: 1 Thrift Saving replaces {named}.") and in_file() == held
    expect press(edit state, "q").contains(quit_question)
  }
}

// Which saves she's asked about

test "s asks about any save but her expedition, or an earlier landing of it" {
  (held, asks) = each<(Expedition?, Bool)>(
    (none, false),
    (some(above(:pump_rooms, mine: 7)), false),
    (some(above(:ore_chutes, mine: 7)), false),
    (some(above(:pump_rooms, mine: 8)), true),
    (
      some(Expedition { ..Expedition.new(7), finished: [Report { ..report, fish_eaten: 4 }] }),
      true,
    ),
    (some(above(:ore_chutes, mine: 7, charge: 121)), true),
    (some(above(:sump, mine: 7)), true),
  )
  put_in_file(held)
  hers = above(:ore_chutes, mine: 7)
  var state = on_landing(hers)
  expect press(edit state, "s").contains(if asks { "Replace your save" } else { "Saved." })
  expect in_file() == if asks { held } else { some(hers) }
}

test "s asks about a save that differs only in its gifts, or in which level was joined" {
  hers = Expedition {
    ..Expedition.new(7),
    finished: [joined_report, report],
    gifts: Gifts { sting: 1 },
  }

  held = each(
    Expedition { ..hers, gifts: Gifts { thrift: 1 } },
    Expedition { ..hers, finished: [report, joined_report] },
  )
  put_in_file(held)
  var state = on_landing(hers)
  expect press(edit state, "s").contains("Replace your save") and in_file() == held
}

test "s asks about a shallower save whose log book differs from hers by one turn" {
  turns = each<Size>(70, 71)
  row = Report { turns, fish_eaten: 1, bulbs_lit: 15, bulb_count: 15, is_joined: true }
  put_in_file(Expedition { ..having(Gifts { thrift: 1 }), finished: [row] })
  var state = Game { seed: 7 }
  _ = press(edit state, "n{joining_the_adit}1n")
  screen = swim_through(edit state, cut_string, then: "s")
  expect screen.contains(if turns == 70 { "Saved." } else { "Replace your save" })
}

test "a gift asks before it replaces a shallower save that has more gifts" {
  put_in_file(Expedition { ..having(Gifts { thrift: 3 }), seed: 0 })
  kept = io.read("save")
  var state = Game { seed: 0 }
  _ = press(edit state, "n")
  for _ in 0..3 { _ = swim_through(edit state, cut_string) }

  question = "Replace your save above The Pony Stables, in mine 0?"
  expect swim_through(edit state, whole_string, then: "1").contains(question)
  landing = press(edit state, "n")
  expect landing.contains("landing above The Old Stopes.") and landing.contains("Gifts: 1 Thrift\n")
  expect press(edit state, "s").contains(question) and Fs.files["save"] == kept
  expect press(edit state, "y").contains("Saved.") and in_file()?.gifts == Gifts { thrift: 1 }
}

test "a gift asks about a shallower save with her own log book, if it has a gift that she lacks" {
  _ = at_first_checkpoint()
  var state = Game { seed: 7 }
  _ = press(edit state, "n{joining_the_adit}2n")
  (key, outcome) = each(("3", "Replace your save above The Pump Rooms"), ("1", "Saved."))
  expect swim_through(edit state, whole_string, then: key).contains(outcome)
}

test "a gift doesn't ask about her own save from three landings up, even if she continued it" {
  var state = at_first_checkpoint()
  if each(false, true) {
    state = Game {}
    _ = press(edit state, "c")
  }

  for _ in 0..2 {
    expect swim_through(edit state, cut_string).contains("You rest on a landing")
  }

  expect swim_through(edit state, whole_string, then: "2").contains("Saved.")
  expect in_file()?.level() == Level.old_stopes
}

test "of two games that take a gift at once, one saves and the other asks, and both keep it" {
  screens = tasks.map(["1", "2"], key => {
    var state = choosing_with(Gifts {})
    screen = press(edit state, key)
    expect state.scene is :landing(next)
      and next.gifts.total() == 1
      and (in_file() == next) == screen.contains("Saved.")
    screen
  })

  expect screens.count(screen => screen.contains("Saved.")) == 1
  expect screens.count(screen => screen.contains("Replace your save")) == 1
}

// There are few ways through a level, so that two expeditions often begin alike. A second pulse
// takes a turn, which shows in the log book.
const few_visits = [
  Visit { joins: false },
  Visit { joins: false, pulses_again: true },
  Visit { joins: true, wish: :thrift },
  Visit { joins: true, wish: :sting },
]

type Pick = Int where 0 <= it < few_visits.size

// This goes by what she did, and never looks inside a save. The order of her gifts isn't kept.
fn retraces(hers: [Visit], saved: [Visit]) -> Bool {
  hers.first_items(saved.size).map(visit => (visit.joins, visit.pulses_again))
      == saved.map(visit => (visit.joins, visit.pulses_again))
    and saved.all(
      visit => hers.count(other => other == visit) >= saved.count(other => other == visit)
    )
}

test "beginning again in a mine, she's asked just when she hasn't retraced the saved expedition" (
  picks: [Pick; 3],
  last_saved: FewLevels,
  detour: (FewLevels, Pick),
) {
  set_time_limit(120s)
  first = picks.map(pick => few_visits[pick])
  saved = first[..last_saved + 1]
  var hers = copy first
  hers[detour.0] = few_visits[detour.1]

  var earlier = playing("@"), state = playing("@")
  for visit in saved {
    _ = visit.play(edit earlier)
    if visit.joins { _ = press(edit earlier, key_for_gift(visit.wish)) }
    expect press(edit earlier, "s").contains("Saved.")
  }

  kept = io.read("save")
  for index, visit in hers {
    saving = if visit.joins { key_for_gift(visit.wish) } else { "s" }
    screen = visit.play(edit state, then: saving)
    if retraces(hers[..index + 1], saved) {
      expect screen.contains("Saved.")
    } else {
      expect screen.contains("Replace your save")
      expect press(edit state, "n").contains("Saving replaces") and Fs.files["save"] == kept
    }
  }
}

// Any keys, file and disk

table Keypress | typed: Str {
  save         | "s"
  yes          | "y"
  no           | "n"
}

test "whatever the keys and the file, a save that matters goes only by a yes to its own question" (
  progress: Progress,
  steps: List<(Mishap, Keypress)>,
) {
  hers = progress.expedition()
  var state = on_landing(hers), asked_about: Expedition? = none
  for (mishap, key) in steps {
    mishap.befall("save", hers)
    earlier = copy Fs.files.get("save")
    is_saving = if asked_about is none { key is :save } else { key is :yes }
    at_stake = if in_file() is some(held) and matters(held, hers) { some(held) } else { none }
    asked_about = if is_saving and at_stake != asked_about { at_stake } else { none }
    screen = press(edit state, key.typed)
    if is_saving and asked_about is none and earlier != scribble {
      expect in_file() == hers and screen.contains("Saved.")
    } else {
      expect Fs.files.get("save") == earlier
    }

    expect state.scene is :landing(next) and next == hers
    expect screen.contains(
      if asked_about is some(held) {
        "Replace your save above {held.level().title}, in mine {held.seed}?"
      } else {
        "You rest on a landing"
      }
    )
  }
}

test "whatever the keys, the file and the disk, the landing warns just when her last try failed" (
  progress: Progress,
  steps: List<(Mishap, Bool, Keypress)>,
) {
  hers = progress.expedition()
  var state = on_landing(hers), is_asking = false, has_failed = false
  for (mishap, is_disk_full, key) in steps {
    Fs.free_bytes = 1_000_000
    mishap.befall("save", hers)
    if is_disk_full { Fs.free_bytes = 0 }

    is_saving = if is_asking { key is :yes } else { key is :save }
    screen = press(edit state, key.typed)
    is_asking = screen.contains("Replace your save")
    if is_saving {
      has_failed = not is_asking and (is_disk_full or Fs.files.get("save") == scribble)
    }

    expect screen.contains("Couldn't save") == has_failed
    if is_asking or has_failed { continue }

    expect screen.contains(match in_file() {
      none => "Not saved yet."
      some(held) if held == hers => "Saved."
      some(held) => "Saving replaces your save above {held.level().title}, in mine {held.seed}."
    })
  }
}

test "whatever the file and the disk, only a gift saves, it saves its landing, and she keeps it" (
  steps: [(Mishap, Bool, Visit); 6],
) {
  var state = playing("@"), taken = List<Gift>()
  for index, (mishap, is_disk_full, visit) in steps {
    :diving(above_level, _) = state.scene else panic("she isn't in a level")
    Fs.free_bytes = 1_000_000
    mishap.befall("save", above_level)
    if is_disk_full { Fs.free_bytes = 0 }
    (earlier, held) = (copy Fs.files.get("save"), in_file())

    _ = visit.play(edit state)
    expect Fs.files.get("save") == earlier

    var gift = visit.wish
    while taken.count(other => other == gift) == 3 {
      _ = press(edit state, key_for_gift(gift))
      expect Fs.files.get("save") == earlier
      gift = Gift.all[(Int(gift) + 1) % Gift.all.size]
    }

    var screen = press(edit state, key_for_gift(gift))
    if visit.joins { taken.push(gift) }
    :landing(hers) = copy state.scene else panic("she isn't on a landing")
    expect hers.finished.size == index + 1
    expect Gift.all.all(kind => hers.gifts.count(kind) == taken.count(other => other == kind))

    asks = visit.joins and held is some(other) and matters(other, hers)
    expect screen.contains("Replace your save") == asks
    if asks { screen = press(edit state, "n") }

    tries = visit.joins and not asks
    is_failure = tries and (is_disk_full or earlier == scribble)
    expect screen.contains("Couldn't save") == is_failure
    if tries and not is_failure {
      var later = Game {}
      expect in_file() == hers and screen.contains("Saved.") and press(edit later, "c") == screen
    } else {
      expect Fs.files.get("save") == earlier
    }

    kept = copy Fs.files.get("save")
    expect press(edit state, "\r").contains(hers.level().title) and Fs.files.get("save") == kept
  }
}
