// Joining a level, and what comes of it: her rest, her gifts and the marks in the log book.
import system { FakeDisk }
import ./dive { Dive }
import ./expedition { Expedition }
import ./game { Ending, Game }
import ./gifts { Gift, Gifts }
import ./levels { Level }
import ./pilot { swim }
import ./samples { above, quit_question, report }
import ./sketch { world_of }
import ./view {
  Visit, choosing_with, cut_string, die_in, in_file, key_for_gift, log_rows_marked, playing, press,
  quits_after, screen_after, to_the_end_of, whole_string, words_of,
}
import ./world { Fate, Report }

with Fs, Disk, FileInfo, FileControl = FakeDisk.new()

// Joining

test "a pulse says which ends it missed" {
  (string, remark) = each(
    ("AxZ", "It missed the way out."),
    ("ZxA", "It missed where you came in."),
    ("oxAZ", "It missed where you came in, and the way out."),
  )
  screen = screen_after("@*{string}", "d")
  expect screen.contains("A pulse of 40 lights 1 bulb. {remark}") and not screen.contains("Joined")
}

test "the pulse that joins a level says so once, and the screen says so from then on" {
  var state = playing("@*AZ")
  var screen = press(edit state, "d")
  expect screen.contains("A pulse of 40 lights 2 bulbs. The level is joined!")
  expect screen.contains("Joined")

  screen = press(edit state, ".".repeat(200))
  expect screen.contains("@◇") and screen.contains("Joined")

  screen = press(edit state, "e")
  expect screen.contains("A pulse of 40 lights 2 bulbs.") and screen.contains("Joined")
  expect not screen.contains("is joined!") and not screen.contains("missed")
}

test "the screen still says that the level is joined after she has died in it" {
  var state = playing("@")
  screen = die_in(edit state, "@*AZ\n#C##")
  expect screen.contains("Your light goes out.") and screen.contains("Joined")
}

test "the way out says what she'd forgo, and e takes it at once all the same" {
  (drawing, depth, hint, below) = each<(Str, Size, Str, Str)>(
    (
      cut_string,
      6,
      "Press e to swim down. This level isn't joined, so you'd get no rest and no gift.",
      "You rest on a landing",
    ),
    (whole_string, 6, "The shaft. Press e to swim down. Joined", "Choose a gift."),
    (
      cut_string,
      7,
      "Press e to go in, though this level won't count as joined.",
      "You joined 0 of 7 levels.",
    ),
    (whole_string, 7, "Home at last. Press e to go in. Joined", "You joined 1 of 7 levels."),
  )
  var level = world_of(drawing)
  if depth == 7 { level.cave.tiles[5] = :home }
  var state = Game { scene: :diving(above(Level.all[depth - 1], mine: 7), Dive.new(level)) }
  expect words_of(press(edit state, to_the_end_of(drawing))).contains(hint)
  expect press(edit state, "e").contains(below)
}

test "in mine 7, she mends the string, joins The Adit and takes a gift" {
  var state = Game { seed: 7 }
  var screen = press(edit state, "n{swim("east 11, south 1, east 10, north 1, east 7")}e")
  expect screen.contains("You twist a new bulb") and not screen.contains("Joined")

  screen = press(edit state, swim("west 8"))
  expect screen.contains("A pulse of 40 lights 15 bulbs. The level is joined!")
  expect words_of(screen).contains(" 130 Health") and screen.contains("Joined")

  gifts_page = press(edit state, "{swim("east 17, south 10, east 1, south 3")}e")
  expect gifts_page.contains("You joined The Adit. Choose a gift.")
  expect press(edit state, "s\r4") == gifts_page and Fs.files.is_empty()
  expect press(edit state, "q").contains(quit_question) and press(edit state, "n") == gifts_page

  screen = press(edit state, "1")
  expect words_of(screen).contains(" 130 Health") and screen.contains("Gifts: 1 Thrift\n")
  expect words_of(screen).contains("1 The Adit 70 ") and log_rows_marked(screen) == [:adit]
}

test "in mine 7, she lights each end with a pulse of its own, and gets no mark and no gift" {
  var state = Game { seed: 7 }
  expect press(edit state, "n{swim("north 2")}").contains("lights 7 bulbs. It missed the way out.")
  expect press(
    edit state,
    swim("east 6, south 2, east 5, south 1, east 10, north 1, east 16, south 14"),
  ).contains("lights 7 bulbs. It missed where you came in.")
  expect press(edit state, swim("north 1, east 1")).contains("no rest and no gift")

  screen = press(edit state, "e")
  expect screen.contains("You rest on a landing") and words_of(screen).contains(" 90 Health")
  expect screen.contains("14 of 15") and screen.contains("No gifts yet.")
  expect log_rows_marked(screen).is_empty()
  expect screen.contains("Not saved yet.") and Fs.files.is_empty()
}

// Gifts

test "the gifts page shows each gift's present and next value" {
  var state = choosing_with(Gifts { thrift: 3, sting: 2 })
  expect words_of(press(edit state, "")).contains(
    "1 Thrift: a shock's cost 16 no more 2 Appetite: a fish's charge 20 25 3 Sting: a stun's turns 24 30"
  )
}

test "each key takes its own gift, and the landing lists it, saved" {
  (key, listed) = each(("1", "1 Thrift"), ("2", "1 Appetite"), ("3", "1 Sting"))
  var state = choosing_with(Gifts {})
  expect words_of(press(edit state, key)).contains("Gifts: {listed} Saved.")
  expect state.scene is :landing(next) and in_file() == next
}

test "no other key gets past the gifts, or saves, and help and q come back to them" {
  var state = choosing_with(Gifts {})
  gifts_page = press(edit state, "")
  expect press(edit state, each("s", "\r", "4", "0", "e", " ", "\x1b[B", "?1", "q1", "qs"))
    == gifts_page
  expect state.scene is :choosing(_) and Fs.files.is_empty()
  expect not quits_after(edit state, "q") and quits_after(edit state, "y")
}

test "a fourth of one kind is refused, and her gifts and marks come back from a save" {
  var state = choosing_with(Gifts { thrift: 3 }), later = Game {}
  expect press(edit state, "1").contains("You have 3 of Thrift, which is the most of one kind.")
  expect press(edit state, "2").contains("Gifts: 3 Thrift, 1 Appetite")
  expect quits_after(edit state, "sq")

  screen = press(edit later, "c")
  expect screen.contains("Gifts: 3 Thrift, 1 Appetite")
    and log_rows_marked(screen) == Level.all[..4]
}

test "the messages and the help give her own numbers" {
  var level = world_of("@f", charge: 21)
  level.eel.gifts = Gifts { thrift: 1, appetite: 2, sting: 1 }
  var state = Game { scene: :diving(Expedition.new(7), Dive.new(level)) }
  expect press(edit state, " ").contains("A shock takes 22 charge.")
  expect press(edit state, "d").contains("You swallow a fish, and gain 30 charge.")
  screen = press(edit state, "?")
  expect screen.contains("for 18 turns: 22 charge") and screen.contains("eat for 30 charge")
}

test "her gifts are in the help until the expedition ends, and a new one has none" {
  var state = choosing_with(Gifts { thrift: 1, appetite: 2 })
  expect press(edit state, "?").contains("for 12 turns: 22 charge")
  expect press(edit state, ".3?").contains("for 18 turns: 22 charge")
  expect press(edit state, ".\r?").contains("for 18 turns: 22 charge")

  screen = die_in(edit state, then: "\r{each("", "\r", "\rn")}?")
  expect screen.contains("for 12 turns: 25 charge") and screen.contains("eat for 20 charge")
}

test "whichever levels she joins, she has a gift for each and three of a kind at most, and gets home" (
  visits: [Visit; 7],
  second_wishes: [Gift; 7],
) {
  var state = playing("@"), joined = List<Level>(), taken = List<Gift>()
  for index, visit in visits {
    var screen = visit.play(edit state)
    if visit.joins { joined.push(Level.all[index]) }
    if index == 6 {
      expect screen.contains("You're home.") and log_rows_marked(screen) == joined
      expect screen.contains("You joined {joined.size} of 7 levels.")
      return
    }

    // She goes on pressing keys after one has worked, and she ends by trying them all.
    for wish in [visit.wish, second_wishes[index]][..] + Gift.all[..] {
      screen = press(edit state, key_for_gift(wish))
      if taken.size < joined.size and taken.count(gift => gift == wish) < 3 { taken.push(wish) }
    }

    :landing(next) = state.scene else panic("she isn't on a landing")
    expect taken.size == joined.size and log_rows_marked(screen) == joined
    expect Gift.all.all(kind => next.gifts.count(kind) == taken.count(gift => gift == kind))
    expect next.health == if visit.joins { 12 } else { visit.health }
    expect screen.contains("q quit") and not screen.contains("…")
    _ = press(edit state, "\r")
  }
}

// The log book and the ending

test "the log book marks a joined level, and the ending counts it, even if she died there" {
  (drawing, joined) = each(("@*AZ\n#C##", 1), ("@*AxZ\n#C###", 0))
  var state = playing("@", depth: 6)
  screen = die_in(edit state, drawing, then: "\r")
  expect screen.contains("A catfish put out")
    and screen.contains("You joined {joined} of 7 levels.")
  expect log_rows_marked(screen) == List.filled(joined, Level.sump)
}

test "the whole mine shines only if she comes home with all seven levels joined" {
  (fate, missed) = (each(Fate.got_through, :killed_by(:pike)), each(none, some(0), some(6)))
  reports = List.filled_by(7, index => Report { ..report, is_joined: missed != index })
  var state = Game { scene: :ended(Ending { seed: 7, reports, fate }) }
  screen = press(edit state, "")
  expect screen.contains("You joined {if missed is none { 7 } else { 6 }} of 7 levels.")
  expect screen.contains("The whole mine shines behind you.")
    == (fate is :got_through and missed is none)
  expect screen.contains("q quit") and not screen.contains("…")
}
