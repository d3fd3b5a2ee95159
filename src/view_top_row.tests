// The row of her numbers above the map, on screens of every width.
import system { FakeDisk }
import extra/term_ui as ui
import ./dive { Dive }
import ./game { Game }
import ./levels { Level }
import ./power { Charge }
import ./samples { above }
import ./sketch { world_of }
import ./view { press, render }
import ./world

with Fs, Disk, FileInfo, FileControl = FakeDisk.new()

fn top_row_of(edit state: Game, columns: Int, keys: Str = "") -> Text {
  var session = ui.Session.new((columns, 24))
  render(edit session, edit state, keys).cut('\n').0
}

test "on a narrow screen, the level's number doesn't run into her bulbs" {
  var state = Game { seed: 7 }
  columns = each(55, 60)
  row = top_row_of(edit state, columns, "n").pad_end(columns)
  expect row.starts_with("Charge ████████░░ 150  Health 12/12  Clips 1  Bulbs 1 ")
}

test "the longest name doesn't run into her bulbs, or her glow" {
  var hers = above(:bottom_gallery, mine: 7), state = Game {}
  hers.pouch.bulbs = 9
  state.enter(hers)
  (columns, keys, shown) = each((72, "", "Bulbs 9 "), (79, "g", "glow "))
  expect top_row_of(edit state, columns, keys).pad_end(columns).contains(shown)
}

test "at no width does a charge of 150 show as 1 or 15" {
  var state = Game { seed: 7 }
  _ = press(edit state, "n")
  for columns in 0..=80 {
    row = top_row_of(edit state, columns)
    if row.words().get(2) is some(charge) { expect charge == "150" }
  }
}

test "at every width, the top row has her true numbers, whole and apart, and then the level's" (
  charge: Charge,
  eel: world.Eel,
  depth: Level,
) {
  set_time_limit(120s)
  var level = world_of("@", charge)
  level.eel = world.Eel { ..eel, cell: 0 }
  var state = Game { scene: :diving(above(depth, mine: 7), Dive.new(level)) }
  var session = ui.Session.new((80, 8))

  filled = charge.ceil_div(20)
  var hers: List<Text> = [
    "Charge {"█".repeat(filled)}{"░".repeat(10 - filled)} {"{charge}".pad_end(3)}",
    "  Health {"{eel.health}".pad_start(2)}/12",
    "  Clips {eel.pouch.clips}",
    "  Bulbs {eel.pouch.bulbs}",
  ]
  if eel.is_glowing { hers.push("  glow") }
  name = " {depth.depth()} {depth.title}"

  for columns in 0..=90 {
    var expected = "", room = columns
    for piece in hers {
      room -= piece.char_count()
      if room >= 0 { expected.add(piece) }
    }

    if room >= name.size { expected.add(name.pad_start(room)) }
    session.resize((columns, 8))
    screen = render(edit session, edit state, "")
    expect screen.cut('\n').0 == expected.trim_end()
    if columns >= 80 {
      expect screen.starts_with(hers.join("")) and screen.contains("{name}\n")
    }
  }
}
