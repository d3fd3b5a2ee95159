// The screens before, between and after the levels.
import extra/term_ui as ui
import extra/tui { Run, Style }
import ./chart
import ./expedition { Expedition }
import ./game { Ending, Game }
import ./gifts { Gift, Gifts }
import ./levels { Level }
import ./saves { Writer }
import ./widgets { accent, alarm, electric, faded, key_line, page, plain }
import ./world { Report }

const string_of_bulbs = "──☼────☼────☼────☼────☼──x─o────o────o──"

const story = """
  The mine flooded long ago, but its bulbs still hang on their wires.
  Your home is in the bottom gallery, seven levels down.
  You have one store of charge to see by, to fight with,
  and to light the way.
  """

// Short enough to read off the screen and pass to a friend.
const random_seeds = 1_000_000

pub fn title(edit state: Game, in_file: Expedition?) {
  page(() => {
    ui.label(string_of_bulbs, style: accent, align: :center)
    ui.label("T H E   L A M P L I G H T E R   E E L", style: plain, align: :center)
    ui.label("-~≈~-_-~≈~-_-~≈@", style: electric, align: :center)
    ui.text(story, style: faded, align: :center)
    if in_file is some(saved) { key_line([("c", "continue above {saved.level().title}")]) }
    key_line([("n", "new expedition"), ("?", "help"), ("q", "quit")])
  })

  if in_file is some(saved) and ui.is_pressed(:char('c')) { state.resume(saved) }
  if ui.is_pressed(:char('n')) {
    state.enter(Expedition.new(state.seed else u32(Random.below(random_seeds))))
  }
}

table key_for(gift: Gift) -> Char {
  :thrift   => '1'
  :appetite => '2'
  :sting    => '3'
}

// `above` is the expedition as it was at the top of the level that she has joined.
pub fn gift_choice(edit state: Game, above: Expedition, write: Writer) {
  page(() => {
    ui.label("You joined {above.level().title}. Choose a gift.", style: accent, align: :center)
    ui.column(() => {
      gift_row(' ', "", "Now", "Next", faded)
      for gift in Gift.all {
        name = "{gift.title}: {gift.number}"
        now = "{above.gifts.value(gift)}"
        if above.gifts.plus(gift) is some(more) {
          gift_row(key_for(gift), name, now, "{more.value(gift)}", plain)
        } else {
          gift_row(key_for(gift), name, now, "no more", faded)
        }
      }
    })

    ui.label(state.news, style: alarm, align: :center)
    key_line([("1 2 3", "choose"), ("?", "help"), ("q", "quit")])
  })

  for gift in Gift.all {
    if ui.is_pressed(:char(key_for(gift))) { state.choose(gift, write) }
  }
}

fn gift_row(key: Char, name: Str, now: Str, next: Str, style: Style) {
  row = name.pad_end(26) + now.pad_start(5) + next.pad_start(9)
  ui.styled_text([Run { text: "{key}  ", style: accent }, Run { text: row, style }], align: :center)
}

pub fn landing(edit state: Game, next: Expedition, in_file: Expedition?, write: Writer) {
  page(() => {
    ui.label("You rest on a landing above {next.level().title}.", style: accent, align: :center)
    log_book(next.finished)
    ui.styled_text(widgets.condition(next.charge, next.health, next.pouch).join([]), align: :center)
    ui.label(gift_list(next.gifts), style: plain, align: :center)
    if state.failed_save?.warning is some(warning) {
      ui.text(warning, style: alarm, align: :center)
    } else {
      ui.label(save_status(state, next, in_file), style: faded, align: :center)
    }

    key_line([("s", "save"), ("enter", "swim on"), ("q", "quit")])
  })

  if ui.is_pressed(:char('s')) { state.save(next, write) }
  if ui.is_pressed(:enter) { state.enter(next) }
}

fn gift_list(hers: Gifts) -> Text {
  if hers.total() == 0 { return "No gifts yet." }
  kinds = Gift.all.filter(gift => hers.count(gift) > 0)
  "Gifts: " + kinds.map(gift => "{hers.count(gift)} {gift.title}").join(", ")
}

fn save_status(state: Game, current: Expedition, in_file: Expedition?) -> Text {
  if state.is_saved(current, in_file) { return "Saved." }
  if in_file is some(other) and other != current { return "Saving replaces {describe(other)}." }

  "Not saved yet."
}

fn describe(saved: Expedition) -> Text {
  "your save above {saved.level().title}, in mine {saved.seed}"
}

pub fn ending(edit state: Game, ended: Ending) {
  page(() => {
    match ended.fate {
      :got_through => {
        ui.label("──☼".repeat(13) + "──", style: accent, align: :center)
        ui.label("You coil up in the bottom gallery. You're home.", style: accent, align: :center)
      }
      :killed_by(species) => {
        ui.label("A {species.name} put out your light.", style: alarm, align: :center)
      }
    }

    log_book(ended.reports)
    lit = ended.reports.sum(report => Int(report.bulbs_lit)).with_noun("bulb", "bulbs")
    joined = expedition.joined_count(ended.reports)
    ui.label("You lit {lit} in mine {ended.seed}.", style: plain, align: :center)
    ui.label("You joined {joined} of {levels.count} levels.", style: plain, align: :center)
    if ended.fate is :got_through and joined == levels.count {
      ui.label("The whole mine shines behind you.", style: accent, align: :center)
    }

    key_line([("enter", "back to the surface"), ("q", "quit")])
  })

  if ui.is_pressed(:enter) { state.scene = :title }
}

pub fn quit_question() {
  page(() => {
    ui.text("Quit, and lose what you've done since you last saved?", style: plain, align: :center)
    ui.text("You can save on the landings between levels.", style: faded, align: :center)
    key_line([("y", "quit"), ("any other key", "stay")])
  })
}

pub fn save_question(held: Expedition) {
  page(() => {
    ui.text("Replace {describe(held)}?", style: plain, align: :center)
    key_line([("y", "replace it"), ("any other key", "keep it")])
  })
}

// Every level has a row, so it shows how far there is to go.
fn log_book(reports: [Report]) {
  ui.column(() => {
    ui.label(log_row("", "Turns", "Fish", "Bulbs lit"), style: faded, align: :center)
    for index, level in Level.all {
      name = "{level.depth()} {level.title}"
      if reports.get(index) is some(report) {
        lit = "{report.bulbs_lit} of {report.bulb_count}"
        mark = if report.is_joined { "{chart.burning_end.glyph} joined" } else { "" }
        row = log_row(name, "{report.turns}", "{report.fish_eaten}", lit, mark)
        ui.label(row, style: plain, align: :center)
      } else {
        ui.label(log_row(name, "·", "·", "·"), style: faded, align: :center)
      }
    }
  })
}

fn log_row(name: Str, turns: Str, fish: Str, bulbs: Str, mark: Str = "") -> Text {
  name.pad_end(22)
    + turns.pad_start(6)
    + fish.pad_start(6)
    + bulbs.pad_start(12)
    + mark.pad_start(10)
}
