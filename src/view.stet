// What the screen shows, and what each key does.
import extra/term_ui as ui
import extra/tui { Key, Run, Style }
import ./chart
import ./dive { Dive }
import ./expedition { Expedition }
import ./game { Game, Tone }
import ./help
import ./levels { Level }
import ./narration
import ./pages
import ./saves { Writer }
import ./widgets { accent, alarm, electric, faded, key_line, plain }
import ./world { Action }

const level_keys: [(Str, Str); 7] = [
  ("arrows", "swim"),
  ("g", "glow"),
  ("space", "shock"),
  ("e", "use"),
  (".", "wait"),
  ("?", "help"),
  ("q", "quit"),
]

table action_for(key: Key) -> Action? {
  :up or :char('w') or :char('k')    => :swim(:north)
  :right or :char('d') or :char('l') => :swim(:east)
  :down or :char('s') or :char('j')  => :swim(:south)
  :left or :char('a') or :char('h')  => :swim(:west)
  :char('.')                         => :wait
  :char('g')                         => :switch_glow
  :char(' ')                         => :shock
  :char('e')                         => :use
  else                               => none
}

table news_style(tone: Tone) -> Style {
  :stale  => faded
  :fresh  => plain
  :urgent => alarm
}

// `load` gives what the save file holds now.
pub fn show(edit state: Game, load: fn() -> Expedition?, write: Writer) {
  // This comes first, so that no key reaches the scene behind an interruption.
  ui.intercept_keys(event => {
    interruption = state.interruption else return false
    if event is :key(_, :ctrl) { return false }
    is_yes = event is :key(:char('y'), :plain)
    if interruption is :confirming_save(held) and is_yes and state.scene is :landing(next) {
      state.save(next, write, agreed: held)
      return true
    }

    if interruption is :confirming_quit and is_yes { ui.quit() }
    state.interruption = none
    true
  })

  ui.column(height: :fill, style: plain, () => match state.scene {
    _ if state.interruption is some(:help) => help.show(state.gifts())
    _ if state.interruption is some(:confirming_quit) => pages.quit_question()
    _ if state.interruption is some(:confirming_save(held)) => pages.save_question(held)
    :title => pages.title(edit state, load())
    :diving(expedition, current) => level(edit state, expedition.level(), current)
    :choosing(offer) => pages.gift_choice(edit state, offer.above, write)
    :landing(next) => pages.landing(edit state, next, load(), write)
    :ended(ending) => pages.ending(edit state, ending)
  })

  if ui.is_pressed(:char('?')) { state.interruption = :help }
  if ui.is_pressed(:char('q')) {
    if state.has_unsaved_progress(load()) {
      state.interruption = :confirming_quit
    } else {
      ui.quit()
    }
  }
}

fn level(edit state: Game, depth: Level, current: Dive) {
  top_row(depth, current)
  ui.canvas((edit frame) => chart.draw(edit frame, current, state.tints_water))
  news_lines(state)

  if current.fate() is not none {
    hint_line("Your light goes out.", alarm, current)
    key_line([("enter", "go on")], align: :left)
    if ui.is_pressed(:enter) { state.leave_level() }
    return
  }

  hint_line(narration.hint(current.here(), current.is_joined()), accent, current)
  key_line(level_keys, align: :left)
  ui.intercept_keys(event => {
    :key(key, :plain) = event else return false
    state.act(action_for(key) else return false)
    true
  })
}

// A number that's cut short, or touches another, reads as a different one. So what doesn't fit is
// left out whole, from the right.
fn top_row(depth: Level, current: Dive) {
  eel = current.eel()
  var pieces = widgets.condition(current.charge(), eel.health, eel.pouch)
  if eel.is_glowing { pieces.push([Run { text: "  glow", style: electric }]) }
  name = "{depth.depth()} {depth.title}"

  ui.with_size(height: :fixed(1), (columns, _) => ui.row(() => {
    // Once a piece doesn't fit, `room` stays below zero. So nothing shorter can take its place, be
    // it a later piece or the name.
    var shown = List<Run>(), room: Int = columns
    for piece in pieces {
      room -= tui.row_width(piece)
      if room >= 0 { shown.extend(piece) }
    }

    ui.styled_text(shown, wraps: false)
    if room > tui.display_width(name) { ui.label(name, style: accent, align: :right, width: :fill) }
  }))
}

// The news has two rows. When a pulse and bites come in one turn, it may borrow a third from the
// map.
fn news_lines(state: Game) {
  ui.row(height: :at_most(3), () => {
    // A row has no least height, so this empty column holds it open at two. Otherwise the map would
    // jump as the news grew and shrank.
    ui.column(width: :fixed(0), height: :fixed(2), () => {})
    ui.text(state.news, style: news_style(state.tone), width: :fill)
  })
}

// The top row has no room to say that the level is joined.
fn hint_line(hint: Str, style: Style, current: Dive) {
  ui.row(height: :fixed(1), () => {
    ui.label(hint, style: style, width: :fill)
    if current.is_joined() { ui.label(" Joined", style: electric) }
  })
}
