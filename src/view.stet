// What the screen shows, and what each key does.
import io
import extra/term_ui as ui
import extra/tui { Key, Run }
import ./chart
import ./dive { Dive }
import ./expedition { Expedition }
import ./game { Game }
import ./levels { Level }
import ./narration
import ./pages
import ./widgets { accent, alarm, electric, faded, key_line, plain }
import ./world { Action }

const level_keys: [(Str, Str); 6] = [
  ("arrows", "swim"),
  ("g", "glow"),
  ("space", "shock"),
  ("e", "use"),
  (".", "wait"),
  ("q", "quit"),
]

table action_for(key: Key) -> Action? {
  :up or :char('w') or :char('k')    => :swim(:north)
  :right or :char('d') or :char('l') => :swim(:east)
  :down or :char('s') or :char('j')  => :swim(:south)
  :left or :char('a') or :char('h')  => :swim(:west)
  :char('.')                         => :wait
  :char('g')                         => :switch_glow
  :char(' ')                         => :shock
  :char('e')                         => :use
  else                               => none
}

pub fn show(edit state: Game, save: fn(Expedition) fails io.Error) {
  ui.column(height: :fill, style: plain, () => match state.scene {
    :title => pages.title(edit state)
    :diving(expedition, current) => level(edit state, expedition.level(), current)
    :landing(next) => pages.landing(edit state, next, save)
    :ended(ending) => pages.ending(edit state, ending)
  })

  if ui.is_pressed(:char('q')) { ui.quit() }
}

fn level(edit state: Game, depth: Level, current: Dive) {
  eel = current.eel()
  ui.row(height: :fixed(1), () => {
    glow = Run { text: if eel.is_glowing { "  glow" } else { "" }, style: electric }
    ui.styled_text(widgets.condition(current.charge(), eel.health, eel.pouch) + [glow])
    ui.label("{depth.depth()} {depth.title}", style: accent, align: :right, width: :fill)
  })

  ui.canvas((edit frame) => chart.draw(edit frame, current))
  ui.column(height: :fixed(2), () => {
    ui.text(state.news, style: if state.is_news_fresh { plain } else { faded })
  })

  if current.fate() is not none {
    ui.label("Your light goes out.", style: alarm)
    key_line([("enter", "go on")], align: :left)
    if ui.is_pressed(:enter) { state.leave_level() }
    return
  }

  ui.label(narration.hint(current.here()), style: accent)
  key_line(level_keys, align: :left)
  ui.intercept_keys(event => {
    :key(key, :plain) = event else return false
    state.act(action_for(key) else return false)
    true
  })
}
