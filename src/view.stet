// What the screen shows, and what each key does.
import extra/term_ui as ui
import extra/tui { Key, Run, Style }
import ./chart { deep_water }
import ./dive { Dive }
import ./game { Game }
import ./narration
import ./power
import ./world { Action }

const plain = Style { color: :rgb(215, 220, 225), background: deep_water }
const faded = Style { ..plain, dim: true }
const accent = Style { ..plain, color: :rgb(255, 205, 110) }
const electric = Style { ..plain, color: :rgb(110, 225, 245) }

const gauge_width = 10

table action_for(key: Key) -> Action? {
  :up or :char('w') or :char('k')    => :swim(:north)
  :right or :char('d') or :char('l') => :swim(:east)
  :down or :char('s') or :char('j')  => :swim(:south)
  :left or :char('a') or :char('h')  => :swim(:west)
  :char('.')                         => :wait
  :char('g')                         => :switch_glow
  :char(' ')                         => :shock
  :char('e') or :enter               => :use
  else                               => none
}

pub fn show(edit state: Game) {
  ui.intercept_keys(event => {
    :key(key, :plain) = event else return false
    state.act(action_for(key) else return false)
    true
  })

  if ui.is_pressed(:char('q')) { ui.quit() }

  ui.column(height: :fill, style: plain, () => {
    ui.styled_text(status_line(state.dive))
    ui.canvas((edit frame) => chart.draw(edit frame, state.dive))
    ui.column(height: :fixed(2), () => {
      ui.text(state.news, style: if state.is_news_fresh { plain } else { faded })
    })

    ui.label(narration.hint(state.dive.here()), style: accent)
    key_line([
      ("arrows", "swim"),
      ("g", "glow"),
      ("space", "shock"),
      ("e", "use"),
      (".", "wait"),
      ("q", "quit"),
    ])
  })
}

fn status_line(current: Dive) -> List<Run> {
  filled = (current.charge() * gauge_width).ceil_div(power.max_charge)
  [
    Run { text: "Charge ", style: faded },
    Run { text: "█".repeat(filled) + "░".repeat(gauge_width - filled), style: electric },
    Run { text: " {current.charge()}".pad_end(5), style: plain },
    Run { text: if current.eel().is_glowing { "glow" } else { "    " }, style: electric },
    Run { text: "  Health ", style: faded },
    Run { text: "{current.eel().health}", style: plain },
    Run { text: "  Clips ", style: faded },
    Run { text: "{current.eel().pouch.clips}", style: plain },
    Run { text: "  Bulbs ", style: faded },
    Run { text: "{current.eel().pouch.bulbs}", style: plain },
  ]
}

fn key_line(keys: [(Str, Str)]) {
  var runs = List<Run>()
  for (key, meaning) in keys {
    runs.push(Run { text: key, style: accent })
    runs.push(Run { text: " {meaning}  ", style: faded })
  }

  ui.styled_text(runs)
}
