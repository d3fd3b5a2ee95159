// What the screen shows, and what each key does.
import extra/term_ui as ui
import extra/tui { Key, Style }
import ./cave { Tile }
import ./dive { Dive }
import ./grid
import ./world { Action }

table action_for(key: Key) -> Action? {
  :up or :char('w') or :char('k')    => :swim(:north)
  :right or :char('d') or :char('l') => :swim(:east)
  :down or :char('s') or :char('j')  => :swim(:south)
  :left or :char('a') or :char('h')  => :swim(:west)
  :char('.')                         => :wait
  :char('g')                         => :switch_glow
  :char('e') or :enter               => :use
  else                               => none
}

table glyph(tile: Tile) -> Str {
  :rock   => "#"
  :timber => "I"
  :water  => "·"
  :shaft  => "▼"
}

pub fn show(edit current: Dive) {
  ui.intercept_keys(event => {
    :key(key, :plain) = event else return false
    _ = current.act(action_for(key) else return false) catch _ {}
    true
  })

  ui.label("Charge {current.charge()}")
  ui.canvas((edit frame) => {
    for cell in 0..grid.cell_count {
      seen = current.memory[cell] else continue
      text = if cell == current.eel().cell { "@" } else { glyph(seen.tile) }
      style = Style { dim: not current.light.is_lit(cell) }
      frame.put(grid.column_of(cell), grid.row_of(cell), text, style)
    }
  })

  if ui.is_pressed(:char('q'), help: "quit") { ui.quit() }
  ui.key_help()
}
