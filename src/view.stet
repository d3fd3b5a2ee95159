// What the screen shows, and what each key does.
import extra/term_ui as ui
import extra/tui { Key, Style }
import ./cave { Tile }
import ./dive { Action, Dive }
import ./grid

table action_for(key: Key) -> Action? {
  :up or :char('w') or :char('k')    => :swim(:north)
  :right or :char('d') or :char('l') => :swim(:east)
  :down or :char('s') or :char('j')  => :swim(:south)
  :left or :char('a') or :char('h')  => :swim(:west)
  :char('.')                         => :wait
  else                               => none
}

table glyph(tile: Tile) -> Str {
  :rock   => "#"
  :timber => "I"
  :water  => "·"
  :shaft  => "▼"
}

pub fn show(edit current: Dive) {
  ui.intercept_keys(event => {
    :key(key, :plain) = event else return false
    current.act(action_for(key) else return false)
    true
  })

  ui.canvas((edit frame) => {
    for cell in 0..grid.cell_count {
      text = if cell == current.eel { "@" } else { glyph(current.cave.tiles[cell]) }
      frame.put(grid.column_of(cell), grid.row_of(cell), text, Style {})
    }
  })

  if ui.is_pressed(:char('q'), help: "quit") { ui.quit() }
  ui.key_help()
}
