// Draws the level from her memory. What's lit now is in color, and the rest is gray.
import extra/tui { Color, Frame, Style }
import ./cave { Tile }
import ./creatures { Species }
import ./dive { Dive, Glimpse }
import ./grid { Cell }
import ./light { Light }
import ./pouch { Spare }
import ./wiring { Fitting }

type Rgb = (u8, u8, u8)

pub data Mark { glyph: Str, color: Rgb, is_bold: Bool = false, is_reversed: Bool = false }

pub const deep_water: Color = :rgb(4, 7, 12)
pub const eel_mark = Mark { glyph: "@", color: (130, 255, 255), is_bold: true }
pub const burning_bulb = Mark { glyph: "☼", color: (255, 245, 170), is_bold: true }

// The end bulbs have a shape of their own, so that they stand out without color.
pub const dark_end = Mark { ..fitting_mark(:bulb), glyph: "◇", is_bold: true }
pub const burning_end = Mark { ..burning_bulb, glyph: "◆" }

const gray: Rgb = (150, 150, 150)

pub table tile_mark(tile: Tile) -> Mark {
  :rock   => Mark { glyph: "▒", color: (185, 160, 125) }
  :timber => Mark { glyph: "■", color: (190, 135, 80) }
  :water  => Mark { glyph: "·", color: (110, 150, 160) }
  :home   => Mark { glyph: "⌂", color: (120, 255, 150), is_bold: true }
  :shaft  => Mark { glyph: "▼", color: (120, 255, 150), is_bold: true }
}

pub table fitting_mark(fitting: Fitting) -> Mark {
  :wire       => Mark { glyph: "─", color: (205, 135, 85) }
  :bare_wire  => Mark { glyph: "*", color: (255, 255, 90), is_bold: true }
  :bulb       => Mark { glyph: "o", color: (235, 220, 185) }
  :cut        => Mark { glyph: "x", color: (255, 130, 235), is_bold: true }
  :blown_bulb => Mark { glyph: "ø", color: (255, 130, 235), is_bold: true }
}

pub table spare_mark(spare: Spare) -> Mark {
  :clip => Mark { glyph: "&", color: (255, 255, 255), is_bold: true }
  :bulb => Mark { glyph: "!", color: (255, 255, 255), is_bold: true }
}

pub table creature_mark(species: Species) -> Mark {
  :minnow  => Mark { glyph: "f", color: (170, 255, 190), is_bold: true }
  :pike    => Mark { glyph: "P", color: (255, 95, 85), is_bold: true }
  :catfish => Mark { glyph: "W", color: (255, 95, 85), is_bold: true }
  :conger  => Mark { glyph: "S", color: (255, 95, 85), is_bold: true }
}

// This has an entry for each value of `Glimpse.arms`.
const wire_glyphs: [Str; 16] = [
  "─", "│", "─", "└", "│", "│", "┌", "├", "─", "┘", "─", "┴", "┐", "┤", "┬", "┼",
]

// The sign for a place that she remembers. Whether it's lit now has no part in this.
spec fn is_sign_for(glyph: Str, current: Dive, cell: Cell) -> Bool {
  seen = current.memory[cell] else return false
  if cell == current.eel().cell { glyph == "@" } else { glyph == mark_for(seen).glyph }
}

pub fn draw(edit frame: Frame, current: Dive, tints_water: Bool) {
  // Every place that she remembers is drawn as she remembers it, and no other place is drawn.
  claim before put_cell(_, _, cell, glyph, _) { is_sign_for(glyph, current, cell) }
  claim every cell: Cell {
    if current.memory[cell] is not none { put_cell(cell: cell) called }
  }

  claim never uses Frame.put except [fill_with_water, put_cell]

  eel = current.eel().cell
  left = margin(frame.columns, grid.columns, grid.column_of(eel))
  top = margin(frame.rows, grid.rows, grid.row_of(eel))
  fill_with_water(edit frame)
  for cell in 0..grid.cell_count {
    seen = current.memory[cell] else continue
    mark = if cell == eel { eel_mark } else { mark_for(seen) }
    style = if not current.light.is_lit(cell) {
      remembered_style(mark, seen)
    } else if tints_water {
      lit_style(mark, current.light, cell, current.eel().is_shocking)
    } else {
      mark.style()
    }

    put_cell(edit frame, (left, top), cell, mark.glyph, style)
  }
}

fn fill_with_water(edit frame: Frame) {
  for row in 0..frame.rows {
    frame.put(0, row, " ".repeat(frame.columns), Style { background: deep_water })
  }
}

fn put_cell(edit frame: Frame, corner: (Int, Int), cell: Cell, glyph: Str, style: Style) {
  frame.put(corner.0 + grid.column_of(cell), corner.1 + grid.row_of(cell), glyph, style)
}

// Where the level begins on one axis. It's centered if there's room, and follows her if not.
fn margin(room: Size, extent: Size, eel: Int) -> Int {
  if room >= extent { (room - extent) / 2 } else { (room / 2 - eel).clamp(room - extent, 0) }
}

fn mark_for(seen: Glimpse) -> Mark {
  if seen.creature is some(species) {
    return Mark { ..creature_mark(species), is_reversed: seen.is_stunned }
  }

  if seen.spare is some(spare) { return spare_mark(spare) }
  if seen.is_end {
    return if seen.is_burning { burning_end } else { dark_end }
  }

  if seen.is_burning { return burning_bulb }
  fitting = seen.fitting else return tile_mark(seen.tile)
  mark = fitting_mark(fitting)
  if fitting is :wire { Mark { ..mark, glyph: wire_glyphs[seen.arms] } } else { mark }
}

pub fn Mark.style(self) -> Style {
  Style {
    color: :rgb(@color.0, @color.1, @color.2),
    background: deep_water,
    bold: @is_bold,
    reverse: @is_reversed,
  }
}

// The way out keeps its color, so that it's easy to find again.
fn remembered_style(mark: Mark, seen: Glimpse) -> Style {
  color = if seen.tile.is_exit() and seen.creature is none { mark.color } else { gray }
  Style { ..Mark { ..mark, color }.style(), bold: false, dim: true }
}

// Bulbs turn the water amber, and her own light turns it blue.
fn lit_style(mark: Mark, light: Light, cell: Cell, is_shocking: Bool) -> Style {
  blue = light.from_eel[cell] * if is_shocking { 2 } else { 1 }
  amber = max(light.from_bulbs[cell] - blue, 0)
  red = channel(10 + 4 * amber)
  green = channel(16 + 5 * amber / 2 + 5 * blue)
  Style { ..mark.style(), background: :rgb(red, green, channel(18 + 6 * blue)) }
}

fn channel(value: Int) -> u8 { u8(value.clamp(0, 255)) }
