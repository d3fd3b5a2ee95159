// The styles and pieces that the screens share.
import extra/term_ui as ui
import extra/tui { Run, Style }
import ./chart { deep_water }
import ./pouch { Pouch }
import ./power { Charge }
import ./world { Health }

pub const plain = Style { color: :rgb(215, 220, 225), background: deep_water }
pub const faded = Style { ..plain, color: :rgb(150, 150, 150) }
pub const accent = Style { ..plain, color: :rgb(255, 205, 110) }
pub const electric = Style { ..plain, color: :rgb(110, 225, 245) }
pub const alarm = Style { ..plain, color: :rgb(255, 110, 100), bold: true }

const gauge_width = 10

// Each of her numbers, with its label and the gap before it.
pub fn condition(charge: Charge, health: Health, pouch: Pouch) -> List<List<Run>> {
  filled = (charge * gauge_width).ceil_div(power.max_charge)
  is_hurt = health <= world.max_health / 3
  [
    [
      Run { text: "Charge ", style: faded },
      Run { text: "█".repeat(filled) + "░".repeat(gauge_width - filled), style: electric },
      Run { text: " {charge}".pad_end(4), style: plain },
    ],
    [
      Run { text: "  Health ", style: faded },
      Run {
        text: "{health}/{world.max_health}".pad_start(5),
        style: if is_hurt { alarm } else { plain },
      },
    ],
    [Run { text: "  Clips ", style: faded }, Run { text: "{pouch.clips}", style: plain }],
    [Run { text: "  Bulbs ", style: faded }, Run { text: "{pouch.bulbs}", style: plain }],
  ]
}

pub fn key_line(keys: [(Str, Str)], align: ui.Align = :center) {
  var runs = List<Run>()
  for (key, meaning) in keys {
    if not runs.is_empty() { runs.push(Run { text: "   ", style: faded }) }
    runs.push(Run { text: key, style: accent })
    runs.push(Run { text: " {meaning}", style: faded })
  }

  ui.styled_text(runs, align: align)
}

// Puts its children in the middle of the screen.
pub fn page(children: fn()) {
  ui.spacer()
  ui.column(gap: 1, children)
  ui.spacer()
}
