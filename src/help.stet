// One screen of keys, symbols and advice.
import extra/term_ui as ui
import extra/tui { Run }
import ./chart { Mark, creature_mark, fitting_mark, spare_mark, tile_mark }
import ./gifts { Gifts }
import ./power
import ./widgets { accent, faded, plain }
import ./world

const advice = """
  Swim into a bare wire to share up to {power.full_pulse} charge among its connected bulbs.
  Mend the string until one pulse lights both end bulbs. That joins the level.
  Leave a joined level to get all your health back, and to choose a gift.
  You can leave any other too, but you get no rest and no gift.
  Bulbs show far chambers, and draw fish that are too dazzled to flee from you.
  Hunters follow, but they see only through lit water. Your glow gives you away.
  Gray places show what you last saw there. They may have changed.
  """

pub fn show(hers: Gifts) {
  ui.column(gap: 1, padding: (1, 0), () => {
    ui.column(() => {
      key("arrows", "swim (or w a s d, or h j k l)")
      key("g", "glow, or go dark: {world.glow_cost} charge a turn")
      key(
        "space",
        "stun all within three cells for {hers.stun_turns()} turns: {hers.shock_cost()} charge",
      )
      key("e", "use what you're on: mend it, pulse it or swim down it")
      key(".", "wait a turn")
    })

    ui.column(() => {
      legend(
        (chart.eel_mark, "you"),
        (creature_mark(:minnow), "fish: eat for {hers.fish_charge()} charge"),
      )
      legend((tile_mark(:shaft), "shaft to the next level"), (creature_mark(:pike), "pike: quick"))
      legend(
        (fitting_mark(:bare_wire), "bare wire"),
        (creature_mark(:catfish), "catfish: slow, but bites hard"),
      )
      legend(
        (fitting_mark(:bulb), "dark bulb"),
        (creature_mark(:conger), "conger: shuns a bulb's glare"),
      )
      legend((chart.burning_bulb, "burning bulb"), (tile_mark(:home), "home"))
      legend((chart.dark_end, "dark end bulb"), (chart.burning_end, "burning end bulb"))
      legend((fitting_mark(:cut), "cut wire, which needs a clip"), (spare_mark(:clip), "clip"))
      legend(
        (fitting_mark(:blown_bulb), "blown bulb, which needs a spare"),
        (spare_mark(:bulb), "spare bulb"),
      )
    })

    ui.text(advice, style: plain)
    ui.label("Press any key to go back.", style: faded)
  })
}

fn key(name: Str, meaning: Str) {
  ui.styled_text([
    Run { text: name.pad_end(8), style: accent },
    Run { text: meaning, style: plain },
  ])
}

fn legend(left: (Mark, Str), right: (Mark, Str)) {
  ui.styled_text([
    Run { text: left.0.glyph, style: left.0.style() },
    Run { text: " {left.1}".pad_end(37), style: plain },
    Run { text: right.0.glyph, style: right.0.style() },
    Run { text: " {right.1}", style: plain },
  ])
}
