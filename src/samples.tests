// The log book rows, expeditions and words that several files of tests use.
import ./expedition { Expedition }
import ./gifts { Gifts }
import ./levels { Level }
import ./power { Charge }
import ./world { Report }

pub const quit_question = "Quit, and lose what you've done since you last saved?"

pub const report = Report { turns: 90, fish_eaten: 3, bulbs_lit: 5, bulb_count: 12 }

pub const joined_report = Report { ..report, is_joined: true }

// She's at the top of this level, and has joined none.
pub fn above(depth: Level, mine: u32, charge: Charge = 120) -> Expedition {
  Expedition { ..Expedition.new(mine), charge, finished: List.filled(Int(depth), report) }
}

// She has joined a level of mine 7 for each of these gifts, and is at the top of the next.
pub fn having(hers: Gifts) -> Expedition {
  Expedition {
    ..Expedition.new(7),
    finished: List.filled(hers.total(), joined_report),
    gifts: hers,
  }
}
