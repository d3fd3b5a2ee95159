// What can become of the save file behind the game's back, for the tests that generate it.
import io
import json
import ./expedition { Expedition }
import ./levels { Level }
import ./samples { above }

pub const scribble = "shopping list"

// There are few of these, so that two are often the same, or differ in just one way.
pub data Progress { is_other_mine: Bool, levels_done: FewLevels, is_stronger: Bool }
pub type FewLevels = Int where 0 <= it <= 2

pub fn Progress.expedition(self) -> Expedition {
  above(
    Level.all[@levels_done],
    if @is_other_mine { 8 } else { 7 },
    if @is_stronger { 121 } else { 120 },
  )
}

pub type Mishap =
  | untouched
  | replaced_by_hers
  | replaced_by_similar(Progress)
  | replaced_by_any(Expedition)
  | removed
  | scribbled_on

pub fn Mishap.befall(self, file: Path, hers: Expedition) {
  match self {
    :untouched => {}
    :replaced_by_hers => io.save(file, json.encode(hers))
    :replaced_by_similar(other) => io.save(file, json.encode(other.expedition()))
    :replaced_by_any(other) => io.save(file, json.encode(other))
    :removed => io.remove(file)
    :scribbled_on => io.save(file, scribble)
  }
}
