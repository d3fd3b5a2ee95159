// One level being played, a turn at a time.
import ./cave { Cave }
import ./grid { Cell, Direction }

pub type Action = swim(Direction) | wait

pub type Dive { pub readonly cave: Cave, pub readonly eel: Cell, pub readonly turns: Size = 0 }

pub fn Dive.new(take cave: Cave, start: Cell) -> Dive { Dive { cave, eel: start } }

// An action that can't be done takes no turn.
pub fn Dive.act(edit self, action: Action) {
  if action is :swim(direction) { @eel = @cave.open_step(@eel, direction) else return }
  @turns += 1
}
