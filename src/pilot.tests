// A player for the tests. It knows only what a Dive shows, as a person would.
import ./dive { Dive, Glimpse }
import ./gifts { Gift, Gifts }
import ./grid { Cell, Direction, cell_count }
import ./light
import ./pouch
import ./world { Action }

// A miser never spends any charge.
pub type Manner = lamplighter | miser

pub fn next_action(current: Dive, manner: Manner) -> Action {
  here = current.here()
  if here.tile.is_exit() { return :use }
  if manner is :lamplighter {
    if spend(current) is some(action) { return action }
    if errand(current) is some(direction) { return :swim(direction) }
  }

  direction = toward(current, cell_count, (_, seen) => seen.tile.is_exit())
    else toward(
      current,
      cell_count,
      (cell, seen) => seen.fitting is not some(:bare_wire) and borders_unknown(current, cell),
    )
    else panic("there's nowhere left to look for the way down")
  :swim(direction)
}

// She takes each kind in turn.
pub fn next_gift(hers: Gifts) -> Gift { Gift.all[hers.total() % Gift.all.size] }

fn knows_exit(current: Dive) -> Bool {
  current.memory.any(seen => seen is some(it) and it.tile.is_exit())
}

fn spend(current: Dive) -> Action? {
  eel = current.eel()
  is_threatened = Direction.all.any(
    direction => grid.step(eel.cell, direction) is some(cell) and is_danger(current, cell)
  )
  if is_threatened and current.charge() >= eel.gifts.shock_cost() { return :shock }
  if current.here().fitting is some(fitting) and pouch.spare_for(fitting) is some(spare) {
    if eel.pouch.count(spare) > 0 { return :use }
  }

  wants_glow =
    current.light.from_bulbs[eel.cell] == 0 and current.charge() > 50 and not knows_exit(current)
  if wants_glow and not eel.is_glowing and current.charge() < 70 { return none }
  if wants_glow != eel.is_glowing { :switch_glow } else { none }
}

// A short detour for a dazzled fish, a spare or a dark string.
fn errand(current: Dive) -> Direction? {
  is_hungry = current.charge() <= 180
  wants_pulse = current.charge() >= 50 and current.light.from_bulbs[current.eel().cell] == 0
  toward(current, 9, (cell, seen) => {
    is_easy = seen.is_stunned or current.light.at(cell) >= light.dazzling
    (is_hungry and seen.creature is some(:minnow) and is_easy and current.light.is_lit(cell))
      or (seen.spare is some(spare) and current.eel().pouch.count(spare) < pouch.capacity)
      or (wants_pulse and seen.fitting is some(:bare_wire) and not knows_exit(current))
  })
}

fn is_danger(current: Dive, cell: Cell) -> Bool {
  seen = current.memory[cell] else return false
  current.light.is_lit(cell)
    and not seen.is_stunned
    and seen.creature is some(species)
    and species.is_hunter()
}

fn borders_unknown(current: Dive, cell: Cell) -> Bool {
  Direction.all.any(
    direction => grid.step(cell, direction) is some(next) and current.memory[next] is none
  )
}

// The first step of the shortest known way to a goal, which crosses no bare wire.
fn toward(current: Dive, max_steps: Int, is_goal: fn(Cell, Glimpse) -> Bool) -> Direction? {
  start = current.eel().cell
  var visited = [false; cell_count], waiting = Deque<(Cell, Direction?, Int)>()
  visited[start] = true
  waiting.push_back((start, none, 0))
  while waiting.pop_front() is some((cell, first, steps)) and steps < max_steps {
    for direction in Direction.all {
      next = grid.step(cell, direction) else continue
      seen = current.memory[next] else continue
      if visited[next] or not seen.tile.is_open { continue }
      visited[next] = true
      if is_goal(next, seen) { return first else direction }
      if seen.fitting is not some(:bare_wire) {
        waiting.push_back((next, first else direction, steps + 1))
      }
    }
  }

  none
}
