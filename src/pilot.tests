// A player for the tests. It knows only what a Dive shows, as a person would.
import ./dive { Dive, Glimpse }
import ./gifts { Gift, Gifts }
import ./grid { Cell, Direction, cell_count }
import ./light
import ./pouch
import ./wiring { Wiring }
import ./world { Action }

// A miser never spends any charge. A joiner is a lamplighter who stays to join each level.
pub type Manner = lamplighter | miser | joiner

pub fn next_action(current: Dive, manner: Manner) -> Action {
  here = current.here()
  if manner is :joiner and work_on_string(current) is some(action) { return action }
  if here.tile.is_exit() { return :use }
  if manner is not :miser {
    if spend(current) is some(action) { return action }
    if errand(current) is some(direction) { return :swim(direction) }
  }

  direction = toward(current, cell_count, (_, seen) => seen.tile.is_exit())
    else toward(
      current,
      cell_count,
      (cell, seen) => seen.fitting is not some(:bare_wire) and borders_unknown(current, cell),
    )
    else panic("there's nowhere left to look for the way down")
  :swim(direction)
}

// She takes each kind in turn.
pub fn next_gift(hers: Gifts) -> Gift { Gift.all[hers.total() % Gift.all.size] }

fn knows_exit(current: Dive) -> Bool {
  current.memory.any(seen => seen is some(it) and it.tile.is_exit())
}

fn should_shock(current: Dive) -> Bool {
  is_threatened = Direction.all.any(
    direction => grid.step(current.eel().cell, direction) is some(cell) and is_danger(current, cell)
  )
  is_threatened and current.charge() >= current.eel().gifts.shock_cost()
}

// She follows the wire until she knows both ends, mends what's between them, and sends a pulse.
// Returns none once that's done, or she has given up.
fn work_on_string(current: Dive) -> Action? {
  if current.is_joined() or current.charge() < 25 or current.report().turns > 600 { return none }
  if should_shock(current) and current.charge() >= 50 { return :shock }
  if current.eel().is_glowing != (current.charge() > 100) { return :switch_glow }

  breaks = breaks_between_ends(current) else return :swim(
    try toward(
      current,
      cell_count,
      (cell, seen) => seen.fitting is some(:wire | :bulb | :cut | :blown_bulb)
        and borders_unknown(current, cell),
    )
  )

  if is_a_job(current, breaks, current.eel().cell) { return :use }
  direction = toward(current, cell_count, (cell, seen) => {
    is_a_job(current, breaks, cell)
      or (not breaks.is_empty()
        and seen.spare is some(spare)
        and current.eel().pouch.count(spare) < pouch.capacity)
  })
    else toward(
      current,
      cell_count,
      (cell, seen) => seen.fitting is not some(:bare_wire) and borders_unknown(current, cell),
    )
  :swim(try direction)
}

// A break that she has the spare for, or once there are none, a bare wire that's connected.
fn is_a_job(current: Dive, breaks: [Cell], cell: Cell) -> Bool {
  fitting = current.memory[cell]?.fitting else return false
  if pouch.spare_for(fitting) is some(spare) {
    return breaks.has(cell) and current.eel().pouch.count(spare) > 0
  }

  breaks.is_empty()
    and fitting is :bare_wire
    and reaches_both_ends(current, known_wiring(current), cell)
}

fn known_wiring(current: Dive) -> Wiring {
  var known = Wiring.empty()
  for cell in 0..cell_count { known.fittings[cell] = current.memory[cell]?.fitting }
  known
}

fn reaches_both_ends(current: Dive, strings: Wiring, from: Cell) -> Bool {
  strings.connected_bulbs(from).count(cell => current.memory[cell]?.is_end == true) == 2
}

// Returns none until she has seen the whole way from one end to the other.
fn breaks_between_ends(current: Dive) -> List<Cell>? {
  var whole = known_wiring(current), breaks = List<Cell>()
  for cell in 0..cell_count {
    if whole.fittings[cell] is some(:cut | :blown_bulb) {
      whole.fittings[cell] = :wire
      breaks.push(cell)
    }
  }

  end = Cell(try current.memory.find_where(seen => seen?.is_end == true))
  if not reaches_both_ends(current, whole, end) { return none }
  breaks.filter(cell => {
    var broken = copy whole
    broken.fittings[cell] = :cut
    not reaches_both_ends(current, broken, end)
  })
}

fn spend(current: Dive) -> Action? {
  eel = current.eel()
  if should_shock(current) { return :shock }
  if current.here().fitting is some(fitting) and pouch.spare_for(fitting) is some(spare) {
    if eel.pouch.count(spare) > 0 { return :use }
  }

  wants_glow =
    current.light.from_bulbs[eel.cell] == 0 and current.charge() > 50 and not knows_exit(current)
  if wants_glow and not eel.is_glowing and current.charge() < 70 { return none }
  if wants_glow != eel.is_glowing { :switch_glow } else { none }
}

// A short detour for a dazzled fish, a spare or a dark string.
fn errand(current: Dive) -> Direction? {
  is_hungry = current.charge() <= 180
  wants_pulse = current.charge() >= 50 and current.light.from_bulbs[current.eel().cell] == 0
  toward(current, 9, (cell, seen) => {
    is_easy = seen.is_stunned or current.light.at(cell) >= light.dazzling
    (is_hungry and seen.creature is some(:minnow) and is_easy and current.light.is_lit(cell))
      or (seen.spare is some(spare) and current.eel().pouch.count(spare) < pouch.capacity)
      or (wants_pulse and seen.fitting is some(:bare_wire) and not knows_exit(current))
  })
}

fn is_danger(current: Dive, cell: Cell) -> Bool {
  seen = current.memory[cell] else return false
  current.light.is_lit(cell)
    and not seen.is_stunned
    and seen.creature is some(species)
    and species.is_hunter()
}

fn borders_unknown(current: Dive, cell: Cell) -> Bool {
  Direction.all.any(
    direction => grid.step(cell, direction) is some(next) and current.memory[next] is none
  )
}

// The first step of the shortest known way to a goal, which crosses no bare wire.
fn toward(current: Dive, max_steps: Int, is_goal: fn(Cell, Glimpse) -> Bool) -> Direction? {
  start = current.eel().cell
  var visited = [false; cell_count], waiting = Deque<(Cell, Direction?, Int)>()
  visited[start] = true
  waiting.push_back((start, none, 0))
  while waiting.pop_front() is some((cell, first, steps)) and steps < max_steps {
    for direction in Direction.all {
      next = grid.step(cell, direction) else continue
      seen = current.memory[next] else continue
      if visited[next] or not seen.tile.is_open { continue }
      visited[next] = true
      if is_goal(next, seen) { return first else direction }
      if seen.fitting is not some(:bare_wire) {
        waiting.push_back((next, first else direction, steps + 1))
      }
    }
  }

  none
}

pub table key_for(action: Action) -> Str {
  :swim(:north) => "w"
  :swim(:east)  => "d"
  :swim(:south) => "s"
  :swim(:west)  => "a"
  :wait         => "."
  :switch_glow  => "g"
  :shock        => " "
  :use          => "e"
}

// The keys for a route such as "east 11, south 1".
pub fn swim(route: Str) -> Text {
  var keys = ""
  for leg in route.split_text(", ") {
    (name, count) = leg.cut(' ')
    direction = Direction.from_name(name) else panic("{name} isn't a direction")
    keys.add(key_for(:swim(direction)).repeat(count?.to_int() else panic("{leg} has no count")))
  }

  keys
}

// The keys from the top of mine 7 to its first gifts.
pub const joining_the_adit = swim("east 11, south 1, east 10, north 1, east 7")
  + "e"
  + swim("west 8, east 17, south 10, east 1, south 3")
  + "e"
