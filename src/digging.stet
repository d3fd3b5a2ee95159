// Digs a level: two rows of chambers, linked by tunnels. Every cell is dug next to one that's
// already open, so no water is ever cut off from the rest.
import random { Rng }
import ./cave { Cave }
import ./grid { Cell, Direction, column_of, row_of }

// The number of chambers in each of the two rows.
pub type Span = Int where 4 <= it <= 6

// A chamber is known by the cell at its center.
pub data Workings {
  cave: Cave,
  // She arrives in the first chamber.
  chambers: List<Cell>,
  exit_chamber: Cell,
  // The route of each tunnel, from center to center. They reach every chamber and make no loop.
  main_tunnels: List<List<Cell>>,
}

// Two chambers that are side by side, or one above the other.
data Link { from: Cell, to: Cell }

const middle_row = grid.rows / 2
const side_tunnel_count = 2

pub fn dig(span: Span, edit rng: Rng) -> Workings {
  var cave = Cave.solid()
  centers = place_chambers(span, edit rng)
  for center in centers {
    dig_chamber(edit cave, center, grid.columns / span / 2, edit rng)
  }

  // She starts at one end, and the shaft is in one of the four chambers at the other.
  starts_west = rng.chance(0.5)
  chambers = if starts_west { centers } else { centers.reversed() }
  (main_links, spare_links) = spanning_tree(chambers, edit rng)
  main_tunnels = main_links.map(link => route(link))
  side_tunnels = rng.sample(spare_links, side_tunnel_count).map(link => route(link))
  for tunnel in main_tunnels + side_tunnels { dig_tunnel(edit cave, tunnel, edit rng) }

  exit_chamber = chambers[chambers.size - 1 - rng.below(4)]
  cave.tiles[inside(column_of(exit_chamber) + 1, row_of(exit_chamber) + 1)] = :shaft
  for center in chambers { prop_roof(edit cave, center, edit rng) }

  Workings { cave, chambers, exit_chamber, main_tunnels }
}

// Makes the bottom gallery of a level: one long hall with two rows of props, and her home in place
// of the shaft.
pub fn Workings.open_into_hall(edit self, edit rng: Rng) {
  for edit tile in @cave.tiles {
    if tile is :shaft { tile = :home }
  }

  for column in 4..grid.columns - 4 {
    for row in middle_row - rng.between(4, 5)..=middle_row + rng.between(4, 5) {
      if @cave.tiles[inside(column, row)] is :rock { flood(edit @cave, column, row) }
    }
  }

  for column in 6..grid.columns - 6 by 5 {
    for row in [middle_row - 1, middle_row + 1] {
      cell = inside(column, row)
      if is_in_open_water(@cave, column, row)
          and not @main_tunnels.any(tunnel => tunnel.has(cell)) {
        @cave.tiles[cell] = :timber
      }
    }
  }
}

fn inside(column: Int, row: Int) -> Cell {
  grid.cell_at(column, row) else panic("the plan of a level stays inside it")
}

// Returns the centers from west to east, with each upper chamber before the one below it.
fn place_chambers(span: Span, edit rng: Rng) -> List<Cell> {
  width = grid.columns / span
  var centers = List<Cell>()
  for index in 0..span {
    for row in [middle_row - 5, middle_row + 5] {
      column = index * width + width / 2 + rng.between(-2, 2)
      centers.push(inside(column, row + rng.between(-1, 1)))
    }
  }

  centers
}

// Grows a tree from the first chamber. Returns its links, and then the ones that it didn't need.
fn spanning_tree(chambers: [Cell], edit rng: Rng) -> (List<Link>, List<Link>) {
  var spare = List<Link>()
  for index, from in chambers {
    if index % 2 == 0 { spare.push(Link { from, to: chambers[index + 1] }) }
    if chambers.get(index + 2) is some(to) { spare.push(Link { from, to }) }
  }

  rng.shuffle(edit spare)
  var tree = List<Link>(), linked = Set.of([chambers[0]])
  while spare.find_where(link => linked.has(link.from) != linked.has(link.to)) is some(index) {
    link = spare.remove(index)
    linked.extend([link.from, link.to])
    tree.push(link)
  }

  (tree, spare)
}

// A route bends twice, halfway along, so that two routes touch only where they share a chamber.
fn route(link: Link) -> List<Cell> {
  is_level = (row_of(link.from) < middle_row) == (row_of(link.to) < middle_row)
  halfway = (column_of(link.from) + column_of(link.to)) / 2
  corners = if is_level {
    [inside(halfway, row_of(link.from)), inside(halfway, row_of(link.to)), link.to]
  } else {
    [inside(column_of(link.from), middle_row), inside(column_of(link.to), middle_row), link.to]
  }

  var cells: List<Cell> = [link.from], at = link.from
  for corner in corners {
    while at != corner {
      across = (column_of(corner) - column_of(at)).sign()
      down = (row_of(corner) - row_of(at)).sign()
      at = inside(column_of(at) + across, row_of(at) + down)
      cells.push(at)
    }
  }

  cells
}

// Leaves the rim of the level solid.
fn flood(edit cave: Cave, column: Int, row: Int) {
  if 0 < column < grid.columns - 1 and 0 < row < grid.rows - 1 {
    cave.tiles[inside(column, row)] = :water
  }
}

// A chamber is a stack of ragged rows, which get shorter away from its center.
fn dig_chamber(edit cave: Cave, center: Cell, max_reach: Int, edit rng: Rng) {
  reach = rng.between(max_reach - 2, max_reach - 1)
  for down in -rng.between(2, 3)..=rng.between(2, 3) {
    half = max(reach - down * down / 3, 2)
    for across in rng.below(2) - half..=half - rng.below(2) {
      flood(edit cave, column_of(center) + across, row_of(center) + down)
    }
  }
}

fn dig_tunnel(edit cave: Cave, tunnel: [Cell], edit rng: Rng) {
  for cell in tunnel {
    flood(edit cave, column_of(cell), row_of(cell))
    side = Direction.all[rng.below(4)]
    flood(edit cave, column_of(cell) + side.across, row_of(cell) + side.down)
  }
}

// A prop stands off the lines that tunnels follow, with water all around, so it blocks no route.
fn prop_roof(edit cave: Cave, center: Cell, edit rng: Rng) {
  for across in [-2, 2] {
    column = column_of(center) + across
    row = row_of(center) + if rng.chance(0.5) { -1 } else { 1 }
    if is_in_open_water(cave, column, row) { cave.tiles[inside(column, row)] = :timber }
  }
}

fn is_in_open_water(cave: Cave, column: Int, row: Int) -> Bool {
  for down in -1..=1 {
    for across in -1..=1 {
      if cave.tiles[inside(column + across, row + down)] is not :water { return false }
    }
  }

  true
}
