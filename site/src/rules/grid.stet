// The shape of the pond: an oval of six-sided cells, numbered row by row from the top left.

const row_lengths = [6, 9, 12, 13, 14, 15, 14, 13, 12, 9, 6]

pub const cell_count = 123

pub type Cell = Int where 0 <= it < cell_count

pub const cells: List<Cell> = List.filled_by(cell_count, cell => cell)

pub const middle: Cell = cell_count / 2

// No cell is more steps than this from the middle.
pub const radius = 8

// A place, counted from the middle of the pond. Each row is shifted half a cell from the one above
// it, so a column is half a cell wide.
pub data Spot { column: Int, row: Int }

// The six directions go clockwise from the right, and then round again.
pub fn Spot.next_door(self, direction: Int) -> Spot {
  (columns, rows) = [(2, 0), (1, 1), (-1, 1), (-2, 0), (-1, -1), (1, -1)][direction.floor_mod(6)]
  Spot { column: @column + columns, row: @row + rows }
}

pub const spots: [Spot; cell_count] = lay_out_rows()

// The cells next door to each cell.
pub const neighbors: [List<Cell>; cell_count] = find_neighbors()

fn lay_out_rows() -> [Spot; cell_count] {
  var laid = [Spot { column: 0, row: 0 }; cell_count], cell = 0
  for row, length in row_lengths {
    for place in 0..length {
      laid[cell] = Spot { column: 2 * place - (length - 1), row: row - row_lengths.size / 2 }
      cell += 1
    }
  }

  laid
}

fn find_neighbors() -> [List<Cell>; cell_count] {
  var found = [List<Cell>(); cell_count]
  for cell in 0..cell_count {
    for other in 0..cell_count {
      if steps_between(cell, other) == 1 { found[cell].push(other) }
    }
  }

  found
}

// How many steps apart two cells are, whatever mud is in the way.
pub fn steps_between(a: Cell, b: Cell) -> Int {
  rows = (spots[a].row - spots[b].row).abs()
  columns = (spots[a].column - spots[b].column).abs()
  max(rows, (rows + columns) / 2)
}

// This is none for a spot that's ashore.
pub fn cell_at(spot: Spot) -> Cell? { Cell.of(try spots.find(spot)) }

// The cell that this one lands on when the pond is given half a turn.
pub fn opposite(cell: Cell) -> Cell { cell_count - 1 - cell }

pub const steps_from_middle = List.filled_by(cell_count, cell => steps_between(cell, middle))

pub const inward: List<Cell> = List.filled_by(
  cell_count,
  cell => neighbors[cell].min_by(next => steps_from_middle[next]) else middle,
)

// Cells are neighbors just when they touch: side by side in a row, or half a cell along in the
// next.
pub proof fn neighbors_touch(a: Cell, b: Cell) {
  spec rows = (spots[a].row - spots[b].row).abs()
  spec columns = (spots[a].column - spots[b].column).abs()
  claim neighbors[a].has(b) == ((rows == 0 and columns == 2) or (rows == 1 and columns == 1))
}

pub proof fn neighbors_are_mutual(a: Cell, b: Cell) {
  claim neighbors[a].has(b) == neighbors[b].has(a)

  neighbors_touch(a, b)
}

// The fewest steps from one cell to another. Each row crossed takes a step and covers a column, and
// a step along a row covers two.
pub spec fn distance(a: Cell, b: Cell) -> Int {
  rows = (spots[a].row - spots[b].row).abs()
  columns = (spots[a].column - spots[b].column).abs()
  rows + max(0, columns - rows) / 2
}

// A step from `here` to `next` gets at most one cell further from anywhere.
pub proof fn steps_add_up(start: Cell, here: Cell, next: Cell) {
  require neighbors[next].has(here)
  claim distance(start, next) <= distance(start, here) + 1

  neighbors_touch(next, here)
}

// The pond is all one piece, since each cell but the middle one has a neighbor that's further in.
pub proof fn has_way_in(cell: Cell) {
  claim 0 <= steps_from_middle[cell] <= radius
  claim neighbors[cell].has(inward[cell]) and neighbors[inward[cell]].has(cell)
  claim cell == middle or steps_from_middle[inward[cell]] < steps_from_middle[cell]
}

pub proof fn lists_each_cell_once() {
  claim cells.size == cell_count and every cell: Cell { cells[cell] == cell }
}
