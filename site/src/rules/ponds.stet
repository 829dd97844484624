// The ponds that games start in. A number always gives the same one.
import random { Rng }
import ./grid { Cell, neighbors, opposite, spots }
import ./mud
import ./pond { Move, Pond }

pub const last_number = 9999

pub type Number = Int where 1 <= it <= last_number, "Choose a pond from 1 to 9999."

const ridge_count = 4
const ridge_length = 4

// Whatever one team finds in its half, the other finds half a turn away, so the pond is fair.
pub fn numbered(number: Number) -> Pond {
  var rng = random.new(number)
  top = nest(edit rng, -4, -2)
  center = nest(edit rng, 0, 0)
  bottom = nest(edit rng, 2, 4)
  var made = Pond([top, center, bottom, opposite(top), opposite(center), opposite(bottom)])
  for _ in 0..ridge_count { dig_ridge(edit made, edit rng) }
  made
}

// A cell in these rows that's well to the left of the middle, and clear of the shore.
fn nest(edit rng: Rng, first_row: Int, last_row: Int) -> Cell {
  choices = grid.cells.filter(
    cell => first_row <= spots[cell].row <= last_row
      and spots[cell].column <= -5
      and neighbors[cell].size == 6
  )
  rng.choice(choices) else panic("every band of rows has room for a beetle")
}

// Digs a straight channel with a bank along one side, and its twin across the pond.
fn dig_ridge(edit made: Pond, edit rng: Rng) {
  var spot = spots[rng.below(grid.cell_count)]
  direction = rng.below(6)
  for _ in 0..ridge_length {
    from = grid.cell_at(spot) else return
    to = grid.cell_at(spot.next_door(direction + 2)) else return
    if [from, to].all(cell => is_untouched(made, cell)) {
      made = made.after(Move { kind: :scoop, from, to })
      made = made.after(Move { kind: :scoop, from: opposite(from), to: opposite(to) })
    }

    spot = spot.next_door(direction)
  }
}

fn is_untouched(made: Pond, cell: Cell) -> Bool {
  cell != grid.middle and made.bed[cell] == mud.open_water and not made.beetles.has(cell)
}
