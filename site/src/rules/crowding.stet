// Why three beetles can never close in three others, not even in a corner. Nothing here runs. The
// six beetles and the six sides are written out, which lets the prover try every place.
import ./grid { Cell, neighbors }

pub spec fn is_team_closed_in(beetles: [Cell; 6]) -> Bool {
  is_closed_in(beetles[0], beetles)
    and is_closed_in(beetles[1], beetles)
    and is_closed_in(beetles[2], beetles)
}

spec fn is_closed_in(cell: Cell, beetles: [Cell; 6]) -> Bool {
  is_blocked(cell, 0, beetles)
    and is_blocked(cell, 1, beetles)
    and is_blocked(cell, 2, beetles)
    and is_blocked(cell, 3, beetles)
    and is_blocked(cell, 4, beetles)
    and is_blocked(cell, 5, beetles)
}

spec fn is_blocked(cell: Cell, side: Size, beetles: [Cell; 6]) -> Bool {
  next = if side < neighbors[cell].size { neighbors[cell][side] } else { cell }
  next == beetles[0]
    or next == beetles[1]
    or next == beetles[2]
    or next == beetles[3]
    or next == beetles[4]
    or next == beetles[5]
}

// The first three are a team.
pub proof fn leaves_a_way_out(beetles: [Cell; 6]) {
  require beetles[0] != beetles[1] and beetles[0] != beetles[2] and beetles[1] != beetles[2]
  claim not is_team_closed_in(beetles)

  (a, b, c) = (beetles[0], beetles[1], beetles[2])
  (first, second, third) = (min(min(a, b), c), max(min(a, b), min(max(a, b), c)), max(max(a, b), c))
  leaves_a_way_out_in_order(first, second, third, beetles[3], beetles[4], beetles[5])
}

// Putting the team in order leaves a sixth as many places to try.
proof fn leaves_a_way_out_in_order(a: Cell, b: Cell, c: Cell, d: Cell, e: Cell, f: Cell) {
  require a < b < c
  claim not is_team_closed_in([a, b, c, d, e, f])
}
