// Works out the outline of a territory. Each cell has a share, from 0 to 1, that says how far the
// team has taken it over. The outline is a contour of those shares, so it slides as they change,
// and comes to rest just inside the edges of the team's cells.
import ../rules/grid { Cell }
import ./layout { Point, center_of, corner_of }

// A little over a half leaves room for both teams' borders, side by side.
const level = 0.535

// For each cell, the neighbor in each direction, or none where that's the shore.
const around = grid.cells.map(
  cell => List.filled_by(6, direction => grid.cell_at(grid.spots[cell].next_door(direction)))
)

pub data Outline { patches: List<List<Point>> = [], border: List<List<Point>> = [] }

data Sample { at: Point, share: F64 }

pub fn outline(shares: [F64]) -> Outline {
  var found = Outline {}
  for cell in grid.cells {
    center = Sample { at: center_of(cell), share: shares[cell] }
    rim = rim_of(cell, shares)
    if center.share >= level and rim.all(sample => sample.share >= level) {
      found.patches.push(rim.map(sample => sample.at))
    } else {
      for i, sample in rim {
        found.add_triangle([center, sample, rim[(i + 1) % rim.size]])
      }
    }
  }

  found
}

// The middles of a cell's edges, and its corners, going clockwise.
fn rim_of(cell: Cell, shares: [F64]) -> List<Sample> {
  own = shares[cell]
  beyond = around[cell].map(next => next.map(other => shares[other]) else 0.0)
  var rim = List<Sample>()
  for direction, first in beyond {
    second = beyond[(direction + 1) % 6]
    corner = corner_of(cell, direction)
    least = min(own, min(first, second))
    most = max(own, max(first, second))
    rim.push(Sample {
      at: corner.toward(corner_of(cell, direction - 1), 0.5),
      share: (own + first) / 2.0,
    })

    rim.push(Sample { at: corner, share: (least + most) / 2.0 })
  }

  rim
}

// Adds the part of a triangle that's above the level, and the line where it was cut.
fn Outline.add_triangle(edit self, corners: [Sample; 3]) {
  var patch = List<Point>(), cut = List<Point>()
  for i, here in corners {
    next = corners[(i + 1) % 3]
    if here.share >= level { patch.push(here.at) }
    if (here.share >= level) != (next.share >= level) {
      crossing = here.at.toward(next.at, (level - here.share) / (next.share - here.share))
      patch.push(crossing)
      cut.push(crossing)
    }
  }

  if not patch.is_empty() { @patches.push(patch) }
  if not cut.is_empty() { @border.push(cut) }
}
