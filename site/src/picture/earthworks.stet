// Draws the channels and the banks. A depth is in scoops, and is only a fraction while it changes.
import browser
import ../rules/grid { Cell, neighbors }
import ./brush { Pen }
import ./layout { Point, center_of }

pub fn draw_channels(pen: Pen, depths: [F64]) {
  sizes = depths.map(depth => (1.0 - depth).clamp(0.0, 1.0))
  draw_layer(pen, sizes, 0.43, "#021a3060")
  draw_layer(pen, sizes, 0.35, "#021a3080")
  draw_layer(pen, sizes, 0.25, "#021a3040")
}

pub fn draw_banks(pen: Pen, depths: [F64]) {
  sizes = depths.map(depth => (depth - 1.0).clamp(0.0, 1.0))
  draw_layer(pen, sizes, 0.43, "#c9b48a33")
  draw_layer(pen, sizes, 0.33, "#453a2a")
  for cell in grid.cells {
    at = center_of(cell)
    for next in neighbors[cell] {
      if next > cell {
        draw_clods(pen, at.toward(center_of(next), 0.5), min(sizes[cell], sizes[next]), 9, 27.0)
      }
    }

    draw_clods(pen, at, sizes[cell], 16, 30.0)
    draw_clods(pen, at, (depths[cell] - 2.0).clamp(0.0, 1.0), 8, 62.0)
  }
}

// The clods spiral in toward the top of the heap, where they're drier and paler.
pub fn draw_clods(pen: Pen, top: Point, size: F64, count: Int, least_lightness: F64) {
  if size == 0.0 { return }
  twist = 3.0 * top.x + 7.0 * top.y
  for clod in reverse 0..count {
    at = top.along(twist + 2.4 * F64(clod), 0.078 * F64(clod).sqrt() * size)
    radius = (0.115 + 0.025 * (twist + 5.0 * F64(clod)).sin()) * size
    lightness = least_lightness + F64(count - clod)
    brush.disk(pen, at.shifted(0.01, 0.03), radius, "#20160c88")
    brush.disk(pen, at, radius, "hsl(36 27% {lightness}%)")
  }
}

// Each cell is a disk, with a waist to each neighbor, so that a row of them reads as one ridge.
fn draw_layer(pen: Pen, sizes: [F64], radius: F64, color: Str) {
  pen.begin_path()
  for cell in grid.cells {
    if sizes[cell] == 0.0 { continue }
    brush.trace_circle(pen, center_of(cell), radius * sizes[cell])
    for next in neighbors[cell] {
      if next > cell and sizes[next] > 0.0 {
        trace_waist(pen, center_of(cell), center_of(next), radius * min(sizes[cell], sizes[next]))
        trace_plugs(pen, sizes, cell, next)
      }
    }
  }

  brush.fill(pen, color)
}

fn trace_waist(pen: Pen, from: Point, to: Point, radius: F64) {
  (along, across) = (0.34 * radius, 0.94 * radius)
  waist = across - 0.36 * (0.5 - along)
  brush.placed(pen, from, from.angle_to(to), () => {
    pen.move_to(along, -across)
    pen.quadratic_curve_to(0.5, -waist, 1.0 - along, -across)
    pen.line_to(1.0 - along, across)
    pen.quadratic_curve_to(0.5, waist, along, across)
  })
}

// Three cells that all touch would leave a hole between their waists.
fn trace_plugs(pen: Pen, sizes: [F64], cell: Cell, next: Cell) {
  for third in neighbors[cell] {
    if third > next and neighbors[next].has(third) {
      corner = center_of(cell).toward(center_of(next), 0.5).toward(center_of(third), 1.0 / 3.0)
      brush.trace_circle(pen, corner, 0.4 * sizes[cell] * sizes[next] * sizes[third])
    }
  }
}
