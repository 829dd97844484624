// Where things are in the picture. Its unit is the width of a cell, and the pond's middle is at 0.
import math { tau }
import ../rules/grid { Cell, Spot }

// The pond and enough of its shore to frame it.
const long_side = 17.0
const short_side = 11.2

const row_height = 3.0.sqrt() / 2.0
const corner_distance = 1.0 / 3.0.sqrt()

pub data Point { x: F64 = 0.0, y: F64 = 0.0 }

pub fn Point.shifted(self, x: F64, y: F64) -> Point { Point { x: @x + x, y: @y + y } }

pub fn Point.along(self, angle: F64, distance: F64) -> Point {
  @shifted(angle.cos() * distance, angle.sin() * distance)
}

pub fn Point.toward(self, other: Point, share: F64) -> Point {
  @shifted((other.x - @x) * share, (other.y - @y) * share)
}

pub fn Point.distance_to(self, other: Point) -> F64 { (other.x - @x).hypot(other.y - @y) }

pub fn Point.angle_to(self, other: Point) -> F64 { (other.y - @y).atan2(other.x - @x) }

pub fn center_of(cell: Cell) -> Point {
  spot = grid.spots[cell]
  Point { x: F64(spot.column) / 2.0, y: F64(spot.row) * row_height }
}

// The corner that's just clockwise of one of the grid's six directions.
pub fn corner_of(cell: Cell, direction: Int) -> Point {
  center_of(cell).along((F64(direction) + 0.5) * tau / 6.0, corner_distance)
}

// The canvas, measured in the page's pixels.
pub data Frame { width: F64, height: F64 }

// In a tall frame the pond is stood on end, with Gold at the bottom.
pub fn Frame.rotation(self) -> F64 {
  if @height > @width { -tau / 4.0 } else { 0.0 }
}

pub fn Frame.pixels_per_cell(self) -> F64 {
  min(max(@width, @height) / long_side, min(@width, @height) / short_side)
}

// The cell at a pixel, counted from the frame's top left corner.
pub fn Frame.cell_at(self, x: F64, y: F64) -> Cell? {
  middle = Point { x: @width / 2.0, y: @height / 2.0 }
  pixel = Point { x, y }
  point = Point {}.along(
    middle.angle_to(pixel) - @rotation(),
    middle.distance_to(pixel) / @pixels_per_cell(),
  )
  grid.cells.first_where(cell => is_inside(cell, point))
}

// Where an arrow key takes the cursor. No cell lies straight across the rows, so that way zigzags.
pub fn Frame.step(self, from: Cell, right: Int, down: Int) -> Cell {
  (along, across) = if @rotation() == 0.0 { (right, down) } else { (-down, right) }
  Spot { column, row } = grid.spots[from]
  if across == 0 {
    return grid.cell_at(Spot { column: column + 2 * along, row }) else from
  }

  lean = if row % 2 == 0 { 1 } else { -1 }
  grid.cell_at(Spot { column: column + lean, row: row + across })
    else grid.cell_at(Spot { column: column - lean, row: row + across })
    else from
}

fn is_inside(cell: Cell, point: Point) -> Bool {
  across = (point.x - center_of(cell).x).abs()
  down = (point.y - center_of(cell).y).abs()
  across <= 0.5 and across / 2.0 + down * row_height <= 0.5
}
