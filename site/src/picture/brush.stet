// The few shapes that everything is drawn from.
import browser
import math { tau }
import ../rules/grid { Cell }
import ../rules/pond { Team }
import ./layout { Frame, Point, center_of, corner_of }

const longest_side = 8192

pub type Pen = CanvasRenderingContext2D

pub fn team_color(team: Team, opacity: F64 = 1.0) -> Text {
  if team == :gold { "rgb(255 203 71 / {opacity})" } else { "rgb(190 140 255 / {opacity})" }
}

// Gives the canvas a pixel for each of the screen's, up to a limit, and has the pen draw in the
// layout's units.
pub fn fit(pen: Pen, frame: Frame, screen_density: F64) {
  density = min(screen_density, F64(longest_side) / max(frame.width, frame.height))
  pen.canvas.width = (frame.width * density).round().to_int_clamped(1, longest_side)
  pen.canvas.height = (frame.height * density).round().to_int_clamped(1, longest_side)
  pen.scale(density, density)
  pen.translate(frame.width / 2.0, frame.height / 2.0)
  pen.rotate(frame.rotation())
  pen.scale(frame.pixels_per_cell(), frame.pixels_per_cell())
}

// Draws with the origin moved to `at`, and the x axis turned to `angle`.
pub fn placed(pen: Pen, at: Point, angle: F64, draw: fn()) {
  pen.save()
  pen.translate(at.x, at.y)
  pen.rotate(angle)
  draw()
  pen.restore()
}

pub fn fill(pen: Pen, color: Str) {
  pen.fill_style = color
  pen.fill()
}

pub fn stroke(pen: Pen, color: Str, width: F64) {
  pen.stroke_style = color
  pen.line_width = width
  pen.line_cap = :round
  pen.line_join = :round
  pen.stroke()
}

pub fn trace(pen: Pen, points: [Point]) {
  for i, point in points {
    if i == 0 { pen.move_to(point.x, point.y) } else { pen.line_to(point.x, point.y) }
  }
}

pub fn trace_circle(pen: Pen, center: Point, radius: F64) {
  pen.move_to(center.x + radius, center.y)
  pen.arc(center.x, center.y, radius, 0, tau)
}

pub fn trace_cell(pen: Pen, cell: Cell, size: F64 = 1.0) {
  trace(pen, List.filled_by(6, corner => center_of(cell).toward(corner_of(cell, corner), size)))
  pen.close_path()
}

pub fn line(pen: Pen, points: [Point], color: Str, width: F64) {
  pen.begin_path()
  trace(pen, points)
  stroke(pen, color, width)
}

pub fn oval(pen: Pen, center: Point, across: F64, down: F64, color: Str) {
  pen.begin_path()
  pen.ellipse(center.x, center.y, across, down, 0, 0, tau)
  fill(pen, color)
}

pub fn disk(pen: Pen, center: Point, radius: F64, color: Str) {
  oval(pen, center, radius, radius, color)
}

pub fn ring(pen: Pen, center: Point, radius: F64, color: Str, width: F64) {
  pen.begin_path()
  trace_circle(pen, center, radius)
  stroke(pen, color, width)
}
