// What moves on the water: glints, ripples, and mud in the air.
import browser
import ../rules/grid
import ./brush { Pen }
import ./earthworks
import ./layout { center_of }
import ./motion { Motion }
import ./shore

const ripple_reach = 9.0

pub fn draw(pen: Pen, motion: Motion, seconds: F64) {
  if motion.frost == 1.0 { return }
  for cell in grid.cells {
    if motion.depths[cell] == 0.0 { draw_eddy(pen, cell, seconds) }
    if motion.depths[cell] == 1.0 { draw_glint(pen, cell, seconds) }
  }

  draw_ripple(pen, motion)
  if motion.flying_mud() is some((at, height)) {
    brush.disk(pen, at, 0.25, "#00000044")
    earthworks.draw_clods(pen, at.shifted(0.0, -0.45 * height), 0.8 + 0.5 * height, 9, 34.0)
  }
}

fn draw_eddy(pen: Pen, cell: grid.Cell, seconds: F64) {
  at = center_of(cell)
  for radius in [0.09, 0.2] {
    start = F64(cell) + radius * 30.0 + seconds * 0.2 / radius
    pen.begin_path()
    pen.arc(at.x, at.y, radius, start, start + 2.4)
    brush.stroke(pen, "#6fd3ff88", 0.025)
  }
}

fn draw_glint(pen: Pen, cell: grid.Cell, seconds: F64) {
  phase = 0.6 * seconds + F64(cell * cell)
  if phase.sin() <= 0.0 { return }
  at = center_of(cell).shifted(-0.1 * phase.cos(), if cell % 3 == 0 { -0.2 } else { 0.18 })
  pen.begin_path()
  pen.move_to(at.x - 0.17, at.y)
  pen.bezier_curve_to(at.x - 0.04, at.y - 0.09, at.x + 0.04, at.y + 0.09, at.x + 0.17, at.y)
  brush.stroke(pen, "rgb(225 248 255 / {0.24 * phase.sin()})", 0.025)
}

fn draw_ripple(pen: Pen, motion: Motion) {
  strength = 1.0 - motion.ripple_radius() / ripple_reach
  if strength <= 0.0 { return }
  pen.save()
  pen.begin_path()
  shore.trace_waterline(pen)
  pen.clip()
  for (lag, opacity) in [(0.0, 0.5), (0.3, 0.28), (0.55, 0.14)] {
    radius = motion.ripple_radius() - lag
    color = "rgb(225 248 255 / {opacity * strength})"
    if radius > 0.0 { brush.ring(pen, motion.ripple_center(), radius, color, 0.06) }
  }

  pen.restore()
}
