// All that stays the same through a game: the grass, the shore, the water and its grid.
import browser
import math { tau }
import random { Rng }
import ../rules/grid
import ./brush { Pen }
import ./layout { Point }

pub fn draw(pen: Pen) {
  var rng = random.new(7)
  draw_meadow(pen, edit rng)
  draw_water(pen)
  for _ in 0..70 { draw_pebble(pen, edit rng) }
  for angle in [0.62, 0.98, 2.2, 2.56, 3.74, 4.12, 5.32, 5.68] { draw_lilies(pen, angle, edit rng) }
  for angle in [0.42, 0.8, 1.2, 2.0, 2.4, 2.78, 3.5, 3.9, 4.3, 5.1, 5.5, 5.9] {
    draw_reeds(pen, waterline(angle, 0.8), edit rng)
  }
}

// A point on the water's edge, or `inland` beyond it.
pub fn waterline(angle: F64, inland: F64 = 0.0) -> Point {
  outward = inland + 0.09 * (5.0 * angle + 1.0).sin() + 0.05 * (9.0 * angle).sin()
  Point { x: (8.0 + outward) * angle.cos(), y: (5.5 + outward) * angle.sin() }
}

pub fn trace_waterline(pen: Pen, inland: F64 = 0.0) {
  brush.trace(pen, List.filled_by(120, step => waterline(F64(step) * tau / 120.0, inland)))
  pen.close_path()
}

fn draw_meadow(pen: Pen, edit rng: Rng) {
  dusk = pen.create_radial_gradient(0, 0, 5, 0, 0, 12)
  dusk.add_color_stop(0, "#1f3526")
  dusk.add_color_stop(1, "#0d1a17")
  pen.fill_style = dusk
  pen.fill_rect(-100, -100, 200, 200)

  for _ in 0..1100 {
    root = waterline(rng.float() * tau, 0.4 + 5.0 * rng.float() * rng.float())
    color = "hsl({80.0 + 70.0 * rng.float()} 30% {16.0 + 12.0 * rng.float()}% / 0.7)"
    for _ in 0..3 {
      brush.line(pen, [root, root.along(rng.float() * tau, 0.12 + 0.2 * rng.float())], color, 0.03)
    }
  }
}

fn draw_water(pen: Pen) {
  for (inland, color) in [
    (0.5, "#2f3a2688"), (0.3, "#403d2b"), (0.12, "#2b2d22"), (0.0, "#10292a"), (-0.14, "#0a2126"),
  ] {
    pen.begin_path()
    trace_waterline(pen, inland)
    brush.fill(pen, color)
  }

  pen.begin_path()
  for cell in grid.cells { brush.trace_cell(pen, cell) }

  // The fill covers all of this but a rim, which parts the outer cells from the water beyond them.
  brush.stroke(pen, "#7fb4c2", 0.09)
  brush.fill(pen, "#175468")
  brush.stroke(pen, "#d8f4ff26", 0.02)
}

fn draw_pebble(pen: Pen, edit rng: Rng) {
  at = waterline(rng.float() * tau, 0.08 + 0.35 * rng.float())
  size = 0.06 + 0.2 * rng.float() * rng.float()
  lightness = 26.0 + 16.0 * rng.float()
  brush.oval(pen, at.shifted(0.02, 0.04), size * 1.25, size, "#00000055")
  brush.oval(pen, at, size * 1.25, size, "hsl(60 6% {lightness}%)")
  brush.oval(pen, at.shifted(-0.2 * size, -0.3 * size), size * 0.75, size * 0.5, "#ffffff1c")
}

fn draw_lilies(pen: Pen, angle: F64, edit rng: Rng) {
  for _ in 0..30 {
    duckweed = waterline(angle + 0.4 * (rng.float() - 0.5), -0.3 * rng.float())
    brush.disk(pen, duckweed, 0.018 + 0.022 * rng.float(), "#6f9e52aa")
  }

  for offset in [-0.05, 0.0, 0.055] {
    at = waterline(angle + offset, -0.05 - 0.1 * rng.float())
    notch = rng.float() * tau
    pen.begin_path()
    pen.move_to(at.x, at.y)
    pen.arc(at.x, at.y, 0.13 + 0.11 * rng.float(), notch, notch + 0.92 * tau)
    pen.close_path()
    brush.fill(pen, "hsl({105.0 + 35.0 * rng.float()} 34% 33%)")
    brush.stroke(pen, "#9ac47a55", 0.018)
  }
}

fn draw_reeds(pen: Pen, root: Point, edit rng: Rng) {
  brush.disk(pen, root, 0.35, "#00000033")
  for leaf in 0..26 {
    length = 0.5 + 0.6 * rng.float()
    bend = 0.5 * (rng.float() - 0.5)
    color = "hsl({62.0 + 60.0 * rng.float()} 34% {17 + leaf}%)"
    brush.placed(pen, root, rng.float() * tau, () => {
      pen.begin_path()
      pen.move_to(0, 0)
      pen.quadratic_curve_to(length / 2.0, -0.09, length, bend)
      pen.quadratic_curve_to(length / 2.0, 0.09, 0, 0)
      brush.fill(pen, color)
    })
  }

  for _ in 0..3 {
    tip = root.along(rng.float() * tau, 0.65 + 0.25 * rng.float())
    brush.line(pen, [root, tip], "#8a9455", 0.025)
    brush.line(pen, [root.toward(tip, 0.6), root.toward(tip, 0.85)], "#6b4226", 0.1)
  }
}
