// The ice, which creeps in from the shore as the turns run out, and then closes over the pond.
import browser
import math { pi, tau }
import random { Rng }
import ./brush { Pen }
import ./layout { Point }
import ./shore

// `frost` is how far the ice has come toward the middle, from 0 to 1.
pub fn draw(pen: Pen, frost: F64) {
  if frost == 0.0 { return }
  var rng = random.new(3)
  edge = List.filled_by(90, step => {
    reach = min(1.0, frost * (1.0 + 0.6 * rng.float()))
    shore.waterline(F64(step) * tau / 90.0).toward(Point {}, reach)
  })

  pen.save()
  pen.begin_path()
  shore.trace_waterline(pen, inland: 0.04)
  brush.trace(pen, edge)
  pen.clip(:evenodd)
  sheet = pen.create_radial_gradient(0, 0, 1, 0, 0, 8)
  sheet.add_color_stop(0, "rgb(205 235 255 / 0.22)")
  sheet.add_color_stop(1, "rgb(215 240 255 / 0.5)")
  pen.fill_style = sheet
  pen.fill(:evenodd)
  draw_ferns(pen, edit rng)
  pen.restore()
}

fn draw_ferns(pen: Pen, edit rng: Rng) {
  for step in 0..46 {
    angle = (F64(step) + rng.float()) * tau / 46.0
    pen.begin_path()
    trace_fern(pen, shore.waterline(angle), angle + pi + rng.float() - 0.5, 0.6 + 1.5 * rng.float())
    brush.stroke(pen, "#ffffff55", 0.02)
  }

  for _ in 0..22 {
    center = Point {}.toward(shore.waterline(rng.float() * tau), 0.75 * rng.float().sqrt())
    (twist, size) = (rng.float(), 0.15 + 0.25 * rng.float())
    pen.begin_path()
    for arm in 0..6 { trace_fern(pen, center, twist + F64(arm) * tau / 6.0, size) }
    brush.stroke(pen, "#ffffff66", 0.016)
  }
}

fn trace_fern(pen: Pen, root: Point, angle: F64, length: F64) {
  brush.trace(pen, [root, root.along(angle, length)])
  var distance = 0.1
  while distance < length {
    fork = root.along(angle, distance)
    barb = 0.04 + 0.22 * (length - distance)
    brush.trace(pen, [fork.along(angle - 1.0, barb), fork, fork.along(angle + 1.0, barb)])
    distance += 0.13
  }
}
